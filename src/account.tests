// Scenes get their users from `joined` and `join_by_form`.
import test_tabs { BrowserTab, css, open_tab }
import server/scenarios {
  Checkpoint, OutgoingCall, Reply, TestClient, anonymous, as_user, becomes_true, checkpoint,
  last_as_reply,
}
import ./main { play }

// `Server.FILE.NAME(…)` makes the call that the page would. A client's `send` sends it and returns
// the result, or fails as it would on the page. `post_call` returns the whole reply.
pub fn joined(name: Str) -> TestClient {
  since = checkpoint()
  _ = post_join(name, none)
  as_user(name).with_login(post_join(name, mailed_code(name, since)))
}

// Returns none if that address can't create an account.
pub fn joined_at(address: Str) -> TestClient? {
  since = checkpoint()
  asking = Server.account.join("Guest", address, "a-password", none)
  if anonymous().post_call(asking).status() == 400 { return none }
  expect becomes_true(20s, () => since.outgoing_calls("MAIL").any(it => it.contains("Your code")))
  mails = since.outgoing_calls("MAIL").filter(it => it.contains("Your code"))
  code = Text(last_as_reply(mails).body.lines()[0])
  joining = Server.account.join("Guest", address, "a-password", code)
  as_user("guest").with_login(anonymous().post_call(joining))
}

fn post_join(name: Str, code: Text?) -> Reply {
  anonymous().post_call(Server.account.join(name, "{name}@example.com", "a-password", code))
}

// Returns the code in the newest mail to them, which starts with that or with a link that ends in
// it.
pub fn mailed_code(name: Str, since: Checkpoint) -> Text {
  expect becomes_true(20s, () => not mails_with_codes(name, since).is_empty())
  line = copy last_as_reply(mails_with_codes(name, since)).body.lines()[0]
  Text(line.cut('#').1 else line)
}

// An invitation has no code, and may arrive at about the same time.
fn mails_with_codes(name: Str, since: Checkpoint) -> List<OutgoingCall> {
  since.outgoing_calls("MAIL {name.lower_ascii()}@example.com")
    .filter(it => not it.contains("invites you"))
}

pub fn join_by_form(tab: BrowserTab, name: Str) {
  tab.click("Create an account")
  tab.type("Email", "{name}@example.com")
  tab.type("First name", name)
  tab.type("Password", "a-password")
  since = checkpoint()
  tab.click("Join")
  tab.type("Code", mailed_code(name, since))
  tab.click("Join")
}

pub fn sign_in_by_form(tab: BrowserTab, name: Str, password: Str) {
  tab.type("Email", "{name}@example.com")
  tab.type("Password", password)
  tab.click("Sign in")
}

test "signing in takes the right password, which its owner can change" with scenarios, test_tabs {
  play(() => {
    (_, tab) = (joined("ann"), open_tab("/"))
    sign_in_by_form(tab, "ann", "a-wrong-one")
    expect tab.is_visible("Those details don't match an account.")
    sign_in_by_form(tab, "ann", "a-password")
    tab.visit("/account")
    tab.type("Current password", "a-password")
    tab.type("New password", "another-password")
    tab.click("Change password")
    expect tab.is_visible("Your password has been changed.")
  })
}

test "nobody joins without the code that was mailed to their address" with scenarios {
  play(() => {
    since = checkpoint()
    _ = post_join("ann", none)
    code = mailed_code("ann", since)
    expect post_join("bo", code).contains("That code is wrong")
    expect anonymous().send(Server.account.sign_in("bo@example.com", "a-password")) fails _
  })
}

test "an address with an accent can join by the form, and ask for a new password"
    with scenarios, test_tabs {
  play(() => {
    tab = open_tab("/")
    join_by_form(tab, "josé")
    expect tab.is_visible("Menu for josé")

    (other, since) = (open_tab("/forgot-password", browser: "phone"), checkpoint())
    other.type("Email", "josé@example.com")
    other.click("Send a link")
    expect not mailed_code("josé", since).is_empty()
  })
}

test "someone changes the name that they go by" with scenarios, test_tabs {
  play(() => {
    tab = joined("Ann").open_tab("/account")
    tab.type("Your name", "Annie")
    tab.click("Change name")
    expect tab.is_visible("Menu for Annie")
  })
}

test "a visitor is shown an example, wherever they arrive, and so is someone who signs out"
    with scenarios, test_tabs {
  play(() => {
    expect open_tab(each("/", "/books/1/recipes/2")).texts(css(".next-time"))
      == ["Next time, try 3 tsp for 2"]
    tab = joined("Ann").open_tab("/")
    tab.click("Menu for Ann")
    tab.click("Sign out")
    expect tab.is_visible("How much chili?")
  })
}
