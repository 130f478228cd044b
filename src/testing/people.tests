// Accounts, couples and relatives, for scenes.
import calls { Seen }
import test_tabs { BrowserTab }
import server/scenarios {
  Checkpoint, OutgoingCall, Reply, TestClient, anonymous, as_user, becomes_true, checkpoint,
  last_as_reply,
}
import ../account
import ../books
import ../family { Role }
import ../invitations

// `Server.FILE.NAME(…)` makes the call that the page would. A client's `send` sends it and returns
// the result, or fails as it would on the page. `post_call` returns the whole reply.
pub fn joined(name: Str) -> TestClient {
  since = checkpoint()
  _ = post_join(name, none)
  as_user(name).with_login(post_join(name, mailed_code(name, since)))
}

// Returns none if that address can't create an account.
pub fn joined_at(address: Str) -> TestClient? {
  since = checkpoint()
  asking = Server.account.join("Guest", address, "a-password", none)
  if anonymous().post_call(asking).status() == 400 { return none }
  expect becomes_true(20s, () => since.outgoing_calls("MAIL").any(it => it.contains("Your code")))
  mails = since.outgoing_calls("MAIL").filter(it => it.contains("Your code"))
  code = Text(last_as_reply(mails).body.lines()[0])
  joining = Server.account.join("Guest", address, "a-password", code)
  as_user("guest").with_login(anonymous().post_call(joining))
}

pub fn post_join(name: Str, code: Text?) -> Reply {
  anonymous().post_call(Server.account.join(name, "{name}@example.com", "a-password", code))
}

// Returns the code in the newest mail to them, which starts with that or with a link that ends in
// it.
pub fn mailed_code(name: Str, since: Checkpoint) -> Text {
  expect becomes_true(20s, () => not mails_with_codes(name, since).is_empty())
  line = copy last_as_reply(mails_with_codes(name, since)).body.lines()[0]
  Text(line.cut('#').1 else line)
}

// An invitation has no code, and may arrive at about the same time.
fn mails_with_codes(name: Str, since: Checkpoint) -> List<OutgoingCall> {
  since.outgoing_calls("MAIL {name.lower_ascii()}@example.com")
    .filter(it => not it.contains("invites you"))
}

pub fn join_by_form(tab: BrowserTab, name: Str) {
  tab.click("Create an account")
  tab.type("Email", "{name}@example.com")
  tab.type("First name", name)
  tab.type("Password", "a-password")
  since = checkpoint()
  tab.click("Join")
  tab.type("Code", mailed_code(name, since))
  tab.click("Join")
}

pub fn sign_in_by_form(tab: BrowserTab, name: Str, password: Str) {
  tab.type("Email", "{name}@example.com")
  tab.type("Password", password)
  tab.click("Sign in")
}

// Ann and Bo, and the book that they keep.
pub data Couple { ann: TestClient, bo: TestClient, book: Text }

pub fn couple() -> Couple {
  ann = joined("Ann")
  book = ann.send(Server.books.start("Our kitchen"))
  Couple { bo: let_in(ann, book, "Bo", :partner), ann, book }
}

// Invites someone, who then creates an account and accepts.
pub fn let_in(host: TestClient, book: Str, name: Str, role: Role) -> TestClient {
  host.send(Server.family.invite(book, role, address(name)))
  guest = joined(name)
  guest.send(Server.invitations.accept(book, Seen.of(role)))
  guest
}

pub fn address(name: Str) -> Text { "{name}@example.com" }
