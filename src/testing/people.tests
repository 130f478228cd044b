// Accounts, couples and relatives, for scenes.
import calls { Seen }
import test_tabs { BrowserTab }
import server/scenarios {
  Checkpoint, OutgoingCall, Reply, TestClient, anonymous, as_user, becomes_true, checkpoint,
  last_as_reply,
}
import ../account
import ../books
import ../family { Role }
import ../invitations

pub fn address(name: Str) -> Text { "{name}@example.com" }

// Creates an account, at `address(name)` unless it's given another.
pub fn joined(name: Str, email: Str? = none) -> TestClient {
  try_joining(name, email else address(name)) else panic("that address can join")
}

// Returns none if that address can't create an account.
pub fn try_joining(name: Str, email: Str) -> TestClient? {
  since = checkpoint()
  if post_join(name, email, none).status() == 400 { return none }
  as_user(name).with_login(post_join(name, email, mailed_code(since)))
}

// `Server.FILE.NAME(…)` makes the call that the page would. A client's `send` sends it and returns
// the result, or fails as it would on the page. `post_call` returns the whole reply.
pub fn post_join(name: Str, email: Str, code: Text?) -> Reply {
  anonymous().post_call(Server.account.join(name, email, "a-password", code))
}

// Returns the code in the newest mail, which starts with that or with a link that ends in it.
pub fn mailed_code(since: Checkpoint, to: Str? = none) -> Text {
  expect becomes_true(20s, () => not mails_with_codes(since, to).is_empty())
  line = copy last_as_reply(mails_with_codes(since, to)).body.lines()[0]
  Text(line.cut('#').1 else line)
}

// An invitation has no code, and may arrive at about the same time.
fn mails_with_codes(since: Checkpoint, to: Str?) -> List<OutgoingCall> {
  since.outgoing_calls(if to is some(email) { "MAIL {email.lower_ascii()}" } else { "MAIL" })
    .filter(it => not it.contains("invites you"))
}

pub fn join_by_form(tab: BrowserTab, name: Str) {
  since = checkpoint()
  ask_to_join(tab, name, address(name))
  tab.type("Code", mailed_code(since, to: address(name)))
  tab.click("Join")
}

// This goes as far as asking for the code.
pub fn ask_to_join(tab: BrowserTab, name: Str, email: Str, password: Str = "a-password") {
  tab.click("Create an account")
  tab.type("Email", email)
  tab.type("First name", name)
  tab.type("Password", password)
  tab.click("Join")
}

pub fn sign_in_by_form(tab: BrowserTab, email: Str, password: Str = "a-password") {
  tab.type("Email", email)
  tab.type("Password", password)
  tab.click("Sign in")
}

// Ann and Bo, and the book that they keep.
pub data Couple { ann: TestClient, bo: TestClient, book: Text }

pub fn couple() -> Couple {
  ann = joined("Ann")
  book = ann.send(Server.books.start("Our kitchen"))
  Couple { bo: let_in(ann, book, "Bo", :partner), ann, book }
}

// Invites someone, who then creates an account and accepts.
pub fn let_in(host: TestClient, book: Str, name: Str, role: Role) -> TestClient {
  host.send(Server.family.invite(book, role, address(name)))
  guest = joined(name)
  guest.send(Server.invitations.accept(book, Seen.of(role)))
  guest
}
