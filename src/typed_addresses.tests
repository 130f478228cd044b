// Addresses whose domain isn't ASCII, which Chromium changes in an email field.
import calls { Seen }
import test_tabs { BrowserTab, css, open_tab }
import server/scenarios { Checkpoint, TestClient, becomes_true, checkpoint, last_as_reply, wait }
import ./account { joined, joined_at }
import ./books
import ./family { Role }
import ./invitations
import ./main { play }

// The simulated browser has no layout, so asking for that moves a test to Chromium.
fn in_chromium(tab: BrowserTab) -> BrowserTab {
  _ = tab.bounding_box(css("body"))
  tab
}

fn member_at(address: Str) -> TestClient { joined_at(address) else panic("that address can join") }

// Whom mail has been sent to since then.
fn mailed(since: Checkpoint) -> List<Text> {
  wait(20s)
  since.outgoing_calls("MAIL").map(it => Text(it.text.words().list()[1]))
}

fn sign_in_as(tab: BrowserTab, address: Str, password: Str = "a-password") {
  tab.type("Email", address)
  tab.type("Password", password)
  tab.click("Sign in")
}

test "an invitation goes to the domain that was typed, and is listed that way"
    with scenarios, test_tabs {
  play(() => {
    (ann, uwe, stranger) = (joined("Ann"), member_at("uwe@straße.de"), member_at("uwe@strasse.de"))
    book = ann.send(Server.books.start("Our kitchen"))
    (tab, since) = (in_chromium(ann.open_tab("/books/{book}/family")), checkpoint())
    tab.type("A relative's email", "uwe@straße.de")
    tab.click("Invite a relative")
    expect tab.texts(css(".relatives li > div")) == ["uwe@straße.de Invited"]
    expect mailed(since) == ["uwe@xn--strae-oqa.de"]
    expect stranger.send(Server.invitations.mine()).is_empty()

    uwe.send(Server.invitations.accept(book, Seen.of(Role.relative)))
    expect becomes_true(5s, () => tab.texts(css(".relatives li > div")) == ["Guest uwe@straße.de"])
  })
}

test "fox@müller.de signs in and gets a reset link, in whichever form their address was saved"
    with scenarios, test_tabs {
  play(() => {
    _ = member_at(each("fox@müller.de", "fox@xn--mller-kva.de"))
    tab = in_chromium(open_tab("/"))
    sign_in_as(tab, "fox@müller.de")
    expect tab.is_visible("Your bookshelf")

    (other, since) = (open_tab("/forgot-password", browser: "phone"), checkpoint())
    other.type("Email", "fox@müller.de")
    other.click("Send a link")
    expect mailed(since) == ["fox@xn--mller-kva.de"]
  })
}

test "the code to join goes to the domain that was typed" with scenarios, test_tabs {
  play(() => {
    (tab, since) = (in_chromium(open_tab("/")), checkpoint())
    tab.click("Create an account")
    tab.type("Email", "uwe@straße.de")
    tab.type("First name", "Uwe")
    tab.type("Password", "a-password")
    tab.click("Join")
    expect mailed(since) == ["uwe@xn--strae-oqa.de"]
    tab.type("Code", last_as_reply(since.outgoing_calls("MAIL")).body.lines()[0])
    tab.click("Join")
    expect tab.is_visible("Menu for Uwe")
  })
}
