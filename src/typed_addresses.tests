// Addresses whose domain isn't ASCII, which Chromium changes in an email field.
import calls { Edit, Seen }
import test_tabs { BrowserTab, css, open_tab }
import unicode
import server/scenarios {
  Checkpoint, TestClient, anonymous, becomes_true, checkpoint, last_as_reply, wait,
}
import ./account
import ./addresses
import ./books
import ./family { Role }
import ./invitations
import ./main { play }
import ./testing/people { joined, joined_at }

// The simulated browser has no layout, so asking for that moves a test to Chromium.
fn in_chromium(tab: BrowserTab) -> BrowserTab {
  _ = tab.bounding_box(css("body"))
  tab
}

fn member_at(address: Str) -> TestClient { joined_at(address) else panic("that address can join") }

// Whom mail has been sent to since then, capitals aside.
fn mailed(since: Checkpoint) -> List<Text> {
  wait(20s)
  since.outgoing_calls("MAIL").map(it => it.text.words().list()[1].lower_ascii())
}

fn sign_in_as(tab: BrowserTab, address: Str, password: Str = "a-password") {
  tab.type("Email", address)
  tab.type("Password", password)
  tab.click("Sign in")
}

test "an invitation goes to the domain that was typed, and is listed that way"
    with scenarios, test_tabs {
  play(() => {
    (ann, uwe, stranger) = (joined("Ann"), member_at("uwe@straße.de"), member_at("uwe@strasse.de"))
    book = ann.send(Server.books.start("Our kitchen"))
    (tab, since) = (in_chromium(ann.open_tab("/books/{book}/family")), checkpoint())
    tab.type("A relative's email", "uwe@straße.de")
    tab.click("Invite a relative")
    expect tab.texts(css(".relatives li > div")) == ["uwe@straße.de Invited"]
    expect mailed(since) == ["uwe@xn--strae-oqa.de"]
    expect stranger.send(Server.invitations.mine()).is_empty()

    uwe.send(Server.invitations.accept(book, Seen.of(Role.relative)))
    expect becomes_true(5s, () => tab.texts(css(".relatives li > div")) == ["Guest uwe@straße.de"])
  })
}

test "fox@müller.de signs in and gets a reset link, in whichever form their address was saved"
    with scenarios, test_tabs {
  play(() => {
    _ = member_at(each("fox@müller.de", "fox@xn--mller-kva.de"))
    tab = in_chromium(open_tab("/"))
    sign_in_as(tab, "fox@müller.de")
    expect tab.is_visible("Your bookshelf")

    (other, since) = (open_tab("/forgot-password", browser: "phone"), checkpoint())
    other.type("Email", "fox@müller.de")
    other.click("Send a link")
    expect mailed(since) == ["fox@xn--mller-kva.de"]
  })
}

test "the code to join goes to the domain that was typed" with scenarios, test_tabs {
  play(() => {
    (tab, since) = (in_chromium(open_tab("/")), checkpoint())
    tab.click("Create an account")
    tab.type("Email", "uwe@straße.de")
    tab.type("First name", "Uwe")
    tab.type("Password", "a-password")
    tab.click("Join")
    expect mailed(since) == ["uwe@xn--strae-oqa.de"]
    tab.type("Code", last_as_reply(since.outgoing_calls("MAIL")).body.lines()[0])
    tab.click("Join")
    expect tab.is_visible("Menu for Uwe")
  })
}

test "the code to join doesn't go to an account whose address only counts as the same name"
    with scenarios {
  play(() => {
    _ = member_at("josé@οδοσ.gr")
    since = checkpoint()
    anonymous().send(Server.account.join("José", "josé@οδος.gr", "a-password", none))
    expect mailed(since) == ["josé@οδος.gr"]
  })
}

// ## Every kind of domain

// `mailed` is the same domain as a relay is given it. `sent` is what Chromium 156 made of it in an
// email field, and so what an earlier version saved for someone who joined there.
table Domain | typed: Str          | mailed: Str              | sent: Str {
  plain      | "Example.com"       | "example.com"            | "Example.com"
  accent     | "MÜLLER.de"         | "xn--mller-kva.de"       | "xn--mller-kva.de"
  loose      | "mu\u{308}ller.de"  | "xn--mller-kva.de"       | "xn--mller-kva.de"
  encoded    | "xn--mller-kva.de"  | "xn--mller-kva.de"       | "xn--mller-kva.de"
  sharp_s    | "straße.de"         | "xn--strae-oqa.de"       | "strasse.de"
  capital_s  | "STRAẞE.de"         | "xn--strae-oqa.de"       | "strasse.de"
  both       | "größe.de"          | "xn--gre-6ka8i.de"       | "xn--grsse-kua.de"
  sigma      | "οδος.gr"           | "xn--pxavbm.gr"          | "xn--pxavbq.gr"
  dotted_i   | "İ.tr"              | "xn--i-9bb.tr"           | "xn--i-9bb.tr"
  non_joiner | "نامه\u{200c}ای.ir" | "xn--mgba3gch31f060k.ir" | "xn--mgba3gch31f.ir"
  japanese   | "例え.テスト"       | "xn--r8jz45g.xn--zckzah" | "xn--r8jz45g.xn--zckzah"
}

// Leaves out a domain with an invisible character, which can't create an account.
fn can_join(domain: Domain) -> Bool { addresses.can_join("jo@{domain.typed}") }

test "each form mails the domain that was typed, whoever has an account at one like it"
    with scenarios, test_tabs {
  set_time_limit(5m)
  play(() => {
    ann = joined("Ann")
    book = ann.send(Server.books.start("Our kitchen"))
    hers = in_chromium(ann.open_tab("/books/{book}/family"))
    visitor = open_tab("/", browser: "phone")
    for domain in Domain.all.filter(can_join) {
      (typed, own) = ("{domain.name}@{domain.typed}", "{domain.name}@{domain.mailed}")
      earlier = member_at("{domain.name}@{domain.sent}")
      is_theirs = domain.sent.lower_ascii() == domain.mailed
      var since = checkpoint()
      hers.type("A relative's email", " {typed} ")
      hers.click("Invite a relative")
      expect mailed(since) == [own]
      expect earlier.send(Server.invitations.mine()).is_empty() == not is_theirs
      [listed] = ann.send(Server.family.list(book)).invited else panic("one is invited")
      expect unicode.lower(listed.address) == unicode.lower(typed)
      hers.click("Withdraw the invitation to {listed.address}")

      since = checkpoint()
      visitor.visit("/forgot-password")
      visitor.type("Email", " {typed} ")
      visitor.click("Send a link")
      expect mailed(since) == if is_theirs { [own] } else { [] }

      // An address that has an account can't get a second one in its other form.
      since = checkpoint()
      visitor.visit("/")
      visitor.click("Create an account")
      visitor.type("Email", " {typed} ")
      visitor.type("First name", "Jo")
      visitor.type("Password", "another-password")
      visitor.click("Join")
      expect mailed(since) == [own]
      visitor.type("Code", last_as_reply(since.outgoing_calls("MAIL")).body.lines()[0])
      visitor.click("Join")
      expect visitor.is_visible("Menu for Jo") == not is_theirs
      if not is_theirs {
        visitor.click("Menu for Jo")
        visitor.click("Sign out")
      }
    }
  })
}

test "whoever joined in Chromium before still signs in by typing the same thing"
    with scenarios, test_tabs {
  set_time_limit(5m)
  play(() => {
    // No mail server is given these in ASCII, though Chromium converted them.
    odd: List<(Str, Str)> = [
      ("ｅｘａｍｐｌｅ。com", "example.com"),
      ("a\u{ad}b.de", "ab.de"),
      ("i❤\u{fe0f}.ws", "xn--i-7iq.ws"),
      ("🍕🍕🌶.ws", "xn--zh8h3ba.ws"),
    ]
    tab = in_chromium(open_tab("/"))
    for i, (typed, sent) in Domain.all.map(it => (it.typed, it.sent)) + odd {
      _ = member_at("jo{i}@{sent}")
      sign_in_as(tab, " jo{i}@{typed} ", password: "a-wrong-one")
      expect tab.is_visible("Those details don't match an account.")
      sign_in_as(tab, " jo{i}@{typed} ")
      tab.click("Menu for Guest")
      tab.click("Sign out")
    }
  })
}

test "if an address was saved in both forms, each account opens to its own password"
    with scenarios, test_tabs {
  play(() => {
    (typed, sent) =
      each(("fox@müller.de", "fox@xn--mller-kva.de"), ("uwe@straße.de", "uwe@strasse.de"))
    (_, second) = (member_at(typed), member_at(sent))
    _ = second.send(Server.account.rename(Edit.of("Guest", "Second")))
    second.send(Server.account.change_password("a-password", "another-password"))
    for (password, name) in [("a-password", "Guest"), ("another-password", "Second")] {
      tab = in_chromium(open_tab("/", browser: name))
      sign_in_as(tab, typed, password: password)
      expect tab.is_visible("Menu for {name}")
    }
  })
}
