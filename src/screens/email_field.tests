// Addresses whose domain isn't ASCII, which Chromium would change in a field of type email.
import calls { Edit, Seen }
import test_tabs { BrowserTab, css, open_tab }
import unicode
import server/scenarios { Checkpoint, anonymous, becomes_true, checkpoint, wait }
import ../account
import ../addresses
import ../books
import ../family { Role }
import ../invitations
import ../main { play }
import ../testing/people { ask_to_join, joined, mailed_code, sign_in_by_form }

// The simulated browser has no layout, so asking for that moves a test to Chromium.
fn in_chromium(tab: BrowserTab) -> BrowserTab {
  _ = tab.bounding_box(css("body"))
  tab
}

// Whom mail has been sent to since then, capitals aside.
fn mailed(since: Checkpoint) -> List<Text> {
  wait(20s)
  since.outgoing_calls("MAIL").map(it => it.text.words().list()[1].lower_ascii())
}

test "an invitation goes to the domain that was typed, and is listed that way"
    with scenarios, test_tabs {
  play(() => {
    (ann, uwe, stranger) = (
      joined("Ann"),
      joined("Guest", email: "uwe@straße.de"),
      joined("Guest", email: "uwe@strasse.de"),
    )
    book = ann.send(Server.books.start("Our kitchen"))
    (tab, since) = (in_chromium(ann.open_tab("/books/{book}/family")), checkpoint())
    tab.type("A relative's email", "uwe@straße.de")
    tab.click("Invite a relative")
    expect tab.texts(css(".relatives li > div")) == ["uwe@straße.de Invited"]
    expect mailed(since) == ["uwe@xn--strae-oqa.de"]
    expect stranger.send(Server.invitations.mine()).is_empty()

    uwe.send(Server.invitations.accept(book, Seen.of(Role.relative)))
    expect becomes_true(5s, () => tab.texts(css(".relatives li > div")) == ["Guest uwe@straße.de"])
  })
}

test "fox@müller.de signs in and gets a reset link, in whichever form their address was saved"
    with scenarios, test_tabs {
  play(() => {
    _ = joined("Guest", email: each("fox@müller.de", "fox@xn--mller-kva.de"))
    tab = in_chromium(open_tab("/"))
    sign_in_by_form(tab, "fox@müller.de")
    expect tab.is_visible("Your bookshelf")

    (other, since) = (open_tab("/forgot-password", browser: "phone"), checkpoint())
    other.type("Email", "fox@müller.de")
    other.click("Send a link")
    expect mailed(since) == ["fox@xn--mller-kva.de"]
  })
}

test "the code to join goes to the domain that was typed" with scenarios, test_tabs {
  play(() => {
    (tab, since) = (in_chromium(open_tab("/")), checkpoint())
    ask_to_join(tab, "Uwe", "uwe@straße.de")
    expect mailed(since) == ["uwe@xn--strae-oqa.de"]
    tab.type("Code", mailed_code(since))
    tab.click("Join")
    expect tab.is_visible("Menu for Uwe")
  })
}

test "the code to join doesn't go to an account whose address only counts as the same name"
    with scenarios {
  play(() => {
    _ = joined("Guest", email: "josé@οδοσ.gr")
    since = checkpoint()
    anonymous().send(Server.account.join("José", "josé@οδος.gr", "a-password", none))
    expect mailed(since) == ["josé@οδος.gr"]
  })
}

// ## Every kind of domain

// `mailed` is the same domain as a relay is given it. `sent` is what Chromium 156 made of it in an
// email field, and so what an earlier version saved for someone who joined there.
table Domain | typed: Str          | mailed: Str              | sent: Str {
  plain      | "Example.com"       | "example.com"            | "Example.com"
  accent     | "MÜLLER.de"         | "xn--mller-kva.de"       | "xn--mller-kva.de"
  loose      | "mu\u{308}ller.de"  | "xn--mller-kva.de"       | "xn--mller-kva.de"
  encoded    | "xn--mller-kva.de"  | "xn--mller-kva.de"       | "xn--mller-kva.de"
  sharp_s    | "straße.de"         | "xn--strae-oqa.de"       | "strasse.de"
  capital_s  | "STRAẞE.de"         | "xn--strae-oqa.de"       | "strasse.de"
  both       | "größe.de"          | "xn--gre-6ka8i.de"       | "xn--grsse-kua.de"
  sigma      | "οδος.gr"           | "xn--pxavbm.gr"          | "xn--pxavbq.gr"
  dotted_i   | "İ.tr"              | "xn--i-9bb.tr"           | "xn--i-9bb.tr"
  non_joiner | "نامه\u{200c}ای.ir" | "xn--mgba3gch31f060k.ir" | "xn--mgba3gch31f.ir"
  japanese   | "例え.テスト"       | "xn--r8jz45g.xn--zckzah" | "xn--r8jz45g.xn--zckzah"
}

// Leaves out a domain with an invisible character, which can't create an account.
fn can_join(domain: Domain) -> Bool { addresses.can_join("jo@{domain.typed}") }

test "each form mails the domain that was typed, whoever has an account at one like it"
    with scenarios, test_tabs {
  set_time_limit(5m)
  play(() => {
    ann = joined("Ann")
    book = ann.send(Server.books.start("Our kitchen"))
    hers = in_chromium(ann.open_tab("/books/{book}/family"))
    visitor = open_tab("/", browser: "phone")
    for domain in Domain.all.filter(can_join) {
      (typed, own) = ("{domain.name}@{domain.typed}", "{domain.name}@{domain.mailed}")
      earlier = joined("Guest", email: "{domain.name}@{domain.sent}")
      is_theirs = domain.sent.lower_ascii() == domain.mailed
      var since = checkpoint()
      hers.type("A relative's email", " {typed} ")
      hers.click("Invite a relative")
      expect mailed(since) == [own]
      expect earlier.send(Server.invitations.mine()).is_empty() == not is_theirs
      [listed] = ann.send(Server.family.list(book)).invited else panic("one is invited")
      expect unicode.lower(listed.address) == unicode.lower(typed)
      hers.click("Withdraw the invitation to {listed.address}")

      since = checkpoint()
      visitor.visit("/forgot-password")
      visitor.type("Email", " {typed} ")
      visitor.click("Send a link")
      expect mailed(since) == if is_theirs { [own] } else { [] }

      // An address that has an account can't get a second one in its other form.
      since = checkpoint()
      visitor.visit("/")
      ask_to_join(visitor, "Jo", " {typed} ", password: "another-password")
      expect mailed(since) == [own]
      visitor.type("Code", mailed_code(since))
      visitor.click("Join")
      expect visitor.is_visible("Menu for Jo") == not is_theirs
      if not is_theirs {
        visitor.click("Menu for Jo")
        visitor.click("Sign out")
      }
    }
  })
}

test "whoever joined in Chromium before still signs in by typing the same thing"
    with scenarios, test_tabs {
  set_time_limit(5m)
  play(() => {
    // No mail server is given these in ASCII, though Chromium converted them.
    odd: List<(Str, Str)> = [
      ("ｅｘａｍｐｌｅ。com", "example.com"),
      ("a\u{ad}b.de", "ab.de"),
      ("i❤\u{fe0f}.ws", "xn--i-7iq.ws"),
      ("🍕🍕🌶.ws", "xn--zh8h3ba.ws"),
    ]
    tab = in_chromium(open_tab("/"))
    for i, (typed, sent) in Domain.all.map(it => (it.typed, it.sent)) + odd {
      _ = joined("Guest", email: "jo{i}@{sent}")
      sign_in_by_form(tab, " jo{i}@{typed} ", password: "a-wrong-one")
      expect tab.is_visible("Those details don't match an account.")
      sign_in_by_form(tab, " jo{i}@{typed} ")
      tab.click("Menu for Guest")
      tab.click("Sign out")
    }
  })
}

test "if an address was saved in both forms, each account opens to its own password"
    with scenarios, test_tabs {
  play(() => {
    (typed, sent) =
      each(("fox@müller.de", "fox@xn--mller-kva.de"), ("uwe@straße.de", "uwe@strasse.de"))
    (_, second) = (joined("Guest", email: typed), joined("Guest", email: sent))
    _ = second.send(Server.account.rename(Edit.of("Guest", "Second")))
    second.send(Server.account.change_password("a-password", "another-password"))
    for (password, name) in [("a-password", "Guest"), ("another-password", "Second")] {
      tab = in_chromium(open_tab("/", browser: name))
      sign_in_by_form(tab, typed, password: password)
      expect tab.is_visible("Menu for {name}")
    }
  })
}
