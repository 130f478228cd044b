// The Family screen.
import test_tabs { css, open_tab }
import server/scenarios { becomes_true, checkpoint }
import ../books
import ../main { play }
import ../testing/kitchen { kitchen }
import ../testing/people { Couple, address, couple, join_by_form, joined, let_in, sign_in_by_form }

test "Ann invites Bo as her partner, and sees him arrive" with scenarios, test_tabs {
  play(() => {
    ann = joined("Ann")
    hers = ann.open_tab("/books/{ann.send(Server.books.start("Our kitchen"))}/family")
    hers.type("Your partner's email", "Bo@Example.com")
    hers.click("Invite your partner")
    expect hers.texts(css(".couple li > div")) == ["Ann", "bo@example.com Invited"]

    his = open_tab("/", browser: "phone")
    join_by_form(his, "Bo")
    his.click("Accept Our kitchen")
    expect his.is_visible("Family")
    expect becomes_true(5s, () => hers.texts(css(".couple li > div")) == ["Ann", "Bo"])
  })
}

test "José, whose address has an accent, is invited, signs in and reads the recipes"
    with scenarios, test_tabs {
  play(() => {
    home = kitchen()
    _ = joined("José")
    (hers, since) = (home.ann.open_tab("/books/{home.book}/family"), checkpoint())
    hers.type("A relative's email", "josé@example.com")
    hers.click("Invite a relative")
    expect hers.texts(css(".relatives li > div")) == ["josé@example.com Invited"]
    expect becomes_true(20s, () => since.outgoing_calls("MAIL josé@example.com").size == 1)

    his = open_tab("/", browser: "phone")
    sign_in_by_form(his, address("josé"))
    his.click("Accept Our kitchen")
    his.click("Bean chili")
    expect his.texts(css(".lines li"))[0] == "400 g Beans"
  })
}

test "a partner renames the book, withdraws an invitation and removes a relative"
    with scenarios, test_tabs {
  play(() => {
    Couple { ann, bo, book } = couple()
    _ = let_in(ann, book, "Cy", :relative)
    tab = bo.open_tab("/books/{book}/family")
    tab.type("Name of the book", "Sunday best")
    tab.click("Rename")
    expect tab.texts(css(".brand")) == ["Sunday best"]

    tab.type("A relative's email", "di@example.com")
    tab.click("Invite a relative")
    expect tab.texts(css(".relatives li > div")) == ["Cy cy@example.com", "di@example.com Invited"]
    tab.click("Withdraw the invitation to di@example.com")
    tab.click("Remove Cy")
    tab.click("Remove them")
    expect tab.count(css(".relatives li")) == 0
  })
}

test "two spellings of one address are one invitation, which is listed as it was typed"
    with scenarios, test_tabs {
  play(() => {
    Couple { ann, book, .. } = couple()
    (tab, listed) = (ann.open_tab("/books/{book}/family"), css(".relatives li > div"))
    for typed in ["Fox@MÜLLER.de", "fox@xn--mller-kva.de"] {
      tab.type("A relative's email", typed)
      tab.click("Invite a relative")
      expect tab.texts(listed) == ["fox@müller.de Invited"]
    }

    expect tab.is_visible("They've been invited already.")
    tab.click("Withdraw the invitation to fox@müller.de")
    tab.click("Invite a relative")
    expect tab.texts(listed) == ["fox@xn--mller-kva.de Invited"]
  })
}
