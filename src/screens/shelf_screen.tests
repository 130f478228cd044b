// Someone's shelf of books.
import test_tabs { css, open_tab }
import server/scenarios
import ../books
import ../family
import ../main { play }
import ../recipes
import ../testing/kitchen { chili }
import ../testing/people { Couple, address, couple, join_by_form, joined, let_in }

test "a newcomer starts a book, which is on nobody else's shelf" with scenarios, test_tabs {
  play(() => {
    tab = open_tab("/books")
    join_by_form(tab, "Ann")
    tab.type("Name of the book", "Our kitchen")
    tab.click("Start the book")
    tab.visit("/books")
    expect tab.texts(css(".cover h2")) == ["Our kitchen"]
    expect joined("Mal").send(Server.books.shelf()).is_empty()
  })
}

test "someone with one book goes straight to it, unless they're invited to another"
    with scenarios, test_tabs {
  play(() => {
    Couple { bo, book, .. } = couple()
    tab = bo.open_tab("/")
    expect tab.address() == "/books/{book}"

    di = joined("Di")
    di.send(Server.family.invite(di.send(Server.books.start("Pies")), :relative, address("bo")))
    tab.visit("/")
    expect tab.is_visible("Di invites you to read “Pies”.")
    tab.click("Decline Pies")
    tab.click("Decline")
    expect tab.texts(css(".cover h2")) == ["Our kitchen"] and not tab.is_visible("Accept Pies")
  })
}

test "a relative takes a book off their shelf" with scenarios, test_tabs {
  play(() => {
    Couple { ann, book, .. } = couple()
    tab = let_in(ann, book, "Cy", :relative).open_tab("/books")
    expect tab.is_visible("Kept by Ann and Bo")
    tab.click("Leave Our kitchen")
    tab.click("Leave the book")
    expect tab.count(css(".cover")) == 0
  })
}

test "only a blank book can be thrown away" with scenarios, test_tabs {
  play(() => {
    Couple { bo, book, .. } = couple()
    [written, offered, shared, _] =
      ["A", "B", "C", "Spare"].map(title => bo.send(Server.books.start(title))) else never
    _ = bo.send(Server.recipes.add(written, chili()))
    bo.send(Server.family.invite(offered, :partner, address("di")))
    _ = let_in(bo, shared, "Cy", :relative)
    for id in [book, written, offered, shared] {
      expect bo.send(Server.books.discard(id)) fails e and e.kind is :forbidden
    }

    tab = bo.open_tab("/books")
    expect tab.count(css(".cover button")) == 1
    tab.click("Throw away Spare")
    expect tab.texts(css(".cover h2")) == ["Our kitchen", "A", "B", "C"]
  })
}
