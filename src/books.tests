import test_tabs { css, open_tab }
import server/scenarios
import ./account { join_by_form, joined }
import ./main { play }

test "a newcomer starts a book, which is on nobody else's shelf" with scenarios, test_tabs {
  play(() => {
    tab = open_tab("/books")
    join_by_form(tab, "Ann")
    tab.type("Name of the book", "Our kitchen")
    tab.click("Start the book")
    tab.visit("/books")
    expect tab.texts(css(".cover h2")) == ["Our kitchen"]
    expect joined("Mal").send(Server.books.shelf()).is_empty()
  })
}
