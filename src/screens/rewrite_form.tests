// The Rewrite button and its confirmation.
import test_tabs { BrowserTab, css }
import server/scenarios { TestClient, stored_rows, wait }
import ../../share/amount { of }
import ../../share/recipe { Line }
import ../main { play }
import ../recipes
import ../testing/kitchen { Kitchen, dine_twice, kitchen, settling_at, with_stock, written }
import ../testing/tabs { amounts, method_warning, open_for }

const confirm = "Rewrite the recipe"
const cells = css("dialog tbody td")

fn confirmation(home: Kitchen, client: TestClient, people: Str) -> BrowserTab {
  tab = open_for(home, client, people)
  tab.click("Rewrite for {people}")
  tab
}

test "a partner is offered a rewrite at another size, and canceling saves nothing"
    with scenarios, test_tabs {
  play(() => {
    home = with_stock()
    dine_twice(home)  // The suggestions then differ from what's written.
    (tab, saved) = (home.open_recipe(home.ann), stored_rows("recipes"))
    expect tab.count(css(".cook-for button")) == 0
    tab.type("Cook for", "6")
    tab.click("Rewrite for 6")
    expect tab.texts(cells)
      == ["Beans", "400 g", "1200 g", "Chili", "1 tsp", "3 tsp", "Stock", "⅓ cup", "1 cup"]
    expect tab.is_visible("Look over any amounts in the method, since they aren't scaled.")
    tab.click("Cancel")
    expect tab.count(cells) == 0 and stored_rows("recipes") == saved

    theirs = open_for(home, home.relative(), "6")
    expect theirs.is_visible(method_warning) and theirs.count(css(".cook-for button")) == 0
    tab.set_printing(true)
    expect not tab.is_visible("Rewrite for 6")
  })
}

test "a rewritten recipe opens at its new size for everyone, even if the reply was lost"
    with scenarios, test_tabs {
  play(() => {
    home = with_stock()
    hers = confirmation(home, home.ann, "6")
    hers.set_network(each(:ok, :lost_reply(1)))
    hers.click(confirm)
    wait(10s)
    expect hers.count(css("dialog, .cook-for button")) == 0 and not hers.is_visible(method_warning)
    for tab in [hers, home.open_recipe(home.bo), home.open_recipe(home.relative())] {
      expect tab.value("Cook for") == "6"
      expect tab.texts(css(".lines li")) == [
        "1200 g Beans",
        "3 tsp Chili Still being adjusted",
        "Salt",
        "1 cup Stock",
        "40 minutes Simmering Still being adjusted",
      ]
      tab.type("Cook for", "2")
      expect tab.texts(amounts) == ["400 g", "1 tsp", "", "⅓ cup", "40 minutes"]
    }

    editor = home.open_recipe(home.bo)
    editor.click("Edit")
    expect [1, 2, 3, 4, 5].map(it => editor.value("Amount {it}")) == ["1200", "3", "", "40", "1"]
    expect editor.value("Serves") == "6"
    editor.type("Amount 1", "1250")
    editor.click("Save the recipe")
    expect written(home)[0] == "1250 g"
  })
}

test "a recipe that's put away can be rewritten, and stays put away" with scenarios, test_tabs {
  play(() => {
    home = kitchen()
    cy = home.relative()
    home.ann.send(Server.recipes.set_put_away(home.book, home.chili, true))
    hers = confirmation(home, home.ann, "6")
    hers.click(confirm)
    expect home.recipe().serves == 6
    expect cy.open_tab("/").is_visible("There are no recipes in this book yet.")

    hers.click("Bring it back")
    theirs = home.open_recipe(cy)
    expect theirs.value("Cook for") == "6"
    expect theirs.texts(amounts) == ["1200 g", "3 tsp", "", "40 minutes"]
  })
}

test "a settled amount is scaled, and keeps who settled it and when" with scenarios, test_tabs {
  play(() => {
    home = with_stock()
    home.bo.send(settling_at(home, "1½"))
    wait(48h)
    confirmation(home, home.ann, "6").click(confirm)
    tab = home.open_recipe(if each(true, false) { home.ann } else { home.bo })
    expect tab.texts(css(".lines li"))[1]
      == "4½ tsp Chili Settled by Bo on Mar 1, 2027 Adjust again"
    tab.click("Adjust Chili again")
    expect home.recipe().lines[1].is_adjusting and written(home)[1] == "4½ tsp"
  })
}

test "a confirmation stays as it opened, and is refused once the recipe has changed"
    with scenarios, test_tabs {
  play(() => {
    home = with_stock()
    tab = confirmation(home, home.bo, "6")
    is_rewritten = each(true, false)
    if is_rewritten {
      confirmation(home, home.ann, "6").click(confirm)
    } else {
      home.edit_recipe(it => it.lines[0].amount = of("500"))
    }

    wait(5s)
    for _ in 0..2 {
      tab.click(confirm)
      expect tab.has_text(css("dialog"), "The recipe has changed since you opened this")
      expect tab.texts(cells)[..3] == ["Beans", "400 g", "1200 g"]
    }

    expect written(home)[0] == if is_rewritten { "1200 g" } else { "500 g" }
    expect home.recipe().serves == if is_rewritten { 6 } else { 2 }
  })
}

test "no rewrite is offered for a size that's refused" with scenarios, test_tabs {
  play(() => {
    home = with_stock()
    home.edit_recipe(it => it.lines[0].amount = of("5000"))
    tab = open_for(home, home.ann, "4")
    expect tab.screen().contains("For 4, “Beans” would come to more than 9999 g.")
    expect tab.count(css(".cook-for button")) == 0
  })
}

test "the confirmation lists all of the longest recipe" with scenarios, test_tabs {
  play(() => {
    home = kitchen()
    home.edit_recipe(it => {
      it.lines = List.filled_by(100, id => Line { id, name: "Herb {id}", amount: of("{id}") })
    })

    listed = confirmation(home, home.ann, "4").texts(cells)
    expect listed.size == 300 and listed[297..] == ["Herb 99", "99", "198"]
  })
}
