import test_tabs { css }
import server/scenarios { anonymous }
import ../share/amount { of }
import ./main { play }
import ./testing/kitchen { chili, kitchen, spice }
import ./testing/people { couple, joined }
import ./testing/tabs { open_new_recipe, paste }

test "a relative reads a recipe but can't change it, and a stranger can do neither" with scenarios {
  play(() => {
    home = kitchen()
    (cy, mal, reading) =
      (home.relative(), joined("Mal"), Server.recipes.page(home.book, home.chili))
    expect cy.send(reading).recipe == chili()
    expect mal.send(reading) fails e and e.message == "That book isn't on your shelf."
    expect anonymous().send(reading) fails e and e.kind is :signed_out

    change = Edit.of(chili(), Recipe { title: "Mine" })
    for (client, status) in [(cy, 403), (mal, 404)] {
      expect client.post_call(Server.recipes.add(home.book, chili())).status() == status
      expect client.post_call(Server.recipes.update(home.book, home.chili, change)).status()
        == status
      expect client.post_call(Server.recipes.set_put_away(home.book, home.chili, true)).status()
        == status
    }
  })
}

test "a recipe that's put away is hidden from relatives until it's brought back" with scenarios {
  play(() => {
    home = kitchen()
    cy = home.relative()
    home.ann.send(Server.recipes.set_put_away(home.book, home.chili, true))
    expect cy.send(Server.recipes.contents(home.book)).is_empty()
    expect cy.send(Server.recipes.page(home.book, home.chili)) fails e and e.kind is :not_found
    home.bo.send(Server.recipes.set_put_away(home.book, home.chili, false))
    expect cy.send(Server.recipes.contents(home.book)).size == 1
  })
}

test "lines that can't be told apart or adjusted are refused, and so are too many" with scenarios {
  play(() => {
    home = kitchen()
    expect home.edit_recipe(it => it.lines[0].id = spice) fails e
      and e.message.contains("add it again")
    expect home.edit_recipe(it => it.lines[1].amount = none) fails e
      and e.message.contains("start from")
    home.edit_recipe(it => it.lines = List.filled_by(100, id => Line { id, name: "Salt" }))
    expect home.edit_recipe(it => it.lines.push(Line { id: 100, name: "Salt" })) fails e
      and e.message.contains("up to 100 lines")
  })
}

// ## Through the page

test "a partner writes a recipe, and is told of each mistake" with scenarios, test_tabs {
  play(() => {
    tab = couple().bo.open_tab("/")
    expect tab.is_visible("There are no recipes in this book yet.")
    tab.click("Add a recipe")
    tab.type("Name of the dish", "Roast chicken")
    tab.click("Add a time or heat")
    tab.type("Name 1", "In the oven")
    tab.click("Still adjusting 1")
    tab.click("Add an ingredient")
    tab.type("Amount 2", "a bit")
    tab.type("Unit 2", "tsp")
    tab.type("Name 2", "Thyme")
    tab.click("Save the recipe")
    expect tab.is_visible("This must be an amount up to 9999, such as 2, 1.5 or 1 1/2.")
    tab.type("Amount 2", "1 1/2")
    tab.click("Save the recipe")
    expect tab.is_visible("Give an amount to start from.")
    tab.type("Amount 1", "75")
    tab.click("Save the recipe")
    expect tab.texts(css(".lines li"))
      == ["1½ tsp Thyme", "75 minutes In the oven Still being adjusted"]
  })
}

test "a new recipe serves 2, and its editor takes a whole number from 1 to 24"
    with scenarios, test_tabs {
  play(() => {
    home = kitchen()
    tab = home.bo.open_tab("/")
    tab.click("Add a recipe")
    expect tab.value("Serves") == "2"
    tab.visit("/books/{home.book}/recipes/{home.chili}/edit")
    for typed in ["0", "25", "2½", ""] {
      tab.type("Serves", typed)
      tab.click("Save the recipe")
      expect tab.count(css(".serves .field-error")) == 1 and home.recipe() == chili()
    }

    tab.type("Serves", "24")
    tab.click("Save the recipe")
    expect home.recipe() == Recipe { ..chili(), serves: 24 }
  })
}

test "lines are moved and removed, and keep their ids" with scenarios, test_tabs {
  play(() => {
    home = kitchen()
    tab = home.open_recipe(home.bo)
    tab.click("Edit")
    tab.click("Remove line 4")
    tab.press_in("Move Beans", "space")
    tab.press("arrowdown")
    tab.press("space")
    tab.click("Save the recipe")
    expect home.recipe().lines.map(line => line.id) == [spice, 1, 3]
  })
}

test "when both partners edit a recipe at once, neither's change is lost"
    with scenarios, test_tabs {
  play(() => {
    home = kitchen()
    tab = home.open_recipe(home.bo)
    tab.click("Edit")
    tab.type("Amount 1", "500")
    home.edit_recipe(it => it.title = "Winter chili")
    tab.click("Save the recipe")
    expect home.recipe().lines[0].amount == of("400")
    tab.click("Save the recipe")
    expect home.recipe().lines[0].amount == of("500") and home.recipe().title == "Winter chili"
  })
}

test "a pasted list becomes lines of the recipe" with scenarios, test_tabs {
  play(() => {
    tab = open_new_recipe("Pancakes")
    paste(tab, "1 1/2 cups milk\n2 eggs\nbutter")
    tab.click("Save the recipe")
    expect tab.texts(css(".lines li")) == ["1½ cups milk", "2 eggs", "butter"]
    expect not tab.screen().contains("1 1/2")
  })
}

test "a half-written recipe comes back after a reload" with scenarios, test_tabs {
  play(() => {
    tab = open_new_recipe("Toast")
    tab.click("Add a time or heat")
    tab.type("Amount 1", "2.5")
    tab.type("Name 1", "Under the grill")
    scenarios.wait(5s)
    tab.reload()
    tab.click("Save the recipe")
    expect tab.texts(css("h1, .lines li")) == ["Toast", "2½ minutes Under the grill"]
  })
}

test "an open editor follows the other partner's removal of a line" with scenarios, test_tabs {
  play(() => {
    home = kitchen()
    tab = home.open_recipe(home.bo)
    tab.click("Edit")
    tab.type("Amount 4", "50")
    home.edit_recipe(it => _ = it.lines.remove(0))
    expect scenarios.becomes_true(5s, () => not tab.is_visible("Remove line 4"))
    expect tab.value("Name 3") == "Simmering" and tab.value("Amount 3") == "50"
  })
}
