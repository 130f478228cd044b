// The screens that add a recipe and edit one.
import test_tabs { BrowserTab, css }
import server/scenarios
import ../../share/amount { of }
import ../../share/recipe { Recipe }
import ../main { play }
import ../testing/kitchen { add_line, chili, kitchen, spice, standing, teaspoons, too_hot, twin }
import ../testing/people { couple }
import ../testing/tabs { open_new_recipe, paste }

test "a partner writes a recipe, and is told of each mistake" with scenarios, test_tabs {
  play(() => {
    tab = couple().bo.open_tab("/")
    expect tab.is_visible("There are no recipes in this book yet.")
    tab.click("Add a recipe")
    tab.type("Name of the dish", "Roast chicken")
    tab.click("Add a time or heat")
    tab.type("Name 1", "In the oven")
    tab.click("Still adjusting 1")
    tab.click("Add an ingredient")
    tab.type("Amount 2", "a bit")
    tab.type("Unit 2", "tsp")
    tab.type("Name 2", "Thyme")
    tab.click("Save the recipe")
    expect tab.is_visible("This must be an amount up to 9999, such as 2, 1.5 or 1 1/2.")
    tab.type("Amount 2", "1 1/2")
    tab.click("Save the recipe")
    expect tab.is_visible("Give an amount to start from.")
    tab.type("Amount 1", "75")
    tab.click("Save the recipe")
    expect tab.texts(css(".lines li"))
      == ["1½ tsp Thyme", "75 minutes In the oven Still being adjusted"]
  })
}

test "a new recipe serves 2, and its editor takes a whole number from 1 to 24"
    with scenarios, test_tabs {
  play(() => {
    home = kitchen()
    tab = home.bo.open_tab("/")
    tab.click("Add a recipe")
    expect tab.value("Serves") == "2"
    tab.visit("/books/{home.book}/recipes/{home.chili}/edit")
    for typed in ["0", "25", "2½", ""] {
      tab.type("Serves", typed)
      tab.click("Save the recipe")
      expect tab.count(css(".serves .field-error")) == 1 and home.recipe() == chili()
    }

    tab.type("Serves", "24")
    tab.click("Save the recipe")
    expect home.recipe() == Recipe { ..chili(), serves: 24 }
  })
}

test "lines are moved and removed, and keep their ids" with scenarios, test_tabs {
  play(() => {
    home = kitchen()
    tab = home.open_recipe(home.bo)
    tab.click("Edit")
    tab.click("Remove line 4")
    tab.press_in("Move Beans", "space")
    tab.press("arrowdown")
    tab.press("space")
    tab.click("Save the recipe")
    expect home.recipe().lines.map(line => line.id) == [spice, 1, 3]
  })
}

test "when both partners edit a recipe at once, neither's change is lost"
    with scenarios, test_tabs {
  play(() => {
    home = kitchen()
    tab = home.open_recipe(home.bo)
    tab.click("Edit")
    tab.type("Amount 1", "500")
    home.edit_recipe(it => it.title = "Winter chili")
    tab.click("Save the recipe")
    expect home.recipe().lines[0].amount == of("400")
    tab.click("Save the recipe")
    expect home.recipe().lines[0].amount == of("500") and home.recipe().title == "Winter chili"
  })
}

test "a half-written recipe comes back after a reload" with scenarios, test_tabs {
  play(() => {
    tab = open_new_recipe("Toast")
    tab.click("Add a time or heat")
    tab.type("Amount 1", "2.5")
    tab.type("Name 1", "Under the grill")
    scenarios.wait(5s)
    tab.reload()
    tab.click("Save the recipe")
    expect tab.texts(css("h1, .lines li")) == ["Toast", "2½ minutes Under the grill"]
  })
}

test "an open editor follows the other partner's removal of a line" with scenarios, test_tabs {
  play(() => {
    home = kitchen()
    tab = home.open_recipe(home.bo)
    tab.click("Edit")
    tab.type("Amount 4", "50")
    home.edit_recipe(it => _ = it.lines.remove(0))
    expect scenarios.becomes_true(5s, () => not tab.is_visible("Remove line 4"))
    expect tab.value("Name 3") == "Simmering" and tab.value("Amount 3") == "50"
  })
}

// ## The names of lines

test "the editor says that verdicts stay with a tasted line while its name is being changed"
    with scenarios, test_tabs {
  play(() => {
    home = too_hot()
    if each(false, true) { home.edit_recipe(it => it.lines = [twin]) }
    add_line(home, teaspoons(10, "Cumin"))
    (tab, notice) = (home.open_recipe(home.ann), css(".renaming"))
    tab.click("Edit")
    tab.type("Name 2", "Chili")
    expect tab.count(notice) == 0
    tab.type("Name 1", "Chili flakes")
    expect tab.texts(notice) == [
      "You've tasted “Chili”, and its verdicts stay with this line. Another ingredient needs a new line.",
    ]

    tab.click("Save the recipe")
    expect tab.texts(css(`.line:has([aria-label="Name 2"]) .field-error`)) == [
      "That name belongs to the line that's now called “Chili flakes”. Try a name such as “Chili, to garnish”.",
    ]
    tab.type("Name 2", "Chili, to garnish")
    tab.click("Save the recipe")
    expect tab.texts(css(".next-time"))
      == ["Next time, try ½ tsp for 2", "Next time, try 1 tsp for 2"]
  })
}

test "two lines may share a name until one is adjusted" with scenarios, test_tabs {
  play(() => {
    tab = open_new_recipe("Crumble")
    paste(tab, "100 g Butter\n20 g Butter")
    if each(true, false) {
      tab.click("Save the recipe")
      expect tab.texts(css(".lines li")) == ["100 g Butter", "20 g Butter"]
      tab.click("Edit")
    }

    tab.click("Still adjusting 2")
    tab.click("Save the recipe")
    expect tab.texts(css(`.line:has([aria-label="Name 2"]) .field-error`)) == [
      "Another line is called “Butter”, and one that's adjusted or tasted can't share its name. Try a name such as “Butter, to garnish”.",
    ]
    tab.type("Name 2", "Butter, for the top")
    tab.click("Save the recipe")
    expect tab.texts(css(".progress h3")) == ["Butter, for the top"]
  })
}

// ## Paste a list

test "a pasted list becomes lines of the recipe" with scenarios, test_tabs {
  play(() => {
    tab = open_new_recipe("Pancakes")
    paste(tab, "1 1/2 cups milk\n2 eggs\nbutter")
    tab.click("Save the recipe")
    expect tab.texts(css(".lines li")) == ["1½ cups milk", "2 eggs", "butter"]
    expect not tab.screen().contains("1 1/2")
  })
}

const no_amount_warning = "This line has no amount, so it won't be scaled."

// The numbers of the lines that the editor says that of.
fn marked(tab: BrowserTab) -> List<Int> {
  var numbers = List<Int>()
  for i, line in tab.texts(css(".line")) {
    if line.contains(no_amount_warning) { numbers.push(i + 1) }
  }

  numbers
}

test "pasted times and heat stay as they are at another size, and ingredients are scaled"
    with scenarios, test_tabs {
  play(() => {
    lines: List<Str> = [
      "180°C", "40 minutes", "25 min baking", "2 lbs beef", "1 1\u{2044}2 cups flour",
      "2\u{a0}cups rice", "2 large eggs",
    ]
    tab = open_new_recipe("Stew")
    paste(tab, lines.join("\n"))
    expect [tab.value("Name 1"), tab.value("Name 2")] == ["", ""] and marked(tab).is_empty()
    tab.click("Save the recipe")
    expect tab.count(css(".name .field-error")) == 2
    tab.type("Name 1", "Oven")
    tab.type("Name 2", "Resting")
    tab.click("Save the recipe")
    tab.type("Cook for", "6")
    expect tab.texts(css(".spread h2, .lines li")) == [
      "Ingredients",
      "6 lb beef",
      "4½ cups flour",
      "6 cups rice",
      "6 large eggs",
      "Time and heat",
      "180 °C Oven",
      "40 minutes Resting",
      "25 minutes baking",
    ]
  })
}

test "a pasted line that can't be read keeps its words, and is marked until it has an amount"
    with scenarios, test_tabs {
  play(() => {
    var lines: List<Str> = [
      "1 lb 2 oz beef", "2 to 3 tsp cumin", "1 and 1/2 cups milk", "2 400g tins", "350 F oven",
      "30 seconds whisking", "salt, to taste",
    ]
    tab = open_new_recipe("Stew")
    paste(tab, lines.join("\n"))
    for i, line in lines {
      expect tab.value("Amount {i + 1}") == "" and tab.value("Name {i + 1}") == line
    }

    expect marked(tab) == [1, 2, 3, 4, 5, 6]
    tab.type("Amount 4", "2")
    tab.type("Name 4", "400g tins")
    expect marked(tab) == [1, 2, 3, 5, 6]
    tab.click("Save the recipe")
    tab.type("Cook for", "6")
    lines[3] = "6 400g tins"
    expect tab.texts(css(".lines li")) == lines.map(it => Text(it))

    tab.click("Edit")
    expect marked(tab) == [1, 2, 3, 5, 6]
  })
}

test "a pasted number with no unit is scaled if it begins its line, whatever it means"
    with scenarios, test_tabs {
  play(() => {
    tab = open_new_recipe("Stew")
    paste(tab, "4 gas mark\nGas mark 4\n1 h baking")
    expect marked(tab) == [2]
    tab.click("Save the recipe")
    tab.type("Cook for", "6")
    expect tab.texts(css(".spread h2, .lines li"))
      == ["Ingredients", "12 gas mark", "Gas mark 4", "3 h baking"]
  })
}

test "Ann clears the list and pastes the chili in again" with scenarios, test_tabs {
  play(() => {
    home = too_hot()
    (pasted, expected) =
      each(("1 tsp chili", "chili: ½ tsp; Bo 1 too much"), ("1 g chili", "chili: 1 g"))
    tab = home.open_recipe(home.ann)
    tab.click("Edit")
    tab.click("Remove line 1")
    paste(tab, pasted)
    tab.click("Still adjusting 1")
    tab.click("Save the recipe")
    expect standing(home) == [expected]
  })
}
