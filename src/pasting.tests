// Pasting a list of ingredients, through the page.
import test_tabs { BrowserTab, css }
import server/scenarios
import ./main { play }
import ./testing/tabs { open_new_recipe, paste }

const no_amount_warning = "This line has no amount, so it won't be scaled."

// The numbers of the lines that the editor says that of.
fn marked(tab: BrowserTab) -> List<Int> {
  var numbers = List<Int>()
  for i, line in tab.texts(css(".line")) {
    if line.contains(no_amount_warning) { numbers.push(i + 1) }
  }

  numbers
}

test "pasted times and heat stay as they are at another size, and ingredients are scaled"
    with scenarios, test_tabs {
  play(() => {
    lines: List<Str> = [
      "180°C", "40 minutes", "25 min baking", "2 lbs beef", "1 1\u{2044}2 cups flour",
      "2\u{a0}cups rice", "2 large eggs",
    ]
    tab = open_new_recipe("Stew")
    paste(tab, lines.join("\n"))
    expect [tab.value("Name 1"), tab.value("Name 2")] == ["", ""] and marked(tab).is_empty()
    tab.click("Save the recipe")
    expect tab.count(css(".name .field-error")) == 2
    tab.type("Name 1", "Oven")
    tab.type("Name 2", "Resting")
    tab.click("Save the recipe")
    tab.type("Cook for", "6")
    expect tab.texts(css(".spread h2, .lines li")) == [
      "Ingredients",
      "6 lb beef",
      "4½ cups flour",
      "6 cups rice",
      "6 large eggs",
      "Time and heat",
      "180 °C Oven",
      "40 minutes Resting",
      "25 minutes baking",
    ]
  })
}

test "a pasted line that can't be read keeps its words, and is marked until it has an amount"
    with scenarios, test_tabs {
  play(() => {
    var lines: List<Str> = [
      "1 lb 2 oz beef", "2 to 3 tsp cumin", "1 and 1/2 cups milk", "2 400g tins", "350 F oven",
      "30 seconds whisking", "salt, to taste",
    ]
    tab = open_new_recipe("Stew")
    paste(tab, lines.join("\n"))
    for i, line in lines {
      expect tab.value("Amount {i + 1}") == "" and tab.value("Name {i + 1}") == line
    }

    expect marked(tab) == [1, 2, 3, 4, 5, 6]
    tab.type("Amount 4", "2")
    tab.type("Name 4", "400g tins")
    expect marked(tab) == [1, 2, 3, 5, 6]
    tab.click("Save the recipe")
    tab.type("Cook for", "6")
    lines[3] = "6 400g tins"
    expect tab.texts(css(".lines li")) == lines.map(it => Text(it))

    tab.click("Edit")
    expect marked(tab) == [1, 2, 3, 5, 6]
  })
}
