// Cooking for more people, or fewer, through the page.
import test_tabs { BrowserTab, css }
import server/scenarios { stored_rows }
import ../share/amount { of }
import ../share/recipe { Line }
import ./cooking { dine, judging }
import ./main { play }
import ./meals { open_meal }
import ./recipes { Kitchen, kitchen, simmer }

// The usual chili, with ⅓ cup of stock at the end of its lines.
fn with_stock() -> Kitchen {
  home = kitchen()
  home.edit_recipe(it => it.lines.push(Line { id: 5, name: "Stock", amount: of("⅓"), unit: :cup }))
  home
}

// Ann calls 3 tsp and 40 minutes too little at a meal for 6, and Bo calls 2 tsp and 50 minutes too
// much at one for 2. Returns the two meals.
fn dine_twice(home: Kitchen) -> ignorable (Text, Text) {
  large = dine(home, "3", :too_little, none, day: "2027-02-01", people: 6)
  home.ann.send(judging(home, large, :too_little, line: simmer))
  small = home.bo.send(cooking.recording(home, "2", minutes: "50", day: "2027-02-02"))
  home.bo.send(judging(home, small, :too_much))
  home.bo.send(judging(home, small, :too_much, line: simmer))
  (large, small)
}

const amounts = css(".lines b")
const next_time = css(".next-time")
const how_many = "How many was it for?"

test "a meal's page has its own batch, whatever the recipe serves now" with scenarios, test_tabs {
  play(() => {
    home = with_stock()
    (large, small) = dine_twice(home)
    is_relabeled = each(false, true)
    if is_relabeled { home.edit_recipe(it => it.serves = 4) }
    tab = open_meal(home, home.bo, large)
    expect tab.texts(amounts) == ["1200 g", "3 tsp", "", "1 cup", "40 minutes"]
    expect tab.texts(next_time)
      == ["Next time, try 4½ tsp for 6", "Next time, try 45 minutes for 6"]
    expect tab.screen().contains("as it was cooked that day, for 6.")
    expect tab.screen().contains("It said then that it served 2, and now says 4.") == is_relabeled

    other = open_meal(home, home.bo, small)
    expect other.texts(amounts) == ["400 g", "2 tsp", "", "⅓ cup", "50 minutes"]
    expect other.texts(next_time)[0] == "Next time, try 1½ tsp for 2"
  })
}

test "changing the number in the form refills just what the cook hasn't typed"
    with scenarios, test_tabs {
  play(() => {
    home = with_stock()
    home.edit_recipe(it => it.lines[0].is_adjusting = true)
    tab = home.open_recipe(home.ann)
    tab.click("I cooked this")
    tab.type(how_many, "6")
    expect [tab.value("Beans"), tab.value("Chili"), tab.value("Simmering")] == ["1200", "3", "40"]
    tab.type("Chili", "2½")
    tab.type(how_many, "4")
    expect [tab.value("Beans"), tab.value("Chili"), tab.value("Simmering")] == ["800", "2½", "40"]
    tab.click("Save the meal")
    expect tab.texts(amounts) == ["800 g", "2½ tsp", "", "⅔ cup", "40 minutes"]
  })
}

test "the form refills with the suggestion for that number, from the verdicts that it opened with"
    with scenarios, test_tabs {
  play(() => {
    home = with_stock()
    meal = dine(home, "1", :too_little, none)
    dine(home, "1¼", none, :too_much)
    tab = home.open_recipe(home.bo)
    tab.click("I cooked this")
    expect tab.value("Chili") == "1⅛"
    home.ann.send(judging(home, meal, none))
    scenarios.wait(5s)
    tab.type(how_many, "6")
    expect tab.value("Chili") == "3½"
  })
}

test "the form refuses a number that isn't one, or that takes a line past 9999"
    with scenarios, test_tabs {
  play(() => {
    home = with_stock()
    home.edit_recipe(it => it.lines[0].amount = of("5000"))
    tab = home.open_recipe(home.ann)
    tab.click("I cooked this")
    for typed in ["0", "25", "2½", "4"] {
      tab.type(how_many, typed)
      tab.click("Save the meal")
      expect tab.count(css("dialog .field-error")) == 1 and stored_rows("meals").is_empty()
    }

    expect tab.is_visible("For 4, “Beans” would come to more than 9999 g.")
  })
}
