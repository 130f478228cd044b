// The lists of meals: the diary, a recipe's past meals, and the reminders.
import test_tabs { css }
import server/scenarios { becomes_true, wait }
import ../../share/recipe { Recipe }
import ../cooking
import ../main { play }
import ../recipes
import ../testing/kitchen { Kitchen, chili, dine, judging, kitchen, recording, simmer }

test "the diary has every meal by the day it was eaten, and a recipe has only its own"
    with scenarios, test_tabs {
  play(() => {
    home = kitchen()
    stew = home.bo.send(Server.recipes.add(home.book, Recipe { ..chili(), title: "Stew" }))
    dine(home, "2", :right, :too_little, day: "2027-02-20")
    dine(home, "3", :too_much, none, day: "2026-12-31", people: 6)
    _ = home.bo.send(
      recording(Kitchen { ..home, chili: stew }, "1", minutes: "90", day: "2027-01-05", people: 1)
    )

    tab = home.bo.open_tab("/books/{home.book}/meals")
    expect tab.is_visible("3 meals so far")
    expect tab.texts(css("tbody td:not(:last-child), .verdicts p")) == [
      "Feb 20, 2027",
      "Bean chili",
      "2 people",
      "Ann",
      "Chili: 2 tsp Ann: just right Bo: too little",
      "Simmering: 40 minutes Ann hasn't said yet Bo hasn't said yet",
      "Jan 5, 2027",
      "Stew",
      "1 person",
      "Bo",
      "Chili: 1 tsp Ann hasn't said yet Bo hasn't said yet",
      "Simmering: 90 minutes Ann hasn't said yet Bo hasn't said yet",
      "Dec 31, 2026",
      "Bean chili",
      "6 people",
      "Ann",
      "Chili: 3 tsp Ann: too much Bo hasn't said yet",
      "Simmering: 40 minutes Ann hasn't said yet Bo hasn't said yet",
    ]
    tab.type("Search", "stew")
    wait(1s)
    expect tab.texts(css(".used")) == ["Chili: 1 tsp", "Simmering: 90 minutes"]
    tab.click("Jan 5, 2027")
    expect tab.is_visible("Cooked by Bo on January 5, 2027")
    expect home.open_recipe(home.bo).texts(css(".row-link")) == ["Feb 20, 2027", "Dec 31, 2026"]
  })
}

test "a recipe's past meals have their numbers and notes in place of its name"
    with scenarios, test_tabs {
  play(() => {
    home = kitchen()
    dine(home, "3", :too_little, none, day: "2027-02-01", people: 6)
    tab = home.open_recipe(home.bo)
    tab.click("I cooked this")
    tab.type("Anything to remember?", "A new jar")
    tab.click("Save the meal")
    home.edit_recipe(it => it.serves = 4)
    tab.click("Go to the recipe")
    expect tab.texts(css("tbody td:not(:last-child)"))
      == ["Mar 1, 2027", "2 people A new jar", "Bo", "Feb 1, 2027", "6 people", "Ann"]
    expect tab.texts(css(".verdicts p"))[2] == "Chili: 3 tsp Ann: too little Bo hasn't said yet"
  })
}

test "an open diary follows meals as they're removed" with scenarios, test_tabs {
  play(() => {
    home = kitchen()
    (older, newer) = (dine(home, "1", none, none), dine(home, "2", none, none))
    tab = home.bo.open_tab("/books/{home.book}/meals")
    home.ann.send(Server.cooking.remove(home.book, newer))
    expect becomes_true(5s, () => tab.texts(css(".used b")) == ["1 tsp", "40 minutes"])
    home.ann.send(Server.cooking.remove(home.book, older))
    expect becomes_true(5s, () => tab.is_visible("0 meals so far"))
  })
}

test "a long diary is in pages, which reach its oldest meal" with scenarios, test_tabs {
  play(() => {
    home = kitchen()
    for day in 1..=26 {
      _ = home.ann.send(recording(home, "1", day: "2027-01-{day.zero_pad(2)}"))
    }

    tab = home.bo.open_tab("/books/{home.book}/meals")
    tab.click("Next page")
    expect tab.texts(css(".row-link")) == ["Jan 1, 2027"]
  })
}

test "a partner is reminded of the last three meals, until they've judged all of one"
    with scenarios, test_tabs {
  play(() => {
    home = kitchen()
    meals = [1, 2, 3, 4].map(day => dine(home, "1", :right, :right, day: "2027-02-0{day}"))
    home.bo.send(judging(home, meals[2], :right, line: simmer))
    home.ann.send(judging(home, meals[3], :right, line: simmer))
    tab = home.bo.open_tab("/")
    expect tab.texts(css(".reminder p")) == [
      "How was Bean chili? Ann cooked it on February 4, 2027.",
      "How was Bean chili? Ann cooked it on February 2, 2027.",
    ]
    tab.click(css(".reminder + .reminder a"))
    expect tab.is_visible("Cooked by Ann on February 2, 2027")
  })
}
