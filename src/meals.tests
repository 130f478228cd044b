import test_tabs { css }
import server/private_rows { Private }
import server/scenarios { becomes_true, kill, start, stored_rows, wait }
import ../share/amount { of }
import ./cooking
import ./main { play, settings_for_mail }
import ./recipes
import ./state { Meal }
import ./testing/kitchen {
  Kitchen, chili, dine, judging, kitchen, recording, rewriting_for, simmer,
}
import ./testing/old_books { main_after }
import ./testing/people { address, sign_in_by_form }
import ./testing/tabs { open_meal }

const pressed = css("[aria-pressed=true]")

test "Bo records a meal, and each sees the other's verdict move the suggestion"
    with scenarios, test_tabs {
  play(() => {
    home = kitchen()
    dine(home, "1", :too_little, :too_little)
    his = home.open_recipe(home.bo)
    his.click("I cooked this")
    expect [his.value("Chili"), his.value("Simmering"), his.value("Day")]
      == ["1½", "40", "2027-03-01"]
    his.type("Chili", "3")
    his.type("Day", "2027-03-05")
    his.click("Save the meal")
    expect his.is_visible("That day hasn't come yet.")
    his.type("Day", "2027-02-27")
    his.click("Save the meal")
    expect his.is_visible("Cooked by Bo on February 27, 2027")
    expect his.texts(css(".tried h2")) == ["Chili: 3 tsp", "Simmering: 40 minutes"]

    his.click("Simmering was just right")
    hers = home.ann.open_tab(his.address())
    expect hers.texts(css(".theirs")) == ["Bo hasn't said yet.", "Bo says just right"]
    hers.click("Chili was too much")
    hers.click("Simmering was just right")
    expect becomes_true(
      5s,
      () => his.texts(css(".theirs")) == ["Ann says too much", "Ann says just right"],
    )
    expect his.texts(css(".next-time"))
      == ["Next time, try 2 tsp for 2", "Just right for two 40 minutes"]
    expect his.texts(pressed) == ["just right"]
  })
}

test "a day before 1900 is refused beside Day, and nothing is saved" with scenarios, test_tabs {
  play(() => {
    home = kitchen()
    tab = home.open_recipe(home.bo)
    tab.click("I cooked this")

    // The form itself stops a year that has too few digits.
    for (day, message) in [
      ("0027-01-01", "Enter the year in full."),
      ("1899-12-31", "Enter a day in 1900 or later."),
    ] {
      tab.type("Day", day)
      tab.click("Save the meal")
      expect stored_rows("meals").is_empty()
      expect tab.texts(css("div:has(> label > [type=date]) > .field-error")) == [Text(message)]
    }

    tab.type("Day", "1900-01-01")
    tab.click("Save the meal")
    expect tab.is_visible("Cooked by Bo on January 1, 1900")
  })
}

fn main_with_an_ancient_meal() -> u8 {
  day = time.Date.parse("0027-01-01") else panic("that's a date")
  main_after((db, (book_id, recipe_id), cook_id) => {
    meal = Meal { recipe_id, cooked: chili(), day, cook_id, note: "" }
    db.meals.put((book_id, "ancient"), Private(book_id, meal))
  })
}

test "a meal that an earlier version saved for the year 27 stays, and can be judged"
    with scenarios, test_tabs {
  scenarios.run(main_with_an_ancient_meal, settings: settings_for_mail(), () => {
    home = kitchen()
    kill()
    start([])
    tab = home.bo.open_tab("/books/{home.book}/meals")
    tab.click(css(".row-link"))
    tab.click("Chili was too much")
    expect tab.texts(css(".next-time"))[0] == "Next time, try ½ tsp for 2"
  })
}

// These pick out each icon by a stroke, in a box that's 24 wide. An arrow's head starts in the
// middle and goes 7 to the right for too little, and 7 to the left for too much. The heart has
// arcs.
table stroke_of(verdict: Verdict) -> Str {
  :too_little => `path[d*="M12 5l7 7"]`
  :right      => `path[d*="a"]`
  :too_much   => `path[d*="M12 19l-7-7"]`
}

test "a verdict's arrow points the way that the amount should go, wherever it's shown"
    with scenarios, test_tabs {
  play(() => {
    home = kitchen()
    (verdict, words) = each(
      (Verdict.too_little, "too little"),
      (Verdict.right, "just right"),
      (Verdict.too_much, "too much"),
    )
    (tab, icon) =
      (open_meal(home, home.ann, dine(home, "1", none, verdict)), ":has({stroke_of(verdict)})")
    expect tab.texts(css(".choices button{icon}")) == [words, words]  // chili and simmering
    expect tab.texts(css(".theirs{icon}")) == ["Bo says {words}"]
    expect tab.name_of(css(".chart .mark{icon}")) == "1 tsp was {words}"
    tab.click("Go to the recipe")
    expect tab.texts(css(".legend > span{icon}")) == [words]
    expect tab.texts(css(".verdicts .verdict-chip{icon}")) == ["Bo: {words}"]
  })
}

test "changing a verdict or taking it back leaves the other's alone" with scenarios, test_tabs {
  play(() => {
    home = kitchen()
    tab = open_meal(home, home.ann, dine(home, "1", :right, :too_little))
    tab.click("Chili was too much")
    expect tab.texts(pressed) == ["too much"]
    tab.click("Take back your verdict on Chili")
    expect tab.count(pressed) == 0 and tab.texts(css(".theirs"))[0] == "Bo says too little"
    expect not tab.is_visible("Remove this meal")
  })
}

test "a meal looks the same after its recipe is edited, rewritten and put away"
    with scenarios, test_tabs {
  play(() => {
    home = kitchen()
    meal = dine(home, "2", :right, :too_much)
    before = home.bo.send(Server.meals.page(home.book, meal))
    home.edit_recipe(it => it = Recipe {
      title: "Stew",
      lines: [Line { id: 1, name: "Beef", amount: of("9") }],
    })

    home.ann.send(rewriting_for(home, 6))
    home.ann.send(Server.recipes.set_put_away(home.book, home.chili, true))
    expect home.bo.send(Server.meals.page(home.book, meal)) == before
    expect open_meal(home, home.bo, meal).texts(css("h1, .lines li"))
      == ["Bean chili", "400 g Beans", "2 tsp Chili", "Salt", "40 minutes Simmering"]
  })
}

test "an open form keeps its amounts, and isn't saved if the recipe has changed"
    with scenarios, test_tabs {
  play(() => {
    home = kitchen()
    meal = dine(home, "1", none, none, day: "2027-02-01")
    tab = home.open_recipe(home.bo)
    tab.click("I cooked this")
    home.ann.send(judging(home, meal, :too_little))
    home.edit_recipe(it => it.lines[0].amount = of("800"))
    wait(5s)
    expect tab.value("Chili") == "1"
    tab.click("Save the meal")
    expect tab.has_text(css("dialog"), "The recipe has just been changed.")
    expect stored_rows("meals").size == 1
  })
}

test "a meal is recorded once whatever the network does, and its cook can remove it"
    with scenarios, test_tabs {
  play(() => {
    home = kitchen()
    tab = home.open_recipe(home.ann)
    tab.click("I cooked this")
    tab.set_network(each(:lost_request(1), :lost_reply(1), :repeat(5s)))
    tab.click("Save the meal")
    wait(45s)
    expect stored_rows("meals").size == 1
    tab.set_network(:ok)
    tab.click("Remove this meal")
    tab.click("Remove it")
    expect stored_rows("meals").is_empty() and tab.is_visible("I cooked this")
  })
}

test "a relative who opens a meal's address is told that it isn't for them"
    with scenarios, test_tabs {
  play(() => {
    home = kitchen()
    tab = open_meal(home, home.relative(), dine(home, "1", :right, :right))
    expect tab.has_text(css("h1"), "That's only for the two who keep this book.")
  })
}

test "the diary has every meal by the day it was eaten, and a recipe has only its own"
    with scenarios, test_tabs {
  play(() => {
    home = kitchen()
    stew = home.bo.send(Server.recipes.add(home.book, Recipe { ..chili(), title: "Stew" }))
    dine(home, "2", :right, :too_little, day: "2027-02-20")
    dine(home, "3", :too_much, none, day: "2026-12-31", people: 6)
    _ = home.bo.send(
      recording(Kitchen { ..home, chili: stew }, "1", minutes: "90", day: "2027-01-05", people: 1)
    )

    tab = home.bo.open_tab("/books/{home.book}/meals")
    expect tab.is_visible("3 meals so far")
    expect tab.texts(css("tbody td:not(:last-child), .verdicts p")) == [
      "Feb 20, 2027",
      "Bean chili",
      "2 people",
      "Ann",
      "Chili: 2 tsp Ann: just right Bo: too little",
      "Simmering: 40 minutes Ann hasn't said yet Bo hasn't said yet",
      "Jan 5, 2027",
      "Stew",
      "1 person",
      "Bo",
      "Chili: 1 tsp Ann hasn't said yet Bo hasn't said yet",
      "Simmering: 90 minutes Ann hasn't said yet Bo hasn't said yet",
      "Dec 31, 2026",
      "Bean chili",
      "6 people",
      "Ann",
      "Chili: 3 tsp Ann: too much Bo hasn't said yet",
      "Simmering: 40 minutes Ann hasn't said yet Bo hasn't said yet",
    ]
    tab.type("Search", "stew")
    wait(1s)
    expect tab.texts(css(".used")) == ["Chili: 1 tsp", "Simmering: 90 minutes"]
    tab.click("Jan 5, 2027")
    expect tab.is_visible("Cooked by Bo on January 5, 2027")
    expect home.open_recipe(home.bo).texts(css(".row-link")) == ["Feb 20, 2027", "Dec 31, 2026"]
  })
}

test "a recipe's past meals have their numbers and notes in place of its name"
    with scenarios, test_tabs {
  play(() => {
    home = kitchen()
    dine(home, "3", :too_little, none, day: "2027-02-01", people: 6)
    tab = home.open_recipe(home.bo)
    tab.click("I cooked this")
    tab.type("Anything to remember?", "A new jar")
    tab.click("Save the meal")
    home.edit_recipe(it => it.serves = 4)
    tab.click("Go to the recipe")
    expect tab.texts(css("tbody td:not(:last-child)"))
      == ["Mar 1, 2027", "2 people A new jar", "Bo", "Feb 1, 2027", "6 people", "Ann"]
    expect tab.texts(css(".verdicts p"))[2] == "Chili: 3 tsp Ann: too little Bo hasn't said yet"
  })
}

test "an open diary follows meals as they're removed" with scenarios, test_tabs {
  play(() => {
    home = kitchen()
    (older, newer) = (dine(home, "1", none, none), dine(home, "2", none, none))
    tab = home.bo.open_tab("/books/{home.book}/meals")
    home.ann.send(Server.cooking.remove(home.book, newer))
    expect becomes_true(5s, () => tab.texts(css(".used b")) == ["1 tsp", "40 minutes"])
    home.ann.send(Server.cooking.remove(home.book, older))
    expect becomes_true(5s, () => tab.is_visible("0 meals so far"))
  })
}

test "a partner is reminded of the last three meals, until they've judged all of one"
    with scenarios, test_tabs {
  play(() => {
    home = kitchen()
    meals = [1, 2, 3, 4].map(day => dine(home, "1", :right, :right, day: "2027-02-0{day}"))
    home.bo.send(judging(home, meals[2], :right, line: simmer))
    home.ann.send(judging(home, meals[3], :right, line: simmer))
    tab = home.bo.open_tab("/")
    expect tab.texts(css(".reminder p")) == [
      "How was Bean chili? Ann cooked it on February 4, 2027.",
      "How was Bean chili? Ann cooked it on February 2, 2027.",
    ]
    tab.click(css(".reminder + .reminder a"))
    expect tab.is_visible("Cooked by Ann on February 2, 2027")
  })
}

test "a long diary is in pages, which reach its oldest meal" with scenarios, test_tabs {
  play(() => {
    home = kitchen()
    for day in 1..=26 {
      _ = home.ann.send(recording(home, "1", day: "2027-01-{day.zero_pad(2)}"))
    }

    tab = home.bo.open_tab("/books/{home.book}/meals")
    tab.click("Next page")
    expect tab.texts(css(".row-link")) == ["Jan 1, 2027"]
  })
}

test "a meal's day starts as the cook's own, and not the server's" with scenarios, test_tabs {
  play(() => {
    home = kitchen()
    tab = test_tabs.open_blank_tab()
    tab.set_time_zone("Pacific/Honolulu")
    tab.visit("/books/{home.book}/recipes/{home.chili}")
    sign_in_by_form(tab, address("Ann"))
    tab.click("I cooked this")
    expect tab.value("Day") == "2027-02-28"
  })
}

test "clicking about at random breaks nothing" with scenarios, test_tabs {
  set_time_limit(5m)
  play(() => {
    home = kitchen()
    meal = dine(home, "1", :too_little, none)
    screen = each("meals/{meal}", "recipes/{home.chili}", "recipes/{home.chili}/edit")
    home.ann.open_tab("/books/{home.book}/{screen}").run_random_steps(60)
  })
}
