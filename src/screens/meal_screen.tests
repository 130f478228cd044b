// A meal's page.
import test_tabs { css }
import time
import server/private_rows { Private }
import server/scenarios { becomes_true, kill, start }
import ../../share/amount { of }
import ../../share/batch { People }
import ../../share/range { Verdict }
import ../../share/recipe { Line, Recipe }
import ../main { play, settings_for_mail }
import ../meals
import ../recipes
import ../state { Meal }
import ../testing/kitchen {
  Kitchen, add_line, chili, cook_as_written, dine, dine_twice, judging, kitchen, remove_line,
  rewriting_for, spice, twin, with_stock,
}
import ../testing/old_books { main_after }
import ../testing/tabs { amounts, method_warning, next_time, open_for, open_meal, part }

const pressed = css("[aria-pressed=true]")

test "Bo records a meal, and each sees the other's verdict move the suggestion"
    with scenarios, test_tabs {
  play(() => {
    home = kitchen()
    dine(home, "1", :too_little, :too_little)
    his = home.open_recipe(home.bo)
    his.click("I cooked this")
    expect [his.value("Chili"), his.value("Simmering"), his.value("Day")]
      == ["1½", "40", "2027-03-01"]
    his.type("Chili", "3")
    his.type("Day", "2027-03-05")
    his.click("Save the meal")
    expect his.is_visible("That day hasn't come yet.")
    his.type("Day", "2027-02-27")
    his.click("Save the meal")
    expect his.is_visible("Cooked by Bo on February 27, 2027")
    expect his.texts(css(".tried h2")) == ["Chili: 3 tsp", "Simmering: 40 minutes"]

    his.click("Simmering was just right")
    hers = home.ann.open_tab(his.address())
    expect hers.texts(css(".theirs")) == ["Bo hasn't said yet.", "Bo says just right"]
    hers.click("Chili was too much")
    hers.click("Simmering was just right")
    expect becomes_true(
      5s,
      () => his.texts(css(".theirs")) == ["Ann says too much", "Ann says just right"],
    )
    expect his.texts(css(".next-time"))
      == ["Next time, try 2 tsp for 2", "Just right for two 40 minutes"]
    expect his.texts(pressed) == ["just right"]
  })
}

// These pick out each icon by a stroke, in a box that's 24 wide. An arrow's head starts in the
// middle and goes 7 to the right for too little, and 7 to the left for too much. The heart has
// arcs.
table stroke_of(verdict: Verdict) -> Str {
  :too_little => `path[d*="M12 5l7 7"]`
  :right      => `path[d*="a"]`
  :too_much   => `path[d*="M12 19l-7-7"]`
}

test "a verdict's arrow points the way that the amount should go, wherever it's shown"
    with scenarios, test_tabs {
  play(() => {
    home = kitchen()
    (verdict, words) = each(
      (Verdict.too_little, "too little"),
      (Verdict.right, "just right"),
      (Verdict.too_much, "too much"),
    )
    (tab, icon) =
      (open_meal(home, home.ann, dine(home, "1", none, verdict)), ":has({stroke_of(verdict)})")
    expect tab.texts(css(".choices button{icon}")) == [words, words]  // chili and simmering
    expect tab.texts(css(".theirs{icon}")) == ["Bo says {words}"]
    expect tab.name_of(css(".chart .mark{icon}")) == "1 tsp was {words}"
    tab.click("Go to the recipe")
    expect tab.texts(css(".legend > span{icon}")) == [words]
    expect tab.texts(css(".verdicts .verdict-chip{icon}")) == ["Bo: {words}"]
  })
}

test "changing a verdict or taking it back leaves the other's alone" with scenarios, test_tabs {
  play(() => {
    home = kitchen()
    tab = open_meal(home, home.ann, dine(home, "1", :right, :too_little))
    tab.click("Chili was too much")
    expect tab.texts(pressed) == ["too much"]
    tab.click("Take back your verdict on Chili")
    expect tab.count(pressed) == 0 and tab.texts(css(".theirs"))[0] == "Bo says too little"
    expect not tab.is_visible("Remove this meal")
  })
}

test "a meal looks the same after its recipe is edited, rewritten and put away"
    with scenarios, test_tabs {
  play(() => {
    home = kitchen()
    meal = dine(home, "2", :right, :too_much)
    before = home.bo.send(Server.meals.page(home.book, meal))
    home.edit_recipe(it => it = Recipe {
      title: "Stew",
      lines: [Line { id: 1, name: "Beef", amount: of("9") }],
    })

    home.ann.send(rewriting_for(home, 6))
    home.ann.send(Server.recipes.set_put_away(home.book, home.chili, true))
    expect home.bo.send(Server.meals.page(home.book, meal)) == before
    expect open_meal(home, home.bo, meal).texts(css("h1, .lines li"))
      == ["Bean chili", "400 g Beans", "2 tsp Chili", "Salt", "40 minutes Simmering"]
  })
}

test "a relative who opens a meal's address is told that it isn't for them"
    with scenarios, test_tabs {
  play(() => {
    home = kitchen()
    tab = open_meal(home, home.relative(), dine(home, "1", :right, :right))
    expect tab.has_text(css("h1"), "That's only for the two who keep this book.")
  })
}

fn main_with_an_ancient_meal() -> u8 {
  day = time.Date.parse("0027-01-01") else panic("that's a date")
  main_after((db, (book_id, recipe_id), cook_id) => {
    meal = Meal { recipe_id, cooked: chili(), day, cook_id, note: "" }
    db.meals.put((book_id, "ancient"), Private(book_id, meal))
  })
}

test "a meal that an earlier version saved for the year 27 stays, and can be judged"
    with scenarios, test_tabs {
  scenarios.run(main_with_an_ancient_meal, settings: settings_for_mail(), () => {
    home = kitchen()
    kill()
    start([])
    tab = home.bo.open_tab("/books/{home.book}/meals")
    tab.click(css(".row-link"))
    tab.click("Chili was too much")
    expect tab.texts(css(".next-time"))[0] == "Next time, try ½ tsp for 2"
  })
}

// ## Once a line has been replaced

test "an old meal shows the suggestion for the line that took the place of its own"
    with scenarios, test_tabs {
  play(() => {
    home = kitchen()
    meal = dine(home, "1", none, :too_much)
    home.edit_recipe(it => it.lines[1] = twin)
    tab = home.bo.open_tab("/books/{home.book}/meals/{meal}")
    expect tab.texts(css(".next-time"))
      == ["Next time, try ½ tsp for 2", "Next time, try 40 minutes for 2"]
    tab.click("Chili was too little")
    expect tab.texts(css(".next-time"))[0] == "Next time, try 1½ tsp for 2"
  })
}

test "a meal shows no suggestion beside a verdict that doesn't count toward it"
    with scenarios, test_tabs {
  play(() => {
    home = kitchen()
    dine(home, "3", none, :too_much)
    add_line(home, Line { ..twin, name: "Chili, to garnish" })
    meal = cook_as_written(home)
    home.bo.send(judging(home, meal, :too_much))
    remove_line(home, spice)
    tab = home.bo.open_tab("/books/{home.book}/meals/{meal}")
    expect tab.count(css(".tried:first-child .next-time")) == 0
    expect tab.texts(css(".next-time"))
      == ["Next time, try 40 minutes for 2", "Next time, try 1 tsp for 2"]
  })
}

// ## Once the recipe's size has changed

const ranges = css(".chart .size")

fn why(people: People) -> Text {
  "Serves has been corrected since this meal, so its pot isn't what the recipe now makes for {people}. The ingredients here, and their suggestions and ranges, are for this meal's pot."
}

// Returns the second meal.
fn narrow_the_chili(home: Kitchen) -> Text {
  dine(home, "1", :too_little, :too_little)
  dine(home, "2", :too_much, :too_much)
}

test "a meal's page has its own batch, whatever the recipe serves now" with scenarios, test_tabs {
  play(() => {
    home = with_stock()
    (large, small) = dine_twice(home)
    is_relabeled = each(false, true)
    if is_relabeled { home.edit_recipe(it => it.serves = 4) }
    tab = open_meal(home, home.bo, large)
    expect tab.texts(amounts) == ["1200 g", "3 tsp", "", "1 cup", "40 minutes"]
    (six, two) = if is_relabeled { ("this meal's pot", "this meal's pot") } else { ("6", "2") }
    expect tab.texts(next_time)
      == ["Next time, try 4½ tsp for {six}", "Next time, try 45 minutes for 6"]
    expect tab.is_visible("For 6 people")
    expect tab.screen().contains("It said then that it served 2, and now says 4.") == is_relabeled

    other = open_meal(home, home.bo, small)
    expect other.is_visible("For 2 people")
    expect other.texts(amounts) == ["400 g", "2 tsp", "", "⅓ cup", "50 minutes"]
    expect other.texts(next_time)[0] == "Next time, try 1½ tsp for {two}"
  })
}

test "an earlier meal's page, its marks and its warnings keep their own pot"
    with scenarios, test_tabs {
  play(() => {
    home = with_stock()
    (_, small) = dine_twice(home)
    home.ann.send(rewriting_for(home, 6))
    meal = open_meal(home, home.bo, small)
    expect meal.texts(amounts) == ["400 g", "2 tsp", "", "⅓ cup", "50 minutes"]
    expect meal.texts(next_time)
      == ["Next time, try 1½ tsp for 2", "Next time, try 45 minutes for 2"]

    tab = home.open_recipe(home.ann)
    expect tab.name_of(part(".verdict-too_little")) == "3 tsp was too little"
    tab.click("Settle Chili")
    expect tab.value("Chili") == "4½"
    tab.type("Chili", "6")
    expect tab.has_text(
      css("dialog .alert"),
      "Bo called 2 tsp for 2 (6 tsp at this size) too much.",
    )
  })
}

test "a meal whose pot isn't the recipe's for that number says so, and why"
    with scenarios, test_tabs {
  play(() => {
    home = kitchen()
    meal = narrow_the_chili(home)
    home.edit_recipe(it => it.serves = 4)
    home.ann.send(rewriting_for(home, 2))
    expect home.open_recipe(home.bo).texts(next_time)[0] == "Next time, try ¾ tsp for 2"

    tab = open_meal(home, home.bo, meal)
    expect tab.texts(next_time)
      == ["Next time, try 1½ tsp for this meal's pot", "Next time, try 40 minutes for 2"]
    expect tab.texts(ranges) == ["Ranges for this meal's pot", "Ranges for 2"]
    expect tab.texts(amounts) == ["400 g", "2 tsp", "", "40 minutes"] and tab.is_visible(why(2))

    // The list of ingredients needs the reason too, even with nothing left to suggest.
    home.edit_recipe(it => for edit line in it.lines { line.is_adjusting = false })
    later = open_meal(home, home.bo, meal)
    expect later.count(next_time) == 0 and later.is_visible(why(2))
  })
}

test "once Serves is corrected back, a meal's page says no more about it"
    with scenarios, test_tabs {
  play(() => {
    home = kitchen()
    meal = narrow_the_chili(home)
    for (serves, size) in [(4, "this meal's pot"), (2, "2")] {
      home.edit_recipe(it => it.serves = serves)
      tab = open_meal(home, home.bo, meal)
      expect tab.texts(next_time)[0] == "Next time, try 1½ tsp for {size}"
      for remark in ["Serves has been corrected", "It said then"] {
        expect tab.screen().contains(remark) == (serves == 4)
      }
    }
  })
}

test "after a rewrite alone, a meal's pot is still the recipe's for that number"
    with scenarios, test_tabs {
  play(() => {
    home = kitchen()
    meal = narrow_the_chili(home)
    home.ann.send(rewriting_for(home, 6))
    tab = open_meal(home, home.bo, meal)
    for it in [tab, open_for(home, home.bo, "2")] {
      expect it.texts(next_time)[0] == "Next time, try 1½ tsp for 2"
      expect it.texts(ranges) == ["Ranges for 2", "Ranges for 2"]
    }

    expect not tab.screen().contains("this meal's pot")
  })
}

test "agreeing, or finding that no amount fits, is for the meal's pot too"
    with scenarios, test_tabs {
  play(() => {
    home = kitchen()
    (anns, bos, expected) = each(
      (Verdict.right, Verdict.right, "Just right for you both: 1 tsp"),
      (Verdict.too_little, Verdict.too_much, "No amount fits all your verdicts"),
    )
    meal = dine(home, "1", anns, bos)
    home.edit_recipe(it => it.serves = 4)
    expect open_meal(home, home.bo, meal).texts(next_time)[0] == "{expected} for this meal's pot"
  })
}

test "a meal for another number than the recipe served that day says that its method isn't scaled"
    with scenarios, test_tabs {
  play(() => {
    home = kitchen()
    (large, usual) = (dine(home, "3", none, none, people: 6), dine(home, "1", none, none))
    tab = open_meal(home, home.bo, large)
    expect tab.texts(css(".spread .alert, .method li"))[..2] == [method_warning, "Fry the chili."]

    home.ann.send(rewriting_for(home, 6))
    for meal in [usual, dine(home, "3", none, none, people: 6)] {
      expect not open_meal(home, home.bo, meal).is_visible(method_warning)
    }

    tab.reload()
    tab.set_printing(true)
    expect tab.is_visible(method_warning)
  })
}

// With so few sizes, a later change often undoes an earlier one.
type Few = Int where 1 <= it <= 4
type Step = correct(Few) | rewrite(Few) | cook(Few, Verdict)
type Steps = List<Step> where it.size <= 5

// One person's helping was `top / bottom` of what it first was. Only correcting Serves changes it.
data Helping { top: Int = 1, bottom: Int = 1 }
data Eaten { id: Text, people: Few, serves: Int, helping: Helping }

test "a meal's page and the recipe's never suggest different amounts for the same number" (
  first: Few,
  steps: Steps,
) with scenarios, test_tabs {
  set_time_limit(5m)
  play(() => {
    home = kitchen()
    var helping = Helping {}, eaten = List<Eaten>()
    for i, step in [Step.cook(first, :too_little)] + steps {
      serves = home.recipe().serves
      match step {
        :correct(people) => {
          home.edit_recipe(it => it.serves = people)
          helping = Helping { top: helping.top * serves, bottom: helping.bottom * people }
        }
        :rewrite(people) => if people != serves { home.ann.send(rewriting_for(home, people)) }
        :cook(people, verdict) => {
          id = dine(home, "{i + 1}", verdict, verdict, people: people)
          eaten.push(Eaten { id, people, serves, helping })
        }
      }
    }

    for meal in eaten {
      (tab, recipe) = (open_meal(home, home.bo, meal.id), open_for(home, home.bo, "{meal.people}"))
      is_same_pot = meal.helping.top * helping.bottom == helping.top * meal.helping.bottom
      for part in [next_time, ranges, css(".lane p")] {
        expect tab.texts(part).last() == recipe.texts(part).last()  // the time
        expect not is_same_pot or tab.texts(part) == recipe.texts(part)
      }

      for part in [next_time, ranges] {
        expect tab.texts(part)[0].ends_with(" for this meal's pot") == not is_same_pot
      }

      expect tab.is_visible(why(meal.people)) == not is_same_pot
      expect tab.is_visible(method_warning) == (meal.people != meal.serves)
    }
  })
}
