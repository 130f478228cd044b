// What a meal's page says of its size, once the recipe's has changed.
import test_tabs { css }
import server/scenarios
import ../share/batch { People }
import ../share/range { Verdict }
import ./main { play }
import ./testing/kitchen { Kitchen, dine, kitchen, rewriting_for }
import ./testing/tabs { amounts, method_warning, next_time, open_for, open_meal }

const ranges = css(".chart .size")

fn why(people: People) -> Text {
  "Serves has been corrected since this meal, so its pot isn't what the recipe now makes for {people}. The ingredients here, and their suggestions and ranges, are for this meal's pot."
}

// Returns the second meal.
fn narrow_the_chili(home: Kitchen) -> Text {
  dine(home, "1", :too_little, :too_little)
  dine(home, "2", :too_much, :too_much)
}

test "a meal whose pot isn't the recipe's for that number says so, and why"
    with scenarios, test_tabs {
  play(() => {
    home = kitchen()
    meal = narrow_the_chili(home)
    home.edit_recipe(it => it.serves = 4)
    home.ann.send(rewriting_for(home, 2))
    expect home.open_recipe(home.bo).texts(next_time)[0] == "Next time, try ¾ tsp for 2"

    tab = open_meal(home, home.bo, meal)
    expect tab.texts(next_time)
      == ["Next time, try 1½ tsp for this meal's pot", "Next time, try 40 minutes for 2"]
    expect tab.texts(ranges) == ["Ranges for this meal's pot", "Ranges for 2"]
    expect tab.texts(amounts) == ["400 g", "2 tsp", "", "40 minutes"] and tab.is_visible(why(2))

    // The list of ingredients needs the reason too, even with nothing left to suggest.
    home.edit_recipe(it => for edit line in it.lines { line.is_adjusting = false })
    later = open_meal(home, home.bo, meal)
    expect later.count(next_time) == 0 and later.is_visible(why(2))
  })
}

test "after a rewrite alone, a meal's pot is still the recipe's for that number"
    with scenarios, test_tabs {
  play(() => {
    home = kitchen()
    meal = narrow_the_chili(home)
    home.ann.send(rewriting_for(home, 6))
    tab = open_meal(home, home.bo, meal)
    for it in [tab, open_for(home, home.bo, "2")] {
      expect it.texts(next_time)[0] == "Next time, try 1½ tsp for 2"
      expect it.texts(ranges) == ["Ranges for 2", "Ranges for 2"]
    }

    expect not tab.screen().contains("this meal's pot")
  })
}

test "agreeing, or finding that no amount fits, is for the meal's pot too"
    with scenarios, test_tabs {
  play(() => {
    home = kitchen()
    (anns, bos, expected) = each(
      (Verdict.right, Verdict.right, "Just right for you both: 1 tsp"),
      (Verdict.too_little, Verdict.too_much, "No amount fits all your verdicts"),
    )
    meal = dine(home, "1", anns, bos)
    home.edit_recipe(it => it.serves = 4)
    expect open_meal(home, home.bo, meal).texts(next_time)[0] == "{expected} for this meal's pot"
  })
}

test "a meal for another number than the recipe served that day says that its method isn't scaled"
    with scenarios, test_tabs {
  play(() => {
    home = kitchen()
    (large, usual) = (dine(home, "3", none, none, people: 6), dine(home, "1", none, none))
    tab = open_meal(home, home.bo, large)
    expect tab.texts(css(".spread .alert, .method li"))[..2] == [method_warning, "Fry the chili."]

    home.ann.send(rewriting_for(home, 6))
    for meal in [usual, dine(home, "3", none, none, people: 6)] {
      expect not open_meal(home, home.bo, meal).is_visible(method_warning)
    }

    tab.reload()
    tab.set_printing(true)
    expect tab.is_visible(method_warning)
  })
}

// With so few sizes, a later change often undoes an earlier one.
type Few = Int where 1 <= it <= 4
type Step = correct(Few) | rewrite(Few) | cook(Few, Verdict)
type Steps = List<Step> where it.size <= 5

// One person's helping was `top / bottom` of what it first was. Only correcting Serves changes it.
data Helping { top: Int = 1, bottom: Int = 1 }
data Eaten { id: Text, people: Few, serves: Int, helping: Helping }

test "a meal's page and the recipe's never suggest different amounts for the same number" (
  first: Few,
  steps: Steps,
) with scenarios, test_tabs {
  set_time_limit(5m)
  play(() => {
    home = kitchen()
    var helping = Helping {}, eaten = List<Eaten>()
    for i, step in [Step.cook(first, :too_little)] + steps {
      serves = home.recipe().serves
      match step {
        :correct(people) => {
          home.edit_recipe(it => it.serves = people)
          helping = Helping { top: helping.top * serves, bottom: helping.bottom * people }
        }
        :rewrite(people) => if people != serves { home.ann.send(rewriting_for(home, people)) }
        :cook(people, verdict) => {
          id = dine(home, "{i + 1}", verdict, verdict, people: people)
          eaten.push(Eaten { id, people, serves, helping })
        }
      }
    }

    for meal in eaten {
      (tab, recipe) = (open_meal(home, home.bo, meal.id), open_for(home, home.bo, "{meal.people}"))
      is_same_pot = meal.helping.top * helping.bottom == helping.top * meal.helping.bottom
      for part in [next_time, ranges, css(".lane p")] {
        expect tab.texts(part).last() == recipe.texts(part).last()  // the time
        expect not is_same_pot or tab.texts(part) == recipe.texts(part)
      }

      for part in [next_time, ranges] {
        expect tab.texts(part)[0].ends_with(" for this meal's pot") == not is_same_pot
      }

      expect tab.is_visible(why(meal.people)) == not is_same_pot
      expect tab.is_visible(method_warning) == (meal.people != meal.serves)
    }
  })
}
