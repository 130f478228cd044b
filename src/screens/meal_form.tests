// The dialog that records a meal.
import test_tabs { css }
import server/scenarios { stored_rows, wait }
import ../../share/amount { of }
import ../main { play }
import ../testing/kitchen { dine, judging, kitchen, rewriting_for, with_stock }
import ../testing/people { address, sign_in_by_form }
import ../testing/tabs { amounts, how_many, next_time, open_for }

test "a meal's day starts as the cook's own, and not the server's" with scenarios, test_tabs {
  play(() => {
    home = kitchen()
    tab = test_tabs.open_blank_tab()
    tab.set_time_zone("Pacific/Honolulu")
    tab.visit("/books/{home.book}/recipes/{home.chili}")
    sign_in_by_form(tab, address("Ann"))
    tab.click("I cooked this")
    expect tab.value("Day") == "2027-02-28"
  })
}

test "a day before 1900 is refused beside Day, and nothing is saved" with scenarios, test_tabs {
  play(() => {
    home = kitchen()
    tab = home.open_recipe(home.bo)
    tab.click("I cooked this")

    // The form itself stops a year that has too few digits.
    for (day, message) in [
      ("0027-01-01", "Enter the year in full."),
      ("1899-12-31", "Enter a day in 1900 or later."),
    ] {
      tab.type("Day", day)
      tab.click("Save the meal")
      expect stored_rows("meals").is_empty()
      expect tab.texts(css("div:has(> label > [type=date]) > .field-error")) == [Text(message)]
    }

    tab.type("Day", "1900-01-01")
    tab.click("Save the meal")
    expect tab.is_visible("Cooked by Bo on January 1, 1900")
  })
}

test "an open form keeps its amounts, and isn't saved if the recipe has changed"
    with scenarios, test_tabs {
  play(() => {
    home = kitchen()
    meal = dine(home, "1", none, none, day: "2027-02-01")
    tab = home.open_recipe(home.bo)
    tab.click("I cooked this")
    home.ann.send(judging(home, meal, :too_little))
    home.edit_recipe(it => it.lines[0].amount = of("800"))
    wait(5s)
    expect tab.value("Chili") == "1"
    tab.click("Save the meal")
    expect tab.has_text(css("dialog"), "The recipe has just been changed.")
    expect stored_rows("meals").size == 1
  })
}

test "a meal is recorded once whatever the network does, and its cook can remove it"
    with scenarios, test_tabs {
  play(() => {
    home = kitchen()
    tab = home.open_recipe(home.ann)
    tab.click("I cooked this")
    tab.set_network(each(:lost_request(1), :lost_reply(1), :repeat(5s)))
    tab.click("Save the meal")
    wait(45s)
    expect stored_rows("meals").size == 1
    tab.set_network(:ok)
    tab.click("Remove this meal")
    tab.click("Remove it")
    expect stored_rows("meals").is_empty() and tab.is_visible("I cooked this")
  })
}

// ## For another number

test "the meal form starts from Cook for, and a meal for another number isn't a repeat"
    with scenarios, test_tabs {
  play(() => {
    home = with_stock()
    hers = open_for(home, home.ann, "6")
    hers.click("I cooked this")
    expect [hers.value(how_many), hers.value("Chili"), hers.value("Simmering")] == ["6", "3", "40"]
    hers.type(how_many, "4")
    expect hers.value("Chili") == "2"
    hers.click("Save the meal")

    his = home.open_recipe(home.bo)
    his.click("I cooked this")
    his.type("Chili", "2")
    his.type(how_many, "4")
    his.click("Save the meal")
    expect his.is_visible("Ann has already recorded this meal.")
    his.type(how_many, "2")
    his.click("Save the meal")
    expect his.texts(css(".tried h2")) == ["Chili: 2 tsp", "Simmering: 40 minutes"]
    expect stored_rows("meals").size == 2
  })
}

test "changing the number in the form refills just what the cook hasn't typed"
    with scenarios, test_tabs {
  play(() => {
    home = with_stock()
    home.edit_recipe(it => it.lines[0].is_adjusting = true)
    tab = home.open_recipe(home.ann)
    tab.click("I cooked this")
    tab.type(how_many, "6")
    expect [tab.value("Beans"), tab.value("Chili"), tab.value("Simmering")] == ["1200", "3", "40"]
    tab.type("Chili", "2½")
    tab.type(how_many, "4")
    expect [tab.value("Beans"), tab.value("Chili"), tab.value("Simmering")] == ["800", "2½", "40"]
    tab.click("Save the meal")
    expect tab.texts(amounts) == ["800 g", "2½ tsp", "", "⅔ cup", "40 minutes"]
  })
}

test "the form refills with the suggestion for that number, from the verdicts that it opened with"
    with scenarios, test_tabs {
  play(() => {
    home = with_stock()
    meal = dine(home, "1", :too_little, none)
    dine(home, "1¼", none, :too_much)
    tab = home.open_recipe(home.bo)
    tab.click("I cooked this")
    expect tab.value("Chili") == "1⅛"
    home.ann.send(judging(home, meal, none))
    scenarios.wait(5s)
    tab.type(how_many, "6")
    expect tab.value("Chili") == "3½"
  })
}

test "the form refuses a number that isn't one, or that takes a line past 9999"
    with scenarios, test_tabs {
  play(() => {
    home = with_stock()
    home.edit_recipe(it => it.lines[0].amount = of("5000"))
    tab = home.open_recipe(home.ann)
    tab.click("I cooked this")
    for typed in ["0", "25", "2½", "4"] {
      tab.type(how_many, typed)
      tab.click("Save the meal")
      expect tab.count(css("dialog .field-error")) == 1 and stored_rows("meals").is_empty()
    }

    expect tab.is_visible("For 4, “Beans” would come to more than 9999 g.")
  })
}

test "a meal after a rewrite is for the new number" with scenarios, test_tabs {
  play(() => {
    home = with_stock()
    home.ann.send(rewriting_for(home, 6))
    tab = home.open_recipe(home.bo)
    tab.click("I cooked this")
    expect [tab.value(how_many), tab.value("Chili"), tab.value("Simmering")] == ["6", "3", "40"]
    tab.click("Save the meal")
    tab.click("Chili was too little")
    expect tab.texts(next_time)[0] == "Next time, try 4½ tsp for 6"
    expect open_for(home, home.bo, "2").texts(next_time)[0] == "Next time, try 1½ tsp for 2"
  })
}
