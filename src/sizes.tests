// Cooking for more people, or fewer, through the page.
import test_tabs { css }
import server/scenarios { stored_rows }
import ../share/amount { of }
import ../share/recipe { Line }
import ./main { play }
import ./testing/kitchen { dine, dine_twice, judging, with_stock }
import ./testing/tabs { amounts, how_many, method_warning, next_time, open_for, open_meal, part }

test "a meal's page has its own batch, whatever the recipe serves now" with scenarios, test_tabs {
  play(() => {
    home = with_stock()
    (large, small) = dine_twice(home)
    is_relabeled = each(false, true)
    if is_relabeled { home.edit_recipe(it => it.serves = 4) }
    tab = open_meal(home, home.bo, large)
    expect tab.texts(amounts) == ["1200 g", "3 tsp", "", "1 cup", "40 minutes"]
    (six, two) = if is_relabeled { ("this meal's pot", "this meal's pot") } else { ("6", "2") }
    expect tab.texts(next_time)
      == ["Next time, try 4½ tsp for {six}", "Next time, try 45 minutes for 6"]
    expect tab.is_visible("For 6 people")
    expect tab.screen().contains("It said then that it served 2, and now says 4.") == is_relabeled

    other = open_meal(home, home.bo, small)
    expect other.is_visible("For 2 people")
    expect other.texts(amounts) == ["400 g", "2 tsp", "", "⅓ cup", "50 minutes"]
    expect other.texts(next_time)[0] == "Next time, try 1½ tsp for {two}"
  })
}

test "changing the number in the form refills just what the cook hasn't typed"
    with scenarios, test_tabs {
  play(() => {
    home = with_stock()
    home.edit_recipe(it => it.lines[0].is_adjusting = true)
    tab = home.open_recipe(home.ann)
    tab.click("I cooked this")
    tab.type(how_many, "6")
    expect [tab.value("Beans"), tab.value("Chili"), tab.value("Simmering")] == ["1200", "3", "40"]
    tab.type("Chili", "2½")
    tab.type(how_many, "4")
    expect [tab.value("Beans"), tab.value("Chili"), tab.value("Simmering")] == ["800", "2½", "40"]
    tab.click("Save the meal")
    expect tab.texts(amounts) == ["800 g", "2½ tsp", "", "⅔ cup", "40 minutes"]
  })
}

test "the form refills with the suggestion for that number, from the verdicts that it opened with"
    with scenarios, test_tabs {
  play(() => {
    home = with_stock()
    meal = dine(home, "1", :too_little, none)
    dine(home, "1¼", none, :too_much)
    tab = home.open_recipe(home.bo)
    tab.click("I cooked this")
    expect tab.value("Chili") == "1⅛"
    home.ann.send(judging(home, meal, none))
    scenarios.wait(5s)
    tab.type(how_many, "6")
    expect tab.value("Chili") == "3½"
  })
}

test "the form refuses a number that isn't one, or that takes a line past 9999"
    with scenarios, test_tabs {
  play(() => {
    home = with_stock()
    home.edit_recipe(it => it.lines[0].amount = of("5000"))
    tab = home.open_recipe(home.ann)
    tab.click("I cooked this")
    for typed in ["0", "25", "2½", "4"] {
      tab.type(how_many, typed)
      tab.click("Save the meal")
      expect tab.count(css("dialog .field-error")) == 1 and stored_rows("meals").is_empty()
    }

    expect tab.is_visible("For 4, “Beans” would come to more than 9999 g.")
  })
}

// ## Cook for

const size = css(".cook-for p")

test "Cook for scales the ingredients on one page, and saves nothing" with scenarios, test_tabs {
  play(() => {
    home = with_stock()
    (his, saved) = (home.open_recipe(home.bo), stored_rows("recipes"))
    tab = home.open_recipe(if each(true, false) { home.ann } else { home.relative() })
    expect tab.value("Cook for") == "2" and tab.texts(size) == ["These amounts are for 2."]
    tab.type("Cook for", "6")
    expect tab.texts(css(".lines li")) == [
      "1200 g Beans",
      "3 tsp Chili Still being adjusted",
      "Salt",
      "1 cup Stock",
      "40 minutes Simmering Still being adjusted",
    ]
    expect tab.texts(size)
      == ["These amounts are for 6. The recipe serves 2. A bigger pot may take longer."]
    scenarios.wait(5s)
    expect his.value("Cook for") == "2" and his.texts(amounts)[0] == "400 g"
    expect stored_rows("recipes") == saved

    tab.type("Cook for", "1")
    expect tab.texts(amounts) == ["200 g", "½ tsp", "", "0.167 cup", "40 minutes"]
    expect tab.texts(size) == ["These amounts are for 1. The recipe serves 2."]
    tab.reload()
    expect tab.value("Cook for") == "2"
  })
}

test "Cook for takes only a whole number from 1 to 24" with scenarios, test_tabs {
  play(() => {
    home = with_stock()
    tab = open_for(home, home.ann, "24")
    for typed in ["0", "25", "2½", "2.5", "-1", ""] {
      tab.type("Cook for", typed)
      expect tab.has_text(size, "Enter a whole number from 1 to 24. These amounts are for 24.")
      expect tab.texts(amounts)[0] == "4800 g"
    }
  })
}

test "a size that takes a line past 9999 is refused, even if that comes of an edit"
    with scenarios, test_tabs {
  play(() => {
    home = with_stock()
    tab = open_for(home, if each(true, false) { home.bo } else { home.relative() }, "4")
    home.edit_recipe(it => it.lines[0].amount = of("5000"))
    refusal = "For 4, “Beans” would come to more than 9999 g."
    expect scenarios.becomes_true(
      5s,
      () => tab.texts(size) == ["{refusal} These amounts are for 2."],
    )
    tab.type("Cook for", "3")
    tab.press("enter")
    tab.type("Cook for", "4")
    expect tab.has_text(size, "{refusal} These amounts are for 3.")
    expect tab.texts(amounts)[0] == "7500 g"
  })
}

test "suggestions and charts follow Cook for, and a relative's list doesn't follow them"
    with scenarios, test_tabs {
  play(() => {
    home = with_stock()
    dine_twice(home)
    if each(false, true) {
      chili = copy home.recipe().lines[1]
      home.edit_recipe(it => _ = it.lines.remove(1))
      home.edit_recipe(it => it.lines.insert(1, Line { ..chili, id: 9 }))
    }

    tab = home.open_recipe(home.ann)
    marks = css(".progress .mark")
    for (people, spoons) in [("1", "¾"), ("2", "1½"), ("6", "4½")] {
      tab.type("Cook for", people)
      expect tab.texts(next_time)
        == ["Next time, try {spoons} tsp for {people}", "Next time, try 45 minutes for {people}"]
      expect tab.texts(css(".chart .size")) == ["Ranges for {people}", "Ranges for {people}"]
    }

    expect tab.texts(css(".lines li"))[1] == "4½ tsp Chili Suggested in place of 3 tsp"
    expect tab.texts(part(".lane p"))
      == ["Ann more than 3 tsp", "Bo less than 6 tsp", "Together between 3 and 6 tsp"]
    expect tab.name_of(part(".verdict-too_little")) == "3 tsp was too little"
    expect tab.name_of(part(".verdict-too_much")) == "2 tsp for 2 (6 tsp at this size) was too much"
    expect tab.name_of(css(".progress:last-child .verdict-too_much"))
      == "50 minutes for 2 was too much"

    // The axis runs from 2⅝ to 6⅜.
    expect tab.attribute(part(".verdict-too_much"), "style") == "left: 90%;"
    expect tab.attribute(part(".pin"), "style") == "left: 50%;"

    theirs = open_for(home, home.relative(), "6")
    expect theirs.texts(css(".lines li"))[1] == "3 tsp Chili Still being adjusted"
    expect theirs.count(marks) == 0 and theirs.count(next_time) == 0
  })
}

test "changing Serves only corrects the label, and settling is for that number"
    with scenarios, test_tabs {
  play(() => {
    home = with_stock()
    dine_twice(home)
    home.edit_recipe(it => it.serves = 4)
    tab = home.open_recipe(home.bo)
    expect tab.value("Cook for") == "4" and tab.texts(amounts)[..2] == ["400 g", "1½ tsp"]
    tab.type("Cook for", "12")
    expect tab.texts(next_time)[0] == "Next time, try 4½ tsp for 12"

    tab.click("Settle Chili")
    expect tab.is_visible("This is the amount for 4, which is how many the recipe serves.")
    expect tab.value("Chili") == "1½"
    tab.type("Chili", "1")
    expect tab.texts(css("dialog .alert"))
      == ["Ann called 3 tsp for 6 (1 tsp at this size) too little. You can still settle on this."]
    tab.type("Chili", "1½")
    expect tab.count(css("dialog .alert")) == 0
    tab.click("Write it in")
    expect tab.is_visible("Chili: settled at 1½ tsp for 4.") and tab.texts(amounts)[1] == "4½ tsp"
    expect open_for(home, home.relative(), "8").texts(amounts)[1] == "3 tsp"

    tab.click("Adjust Chili again")
    expect home.recipe().lines[1].is_adjusting and home.recipe().lines[1].amount == of("1½")
  })
}

test "a middle is rounded at the size shown" with scenarios, test_tabs {
  play(() => {
    home = with_stock()
    dine(home, "1", :too_little, none)
    dine(home, "1¼", none, :too_much)
    expect open_for(home, home.ann, "2").texts(amounts)[1] == "1⅛ tsp"
    expect open_for(home, home.ann, "6").texts(amounts)[1] == "3½ tsp"
  })
}

test "an amount that was too little isn't rounded up and suggested again"
    with scenarios, test_tabs {
  play(() => {
    home = with_stock()
    home.edit_recipe(it => it.lines[1].amount = of("⅓"))
    dine(home, "⅓", :too_little, none)
    expect open_for(home, home.ann, "6").texts(css(".lines li"))[1]
      == "1½ tsp Chili Suggested in place of 1 tsp"
  })
}

test "the recipe's own amount isn't suggested when it's all but one that was too much"
    with scenarios, test_tabs {
  play(() => {
    home = with_stock()
    home.edit_recipe(it => it.lines[1].amount = of("⅓"))
    dine(home, "1", :too_much, :too_much, people: 6)
    expect open_for(home, home.ann, "6").texts(next_time)[0] == "Next time, try ½ tsp for 6"
    expect open_for(home, home.ann, "2").texts(next_time)[0] == "Next time, try ¼ tsp for 2"
  })
}

test "whether an amount fits is decided at the size shown" with scenarios, test_tabs {
  play(() => {
    home = with_stock()
    dine(home, "1", :too_little, none, people: 6)
    dine(home, "0.334", none, :too_much)
    tab = home.open_recipe(home.ann)
    expect tab.texts(next_time)[0] == "No amount fits all your verdicts for 2"
    expect tab.has_text(
      part(".why"),
      "Ann called 1 tsp for 6 (⅓ tsp at this size) too little, and Bo called 0.334 tsp too much.",
    )
    tab.type("Cook for", "6")
    expect tab.texts(next_time)[0] == "Next time, try 1.001 tsp for 6"
    expect tab.texts(part(".both p")) == ["Together between 1 and 1.002 tsp"]
  })
}

test "the page is exact with the largest amounts, and draws a mark that's past 9999"
    with scenarios, test_tabs {
  play(() => {
    home = with_stock()
    home.edit_recipe(it => it.serves = 23)
    dine(home, "9998.997", :too_little, none, people: 1)
    dine(home, "9998.999", none, :too_much, people: 1)
    tab = open_for(home, home.ann, "1")
    expect tab.texts(next_time)[0] == "Next time, try 9998.998 tsp for 1"
    tab.type("Cook for", "24")
    expect tab.texts(next_time)[0] == "No amount fits all your verdicts for 24"
    expect tab.name_of(part(".verdict-too_much"))
      == "9998.999 tsp for 1 (239975.976 tsp at this size) was too much"
  })
}

test "they agree once both have called one proportion right" with scenarios, test_tabs {
  play(() => {
    home = with_stock()
    dine(home, "1½", :right, none)
    dine(home, "3", none, :right, people: 4)
    expect open_for(home, home.ann, "6").texts(next_time)[0]
      == "Just right for you both: 4½ tsp for 6"
  })
}

test "the meal form starts from Cook for, and a meal for another number isn't a repeat"
    with scenarios, test_tabs {
  play(() => {
    home = with_stock()
    hers = open_for(home, home.ann, "6")
    hers.click("I cooked this")
    expect [hers.value(how_many), hers.value("Chili"), hers.value("Simmering")] == ["6", "3", "40"]
    hers.type(how_many, "4")
    expect hers.value("Chili") == "2"
    hers.click("Save the meal")

    his = home.open_recipe(home.bo)
    his.click("I cooked this")
    his.type("Chili", "2")
    his.type(how_many, "4")
    his.click("Save the meal")
    expect his.is_visible("Ann has already recorded this meal.")
    his.type(how_many, "2")
    his.click("Save the meal")
    expect his.texts(css(".tried h2")) == ["Chili: 2 tsp", "Simmering: 40 minutes"]
    expect stored_rows("meals").size == 2
  })
}

test "on a phone, Cook for and the ingredients come before the charts" with scenarios, test_tabs {
  play(() => {
    home = with_stock()
    tab = home.open_recipe(home.ann)
    width = each(390, 1_200)
    tab.resize(width, 800)
    tops = [".cook-for", ".spread", ".charts"].map(it => tab.bounding_box(css(it)).y)
    expect tops[0] < tops[1] and tops[0] < tops[2]
    expect (tops[1] < tops[2]) == (width == 390)
  })
}

test "printing follows Cook for, and says the size" with scenarios, test_tabs {
  play(() => {
    home = with_stock()
    tab = open_for(home, if each(true, false) { home.ann } else { home.relative() }, "6")
    tab.set_printing(true)
    expect tab.is_visible("1200 g") and not tab.is_visible("Cook for")
    expect tab.is_visible(
      "These amounts are for 6. The recipe serves 2. A bigger pot may take longer."
    )
  })
}

test "at another size, a line above the method says that it isn't scaled, in print too"
    with scenarios, test_tabs {
  play(() => {
    home = with_stock()
    tab = home.open_recipe(if each(true, false) { home.ann } else { home.relative() })
    for people in ["2", "6", "1", "2"] {
      tab.type("Cook for", people)
      expect tab.is_visible(method_warning) == (people != "2")
    }

    tab.type("Cook for", "6")
    tab.set_printing(true)
    expect tab.texts(css(".spread .alert, .method li"))[..2] == [method_warning, "Fry the chili."]
    expect tab.is_visible(method_warning)
  })
}
