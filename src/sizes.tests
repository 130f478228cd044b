// Cooking for more people, or fewer, through the page.
import test_tabs { css }
import server/scenarios { stored_rows }
import ../share/amount { of }
import ../share/recipe { Line }
import ./main { play }
import ./testing/kitchen { dine, dine_twice, with_stock }
import ./testing/tabs { amounts, method_warning, next_time, open_for, part }

// ## Cook for

const size = css(".cook-for p")

test "Cook for scales the ingredients on one page, and saves nothing" with scenarios, test_tabs {
  play(() => {
    home = with_stock()
    (his, saved) = (home.open_recipe(home.bo), stored_rows("recipes"))
    tab = home.open_recipe(if each(true, false) { home.ann } else { home.relative() })
    expect tab.value("Cook for") == "2" and tab.texts(size) == ["These amounts are for 2."]
    tab.type("Cook for", "6")
    expect tab.texts(css(".lines li")) == [
      "1200 g Beans",
      "3 tsp Chili Still being adjusted",
      "Salt",
      "1 cup Stock",
      "40 minutes Simmering Still being adjusted",
    ]
    expect tab.texts(size)
      == ["These amounts are for 6. The recipe serves 2. A bigger pot may take longer."]
    scenarios.wait(5s)
    expect his.value("Cook for") == "2" and his.texts(amounts)[0] == "400 g"
    expect stored_rows("recipes") == saved

    tab.type("Cook for", "1")
    expect tab.texts(amounts) == ["200 g", "½ tsp", "", "0.167 cup", "40 minutes"]
    expect tab.texts(size) == ["These amounts are for 1. The recipe serves 2."]
    tab.reload()
    expect tab.value("Cook for") == "2"
  })
}

test "Cook for takes only a whole number from 1 to 24" with scenarios, test_tabs {
  play(() => {
    home = with_stock()
    tab = open_for(home, home.ann, "24")
    for typed in ["0", "25", "2½", "2.5", "-1", ""] {
      tab.type("Cook for", typed)
      expect tab.has_text(size, "Enter a whole number from 1 to 24. These amounts are for 24.")
      expect tab.texts(amounts)[0] == "4800 g"
    }
  })
}

test "a size that takes a line past 9999 is refused, even if that comes of an edit"
    with scenarios, test_tabs {
  play(() => {
    home = with_stock()
    tab = open_for(home, if each(true, false) { home.bo } else { home.relative() }, "4")
    home.edit_recipe(it => it.lines[0].amount = of("5000"))
    refusal = "For 4, “Beans” would come to more than 9999 g."
    expect scenarios.becomes_true(
      5s,
      () => tab.texts(size) == ["{refusal} These amounts are for 2."],
    )
    tab.type("Cook for", "3")
    tab.press("enter")
    tab.type("Cook for", "4")
    expect tab.has_text(size, "{refusal} These amounts are for 3.")
    expect tab.texts(amounts)[0] == "7500 g"
  })
}

test "suggestions and charts follow Cook for, and a relative's list doesn't follow them"
    with scenarios, test_tabs {
  play(() => {
    home = with_stock()
    dine_twice(home)
    if each(false, true) {
      chili = copy home.recipe().lines[1]
      home.edit_recipe(it => _ = it.lines.remove(1))
      home.edit_recipe(it => it.lines.insert(1, Line { ..chili, id: 9 }))
    }

    tab = home.open_recipe(home.ann)
    marks = css(".progress .mark")
    for (people, spoons) in [("1", "¾"), ("2", "1½"), ("6", "4½")] {
      tab.type("Cook for", people)
      expect tab.texts(next_time)
        == ["Next time, try {spoons} tsp for {people}", "Next time, try 45 minutes for {people}"]
      expect tab.texts(css(".chart .size")) == ["Ranges for {people}", "Ranges for {people}"]
    }

    expect tab.texts(css(".lines li"))[1] == "4½ tsp Chili Suggested in place of 3 tsp"
    expect tab.texts(part(".lane p"))
      == ["Ann more than 3 tsp", "Bo less than 6 tsp", "Together between 3 and 6 tsp"]
    expect tab.name_of(part(".verdict-too_little")) == "3 tsp was too little"
    expect tab.name_of(part(".verdict-too_much")) == "2 tsp for 2 (6 tsp at this size) was too much"
    expect tab.name_of(css(".progress:last-child .verdict-too_much"))
      == "50 minutes for 2 was too much"

    // The axis runs from 2⅝ to 6⅜.
    expect tab.attribute(part(".verdict-too_much"), "style") == "left: 90%;"
    expect tab.attribute(part(".pin"), "style") == "left: 50%;"

    theirs = open_for(home, home.relative(), "6")
    expect theirs.texts(css(".lines li"))[1] == "3 tsp Chili Still being adjusted"
    expect theirs.count(marks) == 0 and theirs.count(next_time) == 0
  })
}

test "changing Serves only corrects the label, and settling is for that number"
    with scenarios, test_tabs {
  play(() => {
    home = with_stock()
    dine_twice(home)
    home.edit_recipe(it => it.serves = 4)
    tab = home.open_recipe(home.bo)
    expect tab.value("Cook for") == "4" and tab.texts(amounts)[..2] == ["400 g", "1½ tsp"]
    tab.type("Cook for", "12")
    expect tab.texts(next_time)[0] == "Next time, try 4½ tsp for 12"

    tab.click("Settle Chili")
    expect tab.is_visible("This is the amount for 4, which is how many the recipe serves.")
    expect tab.value("Chili") == "1½"
    tab.type("Chili", "1")
    expect tab.texts(css("dialog .alert"))
      == ["Ann called 3 tsp for 6 (1 tsp at this size) too little. You can still settle on this."]
    tab.type("Chili", "1½")
    expect tab.count(css("dialog .alert")) == 0
    tab.click("Write it in")
    expect tab.is_visible("Chili: settled at 1½ tsp for 4.") and tab.texts(amounts)[1] == "4½ tsp"
    expect open_for(home, home.relative(), "8").texts(amounts)[1] == "3 tsp"

    tab.click("Adjust Chili again")
    expect home.recipe().lines[1].is_adjusting and home.recipe().lines[1].amount == of("1½")
  })
}

test "a middle is rounded at the size shown" with scenarios, test_tabs {
  play(() => {
    home = with_stock()
    dine(home, "1", :too_little, none)
    dine(home, "1¼", none, :too_much)
    expect open_for(home, home.ann, "2").texts(amounts)[1] == "1⅛ tsp"
    expect open_for(home, home.ann, "6").texts(amounts)[1] == "3½ tsp"
  })
}

test "an amount that was too little isn't rounded up and suggested again"
    with scenarios, test_tabs {
  play(() => {
    home = with_stock()
    home.edit_recipe(it => it.lines[1].amount = of("⅓"))
    dine(home, "⅓", :too_little, none)
    expect open_for(home, home.ann, "6").texts(css(".lines li"))[1]
      == "1½ tsp Chili Suggested in place of 1 tsp"
  })
}

test "the recipe's own amount isn't suggested when it's all but one that was too much"
    with scenarios, test_tabs {
  play(() => {
    home = with_stock()
    home.edit_recipe(it => it.lines[1].amount = of("⅓"))
    dine(home, "1", :too_much, :too_much, people: 6)
    expect open_for(home, home.ann, "6").texts(next_time)[0] == "Next time, try ½ tsp for 6"
    expect open_for(home, home.ann, "2").texts(next_time)[0] == "Next time, try ¼ tsp for 2"
  })
}

test "whether an amount fits is decided at the size shown" with scenarios, test_tabs {
  play(() => {
    home = with_stock()
    dine(home, "1", :too_little, none, people: 6)
    dine(home, "0.334", none, :too_much)
    tab = home.open_recipe(home.ann)
    expect tab.texts(next_time)[0] == "No amount fits all your verdicts for 2"
    expect tab.has_text(
      part(".why"),
      "Ann called 1 tsp for 6 (⅓ tsp at this size) too little, and Bo called 0.334 tsp too much.",
    )
    tab.type("Cook for", "6")
    expect tab.texts(next_time)[0] == "Next time, try 1.001 tsp for 6"
    expect tab.texts(part(".both p")) == ["Together between 1 and 1.002 tsp"]
  })
}

test "the page is exact with the largest amounts, and draws a mark that's past 9999"
    with scenarios, test_tabs {
  play(() => {
    home = with_stock()
    home.edit_recipe(it => it.serves = 23)
    dine(home, "9998.997", :too_little, none, people: 1)
    dine(home, "9998.999", none, :too_much, people: 1)
    tab = open_for(home, home.ann, "1")
    expect tab.texts(next_time)[0] == "Next time, try 9998.998 tsp for 1"
    tab.type("Cook for", "24")
    expect tab.texts(next_time)[0] == "No amount fits all your verdicts for 24"
    expect tab.name_of(part(".verdict-too_much"))
      == "9998.999 tsp for 1 (239975.976 tsp at this size) was too much"
  })
}

test "they agree once both have called one proportion right" with scenarios, test_tabs {
  play(() => {
    home = with_stock()
    dine(home, "1½", :right, none)
    dine(home, "3", none, :right, people: 4)
    expect open_for(home, home.ann, "6").texts(next_time)[0]
      == "Just right for you both: 4½ tsp for 6"
  })
}

test "on a phone, Cook for and the ingredients come before the charts" with scenarios, test_tabs {
  play(() => {
    home = with_stock()
    tab = home.open_recipe(home.ann)
    width = each(390, 1_200)
    tab.resize(width, 800)
    tops = [".cook-for", ".spread", ".charts"].map(it => tab.bounding_box(css(it)).y)
    expect tops[0] < tops[1] and tops[0] < tops[2]
    expect (tops[1] < tops[2]) == (width == 390)
  })
}

test "printing follows Cook for, and says the size" with scenarios, test_tabs {
  play(() => {
    home = with_stock()
    tab = open_for(home, if each(true, false) { home.ann } else { home.relative() }, "6")
    tab.set_printing(true)
    expect tab.is_visible("1200 g") and not tab.is_visible("Cook for")
    expect tab.is_visible(
      "These amounts are for 6. The recipe serves 2. A bigger pot may take longer."
    )
  })
}

test "at another size, a line above the method says that it isn't scaled, in print too"
    with scenarios, test_tabs {
  play(() => {
    home = with_stock()
    tab = home.open_recipe(if each(true, false) { home.ann } else { home.relative() })
    for people in ["2", "6", "1", "2"] {
      tab.type("Cook for", people)
      expect tab.is_visible(method_warning) == (people != "2")
    }

    tab.type("Cook for", "6")
    tab.set_printing(true)
    expect tab.texts(css(".spread .alert, .method li"))[..2] == [method_warning, "Fry the chili."]
    expect tab.is_visible(method_warning)
  })
}
