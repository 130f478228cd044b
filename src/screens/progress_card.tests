// The suggestions and charts on a recipe's page.
import test_tabs { BrowserTab, css }
import server/scenarios { becomes_true }
import ../../share/amount { of }
import ../../share/range { Verdict }
import ../../share/recipe { Line }
import ../books
import ../main { play }
import ../recipes
import ../testing/kitchen {
  Kitchen, chili, dine, dine_twice, judging, kitchen, recording, simmer, with_stock,
}
import ../testing/people { joined }
import ../testing/tabs { amounts, next_time, open_for, part }

fn style(tab: BrowserTab, selector: Str) -> Text { tab.attribute(part(selector), "style") else "" }

test "the chart draws each range, the overlap and the suggestion to scale"
    with scenarios, test_tabs {
  play(() => {
    home = kitchen()
    dine(home, "1", :too_little, :too_little)
    dine(home, "5", :too_much, :right)
    dine(home, "2", :right, :too_little)
    tab = home.open_recipe(each(home.ann, home.bo))
    expect tab.texts(part(".lane p"))
      == ["Ann between 1 and 5 tsp", "Bo more than 2 tsp", "Together between 2 and 5 tsp"]
    expect tab.texts(css(".next-time"))
      == ["Next time, try 3½ tsp for 2", "Next time, try 40 minutes for 2"]
    expect tab.texts(css(".lines li"))[1] == "3½ tsp Chili Suggested in place of 1 tsp"

    // The axis runs from ½ to 5½, so each teaspoon is 20% of it.
    expect style(tab, ".seat-first .bar") == "left: 10%; width: 80%;"
    expect style(tab, ".seat-second .bar.open-end") == "left: 30%; width: 70%;"
    expect style(tab, ".both .bar") == "left: 30%; width: 60%;"
    expect style(tab, ".seat-first .verdict-right") == "left: 30%;"
    expect style(tab, ".seat-second .verdict-right") == "left: 90%;"
    expect tab.name_of(part(".seat-first .verdict-too_much")) == "5 tsp was too much"
    expect style(tab, ".pin") == "left: 60%;" and style(tab, ".suggested") == "left: 60%;"
    expect tab.texts(part(".scale span")) == ["1", "2", "3½", "5"]
  })
}

test "when no amount fits, the page names the verdicts that clash, until one changes"
    with scenarios, test_tabs {
  play(() => {
    home = kitchen()
    dine(home, "1", :too_little, :too_little)
    dine(home, "2", :too_much, :right)
    clash = dine(home, "3", :too_much, :too_little)
    tab = home.open_recipe(home.ann)
    expect tab.texts(part(".next-time")) == ["No amount fits all your verdicts for 2"]
    expect tab.has_text(part(".why"), "Bo called 3 tsp too little, and Ann called 2 tsp too much.")
    expect tab.count(part(".both .track > *")) == 0

    home.bo.send(judging(home, clash, :right))
    expect becomes_true(5s, () => tab.texts(part(".next-time")) == ["Next time, try 1½ tsp for 2"])
  })
}

test "a range with one end is explained, and a founder needs no partner to begin"
    with scenarios, test_tabs {
  play(() => {
    ann = joined("Ann")
    book = ann.send(Server.books.start("Just me"))
    home = Kitchen { chili: ann.send(Server.recipes.add(book, chili())), ann, bo: ann, book }
    (verdict, words, why) = each(
      (
        range.Verdict.too_little,
        "more than 1 tsp",
        "Nothing has been too much yet, so this is a step up.",
      ),
      (
        range.Verdict.too_much,
        "less than 1 tsp",
        "Nothing has been too little yet, so this is a step down.",
      ),
    )
    ann.send(judging(home, ann.send(recording(home, "1")), verdict))
    tab = home.open_recipe(ann)
    expect tab.texts(part(".lane p")) == ["Ann {words}", "Together {words}"]
    expect tab.texts(part(".why")) == [why]
  })
}

// ## At other sizes

test "suggestions and charts follow Cook for, and a relative's list doesn't follow them"
    with scenarios, test_tabs {
  play(() => {
    home = with_stock()
    dine_twice(home)
    if each(false, true) {
      chili = copy home.recipe().lines[1]
      home.edit_recipe(it => _ = it.lines.remove(1))
      home.edit_recipe(it => it.lines.insert(1, Line { ..chili, id: 9 }))
    }

    tab = home.open_recipe(home.ann)
    marks = css(".progress .mark")
    for (people, spoons) in [("1", "¾"), ("2", "1½"), ("6", "4½")] {
      tab.type("Cook for", people)
      expect tab.texts(next_time)
        == ["Next time, try {spoons} tsp for {people}", "Next time, try 45 minutes for {people}"]
      expect tab.texts(css(".chart .size")) == ["Ranges for {people}", "Ranges for {people}"]
    }

    expect tab.texts(css(".lines li"))[1] == "4½ tsp Chili Suggested in place of 3 tsp"
    expect tab.texts(part(".lane p"))
      == ["Ann more than 3 tsp", "Bo less than 6 tsp", "Together between 3 and 6 tsp"]
    expect tab.name_of(part(".verdict-too_little")) == "3 tsp was too little"
    expect tab.name_of(part(".verdict-too_much")) == "2 tsp for 2 (6 tsp at this size) was too much"
    expect tab.name_of(css(".progress:last-child .verdict-too_much"))
      == "50 minutes for 2 was too much"

    // The axis runs from 2⅝ to 6⅜.
    expect tab.attribute(part(".verdict-too_much"), "style") == "left: 90%;"
    expect tab.attribute(part(".pin"), "style") == "left: 50%;"

    theirs = open_for(home, home.relative(), "6")
    expect theirs.texts(css(".lines li"))[1] == "3 tsp Chili Still being adjusted"
    expect theirs.count(marks) == 0 and theirs.count(next_time) == 0
  })
}

test "a middle is rounded at the size shown" with scenarios, test_tabs {
  play(() => {
    home = with_stock()
    dine(home, "1", :too_little, none)
    dine(home, "1¼", none, :too_much)
    expect open_for(home, home.ann, "2").texts(amounts)[1] == "1⅛ tsp"
    expect open_for(home, home.ann, "6").texts(amounts)[1] == "3½ tsp"
  })
}

test "an amount that was too little isn't rounded up and suggested again"
    with scenarios, test_tabs {
  play(() => {
    home = with_stock()
    home.edit_recipe(it => it.lines[1].amount = of("⅓"))
    dine(home, "⅓", :too_little, none)
    expect open_for(home, home.ann, "6").texts(css(".lines li"))[1]
      == "1½ tsp Chili Suggested in place of 1 tsp"
  })
}

test "the recipe's own amount isn't suggested when it's all but one that was too much"
    with scenarios, test_tabs {
  play(() => {
    home = with_stock()
    home.edit_recipe(it => it.lines[1].amount = of("⅓"))
    dine(home, "1", :too_much, :too_much, people: 6)
    expect open_for(home, home.ann, "6").texts(next_time)[0] == "Next time, try ½ tsp for 6"
    expect open_for(home, home.ann, "2").texts(next_time)[0] == "Next time, try ¼ tsp for 2"
  })
}

test "the amount as it's written decides whether it's all but rejected, at every size"
    with scenarios, test_tabs {
  play(() => {
    home = kitchen()
    dine(home, "⅓", :too_little, :too_little)
    for (amount, for_two, for_six) in [("0.34", "0.34", "1"), ("0.339", "½", "1½")] {
      home.edit_recipe(it => it.lines[1].amount = of(amount))
      for (people, spoons) in [("2", for_two), ("6", for_six)] {
        expect open_for(home, home.ann, people).texts(next_time)[0]
          == "Next time, try {spoons} tsp for {people}"
      }
    }
  })
}

test "verdicts on a time at different sizes can leave no amount at any size"
    with scenarios, test_tabs {
  play(() => {
    home = kitchen()
    for (minutes, people, verdict) in [("45", 2, Verdict.too_much), ("50", 12, :too_little)] {
      meal = home.ann.send(recording(home, "1", minutes: minutes, people: people))
      for taster in [home.ann, home.bo] { taster.send(judging(home, meal, verdict, line: simmer)) }
    }

    for (people, spoons) in [("2", "1"), ("12", "6")] {
      expect open_for(home, home.ann, people).texts(next_time) == [
        "Next time, try {spoons} tsp for {people}",
        "No amount fits all your verdicts for {people}",
      ]
    }
  })
}

test "whether an amount fits is decided at the size shown" with scenarios, test_tabs {
  play(() => {
    home = with_stock()
    dine(home, "1", :too_little, none, people: 6)
    dine(home, "0.334", none, :too_much)
    tab = home.open_recipe(home.ann)
    expect tab.texts(next_time)[0] == "No amount fits all your verdicts for 2"
    expect tab.has_text(
      part(".why"),
      "Ann called 1 tsp for 6 (⅓ tsp at this size) too little, and Bo called 0.334 tsp too much.",
    )
    tab.type("Cook for", "6")
    expect tab.texts(next_time)[0] == "Next time, try 1.001 tsp for 6"
    expect tab.texts(part(".both p")) == ["Together between 1 and 1.002 tsp"]
  })
}

test "the page is exact with the largest amounts, and draws a mark that's past 9999"
    with scenarios, test_tabs {
  play(() => {
    home = with_stock()
    home.edit_recipe(it => it.serves = 23)
    dine(home, "9998.997", :too_little, none, people: 1)
    dine(home, "9998.999", none, :too_much, people: 1)
    tab = open_for(home, home.ann, "1")
    expect tab.texts(next_time)[0] == "Next time, try 9998.998 tsp for 1"
    tab.type("Cook for", "24")
    expect tab.texts(next_time)[0] == "No amount fits all your verdicts for 24"
    expect tab.name_of(part(".verdict-too_much"))
      == "9998.999 tsp for 1 (239975.976 tsp at this size) was too much"
  })
}

test "they agree once both have called one proportion right" with scenarios, test_tabs {
  play(() => {
    home = with_stock()
    dine(home, "1½", :right, none)
    dine(home, "3", none, :right, people: 4)
    expect open_for(home, home.ann, "6").texts(next_time)[0]
      == "Just right for you both: 4½ tsp for 6"
  })
}
