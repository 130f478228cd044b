import test_tabs { css }
import server/scenarios { kill, start }
import ../share/amount { of }
import ./adjusting { suggestions }
import ./cooking { cook_as_written, dine, judging }
import ./main { play }
import ./recipes { Kitchen, kitchen, spice }

// This reads just as the recipe's own line of chili does.
pub const twin = Line { id: 9, name: "Chili", amount: of("1"), unit: :teaspoon, is_adjusting: true }

fn add_line(home: Kitchen, line: Line) { home.edit_recipe(it => it.lines.push(line)) }

fn remove_line(home: Kitchen, id: Int) {
  home.edit_recipe(it => it.lines.retain(line => line.id != id))
}

fn teaspoons(id: Int, name: Str, amount: Str = "1") -> Line {
  Line { ..twin, id, name, amount: of(amount) }
}

// The recipe has only its chili, and Bo has called 1 tsp of that too much.
fn too_hot() -> Kitchen {
  home = kitchen()
  home.edit_recipe(it => it.lines.retain(line => line.id == spice))
  home.bo.send(judging(home, cook_as_written(home), :too_much))
  home
}

// Each line that's being adjusted, with its suggestion and then its verdicts.
fn standing(home: Kitchen) -> List<Text> {
  home.bo.send(Server.adjusting.progress(home.book, home.chili)).map(it => {
    var words =
      "{it.line.name}: {it.suggestion.map(next => it.line.unit.show(next.amount)) else "none"}"
    for taster in it.tasters {
      for said in taster.tastings {
        words.add("; {taster.name} {said.amount} {said.verdict.words}")
      }
    }

    words
  })
}

test "a new line can't take the name of a tasted line that was typed over" with scenarios {
  play(() => {
    home = too_hot()
    before = home.recipe()
    expect home.edit_recipe(it => {
      it.lines[0].name = "Cumin"
      it.lines.push(twin)
    }) fails e
      and e.field == "lines[1].name"
      and e.message.contains("now called “Cumin”")
    expect home.recipe() == before

    home.edit_recipe(it => it.lines[0].name = "Cumin")
    expect add_line(home, twin) fails e
      and e.field == "lines[1].name"
      and e.message.contains("now called “Cumin”")
      and e.message.contains("“Chili, to garnish”")
    expect standing(home) == ["Cumin: ½ tsp; Bo 1 too much"]
  })
}

test "a garnish never gets the verdicts of flakes that are removed and typed in again"
    with scenarios {
  play(() => {
    home = too_hot()
    home.edit_recipe(it => it.lines[0].name = "Chili flakes")
    expect add_line(home, teaspoons(10, "chili", "2")) fails e
      and e.message.contains("now called “Chili flakes”")
    add_line(home, teaspoons(10, "Chili, to garnish", "2"))
    garnish = "Chili, to garnish: 2 tsp"
    expect standing(home) == ["Chili flakes: ½ tsp; Bo 1 too much", garnish]
    remove_line(home, spice)
    expect standing(home) == [garnish]

    for first in [100, 150, 200] {
      home.edit_recipe(
        it => it.lines += List.filled_by(50, i => teaspoons(first + i, "{first + i}"))
      )
      home.edit_recipe(it => it.lines.truncate(1))
    }

    kill()
    start([])
    both = [teaspoons(11, "Chili"), teaspoons(12, "Chili flakes")]
    expect home.edit_recipe(it => it.lines += both) fails e and e.field == "lines[2].name"
    line = both[each(0, 1)]
    add_line(home, line)
    expect standing(home) == [garnish, "{line.name}: ½ tsp; Bo 1 too much"]
    home.edit_recipe(it => it.lines[1].amount = of("0.5"))
    home.ann.send(judging(home, cook_as_written(home), :too_much, line: home.recipe().lines[1].id))
    expect standing(home) == [garnish, "{line.name}: ¼ tsp; Ann ½ too much; Bo 1 too much"]
  })
}

test "a line gets the verdicts of the one that it replaces, whichever is saved first"
    with scenarios {
  play(() => {
    home = kitchen()
    dine(home, "1", none, :too_much)
    name = each("Chili", "Chili flakes")
    home.edit_recipe(it => it.lines[1].name = name)
    is_added_first = each(true, false)
    if is_added_first { add_line(home, Line { ..twin, name }) }
    remove_line(home, spice)
    kill()
    start([])
    if not is_added_first { add_line(home, Line { ..twin, name }) }
    expect suggestions(home) == ["40 minutes", "½ tsp"]

    home.edit_recipe(it => it.lines[3].name = "Cayenne")
    expect suggestions(home) == ["40 minutes", "½ tsp"]
    expect home.edit_recipe(it => it.lines[3].unit = :cup) fails e and e.field == "lines[3].name"
  })
}

test "a line gets those verdicts when its name or its unit is put right later" with scenarios {
  play(() => {
    home = kitchen()
    dine(home, "1", none, :too_much)
    add_line(home, each(Line { ..twin, name: "Chilli" }, Line { ..twin, unit: :cup }))
    remove_line(home, spice)
    expect suggestions(home)[1].starts_with("1 ")
    home.edit_recipe(it => it.lines[3] = twin)
    expect suggestions(home) == ["40 minutes", "½ tsp"]
  })
}

test "a line that has verdicts of its own gets the earlier line's too" with scenarios {
  play(() => {
    home = kitchen()
    dine(home, "1", none, :too_much)
    add_line(home, Line { ..twin, amount: of("0.5") })
    home.ann.send(judging(home, cook_as_written(home), :too_little, line: twin.id))
    remove_line(home, spice)
    expect suggestions(home) == ["40 minutes", "¾ tsp"]
  })
}

test "a second line of the same name has no verdicts while the first is there" with scenarios {
  play(() => {
    home = kitchen()
    dine(home, "1", none, :too_much)
    add_line(home, twin)
    expect suggestions(home) == ["½ tsp", "40 minutes", "1 tsp"]
  })
}

test "a garnish never gets what was said of the chili that it was cooked beside" with scenarios {
  play(() => {
    home = kitchen()
    if each(false, true) { dine(home, "3", none, :too_much) }
    add_line(home, twin)
    home.bo.send(judging(home, cook_as_written(home), :too_much))
    remove_line(home, spice)
    expect suggestions(home) == ["40 minutes", "1 tsp"]
    add_line(home, Line { ..twin, id: 10 })
    expect suggestions(home) == ["40 minutes", "1 tsp", "½ tsp"]
  })
}

test "a line that's typed in again keeps its verdicts from one that has its old name"
    with scenarios {
  play(() => {
    home = kitchen()
    dine(home, "1", none, :too_much)
    home.edit_recipe(it => it.lines[1].name = "Chili flakes")
    add_line(home, twin)
    retyped = Line { ..twin, id: 10, name: "Chili flakes" }
    if each(false, true) {
      home.edit_recipe(it => it.lines[1] = retyped)
      expect suggestions(home) == ["½ tsp", "40 minutes", "1 tsp"]
    } else {
      remove_line(home, spice)
      add_line(home, retyped)
      expect suggestions(home)[2] == "½ tsp"
    }
  })
}

test "two lines of one name keep their own verdicts when they're typed in again" with scenarios {
  play(() => {
    home = kitchen()
    add_line(home, Line { ..twin, amount: of("0.25") })
    meal = cook_as_written(home)
    home.bo.send(judging(home, meal, :too_little))
    home.bo.send(judging(home, meal, :too_much, line: twin.id))
    if each(false, true) {
      home.edit_recipe(it => for edit line in it.lines { line.id += 20 })
    } else {
      home.edit_recipe(it => it.lines[1].id = 20)
      remove_line(home, twin.id)
      expect suggestions(home) == ["1½ tsp", "40 minutes"]
      add_line(home, Line { ..twin, id: 21, amount: of("0.25") })
    }

    expect suggestions(home) == ["1½ tsp", "40 minutes", "⅛ tsp"]
  })
}

test "a line that was removed over a hundred lines ago still hands on its verdicts" with scenarios {
  play(() => {
    home = kitchen()
    dine(home, "1", none, :too_much)
    home.edit_recipe(it => it.lines = List.filled_by(100, i => Line { id: 100 + i, name: "Salt" }))
    home.edit_recipe(it => it.lines = [])
    add_line(home, twin)
    expect home.recipe().lines == [twin] and suggestions(home) == ["½ tsp"]
  })
}

test "Bo clears the list and pastes it in again, and no suggestion changes"
    with scenarios, test_tabs {
  play(() => {
    home = kitchen()
    add_line(home, Line { ..twin, amount: of("3") })
    home.bo.send(judging(home, cook_as_written(home), :too_much))
    tab = home.open_recipe(home.bo)
    tab.click("Edit")
    for _ in 0..5 { tab.click("Remove line 1") }
    tab.click("Paste a list")
    tab.type("One ingredient on each line", "3 tsp chili\n1 tsp chili")
    tab.click("Add these")
    for number in [1, 2] { tab.click("Still adjusting {number}") }
    tab.click("Save the recipe")
    expect tab.texts(css(".next-time")) == ["Next time, try 3 tsp", "Next time, try ½ tsp"]
  })
}

test "a line that replaces another isn't mistaken for a garnish that was removed" with scenarios {
  play(() => {
    home = kitchen()
    add_line(home, Line { ..twin, amount: of(each("1", "0.25")) })
    home.bo.send(judging(home, cook_as_written(home), :too_much))
    remove_line(home, twin.id)
    add_line(home, Line { ..twin, id: 10 })
    remove_line(home, spice)
    expect suggestions(home) == ["40 minutes", "½ tsp"]
  })
}

test "a tasted line can't trade names with another" with scenarios {
  play(() => {
    home = kitchen()
    was_cumin_cooked = each(true, false)
    if was_cumin_cooked { add_line(home, Line { ..twin, name: "Cumin" }) }
    home.bo.send(judging(home, cook_as_written(home), :too_much))
    if not was_cumin_cooked { add_line(home, Line { ..twin, name: "Cumin" }) }
    expect home.edit_recipe(it => {
      it.lines[1].name = "Cumin"
      it.lines[4].name = "Chili"
    }) fails e
      and e.message.contains("tasted this as “Chili”")
      and e.field == "lines[1].name"
  })
}

test "typing a line in again isn't a trade, even if another line has each of its names"
    with scenarios {
  play(() => {
    home = kitchen()
    dine(home, "1", none, :too_much)
    flakes = Line { ..twin, id: 10, name: "Chili flakes" }
    home.edit_recipe(it => it.lines[1].name = flakes.name)
    home.edit_recipe(it => it.lines += [Line { ..flakes, amount: of("2") }])
    remove_line(home, spice)
    add_line(home, twin)
    add_line(home, Line { ..flakes, id: 11 })
    expect suggestions(home)[3] == "½ tsp"
  })
}

test "a trade with a line of the same meal can't be made over several saves" with scenarios {
  play(() => {
    home = kitchen()
    add_line(home, Line { ..twin, name: "Cumin" })
    home.bo.send(judging(home, cook_as_written(home), :too_much))
    remove_line(home, twin.id)
    home.edit_recipe(it => it.lines[1].name = "Cumin")
    expect add_line(home, Line { ..twin, id: 10 }) fails e and e.message.contains("trade names")

    // Typing both in afresh is a way out.
    remove_line(home, spice)
    add_line(home, Line { ..twin, id: 10 })
    add_line(home, Line { ..twin, id: 11, name: "Cumin" })
    expect suggestions(home) == ["40 minutes", "½ tsp", "1 tsp"]
  })
}

test "each of a hundred tasted lines can be renamed twenty times, and then it's refused"
    with scenarios {
  set_time_limit(2m)
  play(() => {
    home = kitchen()
    home.edit_recipe(it => it.lines = List.filled_by(100, id => Line { ..twin, id, name: "{id}" }))
    _ = cook_as_written(home)

    // A name goes on record at the edit after the one that gave it.
    for turn in 0..=20 {
      home.edit_recipe(it => for edit line in it.lines { line.name = "{line.id}, {turn}" })
    }

    expect home.edit_recipe(it => it.note = "Enough") fails e
      and e.message.starts_with("Too many lines have been renamed")
    _ = cook_as_written(home)
  })
}

test "an old meal shows the suggestion for the line that took the place of its own"
    with scenarios, test_tabs {
  play(() => {
    home = kitchen()
    meal = dine(home, "1", none, :too_much)
    if each(false, true) { add_line(home, twin) }
    home.edit_recipe(it => {
      it.lines[1] = twin
      it.lines.truncate(4)
    })

    tab = home.bo.open_tab("/books/{home.book}/meals/{meal}")
    expect tab.texts(css(".next-time")) == ["Next time, try ½ tsp", "Next time, try 40 minutes"]
    tab.click("Chili was too little")
    expect tab.texts(css(".next-time"))[0] == "Next time, try 1½ tsp"
  })
}

test "a meal shows no suggestion beside a verdict that doesn't count toward it"
    with scenarios, test_tabs {
  play(() => {
    home = kitchen()
    dine(home, "3", none, :too_much)
    add_line(home, twin)
    meal = cook_as_written(home)
    home.bo.send(judging(home, meal, :too_much))
    remove_line(home, spice)
    tab = home.bo.open_tab("/books/{home.book}/meals/{meal}")
    expect tab.count(css(".tried:first-child .next-time")) == 0
    expect tab.texts(css(".next-time")) == ["Next time, try 40 minutes", "Next time, try 1 tsp"]
  })
}
