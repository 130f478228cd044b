import tasks
import server/scenarios { kill, start }
import ../share/amount { of }
import ./cooking
import ./main { play }
import ./recipes
import ./testing/kitchen {
  add_line, cook_as_written, dine, judging, kitchen, recording, remove_line, spice, standing,
  suggestions, teaspoons, too_hot, twin,
}

test "a new line can't take the name of a tasted line that was typed over" with scenarios {
  play(() => {
    home = too_hot()
    before = home.recipe()
    expect home.edit_recipe(it => {
      it.lines[0].name = "Cumin"
      it.lines.push(twin)
    }) fails e
      and e.field == "lines[1].name"
      and e.message.contains("now called “Cumin”")
    expect home.recipe() == before

    home.edit_recipe(it => it.lines[0].name = "Cumin")
    expect add_line(home, twin) fails e
      and e.field == "lines[1].name"
      and e.message.contains("now called “Cumin”")
      and e.message.contains("“Chili, to garnish”")
    expect standing(home) == ["Cumin: ½ tsp; Bo 1 too much"]
  })
}

test "a garnish never gets the verdicts of flakes that are removed and typed in again"
    with scenarios {
  play(() => {
    home = too_hot()
    home.edit_recipe(it => it.lines[0].name = "Chili flakes")
    expect add_line(home, teaspoons(10, "chili", "2")) fails e
      and e.message.contains("now called “Chili flakes”")
    add_line(home, teaspoons(10, "Chili, to garnish", "2"))
    garnish = "Chili, to garnish: 2 tsp"
    expect standing(home) == ["Chili flakes: ½ tsp; Bo 1 too much", garnish]
    remove_line(home, spice)
    expect standing(home) == [garnish]

    for first in [100, 150, 200] {
      home.edit_recipe(
        it => it.lines += List.filled_by(50, i => teaspoons(first + i, "{first + i}"))
      )
      home.edit_recipe(it => it.lines.truncate(1))
    }

    kill()
    start([])
    both = [teaspoons(11, "Chili"), teaspoons(12, "Chili flakes")]
    expect home.edit_recipe(it => it.lines += both) fails e and e.field == "lines[2].name"
    line = both[each(0, 1)]
    add_line(home, line)
    expect standing(home) == [garnish, "{line.name}: ½ tsp; Bo 1 too much"]
    home.edit_recipe(it => it.lines[1].amount = of("0.5"))
    home.ann.send(judging(home, cook_as_written(home), :too_much, line: home.recipe().lines[1].id))
    expect standing(home) == [garnish, "{line.name}: ¼ tsp; Ann ½ too much; Bo 1 too much"]
  })
}

test "a line gets the verdicts of the one that it replaces, in that save or a later one"
    with scenarios {
  play(() => {
    home = kitchen()
    dine(home, "1", none, :too_much)
    name = each("Chili", "Chili flakes")
    home.edit_recipe(it => it.lines[1].name = name)
    if each(true, false) { remove_line(home, spice) }
    home.edit_recipe(it => {
      it.lines.retain(line => line.id != spice)
      it.lines.push(Line { ..twin, name })
    })

    kill()
    start([])
    expect suggestions(home) == ["40 minutes", "½ tsp"]

    home.edit_recipe(it => it.lines[3].name = "Cayenne")
    expect suggestions(home) == ["40 minutes", "½ tsp"]
    expect home.edit_recipe(it => it.lines[3].unit = :cup) fails e and e.field == "lines[3].name"
  })
}

test "a line gets those verdicts when its name or its unit is put right later" with scenarios {
  play(() => {
    home = kitchen()
    dine(home, "1", none, :too_much)
    add_line(home, each(Line { ..twin, name: "Chilli" }, Line { ..twin, unit: :cup }))
    remove_line(home, spice)
    expect suggestions(home)[1].starts_with("1 ")
    home.edit_recipe(it => it.lines[3] = twin)
    expect suggestions(home) == ["40 minutes", "½ tsp"]
  })
}

test "a tasted line can't take the name of another, even one that's been removed" with scenarios {
  play(() => {
    home = too_hot()
    add_line(home, Line { ..twin, name: "Cumin" })
    _ = cook_as_written(home)
    expect home.edit_recipe(it => {
      it.lines[0].name = "Cumin"
      it.lines[1].name = "Chili"
    }) fails e and e.field == "lines[0].name"

    home.edit_recipe(it => it.lines[0].name = "Flakes")
    remove_line(home, spice)
    expect home.edit_recipe(it => it.lines[0].name = each("Chili", "Flakes")) fails e
      and e.field == "lines[0].name"
      and e.message.contains("last called “Flakes”")
  })
}

test "a name is free again if it wasn't tasted under, or its meal is removed" with scenarios {
  play(() => {
    home = too_hot()
    for name in ["Flakes", "Cayenne"] { home.edit_recipe(it => it.lines[0].name = name) }
    meal = cook_as_written(home)
    home.edit_recipe(it => it.lines[0].name = "Paprika")
    add_line(home, teaspoons(10, "Flakes"))
    expect add_line(home, teaspoons(11, "Cayenne")) fails _
    home.ann.send(Server.cooking.remove(home.book, meal))
    add_line(home, teaspoons(11, "Cayenne"))
    expect standing(home) == ["Paprika: ½ tsp; Bo 1 too much", "Flakes: 1 tsp", "Cayenne: 1 tsp"]
  })
}

test "a removed line that an old screen sends back keeps its verdicts, unless another has them"
    with scenarios {
  play(() => {
    home = too_hot()
    sent_back = teaspoons(spice, "Flakes")
    remove_line(home, spice)
    expect add_line(home, Line { ..sent_back, unit: :cup }) fails e and e.message.contains("unit")
    add_line(home, sent_back)
    expect standing(home) == ["Flakes: ½ tsp; Bo 1 too much"]
    home.edit_recipe(it => it.lines = [twin])
    expect add_line(home, sent_back) fails e and e.field == "lines[1].name"
  })
}

test "if a meal races an edit that passes its line's name on, exactly one of them happens"
    with scenarios {
  play(() => {
    home = kitchen()
    var edited = home.recipe()
    edited.lines[1].name = "Cumin"
    edited.lines.push(twin)
    racing = [
      home.ann.new_call(recording(home, "1")),
      home.bo.new_call(
        Server.recipes.update(home.book, home.chili, calls.Edit.of(home.recipe(), edited))
      ),
    ]
    worked = simulate(only: [], () => tasks.map_index(2, i => racing[i].send().status() == 200))
    expect worked[0] != worked[1]
  })
}

test "no other line can share the name that a tasted line has now" with scenarios {
  play(() => {
    home = too_hot()
    home.edit_recipe(it => it.lines[0] = Line {
      ..it.lines[0],
      name: "Flakes",
      is_adjusting: false,
    })

    expect add_line(home, Line { ..twin, name: "FLAKES", is_adjusting: false }) fails e
      and e.field == "lines[1].name"
      and e.message.starts_with("Another line is called “Flakes”")
  })
}

test "a shared name is refused beside the line that has just changed" with scenarios {
  play(() => {
    home = kitchen()
    expect home.edit_recipe(it => it.lines.insert(0, twin)) fails e and e.field == "lines[0].name"
    expect add_line(home, Line { ..twin, is_adjusting: false }) fails e
      and e.field == "lines[4].name"
    add_line(home, Line { ..twin, name: "Salt", unit: :piece, is_adjusting: false })
    expect home.edit_recipe(it => it.lines[2] = Line {
      ..twin,
      id: 3,
      name: "Salt",
      unit: :piece,
    }) fails e and e.field == "lines[2].name"
  })
}
