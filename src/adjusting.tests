import tasks
import server/scenarios { kill, start }
import ../share/amount { of }
import ./cooking { dine, judging, recording }
import ./main { play }
import ./recipes { Kitchen, chili, kitchen, simmer, spice }

fn suggestions(home: Kitchen) -> List<Text> {
  home.bo.send(Server.adjusting.progress(home.book, home.chili)).map(it => {
    if it.suggestion is some(next) { it.line.unit.show(next.amount) } else { "none" }
  })
}

test "each amount is narrowed by its own verdicts, which last through a restart" with scenarios {
  play(() => {
    home = kitchen()
    expect suggestions(home) == ["1 tsp", "40 minutes"]
    meal = dine(home, "1", :too_little, :right)
    expect suggestions(home) == ["1½ tsp", "40 minutes"]
    dine(home, "3", :right, :too_much)
    home.bo.send(judging(home, meal, :too_little, line: simmer))
    kill()
    start([])
    expect suggestions(home) == ["2 tsp", "45 minutes"]
  })
}

test "another recipe's verdicts don't count, even if its lines have the same ids" with scenarios {
  play(() => {
    home = kitchen()
    dine(
      Kitchen { ..home, chili: home.ann.send(Server.recipes.add(home.book, chili())) },
      "1",
      :too_much,
      :too_much,
    )
    expect suggestions(home) == ["1 tsp", "40 minutes"]
  })
}

test "verdicts that are given at the same moment all count" with scenarios {
  play(() => {
    home = kitchen()
    meal = dine(home, "1", none, none)
    racing = [
      home.ann.new_call(judging(home, meal, :too_little)),
      home.ann.new_call(judging(home, meal, :too_much, line: simmer)),
      home.bo.new_call(judging(home, meal, :too_much)),
    ]
    _ = simulate(only: [], () => tasks.map_index(racing.size, i => racing[i].send()))
    expect suggestions(home) == ["none", "35 minutes"]
  })
}

test "verdicts follow a line that's renamed, moved, or removed and typed in again" with scenarios {
  play(() => {
    home = kitchen()
    dine(home, "1", :too_little, none)
    home.edit_recipe(it => _ = it.lines.remove(1))
    expect suggestions(home) == ["40 minutes"]

    retyped = Line { id: 9, name: "chili ", amount: of("1"), unit: :teaspoon, is_adjusting: true }
    home.edit_recipe(it => it.lines += [Line { ..retyped, id: 8, unit: :pinch }, retyped])
    expect suggestions(home) == ["40 minutes", "1 pinch", "1½ tsp"]

    home.edit_recipe(it => it.lines[4].name = "Chili flakes")
    expect suggestions(home) == ["40 minutes", "1 pinch", "1½ tsp"]
  })
}

test "a line's unit can't change once it has been up for a verdict" with scenarios {
  play(() => {
    home = kitchen()
    dine(home, "2", none, none)
    home.edit_recipe(it => it.lines[0].unit = :ounce)
    home.edit_recipe(it => it.lines[1].is_adjusting = false)
    expect home.edit_recipe(it => it.lines[1].unit = :tablespoon) fails e
      and e.message.contains("You've tasted this as “2 tsp”")
  })
}
