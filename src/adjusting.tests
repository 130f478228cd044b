import tasks
import server/scenarios { kill, start }
import ../share/amount { of }
import ../share/batch { People }
import ./main { play }
import ./recipes
import ./testing/kitchen {
  Kitchen, chili, dine, judging, kitchen, rewriting_for, simmer, suggestions,
}

test "each amount is narrowed by its own verdicts, which last through a restart" with scenarios {
  play(() => {
    home = kitchen()
    expect suggestions(home) == ["1 tsp", "40 minutes"]
    meal = dine(home, "1", :too_little, :right)
    expect suggestions(home) == ["1½ tsp", "40 minutes"]
    dine(home, "3", :right, :too_much)
    home.bo.send(judging(home, meal, :too_little, line: simmer))
    kill()
    start([])
    expect suggestions(home) == ["2 tsp", "45 minutes"]
  })
}

test "another recipe's verdicts don't count, even if its lines have the same ids" with scenarios {
  play(() => {
    home = kitchen()
    dine(
      Kitchen { ..home, chili: home.ann.send(Server.recipes.add(home.book, chili())) },
      "1",
      :too_much,
      :too_much,
    )
    expect suggestions(home) == ["1 tsp", "40 minutes"]
  })
}

test "verdicts that are given at the same moment all count" with scenarios {
  play(() => {
    home = kitchen()
    meal = dine(home, "1", none, none)
    racing = [
      home.ann.new_call(judging(home, meal, :too_little)),
      home.ann.new_call(judging(home, meal, :too_much, line: simmer)),
      home.bo.new_call(judging(home, meal, :too_much)),
    ]
    _ = simulate(only: [], () => tasks.map_index(racing.size, i => racing[i].send()))
    expect suggestions(home) == ["none", "35 minutes"]
  })
}

test "verdicts follow a line that's renamed, moved, or removed and typed in again" with scenarios {
  play(() => {
    home = kitchen()
    dine(home, "1", :too_little, none)
    home.edit_recipe(it => _ = it.lines.remove(1))
    expect suggestions(home) == ["40 minutes"]

    retyped = Line { id: 9, name: "chili ", amount: of("1"), unit: :teaspoon, is_adjusting: true }
    home.edit_recipe(it => it.lines += [Line { ..retyped, id: 8, unit: :pinch }, retyped])
    expect suggestions(home) == ["40 minutes", "1 pinch", "1½ tsp"]

    home.edit_recipe(it => it.lines[4].name = "Chili flakes")
    home.edit_recipe(it => it.lines.push(Line { ..retyped, id: 10, name: "Chili, to garnish" }))
    expect suggestions(home) == ["40 minutes", "1 pinch", "1½ tsp", "1 tsp"]
  })
}

test "a line's unit can't change once it has been up for a verdict" with scenarios {
  play(() => {
    home = kitchen()
    dine(home, "2", none, none)
    home.edit_recipe(it => it.lines[0].unit = :ounce)
    home.edit_recipe(it => it.lines[1].is_adjusting = false)
    expect home.edit_recipe(it => it.lines[1].unit = :tablespoon) fails e
      and e.message.contains("You've tasted this as “2 tsp”")
  })
}

type Spoons = Int where 0 <= it <= 8

data Dinner {
  spoons: Spoons,
  people: People,
  serves: People,
  rewritten_for: People?,  // afterward
  anns: range.Verdict?,
  bos: range.Verdict?,
}

fn check_fit(answer: Progress, dinners: [Dinner]) {
  var lowest = 0, highest = 9_999_000
  for i, dinner in dinners {
    verdicts = [dinner.anns, dinner.bos]
    var top = dinner.spoons * 1_000 * dinner.serves * answer.batch.people
    var bottom = Int(dinner.people) * answer.batch.serves
    for since in dinners[i..] {
      people = since.rewritten_for else continue
      (top, bottom) = (top * people, bottom * since.serves)
    }

    if verdicts.has(:too_little) { lowest = max(lowest, top / bottom + 1) }
    if verdicts.has(:too_much) { highest = min(highest, (top - 1).floor_div(bottom)) }
  }

  expect (answer.suggestion is none) == (lowest > highest)
  if answer.suggestion is some(next) { expect lowest <= next.amount.thousandths <= highest }
}

// The proofs take the store on trust, and end at what an export returns. This runs the whole
// server.
test "after any run of dinners and rewrites, the server's answer fits every verdict at every size" (
  dinners: [Dinner; 5],
) with scenarios {
  set_time_limit(5m)
  play(() => {
    home = kitchen()
    for i, dinner in dinners {
      // The amounts are typed back, so that no size is refused.
      home.edit_recipe(it => it = Recipe { ..it, serves: dinner.serves, lines: chili().lines })
      dine(
        home,
        "{dinner.spoons}",
        dinner.anns,
        dinner.bos,
        day: "2027-02-1{9 - i}",
        people: dinner.people,
      )

      serves = dinner.rewritten_for else dinner.serves
      if serves != dinner.serves { home.bo.send(rewriting_for(home, serves)) }
      sent = home.ann.send(Server.adjusting.progress(home.book, home.chili))[0]
      expect sent.batch == Batch.single(serves, growth: home.recipe().growth)
      check_fit(sent, dinners[..i + 1])
      for people in 1..=24 {
        check_fit(sent.at(Batch { ..sent.batch, people }), dinners[..i + 1])
      }
    }
  })
}
