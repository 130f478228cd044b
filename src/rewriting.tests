import calls { Edit }
import tasks
import server/scenarios { stored_rows }
import ../share/amount { of }
import ../share/range { Verdict }
import ../share/units { Unit }
import ./main { play }
import ./recipes
import ./testing/kitchen {
  Kitchen, chili, dine, dine_twice, kitchen, recording, rewriting_for, suggestions,
  too_late_for_six, with_stock, written,
}
import ./testing/people { joined }

test "a rewrite scales the ingredients and Serves, and nothing else" with scenarios {
  play(() => {
    home = with_stock()
    var expected = home.recipe()
    home.ann.send(rewriting_for(home, 6))
    for (i, amount) in [(0, "1200"), (1, "3"), (4, "1")] { expected.lines[i].amount = of(amount) }
    expect Recipe { ..home.recipe(), growth: none } == Recipe { ..expected, serves: 6 }
  })
}

test "the rounded amount is what the recipe says from then on" with scenarios {
  play(() => {
    usual = kitchen()
    lines: List<Line> = [Line { id: 1, name: "Rice", amount: of("100"), unit: :gram }]
    rice =
      usual.ann.send(Server.recipes.add(usual.book, Recipe { title: "Rice", serves: 3, lines }))
    home = Kitchen { ..usual, chili: rice }
    home.ann.send(rewriting_for(home, 1))
    expect written(home) == ["33 g"]
    home.ann.send(rewriting_for(home, 3))
    expect written(home) == ["99 g"]
  })
}

test "verdicts keep their proportion through a rewrite, and meals don't change" with scenarios {
  play(() => {
    home = with_stock()
    dine_twice(home)
    past = (stored_rows("meals"), stored_rows("verdicts"))
    home.ann.send(rewriting_for(home, 6))
    expect suggestions(home) == ["4½ tsp", "45 minutes"]
    home.edit_recipe(it => it.serves = 4)
    expect suggestions(home) == ["4½ tsp", "45 minutes"]
    home.bo.send(rewriting_for(home, 8))
    expect suggestions(home) == ["9 tsp", "45 minutes"]
    expect (stored_rows("meals"), stored_rows("verdicts")) == past

    dine(home, "4½", :too_little, none, people: 4)
    home.bo.send(rewriting_for(home, 16))
    expect suggestions(home) == ["21 tsp", "45 minutes"]
  })
}

test "a rejected amount doesn't come back as the recipe's own when a rewrite rounds it"
    with scenarios {
  play(() => {
    home = kitchen()
    (amount, unit, serves, verdict, people, expected) = each(
      ("1", Unit.teaspoon, 6, Verdict.too_much, 2, ["⅓ tsp", "¼ tsp"]),
      ("100", Unit.gram, 6, Verdict.too_much, 2, ["33 g", "25 g"]),
      ("⅓", Unit.cup, 2, Verdict.too_little, 6, ["1 cup", "1½ cups"]),
    )
    home.edit_recipe(it => {
      it.serves = serves
      it.lines[1] = Line { ..it.lines[1], amount: of(amount), unit }
    })

    dine(home, amount, verdict, verdict, people: serves)
    home.ann.send(rewriting_for(home, people))
    expect [written(home)[1], suggestions(home)[0]] == expected.map(it => Text(it))
  })
}

test "if both confirm at once, the recipe is scaled once and the other is told" with scenarios {
  play(() => {
    home = kitchen()
    racing = [home.ann.new_call(rewriting_for(home, 6)), home.bo.new_call(rewriting_for(home, 6))]
    replies = simulate(only: [], () => tasks.map_index(2, i => racing[i].send()))
    expect replies.count(reply => reply.contains("The recipe has changed")) == 1
    expect written(home)[0] == "1200 g"
  })
}

test "a confirmation can't be used again, even once the recipe reads as it did" with scenarios {
  play(() => {
    home = kitchen()
    (confirmation, meal) = (rewriting_for(home, 6), recording(home, "1"))
    home.ann.send(confirmation)
    if each(true, false) {
      home.bo.send(rewriting_for(home, 2))
    } else {
      home.edit_recipe(it => it = Recipe { ..chili(), growth: it.growth })
    }

    expect Recipe { ..home.recipe(), growth: none } == chili()
    expect home.ann.send(confirmation) fails e and e.code == "changed_elsewhere"
    expect home.ann.send(meal) fails e and e.code == "changed_elsewhere"
  })
}

test "nothing is saved for a refused size, the same size, or other amounts" with scenarios {
  play(() => {
    home = kitchen()
    home.edit_recipe(it => it.lines[0].amount = of("5000"))
    before = home.recipe()
    (people, reason) = each(
      (4, "For 4, “Beans” would come to more than 9999 g."),
      (2, "The recipe already serves 2."),
      (3, "These amounts aren't right for 3. Reload the page, and try again."),
    )
    call = Server.rewriting.rewrite(home.book, home.chili, Seen.of(before), people, before.lines)
    expect home.ann.send(call) fails e and e.message == reason
    expect home.recipe() == before
  })
}

test "relatives and strangers can't rewrite a recipe" with scenarios {
  play(() => {
    home = kitchen()
    expect home.relative().send(rewriting_for(home, 6)) fails e and e.kind is :forbidden
    expect joined("Mal").send(rewriting_for(home, 6)) fails e and e.kind is :not_found
  })
}

test "no caller can say how far a recipe has grown" with scenarios {
  play(() => {
    home = kitchen()
    home.ann.send(rewriting_for(home, 6))
    forged = each(none, some(Batch { people: 4, serves: 2 }.as_growth()))
    expect home.edit_recipe(it => it.growth = forged) fails e and e.kind is :invalid
    expect home.ann.send(Server.recipes.add(home.book, home.recipe())) fails e
      and e.kind is :invalid
  })
}

test "the server refuses an edit from before a rewrite, merged or not" with scenarios {
  play(() => {
    home = kitchen()
    stale = Edit.of(chili(), Recipe { ..chili(), serves: 4 })
    home.ann.send(rewriting_for(home, 6))
    expect home.bo.send(Server.recipes.update(home.book, home.chili, stale)) fails e
      and e.code == "changed_elsewhere"
    expect home.edit_recipe(it => it = Recipe { ..it, serves: 4, begun_after: 0 }) fails e
      and e.message == too_late_for_six
  })
}
