import tasks
import server/scenarios
import ../share/amount { of }
import ./main { play }
import ./recipes
import ./testing/kitchen { kitchen, reopening, settling_at }
import ./testing/people { joined }

test "if both settle an amount at once, one wins and the other is told" with scenarios {
  play(() => {
    home = kitchen()
    racing = [home.ann.new_call(settling_at(home, "2")), home.bo.new_call(settling_at(home, "3"))]
    replies = simulate(only: [], () => tasks.map_index(2, i => racing[i].send()))
    expect replies.count(reply => reply.contains("is no longer being adjusted")) == 1
    expect home.recipe().lines[1].amount == of(if replies[0].status() == 200 { "2" } else { "3" })
  })
}

test "relatives and strangers can't settle an amount or reopen one" with scenarios {
  play(() => {
    home = kitchen()
    (cy, mal) = (home.relative(), joined("Mal"))
    for is_settled in [false, true] {
      call = if is_settled { reopening(home) } else { settling_at(home, "2") }
      expect cy.send(call) fails e and e.kind is :forbidden
      expect mal.send(call) fails e and e.kind is :not_found
      home.bo.send(call)
    }
  })
}

test "a line that has changed or gone isn't settled from an old screen" with scenarios {
  play(() => {
    home = kitchen()
    stale = settling_at(home, "2")
    home.edit_recipe(it => it.lines[1].unit = :cup)
    expect home.bo.send(stale) fails e and e.code == "changed_elsewhere"
    home.edit_recipe(it => _ = it.lines.remove(1))
    expect home.bo.send(stale) fails e and e.message == "That's no longer in the recipe."
    expect home.bo.send(reopening(home)) fails e and e.message == "“Salt” isn't settled."
  })
}

test "a partner's name stays on a settled amount only until the amount is edited" with scenarios {
  play(() => {
    home = kitchen()
    reading = Server.recipes.page(home.book, home.chili)
    home.bo.send(settling_at(home, "2"))
    home.edit_recipe(it => it.lines[1].name = "Chili flakes")
    expect home.ann.send(reading).settled.map(it => it.name) == ["Bo"]
    if each(false, true) { home.edit_recipe(it => it.lines[1].id = 9) }
    settled = copy home.recipe().lines[1]
    expect home.ann.send(reading).settled.map(it => it.line_id) == [settled.id]
    edited = each(
      Line { ..settled, amount: of("1") },
      Line { ..settled, unit: :cup },
      Line { ..settled, is_adjusting: true },
    )
    home.edit_recipe(it => it.lines[1] = edited)
    expect home.ann.send(reading).settled.is_empty()
  })
}

test "a settled line isn't adjusted again while another has its name" with scenarios {
  play(() => {
    home = kitchen()
    home.bo.send(settling_at(home, "2"))
    home.edit_recipe(it => it.lines.push(Line { id: 9, name: "chili", unit: :teaspoon }))
    expect home.bo.send(reopening(home)) fails e and e.message.contains("“Chili, to garnish”")
    home.edit_recipe(it => it.lines[4].name = "Chili, to garnish")
    home.bo.send(reopening(home))
  })
}
