import tasks
import test_tabs { css }
import server/scenarios
import ../share/amount { of }
import ./main { play }
import ./recipes
import ./testing/kitchen { dine, kitchen, reopening, settling_at }
import ./testing/people { joined }

test "if both settle an amount at once, one wins and the other is told" with scenarios {
  play(() => {
    home = kitchen()
    racing = [home.ann.new_call(settling_at(home, "2")), home.bo.new_call(settling_at(home, "3"))]
    replies = simulate(only: [], () => tasks.map_index(2, i => racing[i].send()))
    expect replies.count(reply => reply.contains("is no longer being adjusted")) == 1
    expect home.recipe().lines[1].amount == of(if replies[0].status() == 200 { "2" } else { "3" })
  })
}

test "relatives and strangers can't settle an amount or reopen one" with scenarios {
  play(() => {
    home = kitchen()
    (cy, mal) = (home.relative(), joined("Mal"))
    for is_settled in [false, true] {
      call = if is_settled { reopening(home) } else { settling_at(home, "2") }
      expect cy.send(call) fails e and e.kind is :forbidden
      expect mal.send(call) fails e and e.kind is :not_found
      home.bo.send(call)
    }
  })
}

test "a line that has changed or gone isn't settled from an old screen" with scenarios {
  play(() => {
    home = kitchen()
    stale = settling_at(home, "2")
    home.edit_recipe(it => it.lines[1].unit = :cup)
    expect home.bo.send(stale) fails e and e.code == "changed_elsewhere"
    home.edit_recipe(it => _ = it.lines.remove(1))
    expect home.bo.send(stale) fails e and e.message == "That's no longer in the recipe."
    expect home.bo.send(reopening(home)) fails e and e.message == "“Salt” isn't settled."
  })
}

test "a partner's name stays on a settled amount only until the amount is edited" with scenarios {
  play(() => {
    home = kitchen()
    reading = Server.recipes.page(home.book, home.chili)
    home.bo.send(settling_at(home, "2"))
    home.edit_recipe(it => it.lines[1].name = "Chili flakes")
    expect home.ann.send(reading).settled.map(it => it.name) == ["Bo"]
    if each(false, true) { home.edit_recipe(it => it.lines[1].id = 9) }
    settled = copy home.recipe().lines[1]
    expect home.ann.send(reading).settled.map(it => it.line_id) == [settled.id]
    edited = each(
      Line { ..settled, amount: of("1") },
      Line { ..settled, unit: :cup },
      Line { ..settled, is_adjusting: true },
    )
    home.edit_recipe(it => it.lines[1] = edited)
    expect home.ann.send(reading).settled.is_empty()
  })
}

test "a settled line isn't adjusted again while another has its name" with scenarios {
  play(() => {
    home = kitchen()
    home.bo.send(settling_at(home, "2"))
    home.edit_recipe(it => it.lines.push(Line { id: 9, name: "chili", unit: :teaspoon }))
    expect home.bo.send(reopening(home)) fails e and e.message.contains("“Chili, to garnish”")
    home.edit_recipe(it => it.lines[4].name = "Chili, to garnish")
    home.bo.send(reopening(home))
  })
}

// ## Through the page

test "Bo writes in the amount that both liked, and a relative sees it" with scenarios, test_tabs {
  play(() => {
    home = kitchen()
    dine(home, "1.25", :right, :right)
    tab = home.open_recipe(home.bo)
    expect tab.texts(css(".why")) == [
      "You both called this just right.",
      "That's what the recipe says, and nothing rules it out.",
    ]
    tab.click("Settle Chili")
    expect tab.count(css("dialog .alert")) == 0
    tab.click("Write it in")
    expect tab.is_visible("Chili: settled at 1¼ tsp.")
    expect tab.texts(css(".progress h3")) == ["Simmering"]
    expect home.open_recipe(home.relative()).texts(css(".lines li"))[1]
      == "1¼ tsp Chili Settled by Bo on Mar 1, 2027"
  })
}

test "a compromise comes with a warning, and reopening it brings the verdicts back"
    with scenarios, test_tabs {
  play(() => {
    home = kitchen()
    dine(home, "2", :too_much, :too_little)
    (tab, warning) = (home.open_recipe(home.ann), css("dialog .alert"))
    tab.click("Settle Chili")
    tab.type("Chili", "1")
    expect tab.texts(warning) == ["Bo called 2 tsp too little. You can still settle on this."]
    tab.type("Chili", "2")
    expect tab.has_text(warning, "Bo called 2 tsp too little, and Ann called 2 tsp too much.")
    tab.click("Write it in")
    expect home.recipe().lines[1].amount == of("2")
    tab.click("Adjust Chili again")
    expect tab.texts(css(".lines li"))[1] == "2 tsp Chili No amount fits all your verdicts"
  })
}

test "the warning says a verdict that both gave just once" with scenarios, test_tabs {
  play(() => {
    home = kitchen()
    dine(home, "2", :too_much, :too_much)
    tab = home.open_recipe(home.ann)
    tab.click("Settle Chili")
    tab.type("Chili", "2")
    expect tab.texts(css("dialog .alert"))
      == ["Ann and Bo called 2 tsp too much. You can still settle on this."]
  })
}

test "the warning names both partners when the amount goes against both" with scenarios, test_tabs {
  play(() => {
    home = kitchen()
    dine(home, "2", none, :too_little)
    dine(home, "3", :too_little, none)
    tab = home.open_recipe(home.ann)
    tab.click("Settle Chili")
    tab.type("Chili", "1")
    expect tab.texts(css("dialog .alert")) == [
      "Ann called 3 tsp too little, and Bo called 2 tsp too little. You can still settle on this.",
    ]
  })
}
