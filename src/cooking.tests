import tasks
import server/scenarios { stored_rows }
import ../share/amount { of }
import ./main { play }
import ./meals
import ./recipes
import ./testing/kitchen { dine, judging, kitchen, recording }
import ./testing/people { joined }

test "a meal can be for a day that has passed, but not for one to come" with scenarios {
  play(() => {
    home = kitchen()
    _ = home.ann.send(recording(home, "1", day: "2026-12-25"))
    tomorrows = recording(home, "1", day: "2027-03-02")
    expect home.ann.send(tomorrows) fails e and e.message == "That day hasn't come yet."
    scenarios.wait(2h)  // It's now tomorrow in New Zealand.
    _ = home.ann.send(tomorrows)
  })
}

test "a meal can't be for a day before 1900" with scenarios {
  play(() => {
    home = kitchen()
    expect home.ann.send(recording(home, "1", day: each("0027-01-01", "1899-12-31"))) fails e
      and e.field == "day"
    expect stored_rows("meals").is_empty()
    _ = home.ann.send(recording(home, "1", day: "1900-01-01"))
  })
}

test "a meal isn't recorded from a recipe that has changed or been put away" with scenarios {
  play(() => {
    home = kitchen()
    stale = recording(home, "1")
    home.edit_recipe(it => it.lines[1].unit = :tablespoon)
    expect home.bo.send(stale) fails e and e.code == "changed_elsewhere"
    home.ann.send(Server.recipes.set_put_away(home.book, home.chili, true))
    expect home.bo.send(recording(home, "1")) fails e and e.message.contains("put away")
  })
}

test "a meal needs each adjusted amount, and only those take verdicts" with scenarios {
  play(() => {
    home = kitchen()
    blank = NewMeal { day: time.date(Moment.epoch()), people: 2, used: [] }
    expect home.ann.send(
      Server.cooking.record(home.book, home.chili, Seen.of(home.recipe()), blank)
    ) fails e and e.message == "Say how much you used for “Chili”."
    meal = dine(home, "1", none, none)
    expect home.ann.send(judging(home, meal, :right, line: each(1, 99))) fails e
      and e.kind is :invalid
  })
}

test "a meal keeps its size and its amounts when the recipe's Serves changes" with scenarios {
  play(() => {
    home = kitchen()
    reading = Server.meals.page(home.book, dine(home, "3.01", :too_little, none, people: 6))
    before = home.bo.send(reading)
    expect before.cooked.lines.map(it => it.quantity()) == ["1200 g", "3.01 tsp", "", "40 minutes"]
    home.edit_recipe(it => it.serves = 4)
    expect home.bo.send(reading) == before
  })
}

test "a meal for another number isn't a repeat, even if nothing else tells them apart"
    with scenarios {
  play(() => {
    home = kitchen()
    home.edit_recipe(it => _ = it.lines.remove(0))
    _ = home.ann.send(recording(home, "2", people: 4))
    expect home.bo.send(recording(home, "2", people: 4)) fails e
      and e.message == "Ann has already recorded this meal."
    _ = home.bo.send(recording(home, "2", people: 2))
  })
}

test "a meal is refused at a size that takes a written amount past 9999" with scenarios {
  play(() => {
    home = kitchen()
    (at, name, unit) = each((0, "Beans", "g"), (1, "Chili", "tsp"))
    home.edit_recipe(it => it.lines[at].amount = of("5000"))
    expect home.bo.send(recording(home, "2", people: 4)) fails e
      and e.message == "For 4, “{name}” would come to more than 9999 {unit}."
    _ = home.bo.send(recording(home, "2", people: 3))
  })
}

test "relatives and strangers can't record, judge or remove a meal" with scenarios {
  play(() => {
    home = kitchen()
    meal = dine(home, "1", none, none)
    for (client, status) in [(home.relative(), 403), (joined("Mal"), 404)] {
      expect client.post_call(recording(home, "2")).status() == status
      expect client.post_call(judging(home, meal, :right)).status() == status
      expect client.post_call(Server.cooking.remove(home.book, meal)).status() == status
    }
  })
}

test "only the cook removes a meal, and not while the other has a verdict on it" with scenarios {
  play(() => {
    home = kitchen()
    meal = dine(home, "1", :right, :too_much)
    removing = Server.cooking.remove(home.book, meal)
    expect home.bo.send(removing) fails e and e.message.contains("Only the one who recorded")
    expect home.ann.send(removing) fails e
      and e.message.contains("Your partner has given a verdict")
    home.bo.send(judging(home, meal, none))
    home.ann.send(removing)
    expect home.bo.send(judging(home, meal, :right)) fails e
      and e.message == "That meal has been removed."
  })
}

test "if both record the same dinner at once, it's saved once" with scenarios {
  play(() => {
    home = kitchen()
    (cooks, call) = ([home.ann, home.bo], recording(home, "1"))
    replies = simulate(only: [], () => tasks.map_index(2, i => cooks[i].post_call(call)))
    expect replies.count(reply => reply.contains("has already recorded this meal")) == 1
    expect stored_rows("meals").size == 1
  })
}

test "if a verdict races the meal's removal, exactly one of them happens" with scenarios {
  play(() => {
    home = kitchen()
    meal = dine(home, "1", none, none)
    racing = [
      home.bo.new_call(judging(home, meal, :right)),
      home.ann.new_call(Server.cooking.remove(home.book, meal)),
    ]
    worked = simulate(only: [], () => tasks.map_index(2, i => racing[i].send().status() == 200))
    expect worked[0] != worked[1]
    expect stored_rows(each("meals", "verdicts")).size == if worked[0] { 1 } else { 0 }
  })
}

test "a meal is saved once, even if the server crashes or its disk fails" with scenarios {
  set_time_limit(5m)
  play(() => {
    home = kitchen()
    (ann, call) = (home.ann.with_header("idempotency-key", "dinner"), recording(home, "1"))
    _ = simulate(() => ann.post_call(call))
    _ = ann.send(call)
    expect stored_rows("meals").size == 1
  })
}
