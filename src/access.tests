import server/access_test { Customer }
import server/scenarios { anonymous }
import server/two_worlds
import ../share/recipe { Recipe }
import ./account { joined }
import ./books
import ./cooking { dine, judging, recording }
import ./family { address, let_in }
import ./main { play }
import ./recipes { Kitchen, chili, kitchen }

// This finds each export by itself, and fails if one family can see or change what's another's.
test "each route keeps families apart" with scenarios {
  set_time_limit(10m)
  access_test.run(play, set_up_family, [
    :shared("/_calls/account/join"), :shared("/_calls/reset/*"),
  ])
}

// These play a scene twice, and fail if any route sends a relative or a stranger something
// different.
test "only the couple can tell what a verdict was" with scenarios {
  set_time_limit(10m)
  two_worlds.run(play, worlds => {
    home = kitchen()
    meal = dine(home, "1", :right, none)
    _ = worlds.secretly_either(
      owner: home.bo,
      outsiders: [home.relative(), joined("Mal"), anonymous()],
      () => home.bo.post_call(judging(home, meal, :too_little)),
      () => home.bo.post_call(judging(home, meal, :too_much)),
    )
  })
}

test "a relative is sent no sign of a meal" with scenarios {
  set_time_limit(10m)
  two_worlds.run(play, worlds => {
    home = kitchen()
    _ = worlds.secretly(
      owner: home.ann,
      outsiders: [home.relative()],
      () => home.ann.post_call(recording(home, "2")),
    )
  })
}

// What a relative may use comes after `except`, so that a route that's added later is refused too.
const only_for_partners = """
  /_calls/* except /_calls/account/* /_calls/reset/* /_calls/session /_calls/sign_out
  /_calls/books/shelf /_calls/books/cover /_calls/books/start /_calls/invitations/*
  /_calls/family/leave /_calls/recipes/contents /_calls/recipes/page /_calls/adjusting/progress
  /_calls/meals/of_recipe /_calls/meals/awaiting_me
  """

// A removed relative isn't listed in `leavers`, since they rightly keep any book of their own.
const only_for_members = """
  /_calls/* except /_calls/account/* /_calls/reset/* /_calls/session /_calls/sign_out
  /_calls/books/shelf /_calls/books/start /_calls/invitations/mine
  """

fn set_up_family(name: Str) -> Customer {
  founder = joined(name)
  book = founder.send(Server.books.start("The {name} kitchen"))
  partner = let_in(founder, book, "partner-{name}", :partner)
  leaver = let_in(founder, book, "left-{name}", :relative)
  founder.send(Server.family.remove(book, founder.send(Server.family.list(book)).relatives[0].id))
  relative = let_in(founder, book, "niece-{name}", :relative)
  founder.send(Server.family.invite(book, :relative, address("typo-{name}")))
  founder.send(Server.family.withdraw(book, "typo-{name}@example.com"))
  founder.send(Server.family.invite(book, :relative, address("asked-{name}")))
  (invitee, signed_out) = (joined("asked-{name}"), joined("old-{name}"))
  expect signed_out.post("/_calls/sign_out", "").status() == 204
  recipe = founder.send(Server.recipes.add(book, Recipe { ..chili(), title: "Chili for {name}" }))
  home = Kitchen { ann: founder, bo: partner, book, chili: recipe }
  home.edit_recipe(it => it.note = "A favorite of {name}")
  dine(home, "1", :too_little, :right)
  dine(home, "2", :right, none)
  Customer {
    people: [founder, partner, copy relative, invitee],
    refused: [
      (signed_out, "/_calls/account/my_name"),
      (relative, only_for_partners),
      (leaver, only_for_members),
    ],
  }
}
