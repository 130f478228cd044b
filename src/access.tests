import calls { Seen }
import server/access_test { Customer }
import server/scenarios { TestClient, anonymous, checkpoint }
import server/two_worlds
import ../share/recipe { Recipe }
import ./adjusting
import ./books
import ./cooking
import ./family { Role }
import ./invitations
import ./main { play }
import ./meals
import ./recipes
import ./reset
import ./testing/kitchen {
  Kitchen, chili, dine, judging, kitchen, recording, reopening, rewriting_for, settling_at, spice,
}
import ./testing/people { address, joined, let_in, mailed_code }

// This finds each export by itself, and fails if one family can see or change what's another's.
test "each route keeps families apart" with scenarios {
  set_time_limit(10m)
  access_test.run(play, set_up_family, [
    :shared("/_calls/account/join"), :shared("/_calls/reset/*"),
  ])
}

// These two play a scene twice, and fail if any route then sends an outsider something different.
test "only the couple can tell what a verdict was" with scenarios {
  set_time_limit(20m)
  two_worlds.run(play, worlds => {
    (home, code) = (kitchen(), reset_code("di"))
    (meal, outsiders) =
      (dine(home, "1", :right, none), [home.relative(), joined("Mal"), anonymous()])
    _ = worlds.secretly_either(
      owner: home.bo,
      outsiders: outsiders,
      () => home.bo.post_call(judging(home, meal, :too_little)),
      () => home.bo.post_call(judging(home, meal, :too_much)),
    )
    for outsider in outsiders {
      read_about_chili(home, outsider)
      _ = outsider.post_call(Server.meals.page(home.book, meal))
      _ = outsider.post_call(Server.adjusting.links(home.book, meal))
    }

    _ = outsiders[0].post_call(Server.reset.set_password(code, "another-password"))
  })
}

test "a relative is sent no sign of a meal" with scenarios {
  set_time_limit(20m)
  two_worlds.run(play, worlds => {
    (home, code) = (kitchen(), reset_code("di"))
    cy = home.relative()
    recorded = worlds.secretly(
      owner: home.ann,
      outsiders: [cy],
      () => home.ann.post_call(recording(home, "2")),
    )
    _ = cy.post_call(Server.meals.page(home.book, recorded.text_at("")))
    _ = cy.post_call(Server.adjusting.links(home.book, recorded.text_at("")))
    read_about_chili(home, cy)

    // A line that's typed in again looks the same whether or not it has verdicts to take over.
    home.edit_recipe(it => it.lines[1].id = 9)
    read_about_chili(home, cy)
    for call in [settling_at(home, "2"), reopening(home), rewriting_for(home, 6)] {
      _ = cy.post_call(call)
    }

    _ = cy.post_call(Server.reset.set_password(code, "another-password"))
  })
}

// The proof in privacy.stet is about calls that name someone else's book, so it leaves this out.
test "a relative can't reach the couple's meals through a book of their own" with scenarios {
  play(() => {
    home = kitchen()
    (meal, cy) = (dine(home, "1", :right, :too_much), home.relative())
    own = cy.send(Server.books.start("Cy's"))
    expect cy.send(Server.meals.diary(own)).is_empty()
    expect cy.send(Server.meals.awaiting_me(own)).is_empty()
    expect cy.send(Server.meals.of_recipe(own, home.chili)).is_empty()
    expect cy.send(Server.adjusting.progress(own, home.chili)) fails e and e.kind is :not_found
    expect cy.send(Server.adjusting.tasted(own, home.chili)) fails e and e.kind is :not_found
    for id in [meal, "no such meal"] {
      gone = "That meal has been removed."
      expect cy.send(Server.meals.page(own, id)) fails e and e.message == gone
      expect cy.send(Server.adjusting.links(own, id)) fails e and e.message == gone
      expect cy.send(Server.cooking.judge(own, id, spice, :right)) fails e and e.message == gone
      expect cy.send(Server.cooking.remove(own, id)) fails e and e.message == gone
    }
  })
}

// These take two ids that have to agree, which `two_worlds` might not hit on by itself.
fn read_about_chili(home: Kitchen, client: TestClient) {
  _ = client.post_call(Server.recipes.page(home.book, home.chili))
  _ = client.post_call(Server.adjusting.progress(home.book, home.chili))
  _ = client.post_call(Server.adjusting.tasted(home.book, home.chili))
  _ = client.post_call(Server.meals.of_recipe(home.book, home.chili))
}

// This needs a mailed code, which `two_worlds` can't make up. It's for a new account, since it
// signs that one out.
fn reset_code(name: Str) -> Text {
  _ = joined(name)
  since = checkpoint()
  anonymous().send(Server.reset.send_link("{name}@example.com"))
  mailed_code(since, to: address(name))
}

// What a relative may use comes after `except`, so that a route that's added later is refused too.
const only_for_partners = """
  /_calls/* except /_calls/account/* /_calls/reset/* /_calls/session /_calls/sign_out
  /_calls/books/shelf /_calls/books/cover /_calls/books/start /_calls/invitations/*
  /_calls/family/leave /_calls/recipes/contents /_calls/recipes/page /_calls/adjusting/progress
  /_calls/adjusting/tasted /_calls/meals/of_recipe /_calls/meals/awaiting_me
  """

// A removed relative isn't listed in `leavers`, since they rightly keep any book of their own.
const only_for_members = """
  /_calls/* except /_calls/account/* /_calls/reset/* /_calls/session /_calls/sign_out
  /_calls/books/shelf /_calls/books/start /_calls/invitations/mine
  """

// This sends each call that the test can't make up by itself.
fn set_up_family(name: Str) -> Customer {
  home = cooking_couple(name)
  leaver = let_in(home.ann, home.book, "left-{name}", :relative)
  leaver_id = home.ann.send(Server.family.list(home.book)).relatives[0].id
  home.ann.send(Server.family.remove(home.book, leaver_id))
  signed_out = joined("old-{name}")
  expect signed_out.post("/_calls/sign_out", "").status() == 204

  relative = let_in(home.ann, home.book, "niece-{name}", :relative)
  home.ann.send(Server.family.invite(home.book, :relative, address("typo-{name}")))
  home.ann.send(Server.family.withdraw(home.book, "typo-{name}@example.com"))
  others = ["Pies", "Jams"].map(title => home.bo.send(Server.books.start("{title} of {name}")))
  for other in others {
    home.bo.send(Server.family.invite(other, :relative, address(name)))
  }

  home.ann.send(Server.invitations.accept(others[0], Seen.of(Role.relative)))
  home.ann.send(rewriting_for(home, 4))
  home.edit_recipe(it => it = Recipe { ..it, serves: 3, begun_after: 1 })
  Customer {
    people: [home.ann, home.bo, copy relative],
    refused: [
      (signed_out, "/_calls/account/my_name"),
      (relative, only_for_partners),
      (leaver, only_for_members),
    ],
  }
}

fn cooking_couple(name: Str) -> Kitchen {
  ann = joined(name)
  book = ann.send(Server.books.start("The {name} kitchen"))
  bo = let_in(ann, book, "partner-{name}", :partner)
  recipe = ann.send(Server.recipes.add(book, Recipe { ..chili(), title: "Chili for {name}" }))
  home = Kitchen { ann, bo, book, chili: recipe }
  home.edit_recipe(it => it.note = "A favorite of {name}")
  dine(home, "1", :too_little, :right)
  dine(home, "2", :right, none)
  home.ann.send(settling_at(home, "2"))
  home.ann.send(reopening(home))
  home
}
