import server/scenarios { anonymous }
import ./main { play }
import ./testing/kitchen { chili, kitchen, spice }
import ./testing/people { joined }

test "a relative reads a recipe but can't change it, and a stranger can do neither" with scenarios {
  play(() => {
    home = kitchen()
    (cy, mal, reading) =
      (home.relative(), joined("Mal"), Server.recipes.page(home.book, home.chili))
    expect cy.send(reading).recipe == chili()
    expect mal.send(reading) fails e and e.message == "That book isn't on your shelf."
    expect anonymous().send(reading) fails e and e.kind is :signed_out

    change = Edit.of(chili(), Recipe { title: "Mine" })
    for (client, status) in [(cy, 403), (mal, 404)] {
      expect client.post_call(Server.recipes.add(home.book, chili())).status() == status
      expect client.post_call(Server.recipes.update(home.book, home.chili, change)).status()
        == status
      expect client.post_call(Server.recipes.set_put_away(home.book, home.chili, true)).status()
        == status
    }
  })
}

test "a recipe that's put away is hidden from relatives until it's brought back" with scenarios {
  play(() => {
    home = kitchen()
    cy = home.relative()
    home.ann.send(Server.recipes.set_put_away(home.book, home.chili, true))
    expect cy.send(Server.recipes.contents(home.book)).is_empty()
    expect cy.send(Server.recipes.page(home.book, home.chili)) fails e and e.kind is :not_found
    home.bo.send(Server.recipes.set_put_away(home.book, home.chili, false))
    expect cy.send(Server.recipes.contents(home.book)).size == 1
  })
}

test "lines that can't be told apart or adjusted are refused, and so are too many" with scenarios {
  play(() => {
    home = kitchen()
    expect home.edit_recipe(it => it.lines[0].id = spice) fails e
      and e.message.contains("add it again")
    expect home.edit_recipe(it => it.lines[1].amount = none) fails e
      and e.message.contains("start from")
    home.edit_recipe(it => it.lines = List.filled_by(100, id => Line { id, name: "Salt" }))
    expect home.edit_recipe(it => it.lines.push(Line { id: 100, name: "Salt" })) fails e
      and e.message.contains("up to 100 lines")
  })
}
