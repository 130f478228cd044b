import server/scenarios { TestClient, anonymous }
import ../share/amount { of }
import ../share/recipe { Line }
import ./account { joined }
import ./family { Couple, couple, let_in }
import ./main { play }

// The ids of the two lines that are being adjusted in `chili`.
pub const spice = 2
pub const simmer = 4

pub fn chili() -> Recipe {
  Recipe {
    title: "Bean chili",
    note: "Better the next day.",
    lines: [
      Line { id: 1, name: "Beans", amount: of("400"), unit: :gram },
      Line { id: spice, name: "Chili", amount: of("1"), unit: :teaspoon, is_adjusting: true },
      Line { id: 3, name: "Salt" },
      Line { id: simmer, name: "Simmering", amount: of("40"), unit: :minute, is_adjusting: true },
    ],
    method: "Fry the chili.\n\n Add the beans, and simmer.\n",
  }
}

// Ann and Bo's book, with `chili` in it.
pub data Kitchen { ann: TestClient, bo: TestClient, book: Text, chili: Text }

pub fn kitchen() -> Kitchen {
  Couple { ann, bo, book } = couple()
  Kitchen { chili: ann.send(Server.recipes.add(book, chili())), ann, bo, book }
}

pub fn Kitchen.relative(self) -> TestClient { let_in(@ann, @book, "Cy", :relative) }
pub fn Kitchen.recipe(self) -> Recipe { @ann.send(Server.recipes.page(@book, @chili)).recipe }

// Has Ann edit the chili.
pub fn Kitchen.edit_recipe(self, change: fn(edit Recipe)) {
  var edited = @recipe()
  change(edit edited)
  _ = @ann.send(Server.recipes.update(@book, @chili, Edit.of(@recipe(), edited)))
}

test "a relative reads a recipe but can't change it, and a stranger can do neither" with scenarios {
  play(() => {
    home = kitchen()
    (cy, mal, reading) =
      (home.relative(), joined("Mal"), Server.recipes.page(home.book, home.chili))
    expect cy.send(reading).recipe == chili()
    expect mal.send(reading) fails e and e.message == "That book isn't on your shelf."
    expect anonymous().send(reading) fails e and e.kind is :signed_out

    change = Edit.of(chili(), Recipe { title: "Mine" })
    for (client, status) in [(cy, 403), (mal, 404)] {
      expect client.post_call(Server.recipes.add(home.book, chili())).status() == status
      expect client.post_call(Server.recipes.update(home.book, home.chili, change)).status()
        == status
      expect client.post_call(Server.recipes.set_put_away(home.book, home.chili, true)).status()
        == status
    }
  })
}

test "a recipe that's put away is hidden from relatives until it's brought back" with scenarios {
  play(() => {
    home = kitchen()
    cy = home.relative()
    home.ann.send(Server.recipes.set_put_away(home.book, home.chili, true))
    expect cy.send(Server.recipes.contents(home.book)).is_empty()
    expect cy.send(Server.recipes.page(home.book, home.chili)) fails e and e.kind is :not_found
    home.bo.send(Server.recipes.set_put_away(home.book, home.chili, false))
    expect cy.send(Server.recipes.contents(home.book)).size == 1
  })
}

test "lines that can't be told apart or adjusted are refused, and so are too many" with scenarios {
  play(() => {
    home = kitchen()
    expect home.edit_recipe(it => it.lines[0].id = spice) fails e
      and e.message.contains("add it again")
    expect home.edit_recipe(it => it.lines[1].amount = none) fails e
      and e.message.contains("start from")
    home.edit_recipe(it => it.lines = List.filled_by(100, id => Line { id, name: "Salt" }))
    expect home.edit_recipe(it => it.lines.push(Line { id: 100, name: "Salt" })) fails e
      and e.message.contains("up to 100 lines")
  })
}
