import calls { Edit }
import tasks
import test_tabs { BrowserTab }
import server/scenarios { stored_rows, wait }
import ../share/amount { of }
import ../share/range { Verdict }
import ../share/units { Unit }
import ./main { play }
import ./recipes
import ./testing/kitchen {
  Kitchen, chili, dine, dine_twice, kitchen, recording, rewriting_for, suggestions, with_stock,
  written,
}
import ./testing/people { joined }
import ./testing/tabs { open_editor, paste_box }

test "a rewrite scales the ingredients and Serves, and nothing else" with scenarios {
  play(() => {
    home = with_stock()
    var expected = home.recipe()
    home.ann.send(rewriting_for(home, 6))
    for (i, amount) in [(0, "1200"), (1, "3"), (4, "1")] { expected.lines[i].amount = of(amount) }
    expect Recipe { ..home.recipe(), growth: none } == Recipe { ..expected, serves: 6 }
  })
}

test "the rounded amount is what the recipe says from then on" with scenarios {
  play(() => {
    usual = kitchen()
    lines: List<Line> = [Line { id: 1, name: "Rice", amount: of("100"), unit: :gram }]
    rice =
      usual.ann.send(Server.recipes.add(usual.book, Recipe { title: "Rice", serves: 3, lines }))
    home = Kitchen { ..usual, chili: rice }
    home.ann.send(rewriting_for(home, 1))
    expect written(home) == ["33 g"]
    home.ann.send(rewriting_for(home, 3))
    expect written(home) == ["99 g"]
  })
}

test "verdicts keep their proportion through a rewrite, and meals don't change" with scenarios {
  play(() => {
    home = with_stock()
    dine_twice(home)
    past = (stored_rows("meals"), stored_rows("verdicts"))
    home.ann.send(rewriting_for(home, 6))
    expect suggestions(home) == ["4½ tsp", "45 minutes"]
    home.edit_recipe(it => it.serves = 4)
    expect suggestions(home) == ["4½ tsp", "45 minutes"]
    home.bo.send(rewriting_for(home, 8))
    expect suggestions(home) == ["9 tsp", "45 minutes"]
    expect (stored_rows("meals"), stored_rows("verdicts")) == past

    dine(home, "4½", :too_little, none, people: 4)
    home.bo.send(rewriting_for(home, 16))
    expect suggestions(home) == ["21 tsp", "45 minutes"]
  })
}

test "a rejected amount doesn't come back as the recipe's own when a rewrite rounds it"
    with scenarios {
  play(() => {
    home = kitchen()
    (amount, unit, serves, verdict, people, expected) = each(
      ("1", Unit.teaspoon, 6, Verdict.too_much, 2, ["⅓ tsp", "¼ tsp"]),
      ("100", Unit.gram, 6, Verdict.too_much, 2, ["33 g", "25 g"]),
      ("⅓", Unit.cup, 2, Verdict.too_little, 6, ["1 cup", "1½ cups"]),
    )
    home.edit_recipe(it => {
      it.serves = serves
      it.lines[1] = Line { ..it.lines[1], amount: of(amount), unit }
    })

    dine(home, amount, verdict, verdict, people: serves)
    home.ann.send(rewriting_for(home, people))
    expect [written(home)[1], suggestions(home)[0]] == expected.map(it => Text(it))
  })
}

test "if both confirm at once, the recipe is scaled once and the other is told" with scenarios {
  play(() => {
    home = kitchen()
    racing = [home.ann.new_call(rewriting_for(home, 6)), home.bo.new_call(rewriting_for(home, 6))]
    replies = simulate(only: [], () => tasks.map_index(2, i => racing[i].send()))
    expect replies.count(reply => reply.contains("The recipe has changed")) == 1
    expect written(home)[0] == "1200 g"
  })
}

test "a confirmation can't be used again, even once the recipe reads as it did" with scenarios {
  play(() => {
    home = kitchen()
    (confirmation, meal) = (rewriting_for(home, 6), recording(home, "1"))
    home.ann.send(confirmation)
    if each(true, false) {
      home.bo.send(rewriting_for(home, 2))
    } else {
      home.edit_recipe(it => it = Recipe { ..chili(), growth: it.growth })
    }

    expect Recipe { ..home.recipe(), growth: none } == chili()
    expect home.ann.send(confirmation) fails e and e.code == "changed_elsewhere"
    expect home.ann.send(meal) fails e and e.code == "changed_elsewhere"
  })
}

test "nothing is saved for a refused size, the same size, or other amounts" with scenarios {
  play(() => {
    home = kitchen()
    home.edit_recipe(it => it.lines[0].amount = of("5000"))
    before = home.recipe()
    (people, reason) = each(
      (4, "For 4, “Beans” would come to more than 9999 g."),
      (2, "The recipe already serves 2."),
      (3, "These amounts aren't right for 3. Reload the page, and try again."),
    )
    call = Server.rewriting.rewrite(home.book, home.chili, Seen.of(before), people, before.lines)
    expect home.ann.send(call) fails e and e.message == reason
    expect home.recipe() == before
  })
}

test "relatives and strangers can't rewrite a recipe" with scenarios {
  play(() => {
    home = kitchen()
    expect home.relative().send(rewriting_for(home, 6)) fails e and e.kind is :forbidden
    expect joined("Mal").send(rewriting_for(home, 6)) fails e and e.kind is :not_found
  })
}

test "no caller can say how far a recipe has grown" with scenarios {
  play(() => {
    home = kitchen()
    home.ann.send(rewriting_for(home, 6))
    forged = each(none, some(Batch { people: 4, serves: 2 }.as_growth()))
    expect home.edit_recipe(it => it.growth = forged) fails e and e.kind is :invalid
    expect home.ann.send(Server.recipes.add(home.book, home.recipe())) fails e
      and e.kind is :invalid
  })
}

// ## Edits that were begun before a rewrite

const save = "Save the recipe"
const drop_changes = "Drop my changes to the lines and Serves"
const too_late = "The recipe has been rewritten since you began this change, and now serves 6. Your change was for its old size, so it can't be saved."

fn add_cumin(tab: BrowserTab) {
  tab.click("Add an ingredient")
  tab.type("Amount 6", "1")
  tab.type("Unit 6", "tsp")
  tab.type("Name 6", "Cumin")
}

type Change = added | amount | removed | relabeled(Text)

fn make(change: Change, tab: BrowserTab) {
  match change {
    :added => add_cumin(tab)
    :amount => tab.type("Amount 1", "500")
    :removed => tab.click("Remove line 3")
    :relabeled(serves) => tab.type("Serves", serves)
  }
}

test "a change to the lines or Serves is refused after a rewrite, however often it's saved"
    with scenarios, test_tabs {
  play(() => {
    home = with_stock()
    tab = open_editor(home)
    tab.type("Name of the dish", "Winter chili")
    make(each(Change.added, :amount, :removed, :relabeled("4"), :relabeled("6")), tab)
    home.ann.send(rewriting_for(home, 6))
    rewritten = home.recipe()
    wait(5s)
    for _ in 0..3 {
      tab.click(save)
      expect tab.is_visible(too_late) and home.recipe() == rewritten
    }

    tab.click(drop_changes)
    expect not tab.is_visible(too_late) and tab.value("Amount 1") == "1200"
    add_cumin(tab)

    // The form stops one press to point out the other's changes, as it does after any edit.
    tab.click(save)
    tab.click(save)
    expect written(home) == ["1200 g", "3 tsp", "", "40 minutes", "1 cup", "1 tsp"]
    expect home.recipe().title == "Winter chili" and home.recipe().serves == 6
  })
}

test "a list that was typed before a rewrite is refused after it, unless the box was empty"
    with scenarios, test_tabs {
  play(() => {
    home = kitchen()
    (tab, is_typed_before) = (open_editor(home), each(true, false))
    tab.click("Paste a list")
    if is_typed_before { tab.type(paste_box, "1 tsp Cumin") }
    home.ann.send(rewriting_for(home, 6))
    wait(5s)
    if not is_typed_before { tab.type(paste_box, "3 tsp Cumin") }
    tab.click("Add these")
    for _ in 0..2 {
      if tab.is_visible(save) { tab.click(save) }
      expect tab.is_visible(too_late) == is_typed_before
    }

    expect written(home)[4..] == if is_typed_before { [] } else { ["3 tsp"] }
  })
}

type Move = open_box | type_in_box | empty_box | close_box | add_these | add_by_hand | rewrite
type Moves = List<Move> where it.size <= 4

test "however lines are entered, they're saved just if no rewrite came after they were typed" (
  before: Moves,
  after: Moves,
) with scenarios, test_tabs {
  set_time_limit(5m)
  play(() => {
    home = kitchen()
    tab = open_editor(home)
    var is_in_box = false, added = 0, is_too_late = false
    for move in before + [Move.rewrite] + after + [Move.add_these] {
      is_open = tab.is_visible("Add these")
      match move {
        :open_box => if not is_open { tab.click("Paste a list") }
        :type_in_box | :empty_box => {
          if not is_open { tab.click("Paste a list") }
          is_in_box = move is :type_in_box
          tab.type(paste_box, if is_in_box { "1 tsp Cumin" } else { "" })
        }
        :close_box | :add_these => if is_open {
          tab.click(if move is :add_these { "Add these" } else { "Close" })
          if is_in_box and move is :add_these { added += 1 }
          is_in_box = false
        }
        :add_by_hand => if not is_open {
          tab.click("Add an ingredient")
          added += 1
          tab.type("Name {4 + added}", "Cumin")
        }
        :rewrite => {
          home.ann.send(rewriting_for(home, home.recipe().serves + 1))
          wait(5s)
          is_too_late = is_too_late or is_in_box or added > 0
        }
      }
    }

    for _ in 0..3 {
      if tab.is_visible(save) { tab.click(save) }
      expect tab.is_visible(drop_changes) == is_too_late
    }

    expect home.recipe().lines.count(it => it.name == "Cumin")
      == if is_too_late { 0 } else { added }
  })
}

test "a draft that's opened again after a rewrite is refused too" with scenarios, test_tabs {
  play(() => {
    home = with_stock()
    tab = open_editor(home)
    make(each(Change.added, :amount, :removed, :relabeled("4")), tab)
    wait(5s)
    tab.click("Recipes")
    home.ann.send(rewriting_for(home, 6))
    rewritten = home.recipe()
    tab.visit("/books/{home.book}/recipes/{home.chili}/edit")
    for _ in 0..3 {
      tab.click(save)
      expect tab.is_visible(too_late) and home.recipe() == rewritten
    }
  })
}

test "other edits carry on through a rewrite, and so does an editor that was only open"
    with scenarios, test_tabs {
  play(() => {
    home = with_stock()
    tab = open_editor(home)
    tab.type("Method", "Stir.")
    tab.type("Amount 1", "500")
    tab.type("Amount 1", "400")
    home.ann.send(rewriting_for(home, 6))
    wait(5s)
    is_reloaded = each(false, true)
    if is_reloaded { tab.reload() }
    add_cumin(tab)
    if not is_reloaded { tab.click(save) }  // This press points out what the rewrite changed.
    tab.click(save)
    expect written(home) == ["1200 g", "3 tsp", "", "40 minutes", "1 cup", "1 tsp"]
    expect home.recipe().method == "Stir." and home.recipe().begun_after is none
  })
}

test "the server refuses an edit from before a rewrite, merged or not" with scenarios {
  play(() => {
    home = kitchen()
    stale = Edit.of(chili(), Recipe { ..chili(), serves: 4 })
    home.ann.send(rewriting_for(home, 6))
    expect home.bo.send(Server.recipes.update(home.book, home.chili, stale)) fails e
      and e.code == "changed_elsewhere"
    expect home.edit_recipe(it => it = Recipe { ..it, serves: 4, begun_after: 0 }) fails e
      and e.message == too_late
  })
}

test "a save that a rewrite overtakes is refused, with the reason" with scenarios, test_tabs {
  play(() => {
    home = with_stock()
    tab = open_editor(home)
    add_cumin(tab)
    tab.set_network(:late_request(5s))
    tab.click(save)
    home.ann.send(rewriting_for(home, 6))
    wait(20s)
    expect tab.is_visible(too_late)
    tab.click(save)
    wait(20s)
    expect written(home) == ["1200 g", "3 tsp", "", "40 minutes", "1 cup"]
  })
}

test "an edit that was saved or canceled before a rewrite doesn't hold up the next one"
    with scenarios, test_tabs {
  play(() => {
    home = with_stock()
    tab = open_editor(home)
    tab.type("Amount 4", "45")
    wait(5s)
    tab.click(each(save, "Cancel"))
    wait(5s)
    home.ann.send(rewriting_for(home, 6))
    wait(5s)
    tab.click("Edit")
    expect not tab.is_visible("Discard")
    tab.type("Amount 1", "1250")
    tab.click(save)
    expect written(home)[0] == "1250 g"
  })
}

test "an untouched editor follows a rewrite, even in the field that has the focus"
    with scenarios, test_tabs {
  play(() => {
    home = with_stock()
    tab = open_editor(home)
    tab.click("Amount 1")
    home.ann.send(rewriting_for(home, 6))
    wait(5s)
    expect tab.value("Amount 1") == "1200" and tab.value("Serves") == "6"
    tab.type("Amount 2", "4")
    tab.click(save)
    expect written(home)[..2] == ["1200 g", "4 tsp"]
  })
}

test "an amount that was being settled for the old size is refused" with scenarios, test_tabs {
  play(() => {
    home = with_stock()

    // A rewrite leaves no mark on a line that starts from 0.
    home.edit_recipe(it => it.lines[1].amount = of(each("1", "0")))
    tab = home.open_recipe(home.bo)
    tab.click("Settle Chili")
    tab.type("Chili", "1½")
    home.ann.send(rewriting_for(home, 6))
    rewritten = home.recipe()
    wait(5s)
    for _ in 0..3 { tab.click("Write it in") }
    expect tab.is_visible(too_late) and home.recipe() == rewritten

    tab.click("Cancel")
    tab.click("Settle Chili")
    expect tab.value("Chili") == "{rewritten.lines[1].amount else of("0")}"
    tab.type("Chili", "4½")
    tab.click("Write it in")
    expect tab.is_visible("Chili: settled at 4½ tsp.")
  })
}
