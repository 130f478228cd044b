// Forms that were begun before a rewrite, and are saved after it.
import test_tabs { BrowserTab }
import server/scenarios { wait }
import ../../share/amount { of }
import ../main { play }
import ../testing/kitchen { kitchen, rewriting_for, too_late_for_six, with_stock, written }
import ../testing/tabs { open_editor, paste_box }

const save = "Save the recipe"
const drop_changes = "Drop my changes to the lines and Serves"

fn add_cumin(tab: BrowserTab) {
  tab.click("Add an ingredient")
  tab.type("Amount 6", "1")
  tab.type("Unit 6", "tsp")
  tab.type("Name 6", "Cumin")
}

type Change = added | amount | removed | relabeled(Text)

fn make(change: Change, tab: BrowserTab) {
  match change {
    :added => add_cumin(tab)
    :amount => tab.type("Amount 1", "500")
    :removed => tab.click("Remove line 3")
    :relabeled(serves) => tab.type("Serves", serves)
  }
}

test "a change to the lines or Serves is refused after a rewrite, however often it's saved"
    with scenarios, test_tabs {
  play(() => {
    home = with_stock()
    tab = open_editor(home)
    tab.type("Name of the dish", "Winter chili")
    make(each(Change.added, :amount, :removed, :relabeled("4"), :relabeled("6")), tab)
    home.ann.send(rewriting_for(home, 6))
    rewritten = home.recipe()
    wait(5s)
    for _ in 0..3 {
      tab.click(save)
      expect tab.is_visible(too_late_for_six) and home.recipe() == rewritten
    }

    tab.click(drop_changes)
    expect not tab.is_visible(too_late_for_six) and tab.value("Amount 1") == "1200"
    add_cumin(tab)

    // The form stops one press to point out the other's changes, as it does after any edit.
    tab.click(save)
    tab.click(save)
    expect written(home) == ["1200 g", "3 tsp", "", "40 minutes", "1 cup", "1 tsp"]
    expect home.recipe().title == "Winter chili" and home.recipe().serves == 6
  })
}

test "a list that was typed before a rewrite is refused after it, unless the box was empty"
    with scenarios, test_tabs {
  play(() => {
    home = kitchen()
    (tab, is_typed_before) = (open_editor(home), each(true, false))
    tab.click("Paste a list")
    if is_typed_before { tab.type(paste_box, "1 tsp Cumin") }
    home.ann.send(rewriting_for(home, 6))
    wait(5s)
    if not is_typed_before { tab.type(paste_box, "3 tsp Cumin") }
    tab.click("Add these")
    for _ in 0..2 {
      if tab.is_visible(save) { tab.click(save) }
      expect tab.is_visible(too_late_for_six) == is_typed_before
    }

    expect written(home)[4..] == if is_typed_before { [] } else { ["3 tsp"] }
  })
}

type Move = open_box | type_in_box | empty_box | close_box | add_these | add_by_hand | rewrite
type Moves = List<Move> where it.size <= 4

test "however lines are entered, they're saved just if no rewrite came after they were typed" (
  before: Moves,
  after: Moves,
) with scenarios, test_tabs {
  set_time_limit(5m)
  play(() => {
    home = kitchen()
    tab = open_editor(home)
    var is_in_box = false, added = 0, is_too_late = false
    for move in before + [Move.rewrite] + after + [Move.add_these] {
      is_open = tab.is_visible("Add these")
      match move {
        :open_box => if not is_open { tab.click("Paste a list") }
        :type_in_box | :empty_box => {
          if not is_open { tab.click("Paste a list") }
          is_in_box = move is :type_in_box
          tab.type(paste_box, if is_in_box { "1 tsp Cumin" } else { "" })
        }
        :close_box | :add_these => if is_open {
          tab.click(if move is :add_these { "Add these" } else { "Close" })
          if is_in_box and move is :add_these { added += 1 }
          is_in_box = false
        }
        :add_by_hand => if not is_open {
          tab.click("Add an ingredient")
          added += 1
          tab.type("Name {4 + added}", "Cumin")
        }
        :rewrite => {
          home.ann.send(rewriting_for(home, home.recipe().serves + 1))
          wait(5s)
          is_too_late = is_too_late or is_in_box or added > 0
        }
      }
    }

    for _ in 0..3 {
      if tab.is_visible(save) { tab.click(save) }
      expect tab.is_visible(drop_changes) == is_too_late
    }

    expect home.recipe().lines.count(it => it.name == "Cumin")
      == if is_too_late { 0 } else { added }
  })
}

test "a draft that's opened again after a rewrite is refused too" with scenarios, test_tabs {
  play(() => {
    home = with_stock()
    tab = open_editor(home)
    make(each(Change.added, :amount, :removed, :relabeled("4")), tab)
    wait(5s)
    tab.click("Recipes")
    home.ann.send(rewriting_for(home, 6))
    rewritten = home.recipe()
    tab.visit("/books/{home.book}/recipes/{home.chili}/edit")
    for _ in 0..3 {
      tab.click(save)
      expect tab.is_visible(too_late_for_six) and home.recipe() == rewritten
    }
  })
}

// What a browser had stored once Bo had added 1 tsp of cumin in an earlier release, with BOOK and
// RECIPE for the ids. It names fields of Recipe, and the file that Line is in. If one of those is
// renamed or moved, people's drafts stop opening, so don't bring this file up to date.
const earlier_draft: Str = embed "earlier_draft.json"

test "a draft that an earlier release stored is saved, unless the recipe has been rewritten"
    with scenarios, test_tabs {
  play(() => {
    home = kitchen()
    draft = earlier_draft.replace("BOOK", home.book).replace("RECIPE", home.chili)
    home.bo.open_tab("/").store(:unsent, "stet-draft/4c535d17-5863-44e4-9918-623d5df0ba09", draft)
    is_rewritten = each(true, false)
    if is_rewritten { home.ann.send(rewriting_for(home, 6)) }
    tab = open_editor(home)
    expect tab.value("Name 5") == "Cumin"
    tab.click(save)
    expect tab.is_visible(too_late_for_six) == is_rewritten
    expect written(home)[4..] == if is_rewritten { [] } else { ["1 tsp"] }
  })
}

test "other edits carry on through a rewrite, and so does an editor that was only open"
    with scenarios, test_tabs {
  play(() => {
    home = with_stock()
    tab = open_editor(home)
    tab.type("Method", "Stir.")
    tab.type("Amount 1", "500")
    tab.type("Amount 1", "400")
    home.ann.send(rewriting_for(home, 6))
    wait(5s)
    is_reloaded = each(false, true)
    if is_reloaded { tab.reload() }
    add_cumin(tab)
    if not is_reloaded { tab.click(save) }  // This press points out what the rewrite changed.
    tab.click(save)
    expect written(home) == ["1200 g", "3 tsp", "", "40 minutes", "1 cup", "1 tsp"]
    expect home.recipe().method == "Stir." and home.recipe().begun_after is none
  })
}

test "a save that a rewrite overtakes is refused, with the reason" with scenarios, test_tabs {
  play(() => {
    home = with_stock()
    tab = open_editor(home)
    add_cumin(tab)
    tab.set_network(:late_request(5s))
    tab.click(save)
    home.ann.send(rewriting_for(home, 6))
    wait(20s)
    expect tab.is_visible(too_late_for_six)
    tab.click(save)
    wait(20s)
    expect written(home) == ["1200 g", "3 tsp", "", "40 minutes", "1 cup"]
  })
}

test "an edit that was saved or canceled before a rewrite doesn't hold up the next one"
    with scenarios, test_tabs {
  play(() => {
    home = with_stock()
    tab = open_editor(home)
    tab.type("Amount 4", "45")
    wait(5s)
    tab.click(each(save, "Cancel"))
    wait(5s)
    home.ann.send(rewriting_for(home, 6))
    wait(5s)
    tab.click("Edit")
    expect not tab.is_visible("Discard")
    tab.type("Amount 1", "1250")
    tab.click(save)
    expect written(home)[0] == "1250 g"
  })
}

test "an untouched editor follows a rewrite, even in the field that has the focus"
    with scenarios, test_tabs {
  play(() => {
    home = with_stock()
    tab = open_editor(home)
    tab.click("Amount 1")
    home.ann.send(rewriting_for(home, 6))
    wait(5s)
    expect tab.value("Amount 1") == "1200" and tab.value("Serves") == "6"
    tab.type("Amount 2", "4")
    tab.click(save)
    expect written(home)[..2] == ["1200 g", "4 tsp"]
  })
}

test "an amount that was being settled for the old size is refused" with scenarios, test_tabs {
  play(() => {
    home = with_stock()

    // A rewrite leaves no mark on a line that starts from 0.
    home.edit_recipe(it => it.lines[1].amount = of(each("1", "0")))
    tab = home.open_recipe(home.bo)
    tab.click("Settle Chili")
    tab.type("Chili", "1½")
    home.ann.send(rewriting_for(home, 6))
    rewritten = home.recipe()
    wait(5s)
    for _ in 0..3 { tab.click("Write it in") }
    expect tab.is_visible(too_late_for_six) and home.recipe() == rewritten

    tab.click("Cancel")
    tab.click("Settle Chili")
    expect tab.value("Chili") == "{rewritten.lines[1].amount else of("0")}"
    tab.type("Chili", "4½")
    tab.click("Write it in")
    expect tab.is_visible("Chili: settled at 4½ tsp.")
  })
}
