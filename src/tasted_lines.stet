// These functions stop an edit from parting a line from its verdicts, or from changing what they
// mean.
part tasted_lines_claims

import calls
import ../share/recipe { Line, Recipe }
import ./history { PastMeal }
import ./lineage { Lineage, are_alike, has_as, is_same_thing, lists_as, name_key }

// Returns the recipe's lineage after an edit, or refuses the edit.
pub fn follow_edit(
  take known: Lineage,
  meals: [PastMeal],
  before: Recipe,
  edited: Recipe,
) -> Lineage {
  claim if succeeds {
    every past in meals {
      spares_meal(past.meal.cooked, old known, before, result, edited)
    }
  }

  claim if succeeds {
    every pair in (old known).heirs { result.heirs.has(pair) }
  }

  claim if succeeds { adds_only_namesakes(meals, old known, result, edited) }

  named = note_names(known, meals, before)
  spec noted = named
  followed = hand_down(named, meals, edited)
  for at, past in reverse meals {
    invariant every done in meals[at..] {
      spares_meal(done.meal.cooked, old known, before, followed, edited)
    }

    check_units(followed, past.meal.cooked, edited)
    check_names(followed, past.meal.cooked, before, edited)
    proof steps_spare_meal(past.meal.cooked, old known, noted, followed, before, edited)
  }

  followed
}

// Notes what each tasted line is now called, so that it's still known by that name once it's gone.
fn note_names(take known: Lineage, meals: [PastMeal], recipe: Recipe) -> Lineage {
  claim identical(result.heirs, (old known).heirs)
  claim every name in (old known).later_names { result.later_names.has(name) }
  claim every past in meals { has_noted(past.meal.cooked, old known, result, recipe) }

  found = meals.flat_map(past => new_names(known, past.meal.cooked, recipe))
  for name in found { known.later_names.add(name) }
  known
}

fn new_names(known: Lineage, cooked: Recipe, recipe: Recipe) -> List<(Int, Text)> {
  claim every tasted in cooked.lines {
    every line in recipe.lines {
      if tasted.is_adjusting and known.applies(cooked, tasted, line) {
        line.name == tasted.name or result.has((tasted.id, lineage.key_of(line.name)))
      }
    }
  }

  cooked.adjusting().flat_map(tasted => {
    renamed = recipe.lines.filter(it => known.counts(cooked, tasted, it) and it.name != tasted.name)
    renamed.map(line => (tasted.id, name_key(line)))
  })
}

// Gives the verdicts that have lost their line to each line that takes its place. It doesn't matter
// whether that one was added in this edit or an earlier one.
fn hand_down(take known: Lineage, meals: [PastMeal], edited: Recipe) -> Lineage {
  claim identical(result.later_names, (old known).later_names)
  claim every pair in (old known).heirs { result.heirs.has(pair) }
  claim adds_only_namesakes(meals, old known, result, edited)
  claim every past in meals { has_handed_down(past.meal.cooked, old known, result, edited) }

  keys = edited.lines.map(line => name_key(line))
  var found = List<(Int, Int)>()
  for at, past in meals {
    invariant every pair: (Int, Int) {
      found.has(pair) == any it in meals[..at] {
        is_new_heir(known, it.meal.cooked, it.meal.cooked.lines, edited, pair)
      }
    }

    found.append(new_heirs(known, past.meal.cooked, edited, keys))
  }

  for pair in found { known.heirs.add(pair) }
  prove every past in meals {
    every tasted in past.meal.cooked.lines {
      every line in edited.lines {
        if is_new_heir(
          old known,
          past.meal.cooked,
          past.meal.cooked.lines,
          edited,
          (tasted.id, line.id),
        ) {
          known.heirs.has((tasted.id, line.id))
        }
      }
    }
  }

  known
}

// `keys` has the key of each edited line's name, since those are slow to make.
fn new_heirs(known: Lineage, cooked: Recipe, edited: Recipe, keys: [Text]) -> List<(Int, Int)> {
  proved require are_keys_of(keys, edited)
  claim every pair: (Int, Int) {
    result.has(pair) == is_new_heir(known, cooked, cooked.lines, edited, pair)
  }

  var found = List<(Int, Int)>()
  for at, tasted in cooked.lines {
    invariant every pair: (Int, Int) {
      found.has(pair) == is_new_heir(known, cooked, cooked.lines[..at], edited, pair)
    }

    if tasted.is_adjusting and edited.line(tasted.id) is none {
      found.append(heirs_of(known, cooked, tasted, edited, keys))
    }
  }

  found
}

fn heirs_of(
  known: Lineage,
  cooked: Recipe,
  tasted: Line,
  edited: Recipe,
  keys: [Text],
) -> List<(Int, Int)> {
  proved require are_keys_of(keys, edited)
  claim every pair: (Int, Int) {
    result.has(pair) == any line in edited.lines {
      pair == (tasted.id, line.id) and is_due(known, cooked, tasted, edited, line)
    }
  }

  names = known.names_of(tasted)
  var found = List<(Int, Int)>()
  for i, line in edited.lines {
    invariant every pair: (Int, Int) {
      found.has(pair) == any it in edited.lines[..i] {
        pair == (tasted.id, it.id) and is_due(known, cooked, tasted, edited, it)
      }
    }

    is_namesake = line.unit == tasted.unit and names.has(keys[i])
    prove is_namesake == known.goes_by(tasted, line)
    if is_namesake and takes_place(known, cooked, tasted, edited, line) {
      found.push((tasted.id, line.id))
    }
  }

  found
}

// A namesake is another thing if it was at the meal too, or if an heir has since been renamed.
fn takes_place(known: Lineage, cooked: Recipe, tasted: Line, edited: Recipe, line: Line) -> Bool {
  claim if known.goes_by(tasted, line) { result == is_due(known, cooked, tasted, edited, line) }

  not lists_as(cooked, line.id, line)
    and edited.lines.all(it => not known.counts(cooked, tasted, it) or is_same_thing(it, line))
}

fn check_units(known: Lineage, cooked: Recipe, edited: Recipe) {
  claim succeeds == keeps_units(known, cooked, edited)

  for tasted in cooked.lines {
    if not tasted.is_adjusting { continue }
    i = edited.lines.find_where(it => it.unit != tasted.unit and known.links(tasted, it))
      else continue
    fail calls.invalid(
      "You've tasted this as “{tasted.quantity()}”, so its unit has to stay. To start over in another, add a new line.",
      field: "lines[{i}].name",
    )
  }
}

// Verdicts follow a line that's renamed. So if Chili and Cumin traded names, the recipe could read
// just as it did while each had the other's verdicts.
fn check_names(known: Lineage, cooked: Recipe, before: Recipe, edited: Recipe) {
  claim if succeeds { has_no_trades(known, cooked, edited) }

  for tasted in cooked.lines {
    if not tasted.is_adjusting { continue }
    i = edited.lines.find_where(it => has_traded(known, cooked, tasted, before, edited, it))
      else continue
    fail calls.invalid(
      "You've tasted this as “{tasted.name}”, so it can't trade names with another line. To move a line, drag it.",
      field: "lines[{i}].name",
    )
  }
}

fn has_traded(
  known: Lineage,
  cooked: Recipe,
  tasted: Line,
  before: Recipe,
  edited: Recipe,
  line: Line,
) -> Bool {
  claim if edited.lines.has(line) and is_trade(known, cooked, tasted, edited, line) { result }

  known.counts(cooked, tasted, line)
    and line.name != tasted.name
    and has_anothers_name(line, cooked, before)
    and has_lost_name(known, cooked, tasted, edited)
}

fn has_anothers_name(line: Line, cooked: Recipe, before: Recipe) -> Bool {
  cooked.lines.any(it => is_same_thing(it, line))
    or (before.lines.any(it => is_same_thing(it, line)) and not lists_as(before, line.id, line))
}

// Whether the tasted line's name has gone to another line, and its verdicts haven't.
fn has_lost_name(known: Lineage, cooked: Recipe, tasted: Line, edited: Recipe) -> Bool {
  edited.lines.any(it => is_same_thing(it, tasted) and not lists_as(cooked, it.id, tasted))
    and not edited.lines.any(it => is_same_thing(it, tasted) and known.counts(cooked, tasted, it))
}
