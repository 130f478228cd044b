// These functions stop an edit from parting a line from its verdicts, or from changing what they
// mean.
part tasted_lines_claims

import calls
import ../share/recipe { Line, Recipe }
import ./history { PastMeal }
import ./lineage { Keyed, KeyedRecipe, Lineage, are_alike, has_as }

// Returns the recipe's lineage after an edit, or refuses the edit.
pub fn follow_edit(
  take known: Lineage,
  meals: [PastMeal],
  before: Recipe,
  edited: Recipe,
) -> Lineage {
  claim if succeeds {
    every past in meals {
      spares_meal(past.meal.cooked, old known, before, result, edited)
    }
  }

  claim if succeeds {
    every pair in (old known).heirs { result.heirs.has(pair) }
  }

  claim if succeeds { adds_only_namesakes(meals, old known, result, edited) }
  claim if succeeds { not result.is_too_large() }

  (keyed_before, keyed_edited) = (KeyedRecipe(before), KeyedRecipe(edited))
  cooked = meals.map(past => KeyedRecipe(past.meal.cooked))
  named = note_names(known, cooked, keyed_before)
  spec noted = named
  followed = hand_down(named, cooked, keyed_edited)
  if followed.is_too_large() {
    fail calls.invalid(
      "Too many lines have been renamed or share a name, so their verdicts can't be followed. Start a new recipe for this."
    )
  }

  for at, meal in reverse cooked {
    invariant every done in cooked[at..] {
      spares_meal(done.recipe, old known, before, followed, edited)
    }

    check_units(followed, meal.recipe, edited)
    check_names(followed, meal, keyed_before, keyed_edited)
    proof steps_spare_meal(meal.recipe, old known, noted, followed, before, edited)
  }

  followed
}

// Notes what each tasted line is now called, so that it's still known by that name once it's gone.
fn note_names(take known: Lineage, meals: [KeyedRecipe], recipe: KeyedRecipe) -> Lineage {
  claim identical(result.heirs, (old known).heirs)
  claim every name in (old known).later_names { result.later_names.has(name) }
  claim every cooked in meals { has_noted(cooked.recipe, old known, result, recipe.recipe) }

  var later_names = copy known.later_names
  for at, cooked in meals {
    invariant every name in known.later_names { later_names.has(name) }
    invariant every done in meals[..at] {
      has_names(later_names, known, done.recipe, recipe.recipe)
    }

    add_all(edit later_names, new_names(known, cooked, recipe))
  }

  Lineage { ..known, later_names }
}

fn new_names(known: Lineage, cooked: KeyedRecipe, recipe: KeyedRecipe) -> List<(Int, Text)> {
  claim has_names(Set.of(result), known, cooked.recipe, recipe.recipe)

  cooked.lines.filter(it => it.line.is_adjusting).flat_map(tasted => {
    renamed = recipe.lines.filter(
      it => known.counts(cooked, tasted, it.line) and it.line.name != tasted.line.name
    )
    renamed.map(it => (tasted.line.id, it.key))
  })
}

// Gives the verdicts that have lost their line to each line that takes its place. It doesn't matter
// whether that one was added in this edit or an earlier one.
fn hand_down(take known: Lineage, meals: [KeyedRecipe], edited: KeyedRecipe) -> Lineage {
  claim identical(result.later_names, (old known).later_names)
  claim every pair in (old known).heirs { result.heirs.has(pair) }
  claim every pair in result.heirs {
    (old known).heirs.has(pair) or any cooked in meals {
      is_new_heir(old known, cooked.recipe, cooked.recipe.lines, edited.recipe, pair)
    }
  }

  claim every cooked in meals {
    has_handed_down(cooked.recipe, old known, result, edited.recipe)
  }

  var heirs = copy known.heirs
  for at, cooked in meals {
    invariant every pair: (Int, Int) {
      heirs.has(pair)
        == (known.heirs.has(pair) or any it in meals[..at] {
          is_new_heir(known, it.recipe, it.recipe.lines, edited.recipe, pair)
        })
    }

    add_all(edit heirs, new_heirs(known, cooked, edited))
  }

  prove every cooked in meals {
    every tasted in cooked.recipe.lines {
      every line in edited.recipe.lines {
        pair = (tasted.id, line.id)
        if is_new_heir(known, cooked.recipe, cooked.recipe.lines, edited.recipe, pair) {
          heirs.has(pair)
        }
      }
    }
  }

  Lineage { ..known, heirs }
}

fn add_all<T: Key + Copy>(edit set: Set<T>, items: [T]) {
  from items

  claim every it: T { set.has(it) == ((old set).has(it) or items.has(it)) }

  for item in items { set.add(item) }
}

fn new_heirs(known: Lineage, cooked: KeyedRecipe, edited: KeyedRecipe) -> List<(Int, Int)> {
  claim every pair: (Int, Int) {
    result.has(pair) == is_new_heir(known, cooked.recipe, cooked.recipe.lines, edited.recipe, pair)
  }

  var found = List<(Int, Int)>()
  for at, tasted in cooked.lines {
    invariant every pair: (Int, Int) {
      found.has(pair)
        == is_new_heir(known, cooked.recipe, cooked.recipe.lines[..at], edited.recipe, pair)
    }

    if tasted.line.is_adjusting and edited.recipe.line(tasted.line.id) is none {
      found.append(heirs_of(known, cooked, tasted, edited))
    }
  }

  found
}

fn heirs_of(
  known: Lineage,
  cooked: KeyedRecipe,
  tasted: Keyed,
  edited: KeyedRecipe,
) -> List<(Int, Int)> {
  claim every pair: (Int, Int) {
    result.has(pair) == any line in edited.recipe.lines {
      pair == (tasted.line.id, line.id)
        and is_due(known, cooked.recipe, tasted.line, edited.recipe, line)
    }
  }

  names = known.names_of(tasted)
  holders = edited.lines.filter(it => known.counts(cooked, tasted, it.line))
  var found = List<(Int, Int)>()
  for i, it in edited.lines {
    invariant every pair: (Int, Int) {
      found.has(pair) == any line in edited.recipe.lines[..i] {
        pair == (tasted.line.id, line.id)
          and is_due(known, cooked.recipe, tasted.line, edited.recipe, line)
      }
    }

    // A namesake is another thing if it was at the meal too, or if an heir has since been renamed.
    is_namesake = it.line.unit == tasted.line.unit and names.has(it.key)
    prove is_namesake == known.goes_by(tasted.line, it.line)
    takes_place = is_namesake
      and not cooked.lists_as(it.line.id, it)
      and holders.all(holder => holder.is_like(it))
    prove takes_place == is_due(known, cooked.recipe, tasted.line, edited.recipe, it.line)
    if takes_place { found.push((tasted.line.id, it.line.id)) }
  }

  found
}

fn check_units(known: Lineage, cooked: Recipe, edited: Recipe) {
  claim succeeds == keeps_units(known, cooked, edited)

  for tasted in cooked.lines {
    if not tasted.is_adjusting { continue }
    i = edited.lines.find_where(it => it.unit != tasted.unit and known.links(tasted, it))
      else continue
    fail calls.invalid(
      "You've tasted this as “{tasted.quantity()}”, so its unit has to stay. To start over in another, add a new line.",
      field: "lines[{i}].name",
    )
  }
}

// Verdicts follow a line that's renamed. So if Chili and Cumin traded names, the recipe could read
// just as it did while each had the other's verdicts.
fn check_names(known: Lineage, cooked: KeyedRecipe, before: KeyedRecipe, edited: KeyedRecipe) {
  claim if succeeds { has_no_trades(known, cooked.recipe, edited.recipe) }

  for tasted in cooked.lines {
    if not tasted.line.is_adjusting { continue }
    i = find_trade(known, cooked, tasted, before, edited) else continue
    fail calls.invalid(
      "You've tasted this as “{tasted.line.name}”, so it can't trade names with another line. To move a line, drag it.",
      field: "lines[{i}].name",
    )
  }
}

// The position of a line that has the tasted line's verdicts under another's name.
fn find_trade(
  known: Lineage,
  cooked: KeyedRecipe,
  tasted: Keyed,
  before: KeyedRecipe,
  edited: KeyedRecipe,
) -> Int? {
  claim if result is none {
    every line in edited.recipe.lines {
      not is_trade(known, cooked.recipe, tasted.line, edited.recipe, line)
    }
  }

  if not has_lost_name(known, cooked, tasted, edited) { return none }
  edited.lines.find_where(
    it => known.counts(cooked, tasted, it.line) and has_anothers_name(it, cooked, before)
  )
}

fn has_anothers_name(keyed: Keyed, cooked: KeyedRecipe, before: KeyedRecipe) -> Bool {
  is_renamed = before.lines.any(it => it.line.id == keyed.line.id and not it.is_like(keyed))
  cooked.lines.any(it => it.is_like(keyed))
    or (is_renamed and before.lines.any(it => it.is_like(keyed)))
}

// Whether the tasted line's name has gone to another line, and its verdicts haven't.
fn has_lost_name(known: Lineage, cooked: KeyedRecipe, tasted: Keyed, edited: KeyedRecipe) -> Bool {
  not edited.lines.any(it => it.is_like(tasted) and known.counts(cooked, tasted, it.line))
    and edited.lines.any(it => it.is_like(tasted) and not cooked.lists_as(it.line.id, tasted))
}
