// A line is *tasted* once it has been adjusted at a saved meal. It then owns each name that it was
// tasted under, and the one that it has now or was removed as. These functions hold edits to that.
part tasted_lines_claims

import calls
import ../share/recipe { Line, Recipe }
import ./lineage { Keyed, KeyedRecipe, Lineage, are_alike }

// Returns the recipe's lineage after an edit, or refuses the edit. `tasted` has each line that was
// adjusted at a meal, as it was then.
pub fn follow_edit(lineage: Lineage, tasted: [Line], before: Recipe, edited: Recipe) -> Lineage {
  proved require edited.has_distinct_ids()
  claim if succeeds { spares_verdicts(tasted, lineage, before, result, edited) }
  claim if succeeds { has_own_names(edited) }

  check_units(lineage, tasted, edited)
  followed = with_returns(with_removals(lineage, tasted, before, edited), tasted, before, edited)
  check_origins(followed, before, edited)
  check_shared_names(KeyedRecipe(edited), before.lines, ids_in(edited, followed, tasted))
  followed
}

// For a recipe that has had no meals.
pub fn check_new(recipe: Recipe) { check_shared_names(KeyedRecipe(recipe), [], []) }

// A settled line that was never tasted may have come to share its name.
pub fn check_may_adjust(line: Line, recipe: Recipe) {
  claim succeeds == has_own_name(line, recipe)

  keyed = Keyed(line)
  if recipe.lines.any(it => it.id != line.id and Keyed(it).is_like(keyed)) {
    fail calls.invalid(
      "Another line is called “{line.name}”, so rename one of them first. {advice(line)}"
    )
  }
}

// The ids of the recipe's tasted lines.
pub fn ids_in(recipe: Recipe, lineage: Lineage, tasted: [Line]) -> List<Int> {
  origins = Set.of(tasted.map(it => lineage.origin(it.id)))
  recipe.lines.map(it => it.id).filter(id => origins.has(lineage.origin(id)))
}

fn check_units(lineage: Lineage, tasted: [Line], edited: Recipe) {
  claim succeeds == every it in tasted {
    every line in edited.lines {
      lineage.origin_of(line) != lineage.origin_of(it) or line.unit == it.unit
    }
  }

  origins = edited.lines.map(it => lineage.origin(it.id))
  for earlier in reverse tasted {
    origin = lineage.origin(earlier.id)
    for i, line in edited.lines {
      if origins[i] != origin or line.unit == earlier.unit { continue }
      fail calls.invalid(
        "You've tasted this as “{earlier.quantity()}”, so its unit has to stay. To start over in another, add a new line.",
        field: "lines[{i}].name",
      )
    }
  }
}

// Notes the name of each tasted line that the edit removes. A removed id that no meal has is
// forgotten, so that typing lines in again and again takes no room.
fn with_removals(take lineage: Lineage, tasted: [Line], before: Recipe, edited: Recipe) -> Lineage {
  claim every line in tasted { result.origin_of(line) == (old lineage).origin_of(line) }
  claim every line in edited.lines { result.origin_of(line) == (old lineage).origin_of(line) }

  tasted_ids = ids_in(before, lineage, tasted)
  for line in before.lines {
    if edited.line(line.id) is not none { continue }
    if tasted_ids.has(line.id) { lineage.last_names[lineage.origin(line.id)] = line.name }
    if tasted.all(it => it.id != line.id) { _ = lineage.origins.swap_remove(line.id) }
  }

  lineage
}

// Has each line that takes a removed line's name become that line.
fn with_returns(lineage: Lineage, tasted: [Line], before: Recipe, edited: Recipe) -> Lineage {
  proved require edited.has_distinct_ids()
  claim if succeeds {
    every it in tasted {
      result.origin_of(it) == lineage.origin_of(it) and every line in edited.lines {
        lineage.origin_of(line) != lineage.origin_of(it)
          or result.origin_of(line) == lineage.origin_of(it)
      }
    }
  }

  claim if succeeds {
    every line in edited.lines {
      becomes_only_an_owner(line, tasted, lineage, result, edited)
        and (had_its_name(line, before) or respects_owners(line, tasted, lineage, result, edited))
    }
  }

  owned = owned_names(lineage, tasted, edited)
  earlier = KeyedRecipe(before)
  var followed = copy lineage
  for i, line in edited.lines {
    invariant identical(followed.last_names, lineage.last_names)
    invariant every it in tasted {
      every other: Line {
        lineage.origin_of(other) != lineage.origin_of(it)
          or followed.origin_of(other) == lineage.origin_of(it)
      }
    }

    invariant every other in edited.lines {
      becomes_only_an_owner(other, tasted, lineage, followed, edited)
    }

    invariant every done in edited.lines[..i] {
      had_its_name(done, before) or respects_owners(done, tasted, lineage, followed, edited)
    }

    keyed = Keyed(line)
    if earlier.lines.any(it => it.line.id == line.id and it.is_like(keyed)) { continue }
    if line_to_become(followed, owned, edited, i, keyed) is some(origin) {
      followed.origins[line.id] = origin
    }
  }

  followed
}

data OwnedName { origin: Int, name: Keyed }

// This leaves out the names that tasted lines have in `edited`, which `check_shared_names` guards.
fn owned_names(lineage: Lineage, tasted: [Line], edited: Recipe) -> List<OwnedName> {
  claim every it in tasted {
    any name in result {
      name.origin == lineage.origin_of(it) and name.name.line == it
    }
  }

  claim every name in result {
    any it in tasted {
      name.origin == lineage.origin_of(it) and goes_by(it, lineage, name.name.line)
    }
  }

  present = edited.lines.map(it => lineage.origin(it.id))
  removed = tasted.filter_map(line => {
    origin = lineage.origin(line.id)
    name = try lineage.last_names.get(origin)
    if present.has(origin) or name == line.name { none } else { some(Line { ..line, name }) }
  })

  (tasted + removed).map(line => OwnedName { origin: lineage.origin(line.id), name: Keyed(line) })
}

// The origin of the removed line whose name `keyed` takes, or none if no other line owns that name.
fn line_to_become(
  lineage: Lineage,
  owned: [OwnedName],
  edited: Recipe,
  position: Int,
  keyed: Keyed,
) -> Int? {
  spec mine = lineage.origin_of(keyed.line)
  claim if succeeds {
    every it in owned {
      if it.origin != mine and are_alike(it.name.line, keyed.line) {
        result is not none and every line in edited.lines { lineage.origin_of(line) != it.origin }
      }
    }
  }

  claim if succeeds and result is some(origin) {
    (every it in owned { it.origin != mine })
      and any it in owned { it.origin == origin and are_alike(it.name.line, keyed.line) }
  }

  own = lineage.origin(keyed.line.id)

  // These have one origin, unless an earlier version let two lines be tasted under one name.
  owners = owned.filter(it => it.origin != own and it.name.is_like(keyed))
  first = try owners.first()
  for line in edited.lines {
    origin = lineage.origin(line.id)
    if owners.any(it => it.origin == origin) {
      fail refusal(
        "That name belongs to the line that's now called “{line.name}”.",
        first.name.line,
        position,
      )
    }
  }

  if owned.any(it => it.origin == own) {
    name = lineage.last_names.get(first.origin) else first.name.line.name
    fail refusal(
      "That name belongs to a removed line, last called “{name}”, and this one has been tasted too.",
      first.name.line,
      position,
    )
  }

  first.origin
}

// An editor that was left open can send a removed line back, after another has become it.
fn check_origins(lineage: Lineage, before: Recipe, edited: Recipe) {
  claim succeeds == every line in edited.lines {
    before.line(line.id) is not none or is_alone(line, lineage, edited)
  }

  for i, line in edited.lines {
    origin = lineage.origin(line.id)
    if before.line(line.id) is none
        and edited.lines.any(it => it.id != line.id and lineage.origin(it.id) == origin) {
      fail calls.invalid("Remove this line, and add it again.", field: "lines[{i}].name")
    }
  }
}

// Refuses a line that shares its name with another, if either is being adjusted or is tasted.
fn check_shared_names(recipe: KeyedRecipe, before: [Line], tasted_ids: [Int]) {
  claim if succeeds { has_own_names(recipe.recipe) }

  particular = recipe.lines.filter(it => it.line.is_adjusting or tasted_ids.has(it.line.id))
  sharing = recipe.lines.filter(
    it => particular.any(other => other.is_like(it))
      and recipe.lines.any(other => other.line.id != it.line.id and other.is_like(it))
  )

  // The message goes beside the line that the cook has just been working on.
  blamed =
    sharing.reversed().min_by(it => (before.has(it.line), not it.line.is_adjusting)) else return
  other = sharing.first_where(it => it.line.id != blamed.line.id and it.is_like(blamed))?.line
    else panic("it shares its name")
  fail refusal(
    "Another line is called “{other.name}”, and one that's adjusted or tasted can't share its name.",
    other,
    recipe.recipe.lines.find(blamed.line) else panic("that's one of its lines"),
  )
}

fn refusal(reason: Str, line: Line, position: Int) -> calls.CallError {
  calls.invalid("{reason} {advice(line)}", field: "lines[{position}].name")
}

fn advice(line: Line) -> Text {
  ending = if line.unit.is_time_or_heat() { "at the end" } else { "to garnish" }
  "Try a name such as “{line.name.trim()}, {ending}”."
}
