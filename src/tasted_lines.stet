// These functions stop an edit from parting a line from its verdicts, or from changing what they
// mean.
import calls
import unicode
import ../share/recipe { Line, Recipe }
import ./history { PastMeal }
import ./lineage { Lineage, is_same_thing, lists_as }

// Returns the recipe's lineage after an edit, or refuses the edit.
pub fn follow_edit(
  take known: Lineage,
  meals: [PastMeal],
  before: Recipe,
  edited: Recipe,
) -> Lineage {
  followed = hand_down(note_names(known, meals, before), meals, edited)
  check_units(followed, meals, edited)
  check_names(followed, meals, before, edited)
  followed
}

// Notes what each tasted line is now called, so that it's still known by that name once it's gone.
fn note_names(take known: Lineage, meals: [PastMeal], recipe: Recipe) -> Lineage {
  var later_names = copy known.later_names
  for past in meals {
    for tasted in past.meal.cooked.lines {
      if not tasted.is_adjusting { continue }
      for line in recipe.lines {
        if known.counts(past.meal.cooked, tasted, line) and line.name != tasted.name {
          later_names.add((tasted.id, unicode.name_key(line.name)))
        }
      }
    }
  }

  Lineage { ..known, later_names }
}

// Gives the verdicts that have lost their line to each line that takes its place. It doesn't matter
// whether that one was added in this edit or an earlier one.
fn hand_down(take known: Lineage, meals: [PastMeal], edited: Recipe) -> Lineage {
  var heirs = copy known.heirs
  for past in meals {
    for tasted in past.meal.cooked.lines {
      if not tasted.is_adjusting or edited.line(tasted.id) is not none { continue }
      for line in edited.lines {
        if takes_place(known, past.meal.cooked, tasted, edited, line) {
          heirs.add((tasted.id, line.id))
        }
      }
    }
  }

  Lineage { ..known, heirs }
}

// A namesake is another thing if it was at the meal too, or if an heir has since been renamed.
fn takes_place(known: Lineage, cooked: Recipe, tasted: Line, edited: Recipe, line: Line) -> Bool {
  known.is_namesake(tasted, line)
    and not lists_as(cooked, line.id, line)
    and edited.lines.all(it => not known.counts(cooked, tasted, it) or is_same_thing(it, line))
}

fn check_units(known: Lineage, meals: [PastMeal], edited: Recipe) {
  for past in reverse meals {
    for tasted in past.meal.cooked.lines {
      if not tasted.is_adjusting { continue }
      i = edited.lines.find_where(it => it.unit != tasted.unit and known.links(tasted, it))
        else continue
      fail calls.invalid(
        "You've tasted this as “{tasted.quantity()}”, so its unit has to stay. To start over in another, add a new line.",
        field: "lines[{i}].name",
      )
    }
  }
}

// Verdicts follow a line that's renamed. So if Chili and Cumin traded names, the recipe could read
// just as it did while each had the other's verdicts.
fn check_names(known: Lineage, meals: [PastMeal], before: Recipe, edited: Recipe) {
  for past in meals {
    cooked = past.meal.cooked
    for tasted in cooked.lines {
      if not tasted.is_adjusting { continue }
      for i, line in edited.lines {
        if known.counts(cooked, tasted, line)
            and line.name != tasted.name
            and has_anothers_name(line, cooked, before)
            and has_lost_name(known, cooked, tasted, edited) {
          fail calls.invalid(
            "You've tasted this as “{tasted.name}”, so it can't trade names with another line. To move a line, drag it.",
            field: "lines[{i}].name",
          )
        }
      }
    }
  }
}

fn has_anothers_name(line: Line, cooked: Recipe, before: Recipe) -> Bool {
  cooked.lines.any(it => is_same_thing(it, line))
    or (before.lines.any(it => is_same_thing(it, line)) and not lists_as(before, line.id, line))
}

// Whether the tasted line's name has gone to another line, and its verdicts haven't.
fn has_lost_name(known: Lineage, cooked: Recipe, tasted: Line, edited: Recipe) -> Bool {
  edited.lines.any(it => is_same_thing(it, tasted) and not lists_as(cooked, it.id, tasted))
    and not edited.lines.any(it => is_same_thing(it, tasted) and known.counts(cooked, tasted, it))
}
