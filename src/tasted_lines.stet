// These functions stop an edit from parting a line from its verdicts, or from changing what they
// mean.
import calls
import unicode
import ../share/recipe { Line, Recipe }
import ./history { PastMeal }
import ./lineage { Lineage, lists_as }

// Notes what each tasted line is now called, so that it's still known by that name once it's gone.
pub fn note_names(known: Lineage, meals: [PastMeal], recipe: Recipe) -> Lineage {
  var later_names = copy known.later_names
  for past in meals {
    for tasted in past.meal.cooked.lines {
      if not tasted.is_adjusting { continue }
      for line in recipe.lines {
        if known.counts(past.meal.cooked, tasted, line) and line.name != tasted.name {
          later_names.add((tasted.id, unicode.name_key(line.name)))
        }
      }
    }
  }

  Lineage { ..known, later_names }
}

// Gives the verdicts that have lost their line to each line that takes its place. It doesn't matter
// whether that one was added in this edit or an earlier one.
pub fn hand_down(known: Lineage, meals: [PastMeal], edited: Recipe) -> Lineage {
  var heirs = copy known.heirs
  for past in meals {
    for tasted in past.meal.cooked.lines {
      if not tasted.is_adjusting or edited.line(tasted.id) is not none { continue }
      for line in edited.lines {
        if takes_place(known, past.meal.cooked, tasted, edited, line) {
          heirs.add((tasted.id, line.id))
        }
      }
    }
  }

  Lineage { ..known, heirs }
}

// A namesake is another thing if it was at the meal too, or if an heir has since been renamed.
fn takes_place(known: Lineage, cooked: Recipe, tasted: Line, edited: Recipe, line: Line) -> Bool {
  known.is_namesake(tasted, line)
    and not lists_as(cooked, line.id, line)
    and edited.lines.all(
      it => not known.counts(cooked, tasted, it) or lineage.is_same_thing(it, line)
    )
}

pub fn check_units(known: Lineage, meals: [PastMeal], edited: Recipe) {
  for past in reverse meals {
    for tasted in past.meal.cooked.lines {
      if not tasted.is_adjusting { continue }
      i = edited.lines.find_where(it => it.unit != tasted.unit and known.links(tasted, it))
        else continue
      fail calls.invalid(
        "You've tasted this as “{tasted.quantity()}”, so its unit has to stay. To start over in another, add a new line.",
        field: "lines[{i}].name",
      )
    }
  }
}
