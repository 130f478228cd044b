// Verdicts count toward a line by its id, and are about amounts in its unit. These functions stop
// an edit from parting a line from its verdicts, or from changing what they mean.
import calls
import unicode
import ../share/recipe { Line, Recipe }
import ./history { PastMeal }

// Each line that has been up for a verdict, as it last was, with the most recent first.
pub fn among(meals: [PastMeal]) -> List<Line> {
  var seen = Set<Int>(), lines = List<Line>()
  for past in reverse meals {
    for line in past.meal.cooked.adjusting() {
      if not seen.has(line.id) { lines.push(line) }
      seen.add(line.id)
    }
  }

  lines
}

// A line that was removed and has now been typed in again gets its old id, and so its verdicts.
pub fn restore_ids(edit edited: Recipe, before: Recipe, tasted: [Line]) {
  for i in 0..edited.lines.size {
    if before.line(edited.lines[i].id) is not none { continue }
    lost = tasted.first_where(
      it => edited.line(it.id) is none and is_same_thing(it, edited.lines[i])
    ) else continue
    edited.lines[i].id = lost.id
  }
}

fn is_same_thing(a: Line, b: Line) -> Bool {
  a.unit == b.unit and unicode.name_key(a.name) == unicode.name_key(b.name)
}

pub fn check_units(edited: Recipe, tasted: [Line]) {
  for i, line in edited.lines {
    if tasted.first_where(it => it.id == line.id and it.unit != line.unit) is some(earlier) {
      fail calls.invalid(
        "You've tasted this as “{earlier.quantity()}”, so its unit has to stay. To start over in another, add a new line.",
        field: "lines[{i}].name",
      )
    }
  }
}
