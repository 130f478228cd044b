// Which lines of a recipe stand for the lines that were tasted at its meals.
import unicode
import ../share/recipe { Line, Recipe }

// This is saved beside the recipe and not in it, since it would tell a relative what was tasted.
// Each pair begins with the id of a line that has been up for a verdict.
pub data Lineage {
  heirs: Set<(Int, Int)> = Set(),         // with the id of a line that has taken its place
  later_names: Set<(Int, Text)> = Set(),  // with the key of a name that it or an heir was given
}

pub fn is_same_thing(a: Line, b: Line) -> Bool {
  a.unit == b.unit and unicode.name_key(a.name) == unicode.name_key(b.name)
}

// Whether the recipe has a line with this id, under the name and unit of `like`.
pub fn lists_as(recipe: Recipe, line_id: Int, like: Line) -> Bool {
  recipe.lines.any(it => it.id == line_id and is_same_thing(it, like))
}

pub fn Lineage.links(self, tasted: Line, line: Line) -> Bool {
  tasted.id == line.id or @heirs.has((tasted.id, line.id))
}

pub fn Lineage.linked_ids(self, line_id: Int) -> List<Int> {
  var ids: List<Int> = [line_id]
  for (tasted_id, heir_id) in @heirs {
    if heir_id == line_id { ids.push(tasted_id) }
  }

  ids
}

// Whether what was said of `tasted`, a line of the meal `cooked`, counts toward `line`. Two lines
// that were cooked side by side under one name are different things, such as a spice and a garnish.
pub fn Lineage.counts(self, cooked: Recipe, tasted: Line, line: Line) -> Bool {
  // The suggestion and its claims both call this, so only these would notice a mistake in it.
  claim if tasted.id == line.id and tasted.unit == line.unit { result }
  claim if result {
    tasted.unit == line.unit and (tasted.id == line.id or @heirs.has((tasted.id, line.id)))
  }

  tasted.unit == line.unit
    and @links(tasted, line)
    and (tasted.id == line.id or not lists_as(cooked, line.id, tasted))
}

// Whether `line` has the unit of `tasted`, and a name that it has gone by.
pub fn Lineage.is_namesake(self, tasted: Line, line: Line) -> Bool {
  is_same_thing(tasted, line)
    or (tasted.unit == line.unit and @later_names.has((tasted.id, unicode.name_key(line.name))))
}
