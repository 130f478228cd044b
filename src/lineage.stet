// Which lines of a recipe stand for the lines that were tasted at its meals.
import unicode
import ../share/recipe { Line, LineName, Recipe }

// This is saved beside the recipe and not in it, since it would tell a relative what was tasted.
// Each pair begins with the id of a line that has been up for a verdict.
pub data Lineage {
  heirs: Set<(Int, Int)> = Set(),         // with the id of a line that has taken its place
  later_names: Set<(Int, Text)> = Set(),  // with the key of a name that it or an heir was given
}

pub fn name_key(line: Line) -> Text {
  claim result == key_of(line.name)

  unicode.name_key(line.name)
}

pub fn is_same_thing(a: Line, b: Line) -> Bool {
  claim result == are_alike(a, b)

  a.unit == b.unit and name_key(a) == name_key(b)
}

// Whether the recipe has a line with this id, under the name and unit of `like`.
pub fn lists_as(recipe: Recipe, line_id: Int, like: Line) -> Bool {
  claim result == has_as(recipe, line_id, like)

  recipe.lines.any(it => it.id == line_id and is_same_thing(it, like))
}

pub fn Lineage.links(self, tasted: Line, line: Line) -> Bool {
  tasted.id == line.id or @heirs.has((tasted.id, line.id))
}

pub fn Lineage.linked_ids(self, line_id: Int) -> List<Int> {
  claim every id: Int {
    result.has(id) == (id == line_id or @heirs.has((id, line_id)))
  }

  var ids: List<Int> = [line_id]
  for (tasted_id, heir_id) in @heirs {
    invariant every id: Int {
      ids.has(id) == (id == line_id or (@heirs.has((id, line_id)) and not _rest.has((id, line_id))))
    }

    if heir_id == line_id { ids.push(tasted_id) }
  }

  ids
}

// Whether what was said of `tasted`, a line of the meal `cooked`, counts toward `line`. Two lines
// that were cooked side by side under one name are different things, such as a spice and a garnish.
pub fn Lineage.counts(self, cooked: Recipe, tasted: Line, line: Line) -> Bool {
  claim result == @applies(cooked, tasted, line)
  claim if tasted.id == line.id and tasted.unit == line.unit { result }
  claim if result {
    tasted.unit == line.unit and (tasted.id == line.id or @heirs.has((tasted.id, line.id)))
  }

  tasted.unit == line.unit
    and @links(tasted, line)
    and (tasted.id == line.id or not lists_as(cooked, line.id, tasted))
}

// The keys of the names that a tasted line has gone by.
pub fn Lineage.names_of(self, tasted: Line) -> List<Text> {
  claim every name: Text {
    result.has(name) == (name == key_of(tasted.name) or @later_names.has((tasted.id, name)))
  }

  var names: List<Text> = [name_key(tasted)]
  for (id, name) in @later_names {
    invariant every it: Text {
      names.has(it)
        == (it == key_of(tasted.name)
          or (@later_names.has((tasted.id, it)) and not _rest.has((tasted.id, it))))
    }

    if id == tasted.id { names.push(name) }
  }

  names
}

// ## The same words, for claims
// The claims go by these, and the code doesn't.

// Making a key could run out of memory, as far as a proof knows. This always has an answer.
pub spec fn key_of(name: LineName) -> Text {
  if unicode.name_key(name) returns found { return found }
  name
}

pub spec fn are_alike(a: Line, b: Line) -> Bool {
  (a.unit, key_of(a.name)) == (b.unit, key_of(b.name))
}

pub spec fn has_as(recipe: Recipe, line_id: Int, like: Line) -> Bool {
  any line in recipe.lines { line.id == line_id and are_alike(line, like) }
}

pub spec fn Lineage.applies(self, cooked: Recipe, tasted: Line, line: Line) -> Bool {
  took_its_place = @heirs.has((tasted.id, line.id)) and not has_as(cooked, line.id, tasted)
  line.unit == tasted.unit and (line.id == tasted.id or took_its_place)
}

// Whether `line` has the unit of `tasted`, and a name that it has gone by.
pub spec fn Lineage.goes_by(self, tasted: Line, line: Line) -> Bool {
  is_later_name = @later_names.has((tasted.id, key_of(line.name)))
  are_alike(tasted, line) or (line.unit == tasted.unit and is_later_name)
}
