// Which lines of a recipe stand for the lines that were tasted at its meals.
import unicode
import ../share/recipe { Line, LineName, Recipe }

// This is saved beside the recipe and not in it, since it would tell a relative what was tasted.
// Each pair begins with the id of a line that has been up for a verdict.
pub data Lineage {
  heirs: Set<(Int, Int)> = Set(),         // with the id of a line that has taken its place
  later_names: Set<(Int, Text)> = Set(),  // with the key of a name that it or an heir was given
}

// One edit can add a pair for every two lines, and all of them are saved again at each later edit.
// This is enough to rename each of a hundred tasted lines twenty times.
const max_pairs = 2_000

pub fn Lineage.is_too_large(self) -> Bool { @heirs.size > max_pairs - @later_names.size }

// A line with the key of its name, which is too slow to make for each comparison.
pub type Keyed { pub readonly line: Line, pub readonly key: Text }
  claim @key == key_of(@line.name)

pub fn Keyed.new(line: Line) -> Keyed { Keyed { line, key: unicode.name_key(line.name) } }

pub fn Keyed.is_like(self, other: Keyed) -> Bool {
  claim result == are_alike(@line, other.line)

  @line.unit == other.line.unit and @key == other.key
}

pub type KeyedRecipe { pub readonly recipe: Recipe, pub readonly lines: List<Keyed> }
  claim @lines.size == @recipe.lines.size
  claim every i, line in @recipe.lines { @lines[i].line == line }

pub fn KeyedRecipe.new(recipe: Recipe) -> KeyedRecipe {
  claim result.recipe == recipe

  KeyedRecipe { recipe, lines: recipe.lines.map(line => Keyed(line)) }
}

// Whether the recipe has a line with this id, under the name and unit of `like`.
pub fn KeyedRecipe.lists_as(self, line_id: Int, like: Keyed) -> Bool {
  claim result == has_as(@recipe, line_id, like.line)

  @lines.any(it => it.line.id == line_id and it.is_like(like))
}

pub fn Lineage.links(self, tasted: Line, line: Line) -> Bool {
  tasted.id == line.id or @heirs.has((tasted.id, line.id))
}

pub fn Lineage.linked_ids(self, line_id: Int) -> List<Int> {
  claim every id: Int {
    result.has(id) == (id == line_id or @heirs.has((id, line_id)))
  }

  var ids: List<Int> = [line_id]
  for (tasted_id, heir_id) in @heirs {
    invariant every id: Int {
      ids.has(id) == (id == line_id or (@heirs.has((id, line_id)) and not _rest.has((id, line_id))))
    }

    if heir_id == line_id { ids.push(tasted_id) }
  }

  ids
}

// Whether what was said of `tasted`, a line of the meal `cooked`, counts toward `line`. Two lines
// that were cooked side by side under one name are different things, such as a spice and a garnish.
pub fn Lineage.counts(self, cooked: KeyedRecipe, tasted: Keyed, line: Line) -> Bool {
  claim result == @applies(cooked.recipe, tasted.line, line)
  claim if tasted.line.id == line.id and tasted.line.unit == line.unit { result }
  claim if result {
    tasted.line.unit == line.unit
      and (tasted.line.id == line.id or @heirs.has((tasted.line.id, line.id)))
  }

  tasted.line.unit == line.unit
    and @links(tasted.line, line)
    and (tasted.line.id == line.id or not cooked.lists_as(line.id, tasted))
}

// The keys of the names that a tasted line has gone by.
pub fn Lineage.names_of(self, tasted: Keyed) -> List<Text> {
  claim every name: Text {
    result.has(name) == (name == tasted.key or @later_names.has((tasted.line.id, name)))
  }

  var names: List<Text> = [tasted.key]
  for (id, name) in @later_names {
    invariant every it: Text {
      names.has(it)
        == (it == tasted.key
          or (@later_names.has((tasted.line.id, it)) and not _rest.has((tasted.line.id, it))))
    }

    if id == tasted.line.id { names.push(name) }
  }

  names
}

// ## The same words, for claims
// The claims go by these, and the code doesn't.

// Making a key could run out of memory, as far as a proof knows. This always has an answer.
pub spec fn key_of(name: LineName) -> Text {
  if unicode.name_key(name) returns found { return found }
  name
}

pub spec fn are_alike(a: Line, b: Line) -> Bool {
  (a.unit, key_of(a.name)) == (b.unit, key_of(b.name))
}

pub spec fn has_as(recipe: Recipe, line_id: Int, like: Line) -> Bool {
  any line in recipe.lines { line.id == line_id and are_alike(line, like) }
}

pub spec fn Lineage.applies(self, cooked: Recipe, tasted: Line, line: Line) -> Bool {
  took_its_place = @heirs.has((tasted.id, line.id)) and not has_as(cooked, line.id, tasted)
  line.unit == tasted.unit and (line.id == tasted.id or took_its_place)
}

// Whether `line` has the unit of `tasted`, and a name that it has gone by.
pub spec fn Lineage.goes_by(self, tasted: Line, line: Line) -> Bool {
  is_later_name = @later_names.has((tasted.id, key_of(line.name)))
  are_alike(tasted, line) or (line.unit == tasted.unit and is_later_name)
}
