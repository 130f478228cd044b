// Which line of a recipe each line of its meals counts toward.
import unicode
import ../share/recipe { Line, LineName, Recipe }

// A line that becomes an earlier one keeps the id that it was sent with, since relatives see ids
// and mustn't learn what was tasted. It gets that line's *origin* instead, which is kept here. Two
// ids with one origin are the same line.
pub data Lineage {
  origins: Map<Int, Int> = Map(),          // by line id, where that isn't its own origin
  last_names: Map<Int, LineName> = Map(),  // by origin: what a tasted line was last removed as
}

pub fn Lineage.origin(self, line_id: Int) -> Int { @origins.get(line_id) else line_id }

// A line with the key of its name, which is too slow to make for each comparison.
pub type Keyed { pub readonly line: Line, pub readonly key: Text }
  claim @key == key_of(@line.name)

pub fn Keyed.new(line: Line) -> Keyed { Keyed { line, key: unicode.name_key(line.name) } }

pub fn Keyed.is_like(self, other: Keyed) -> Bool {
  claim result == are_alike(@line, other.line)

  @line.unit == other.line.unit and @key == other.key
}

pub type KeyedRecipe { pub readonly recipe: Recipe, pub readonly lines: List<Keyed> }
  claim @lines.size == @recipe.lines.size
  claim every i, line in @recipe.lines { @lines[i].line == line }

pub fn KeyedRecipe.new(recipe: Recipe) -> KeyedRecipe {
  claim result.recipe == recipe

  KeyedRecipe { recipe, lines: recipe.lines.map(line => Keyed(line)) }
}

// The one line that has the verdicts on `tasted`, if any does. Edits see to it that its name and
// its origin lead to the same line, but they may not in a book that an earlier version saved.
pub fn Lineage.holder(self, recipe: KeyedRecipe, tasted: Line) -> Line? {
  claim result == @holder_in(recipe.recipe, tasted)

  (keyed, origin) = (Keyed(tasted), @origin(tasted.id))
  by_name = recipe.lines.find_where(it => it.line.is_adjusting and it.is_like(keyed))
  if by_name is some(i) { return recipe.recipe.lines[i] }
  recipe.recipe.lines.first_where(it => it.unit == tasted.unit and @origin(it.id) == origin)
}

// ## The same words, for claims
// The claims go by these, and the code doesn't.

// Making a key could run out of memory, as far as a proof knows. This always has an answer.
pub spec fn key_of(name: LineName) -> Text {
  if unicode.name_key(name) returns found { return found }
  name
}

pub spec fn are_alike(a: Line, b: Line) -> Bool {
  (a.unit, key_of(a.name)) == (b.unit, key_of(b.name))
}

pub spec fn Lineage.origin_of(self, line: Line) -> Int { @origins.get(line.id) else line.id }

pub spec fn Lineage.holder_in(self, recipe: Recipe, tasted: Line) -> Line? {
  recipe.lines.first_where(it => it.is_adjusting and are_alike(it, tasted))
    else recipe.lines.first_where(
      it => it.unit == tasted.unit and @origin_of(it) == @origin_of(tasted)
    )
}
