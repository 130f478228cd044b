// A recipe, as its editor and its readers have it.
import ./amount { Amount }
import ./batch { People }
import ./units { Unit }

// A form shows the message that follows each `where`.
pub type Title = Text
  where not it.is_blank() and it.char_count() <= 80, "Name the recipe, in up to 80 characters."

pub type LineName = Text
  where not it.is_blank() and it.char_count() <= 80, "Say what this is, in up to 80 characters."

pub type Note = Text where it.char_count() <= 500, "Keep the note to 500 characters."
pub type Method = Text where it.char_count() <= 10_000, "Keep the method to 10,000 characters."

pub table Course | label: Str {
  breakfast      | "Breakfast"
  soup           | "Soup"
  main           | "Main dish"
  side           | "Side or salad"
  baking         | "Baking"
  dessert        | "Dessert"
  other          | "Something else"
}

// An ingredient, a time or a temperature. Its id stays the same through edits, and is what ties it
// to past meals. It needs no amount unless it's being adjusted, as with "salt, to taste".
pub data Line {
  key id: Int,
  name: LineName,
  amount: Amount? = none,
  unit: Unit = :piece,
  is_adjusting: Bool = false,
}

// Such as "1½ tsp", or "" if the line has no amount.
pub fn Line.quantity(self) -> Text {
  if @amount is some(given) { @unit.show(given) } else { "" }
}

pub data Recipe {
  title: Title,
  course: Course = :main,
  note: Note = "",
  serves: People = 2,  // only a label for the pot that the written amounts make
  lines: List<Line> = [],
  method: Method = "",
}

pub fn Recipe.line(self, id: Int) -> Line? {
  // The mutations and their claims both call this, so only this claim would notice a mistake in it.
  claim if result is some(found) {
    found.id == id and @lines.has(found)
  } else {
    every other in @lines { other.id != id }
  }

  @lines.first_where(it => it.id == id)
}

pub spec fn Recipe.has_distinct_ids(self) -> Bool {
  every i, line in @lines {
    every j in 0..i { @lines[j].id != line.id }
  }
}

pub fn Recipe.adjusting(self) -> List<Line> { @lines.filter(it => it.is_adjusting) }

pub fn Recipe.steps(self) -> List<Text> {
  @method.lines().filter(step => not step.is_blank()).map(step => Text(step.trim()))
}
