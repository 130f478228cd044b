// A recipe, as its editor and its readers have it.
import ./amount { Amount, most }
import ./batch { Batch, Growth, People }
import ./scaling
import ./units { Unit }

// A form shows the message that follows each `where`.
pub type Title = Text
  where not it.is_blank() and it.char_count() <= 80, "Name the recipe, in up to 80 characters."

pub type LineName = Text
  where not it.is_blank() and it.char_count() <= 80, "Say what this is, in up to 80 characters."

pub type Note = Text where it.char_count() <= 500, "Keep the note to 500 characters."
pub type Method = Text where it.char_count() <= 10_000, "Keep the method to 10,000 characters."

pub table Course | label: Str {
  breakfast      | "Breakfast"
  soup           | "Soup"
  main           | "Main dish"
  side           | "Side or salad"
  baking         | "Baking"
  dessert        | "Dessert"
  other          | "Something else"
}

// An ingredient, a time or a temperature. Its id stays the same through edits, and is what ties it
// to past meals. It needs no amount unless it's being adjusted, as with "salt, to taste".
pub data Line {
  key id: Int,
  name: LineName,
  amount: Amount? = none,
  unit: Unit = :piece,
  is_adjusting: Bool = false,
}

// Such as "1½ tsp", or "" if the line has no amount.
pub fn Line.quantity(self) -> Text {
  if @amount is some(given) { @unit.show(given) } else { "" }
}

// The batch mustn't take its amount past 9999.
pub fn Line.scaled(self, batch: Batch) -> Line {
  written = @amount else return self
  Line { ..self, amount: scaling.scaled(written, @unit, batch) else panic("that size is refused") }
}

pub data Recipe {
  title: Title,
  course: Course = :main,
  note: Note = "",
  serves: People = 2,  // only a label for the pot that the written amounts make
  lines: List<Line> = [],
  method: Method = "",
  growth: Growth? = none,  // Only a rewrite changes this.

  // Only the editor's draft has this, for `why_too_late`, and `recipes.accepted` takes it off. It
  // can't move to a type of its own unnoticed, since stored drafts and open pages name it here.
  begun_after: Int? = none,
}

pub fn Recipe.line(self, id: Int) -> Line? {
  // The mutations and their claims both call this, so only this claim would notice a mistake in it.
  claim if result is some(found) {
    found.id == id and @lines.has(found)
  } else {
    every other in @lines { other.id != id }
  }

  @lines.first_where(it => it.id == id)
}

pub spec fn Recipe.has_distinct_ids(self) -> Bool {
  every i, line in @lines {
    every j in 0..i { @lines[j].id != line.id }
  }
}

pub fn Recipe.batch_for(self, people: People) -> Batch {
  Batch { people, serves: @serves, growth: @growth }
}

// The pot that the written amounts make.
pub fn Recipe.written_for(self) -> Batch { @batch_for(@serves) }

pub fn Recipe.rewrites(self) -> Int { @growth?.rewrites else 0 }

// Says why the recipe can't be cooked for so many, or is none if it can.
pub fn Recipe.why_not_for(self, people: People) -> Text? {
  claim (result is none) == @can_be_for(people)

  line = try @lines.first_where(
    it => it.amount is some(written)
      and scaling.scaled(written, it.unit, @batch_for(people)) is none
  )
  "For {people}, “{line.name}” would come to more than {line.unit.show(Amount { thousandths: most })}."
}

pub spec fn Recipe.can_be_for(self, people: People) -> Bool {
  every line in @lines {
    line.amount is not some(written)
      or line.unit is :minute | :hour | :celsius | :fahrenheit
      or written.thousandths * people <= 9_999_000 * @serves
  }
}

// The recipe with its amounts at another size. It still says what the written ones serve.
pub fn Recipe.scaled_for(self, people: People) -> Recipe {
  require @why_not_for(people) is none

  Recipe { ..self, lines: @lines.map(line => line.scaled(@batch_for(people))) }
}

// The same dish, written out for that number.
pub fn Recipe.rewritten_for(self, people: People) -> Recipe {
  require @why_not_for(people) is none

  Recipe { ..@scaled_for(people), serves: people, growth: @batch_for(people).as_growth() }
}

// An amount that was typed before a rewrite is for the old pot. So the editor and the Settle form
// each send `begun_after`, which is `rewrites()` as it was when their change began, or none if no
// line or Serves was changed. This says why that change can't be saved now, or is none if it can.
pub fn Recipe.why_too_late(self, begun_after: Int?) -> Text? {
  if (try begun_after) == @rewrites() { return none }
  "The recipe has been rewritten since you began this change, and now serves {@serves}. Your change was for its old size, so it can't be saved."
}

pub fn Recipe.adjusting(self) -> List<Line> { @lines.filter(it => it.is_adjusting) }

pub fn Recipe.steps(self) -> List<Text> {
  @method.lines().filter(step => not step.is_blank()).map(step => Text(step.trim()))
}
