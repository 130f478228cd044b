// Reads a list of ingredients that was copied from somewhere else. What can't be made out is left
// in the name, for the cook to correct.
import unicode
import ../../share/amount { Amount }
import ../../share/units { Unit }

pub data PastedLine { amount: Amount? = none, unit: Unit = :piece, name: Text }

pub fn read(text: Str) -> List<PastedLine> {
  // Scaling would change the amount, and leave the rest of the number as it was.
  claim every line in result {
    line.amount is none
      or every c in line.name.chars { unicode.category(c) is not (:decimal_number | :other_number) }
  }

  text.lines()
    .map(line => words_of(line))
    .filter(words => not words.is_empty())
    .map(words => read_line(words))
}

// Leaves out a bullet, and splits "400g" in two.
fn words_of(line: Str) -> List<Text> {
  var words =
    line.replace("\t", " ").split(' ').list().filter(it => not it.is_empty()).map(it => Text(it))
  if words.first() is some("-" | "*" | "•") { _ = words.remove(0) }
  first = copy (words.first() else return words)
  unit_at =
    first.find_bytes("°") else first.bytes.find_where(c => c is 'a'..='z' | 'A'..='Z') else 0
  if unit_at > 0 and unit_named(first[unit_at..]) is not none {
    words[0] = first[unit_at..]
    words.insert(0, first[..unit_at])
  }

  words
}

fn read_line(words: [Text]) -> PastedLine {
  // An amount may be two words, as in "1 1/2".
  for size in [2, 1] {
    if words.size <= size { continue }
    amount = Amount.read(words[..size].join(" ")) else continue
    rest = words[size..]
    if rest.size > 1 and unit_named(rest[0]) is some(unit) {
      return PastedLine { amount, unit, name: rest[1..].join(" ") }
    }

    return PastedLine { amount, name: rest.join(" ") }
  }

  PastedLine { name: words.join(" ") }
}

fn unit_named(word: Str) -> Unit? {
  bare = (word.strip_suffix(".") else word).lower_ascii().replace("litre", "liter")
  Unit.all.first_where(unit => {
    spellings: List<Text> = [unit.singular, unit.plural, unit.name, "{unit.name}s"]
    unit is not :piece and spellings.any(it => it.lower_ascii() == bare)
  })
}
