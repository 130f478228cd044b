// Reads a list of ingredients that was copied from somewhere else. A line that can't be made out
// gets no amount and keeps its words as its name, for the cook to correct.
import unicode
import ../../share/amount { Amount }
import ../../share/units { Unit }

pub data PastedLine { amount: Amount? = none, unit: Unit = :piece, name: Text }

pub fn read(text: Str) -> List<PastedLine> {
  // Scaling would change the amount, and leave the rest of the number as it was.
  claim every line in result {
    line.amount is none
      or every c in line.name.chars { unicode.category(c) is not (:decimal_number | :other_number) }
  }

  text.lines()
    .map(line => words_of(line))
    .filter(words => not words.is_empty())
    .map(words => read_line(words))
}

// Whether there's a digit or a fraction in it, in any script.
pub fn has_number(name: Str) -> Bool {
  name.chars.any(c => unicode.category(c) is :decimal_number | :other_number)
}

// Leaves out a bullet. Unicode doesn't count the zero-width space as a space.
fn words_of(line: Str) -> List<Text> {
  var words = unicode.words(line.replace("\u{200b}", " ")).map(it => Text(it))
  if words.first() is some("-" | "*" | "•") { _ = words.remove(0) }
  words
}

fn read_line(words: [Text]) -> PastedLine {
  if with_amount(with_unit_apart(words)) is some(line) and not has_number(line.name) { return line }
  PastedLine { name: words.join(" ") }
}

// Splits a first word such as "400g" in two.
fn with_unit_apart(words: [Text]) -> List<Text> {
  first = words.first() else return []
  unit_at =
    first.find_bytes("°") else first.bytes.find_where(c => c is 'a'..='z' | 'A'..='Z') else 0
  if unit_at == 0 or unit_named(first[unit_at..]) is none { return words }
  [Text(first[..unit_at]), Text(first[unit_at..])] + words[1..]
}

fn with_amount(words: [Text]) -> PastedLine? {
  // An amount may be two words, as in "1 1/2".
  for size in [2, 1] {
    if words.size <= size { continue }
    amount = Amount.read(words[..size].join(" ").replace("\u{2044}", "/")) else continue
    rest = words[size..]
    if unit_named(rest[0]) is some(unit) {
      return PastedLine { amount, unit, name: rest[1..].join(" ") }
    }

    if suggests_time_or_heat(rest[0]) { return none }
    return PastedLine { amount, name: rest.join(" ") }
  }

  none
}

// A number with no unit is scaled, which would be wrong before "F", "seconds" or "minutes,".
fn suggests_time_or_heat(word: Str) -> Bool {
  letters = unicode.split_prefix_where(word, unicode.is_letter).0.lower_ascii()
  ["°", "º", "℃", "℉"].any(sign => word.starts_with(sign))
    or letters is "c" | "f" | "deg" | "degree" | "degrees" | "sec" | "secs" | "second" | "seconds"
    or unit_named(letters)?.is_time_or_heat() == true
}

fn unit_named(word: Str) -> Unit? {
  bare = (word.strip_suffix(".") else word).lower_ascii().replace("litre", "liter")
  match bare {
    "min" | "mins" => :minute
    "hr" | "hrs" => :hour
    "lbs" => :pound
    else => Unit.all.first_where(unit => {
      spellings: List<Text> = [unit.singular, unit.plural, unit.name, "{unit.name}s"]
      unit is not :piece and spellings.any(it => it.lower_ascii() == bare)
    })
  }
}
