fn parts(text: Str) -> List<Text> {
  read(text)
    .map(line => "{line.amount.map(it => "{it}") else "?"} | {line.unit.name} | {line.name}")
}

test "the amount and the unit are picked out of each line" {
  expect parts(
    "- 1 1/2 Tsp. chili flakes\r\n\n400g beans\n½ litre stock\n2 large eggs\n180 °C oven"
  )
    == [
      "1½ | teaspoon | chili flakes",
      "400 | gram | beans",
      "½ | liter | stock",
      "2 | piece | large eggs",
      "180 | celsius | oven",
    ]
}

test "what can't be made out stays in the name" {
  expect parts("salt, to taste\n2-3 carrots\n2 400g tins\n7\n • \n1 1/2\n400g 2 tins") == [
    "? | piece | salt, to taste",
    "? | piece | 2-3 carrots",
    "? | piece | 2 400g tins",
    "? | piece | 7",
    "? | piece | 1 1/2",
    "? | piece | 400g 2 tins",
  ]
}

test "a unit that starts with a capital isn't cut in two" {
  expect parts("1Kg potatoes\nKg of flour")
    == ["1 | kilogram | potatoes", "? | piece | Kg of flour"]
}

test "any amount and unit are read, however they're spaced or capitalized" (
  amount: Amount,
  unit: Unit,
) {
  if unit is :piece { return }
  word = unit.plural
  capitalized = if word[0] is 'a'..='z' { word[..1].upper_ascii() + word[1..] } else { Text(word) }
  typed = each(Text(word), word.upper_ascii(), capitalized)
  expect read("{amount}{each("", " ")}{typed} of it")
    == [PastedLine { amount, unit, name: "of it" }]
}

test "every line that's read has a name, or else an amount and a unit" (text: Text) {
  expect read(text)
    .all(line => not line.name.is_empty() or (line.amount is not none and line.unit is not :piece))
}

// ## Lines that are drawn from a cook's words

table Space | text: Str {
  plain     | " "
  two       | "  "
  tab       | "\t"
  no_break  | "\u{a0}"
  narrow    | "\u{202f}"
  thin      | "\u{2009}"
  wide      | "\u{3000}"
  no_width  | "\u{200b}"
}

table Number | text: Str      | value: Str {
  whole      | "180"          | "180"
  decimal    | "1,5"          | "1½"
  sign       | "¾"            | "¾"
  slash      | "1/2"          | "½"
  mixed      | "2 1\u{2044}4" | "2¼"
}

// What may follow a number. `unit` names what it's read as, and is "" if the line can't be read.
table Follower | text: Str     | unit: Str {
  grams        | "g"           | "gram"
  pounds       | "lbs"         | "pound"
  min          | "min"         | "minute"
  mins         | "Mins."       | "minute"
  hr           | "hr"          | "hour"
  hrs          | "HRS"         | "hour"
  celsius      | "°C"          | "celsius"
  food         | "figs"        | "piece"
  like_a_unit  | "mint leaves" | "piece"
  bare_c       | "C"           | ""
  bare_f       | "f."          | ""
  degrees      | "degrees"     | ""
  degree_sign  | "° C"         | ""
  one_sign     | "℉"           | ""
  seconds      | "Seconds,"    | ""
  secs         | "secs"        | ""
  comma        | "minutes,"    | ""
}

table Word | text: Str    | has_number: Bool {
  name     | "beef"       | false
  accent   | "purée"      | false
  digit    | "2"          | true
  inside   | "(400g)"     | true
  fraction | "⅕"          | true
  raised   | "¹\u{2044}₂" | true
  arabic   | "٣"          | true
}

type Words = List<Word> where it.size <= 2

test "a line is either read in full, or keeps all of its words and has no amount" (
  number: Number,
  follower: Follower,
  rest: Words,
  space: Space,
) {
  words: List<Str> = [number.text, follower.text] + rest.map(it => it.text)
  typed = words.join(" ")
  expected = if Unit.from_name(follower.unit) is some(unit) and not rest.any(it => it.has_number) {
    name = words[if unit is :piece { 1 } else { 2 }..].join(" ")
    PastedLine { amount: amount.of(number.value), unit, name }
  } else {
    PastedLine { name: typed }
  }

  expect read(typed.replace(" ", space.text)) == [expected]
}
