fn parts(text: Str) -> List<Text> {
  read(text)
    .map(line => "{line.amount.map(it => "{it}") else "?"} | {line.unit.name} | {line.name}")
}

test "the amount and the unit are picked out of each line" {
  expect parts(
    "- 1 1/2 Tsp. chili flakes\r\n\n400g beans\n½ litre stock\n2 large eggs\n180 °C oven"
  )
    == [
      "1½ | teaspoon | chili flakes",
      "400 | gram | beans",
      "½ | liter | stock",
      "2 | piece | large eggs",
      "180 | celsius | oven",
    ]
}

test "what can't be made out stays in the name" {
  expect parts("salt, to taste\n2-3 carrots\n2 400g tins\n7\n • ") == [
    "? | piece | salt, to taste",
    "? | piece | 2-3 carrots",
    "2 | piece | 400g tins",
    "? | piece | 7",
  ]
}

test "a unit that starts with a capital isn't cut in two" {
  expect parts("1Kg potatoes\nKg of flour")
    == ["1 | kilogram | potatoes", "? | piece | Kg of flour"]
}

test "any amount and unit are read, however they're spaced or capitalized" (
  amount: Amount,
  unit: Unit,
) {
  if unit is :piece { return }
  word = unit.plural
  capitalized = if word[0] is 'a'..='z' { word[..1].upper_ascii() + word[1..] } else { Text(word) }
  typed = each(Text(word), word.upper_ascii(), capitalized)
  expect read("{amount}{each("", " ")}{typed} of it")
    == [PastedLine { amount, unit, name: "of it" }]
}

test "every line that's read has a name" (text: Text) {
  expect read(text).all(line => not line.name.is_empty())
}
