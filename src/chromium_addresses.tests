import ./addresses

table Letter | text: Str {
  plain      | "k"
  digit      | "7"
  accent     | "ü"
  capital    | "É"
  loose      | "o\u{301}"
  greek      | "λ"
  cyrillic   | "Я"
  chinese    | "例"
  hangul     | "한"
  rare       | "𠮷"
}

type Label = List<Letter> where 1 <= it.size <= 12

test "a domain that smtp can convert too comes out the same" (first: Label, second: Label) {
  typed = "jo@{first.map(it => it.text).join("")}.{second.map(it => it.text).join("")}.example"
  expect as_chromium_sent(typed) == addresses.key_of(typed)
}

test "a domain is left alone after a name that isn't ASCII" {
  expect as_chromium_sent("josé@straße.de") == "josé@straße.de"
}
