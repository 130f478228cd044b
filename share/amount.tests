// Lets other tests write an amount as a cook would.
pub fn of(text: Str) -> Amount { Amount.read(text) else panic("that isn't an amount") }

test "an amount can be typed in the usual ways" {
  expect of(each("1.5", "1,5", "1.50", "1.500", "1½", "1 ½", "1 1/2", " 1  2/4 ")).thousandths
    == 1_500
  expect of(each(".25", "0.25", "¼", "1/4")).thousandths == 250
  expect of(each("2/3", "⅔")).thousandths == 667
  expect of("0").thousandths == 0 and of("9999").thousandths == 9_999_000
}

test "what's unclear or out of range is refused" {
  expect Amount.read(each("", ".", "1.", "a bit", "-1", "1e3", "1.2.3", "1 2", "½½", "1/", "/2"))
    is none
  expect Amount.read(each("1,500", "11/2", "1/0", "0.0001", "10000", "9999½")) is none
  expect Amount.read("99999999999999999999999") is none
}

test "an amount is shown with a fraction if a cook would use one" {
  typed: [Str] = ["0", "40", "0.5", "2.75", "1/3", "0.2", "1.05", "0.063"]
  expect typed.map(text => "{of(text)}") == ["0", "40", "½", "2¾", "⅓", "0.2", "1.05", "0.063"]
}

// Amounts are saved and sent as their text, so a slip here would change a past meal.
test "every fraction of an amount reads back exactly" {
  whole = each(0, 1, 11, 9_998)
  for part in 0..=1_000 {
    amount = Amount { thousandths: whole * 1_000 + part }
    expect Amount.read("{amount}") == amount
  }
}
