import ./amount { of }

// Reads verdicts such as "1- 2+ 1.5=", in which - is too little, + too much and = right.
fn said(verdicts: Str) -> List<Tasting> {
  verdicts.split(' ').list().filter(word => not word.is_empty()).map(word => Tasting {
    amount: of(word.first_bytes(word.size - 1)),
    verdict: match word[word.size - 1] {
      '-' => :too_little
      '+' => :too_much
      else => :right
    },
  })
}

fn advice(first: Str, second: Str, unit: Unit = :teaspoon, written: Str = "1") -> Text {
  found = suggest(said(first), said(second), unit, of(written)) else return "none"
  "{found.amount} {found.reason.name}"
}

test "the suggestion is the middle of the overlap, whatever the order of the meals" {
  expect advice(each("1- 3+", "3+ 1- 0.5-"), each("0.5- 2+", "2+ 4+")) == "1½ middle"
  expect advice("1- 1.25=", "2+") == "1½ middle"
}

test "the middle is rounded to a measure, which gets finer as the overlap narrows" {
  expect advice("1-", "1.75+") == "1½ middle"
  expect advice("1-", "1.25+") == "1⅛ middle"
  expect advice("1-", "1.125+") == "1.06 middle"
  expect advice("1-", "1.002+") == "1.001 middle"
  expect advice("100-", "175+", unit: :gram) == "140 middle"
  expect advice("4-", "10+", unit: :gram) == "7 middle"
}

test "an amount that both called right is suggested, until a verdict rules it out" {
  expect advice("1- 1.25=", "1.25= 2+") == "1¼ agreed"
  expect advice("1.25= 1.75=", "1.25= 1.75=") == "1¾ agreed"
  expect advice("1.25= 1.5-", "1.25= 2+") == "1¾ middle"
}

test "with one end open, a liked or written amount comes before a step past the end" {
  expect advice("", "") == "1 as_written"
  expect advice("0.5-", "") == "1 as_written"
  expect advice("1-", "3=") == "3 liked"
  expect advice("1-", "1=") == "1½ step_up"
  expect advice("1=", "1+") == "½ step_down"
}

test "a step suits what's measured" {
  expect advice("40-", "", unit: :minute) == "45 step_up"
  expect advice("40+", "", unit: :minute, written: "40") == "35 step_down"
  expect advice("180-", "", unit: :celsius) == "190 step_up"
  expect advice("3-", "", unit: :piece) == "4 step_up"
  expect advice("0-", "", written: "0") == "⅛ step_up"
}

test "there's no suggestion if the verdicts cross, tie or leave no room" {
  expect advice("2-", each("1+", "2+", "2.001+")) == "none"
  expect advice(each("2- 1+", "0+", "9999-"), "") == "none"
}

test "the very ends of the scale can still be suggested" {
  expect advice("0.001+", "") == "0 step_down"
  expect advice("9998.999-", "") == "9999 step_up"
}

type Quarters = Int where 1 <= it <= 40

fn taste(amount: Amount, least: Int, greatest: Int) -> Tasting {
  if amount.thousandths < least { return Tasting { amount, verdict: :too_little } }
  Tasting { amount, verdict: if amount.thousandths > greatest { :too_much } else { :right } }
}

test "a couple whose tastes share a quarter spoon find it within 16 meals" (
  start: Quarters,
  shared: Quarters,
) {
  (low, high) = (shared * 250, shared * 250 + 250)
  var mild = List<Tasting>(), bold = List<Tasting>()
  loop {
    next = suggest(mild, bold, :teaspoon, Amount { thousandths: start * 250 })
      else panic("their tastes overlap")
    if next.reason is :agreed {
      expect low <= next.amount.thousandths <= high
      return
    }

    expect mild.size < 16
    mild.push(taste(next.amount, low / 2, high))
    bold.push(taste(next.amount, low, high * 2))
  }
}
