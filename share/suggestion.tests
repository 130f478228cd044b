import ./amount { of }
import ./batch { People }
import ./scaling { grown }

// Reads verdicts such as "1- 2+ 1.5=", in which - is too little, + too much and = right. The recipe
// serves 2, and so did the meal, unless it has a number as in "3-6".
fn said(verdicts: Str) -> List<Tasting> {
  verdicts.split(' ').list().filter(word => not word.is_empty()).map(word => {
    at = word.bytes.find_where(it => it is '-' | '+' | '=') else panic("that has no verdict")
    Tasting {
      amount: of(word.first_bytes(at)),
      batch: Batch { people: People(word[at + 1..].to_int() else 2), serves: 2 },
      verdict: match word[at] {
        '-' => :too_little
        '+' => :too_much
        else => :right
      },
    }
  })
}

fn own(amount: Amount) -> Portion { Portion { amount, batch: Batch.single(2) } }

fn advice(
  first: Str,
  second: Str,
  unit: Unit = :teaspoon,
  written: Str = "1",
  people: People = 2,
) -> Text {
  shown = Batch { people, serves: 2 }
  found = suggest(said(first), said(second), unit, own(of(written)), shown) else return "none"
  "{found.amount} {found.reason.name}"
}

test "the suggestion is the middle of the overlap, whatever the order of the meals" {
  expect advice(each("1- 3+", "3+ 1- 0.5-"), each("0.5- 2+", "2+ 4+")) == "1½ middle"
  expect advice("1- 1.25=", "2+") == "1½ middle"
}

test "the middle is rounded to a measure, which gets finer as the overlap narrows" {
  expect advice("1-", "1.75+") == "1½ middle"
  expect advice("1-", "1.25+") == "1⅛ middle"
  expect advice("1-", "1.125+") == "1.06 middle"
  expect advice("1-", "1.002+") == "1.001 middle"
  expect advice("100-", "175+", unit: :gram) == "140 middle"
  expect advice("4-", "10+", unit: :gram) == "7 middle"
}

test "an amount that both called right is suggested, until a verdict rules it out" {
  expect advice("1- 1.25=", "1.25= 2+") == "1¼ agreed"
  expect advice("1.25= 1.75=", "1.25= 1.75=") == "1¾ agreed"
  expect advice("1.25= 1.5-", "1.25= 2+") == "1¾ middle"
}

test "with one end open, a liked or written amount comes before a step past the end" {
  expect advice("", "") == "1 as_written"
  expect advice("0.5-", "") == "1 as_written"
  expect advice("1-", "3=") == "3 liked"
  expect advice("1-", "1=") == "1½ step_up"
  expect advice("1=", "1+") == "½ step_down"
}

test "a step suits what's measured" {
  expect advice("40-", "", unit: :minute) == "45 step_up"
  expect advice("40+", "", unit: :minute, written: "40") == "35 step_down"
  expect advice("180-", "", unit: :celsius) == "190 step_up"
  expect advice("3-", "", unit: :piece) == "4 step_up"
  expect advice("0-", "", written: "0") == "⅛ step_up"
}

test "there's no suggestion if the verdicts cross, tie or leave no room" {
  expect advice("2-", each("1+", "2+", "2.001+")) == "none"
  expect advice(each("2- 1+", "0+", "9999-"), "") == "none"
}

test "the very ends of the scale can still be suggested" {
  expect advice("0.001+", "") == "0 step_down"
  expect advice("9998.999-", "") == "9999 step_up"
}

type Quarters = Int where 1 <= it <= 40

fn taste(amount: Amount, least: Int, greatest: Int) -> Tasting {
  batch = Batch.single(2)
  if amount.thousandths < least { return Tasting { amount, batch, verdict: :too_little } }
  Tasting { amount, batch, verdict: if amount.thousandths > greatest { :too_much } else { :right } }
}

test "a couple whose tastes share a quarter spoon find it within 16 meals" (
  start: Quarters,
  shared: Quarters,
) {
  (low, high) = (shared * 250, shared * 250 + 250)
  var mild = List<Tasting>(), bold = List<Tasting>()
  loop {
    next = suggest(mild, bold, :teaspoon, own(Amount { thousandths: start * 250 }), Batch.single(2))
      else panic("their tastes overlap")
    if next.reason is :agreed {
      expect low <= next.amount.thousandths <= high
      return
    }

    expect mild.size < 16
    mild.push(taste(next.amount, low / 2, high))
    bold.push(taste(next.amount, low, high * 2))
  }
}

// ## At other sizes

test "a verdict on an ingredient counts in proportion, and one on a time as it is" {
  expect [1, 2, 6].map(people => advice("3-6", "2+", people: People(people)))
    == ["¾ middle", "1½ middle", "4½ middle"]
  expect advice("40-6", "50+", unit: :minute, people: each(1, 2, 6)) == "45 middle"
  expect advice("40.01=6", "40.01=1", unit: :minute, people: 3) == "40.01 agreed"
}

test "a middle is rounded at the size shown, and isn't the usual one multiplied" {
  expect advice("1-", "1¼+") == "1⅛ middle" and advice("1-", "1¼+", people: 6) == "3½ middle"
}

test "the recipe's own amount isn't rounded into a range that its proportion is outside" {
  expect advice("⅓-", "", written: "⅓", people: 6) == "1½ step_up"
  expect advice("⅓- ⅓=", "⅓=", written: "⅓", people: 6) == "1½ step_up"
}

test "the recipe's own amount is passed over within 2% or a thousandth of a rejected one" {
  expect advice("100-", "", unit: :gram, written: "102") == "125 step_up"
  expect advice("100-", "", unit: :gram, written: "102.001") == "102.001 as_written"
  expect advice("", "300+6", unit: :gram, written: "98") == "75 step_down"
  expect advice("", "300+6", unit: :gram, written: "97.999") == "97.999 as_written"
  expect advice("0.01-", "", written: "0.011") == "⅛ step_up"
  expect advice("0.01-", "", written: "0.012") == "0.012 as_written"
  expect advice("97-", "97-", unit: :gram, written: "100") == "100 as_written"
}

test "a time, a heat, a middle or an amount that was called right may be next to a rejected one" {
  expect advice("177-", "177-", unit: :celsius, written: "180") == "180 as_written"
  expect advice("60+", "", unit: :minute, written: "59") == "59 as_written"
  expect advice("100- 101=", "101=", unit: :gram, written: "101") == "101 agreed"
  expect advice("100-", "101=", unit: :gram, written: "101") == "101 liked"
  expect advice("100-", "102+", unit: :gram, written: "101") == "101 middle"
}

test "an amount may fit at one size and not at another" {
  expect advice("1-6", "0.334+") == "none" and advice("1-6", "0.334+", people: 6) == "1.001 middle"
  expect advice("3-6", "1+", people: People(each(1..=24))) == "none"
}

test "both can call one proportion right at different sizes, but it has to be exact" {
  expect advice("1½=", "3=4", people: 6) == "4½ agreed"
  expect advice("⅓=", "1=6", people: 6) == "1 liked"
}

test "a liked or written amount is rounded only as far as still fits" {
  expect advice("", "", written: "⅓", people: 6) == "1 as_written"
  expect advice("1+6", "", written: "⅓", people: 6) == "½ step_down"
  expect advice("1+6 ⅓=", "", written: "⅓", people: 6) == "0.999 liked"
  expect advice("1.02= 2-4", "1.02=", people: 4) == "2.04 agreed"
  expect advice("1=6 ⅓-", "", people: 2) == "0.334 liked"
}

test "nothing is rounded at a batch that it was written or tasted at, by either of them" {
  expect advice("1.01=", "2.02=4", people: 2) == "1.01 agreed"
  expect advice("1.01=", "2.02=4", people: 4) == "2.02 agreed"
  expect advice("1.01=", "2.02=4", people: 6) == "3 agreed"
  expect advice("2.02=4 1.01=", "", people: 4) == "2.02 liked"
  expect advice("2.02=4", "", written: "1.01") == "1.01 liked"
}

test "a verdict still counts where it comes to more than 9999, or less than a thousandth" {
  expect advice("5000-", "", people: 4) == "none"
  expect advice("1000-", "6000+", unit: :gram, people: 4) == "7000 middle"
  expect advice("4500-", "9000+", unit: :gram, people: 4) == "9999 middle"
  expect advice("6000=", "6000=", unit: :gram, written: "400", people: 4) == "800 as_written"
  expect advice("", "", unit: :gram, written: "6000", people: 4) == "7500 step_down"
  expect advice("0.001=24", "0.001=24", people: 1) == "0.001 agreed"
  expect advice("0.001=24 0.002+24", "0.001=24", people: 1) == "0 step_down"
}

// With so few amounts and sizes, verdicts often tie, or leave less than a thousandth between them.
type Tiny = Int where 0 <= it <= 6
data Bite { thousandths: Tiny, pot: Pot, verdict: range.Verdict }
type Bites = List<Bite> where it.size <= 3

// A batch of a recipe that may have been rewritten, for one of these numbers in place of the other.
type Few = Int where 1 <= it <= 3
data Pot { people: People, serves: People, rewrite: (Few, Few)? }

fn Pot.top(self) -> Int { Int(@people) * (@rewrite?.0 else 1) }
fn Pot.bottom(self) -> Int { Int(@serves) * (@rewrite?.1 else 1) }

fn Pot.batch(self) -> Batch {
  growth = if @rewrite is some((to, from)) { grown([(to, from)]) } else { none }
  Batch { people: @people, serves: @serves, growth }
}

fn Bite.allows(self, n: Int, unit: Unit, shown: Pot) -> Bool {
  (here, there) = if unit is :minute | :hour | :celsius | :fahrenheit {
    (n, Int(@thousandths))
  } else {
    (n * shown.bottom() * @pot.top(), Int(@thousandths) * @pot.bottom() * shown.top())
  }

  (@verdict is not :too_little or here > there) and (@verdict is not :too_much or here < there)
}

fn tasted(bites: [Bite]) -> List<Tasting> {
  bites.map(it => Tasting {
    amount: Amount { thousandths: it.thousandths },
    batch: it.pot.batch(),
    verdict: it.verdict,
  })
}

test "at any size, there's a suggestion just when a search finds an amount, and it's one of those" (
  anns: Bites,
  bos: Bites,
  unit: Unit,
  written: Amount,
  shown: Pot,
) {
  bites = anns + bos
  if suggest(tasted(anns), tasted(bos), unit, own(written), shown.batch()) is some(next) {
    expect bites.all(it => it.allows(next.amount.thousandths, unit, shown))
  } else {
    for n in 0..=6 * 72 * 72 + 1 { expect not bites.all(it => it.allows(n, unit, shown)) }
  }
}

test "the most that can be tasted counts exactly, from the smallest batch to the largest" {
  (smallest, largest) = (Batch { people: 1, serves: 24 }, Batch { people: 24, serves: 1 })
  verdict = each(range.Verdict.too_little, :right, :too_much)
  tastings: List<Tasting> = [Tasting { amount: of("9999"), batch: smallest, verdict }]
  expect suggest(tastings, tastings, :gram, own(of("1")), largest)?.amount
    == if verdict is :too_little { none } else { some(of("24")) }
}

// ## After a rewrite

test "verdicts from before a rewrite count for their own pot, and can agree with later ones" {
  for_six = Batch.single(6, growth: grown([(6, 2)]))
  written = Portion { amount: of("3"), batch: for_six }
  expect suggest(said("1-"), said("2+"), :teaspoon, written, for_six)?.amount == of("4½")
  expect suggest(said("40-"), said("50+"), :minute, written, for_six)?.amount == of("45")
  expect suggest([], [], :teaspoon, written, Batch.single(2))?.amount == of("1")

  later = [Tasting { amount: of("3.03"), batch: for_six, verdict: :right }]
  for (shown, amount) in [(for_six, "3.03"), (Batch { ..for_six, people: 2 }, "1.01")] {
    expect suggest(said("1.01="), later, :teaspoon, written, shown)
      == Suggestion { amount: of(amount), reason: :agreed }
  }
}

test "two proportions don't agree just because they're too small to tell apart at this size" {
  tiny = Batch.single(2, growth: grown([(1, 24)], times: 9))
  expect suggest(said("1="), said("2="), :teaspoon, own(of("1")), tiny)?.reason == :liked
}
