import ./amount { of }
import ./batch { Growth, People }

fn cooked(written: Str, unit: Unit, people: People, serves: People = 2) -> Text {
  amount = scaled(of(written), unit, Batch { people, serves }) else return "refused"
  "{amount}"
}

test "an ingredient is multiplied by the batch, and a time or heat isn't" {
  expect [cooked("400", :gram, 6), cooked("400", :gram, 1)] == ["1200", "200"]
  expect [cooked("1", :teaspoon, 6), cooked("1", :teaspoon, 1)] == ["3", "½"]
  expect cooked("40.01", each(Unit.minute, :hour, :celsius, :fahrenheit), each(1, 24)) == "40.01"
}

test "a scaled amount goes to a kitchen measure or a third, if one is within 2%" {
  expect [4, 6, 20, 24].map(people => cooked("⅓", :cup, people)) == ["⅔", "1", "3⅓", "4"]
  expect cooked("⅓", :cup, 24, serves: 1) == "8"
  expect cooked("1⅛", :teaspoon, 6) == "3⅜" and cooked("0.33", :teaspoon, 6) == "1"
  expect cooked("1", :piece, 1, serves: 3) == "⅓" and cooked("12½", :piece, 1) == "6¼"
  expect cooked("400", :gram, 1, serves: 3) == "133" and cooked("10", :gram, 1, serves: 7) == "1.4"
  expect cooked("1", :teaspoon, 5, serves: 7) == "0.71"
  expect cooked("10", :gram, 23, serves: 22) == "10½"
  expect cooked("5", :piece, 10, serves: 7) == "7¼"
}

test "2% is the limit, past which it's the nearest thousandth, but never 0" {
  expect cooked("0.51", :piece, 4) == "1" and cooked("0.511", :piece, 4) == "1.022"
  expect cooked("⅛", :teaspoon, 1) == "0.063" and cooked("1", :piece, 1, serves: 7) == "0.143"
  expect cooked("0.001", :gram, 1, serves: 24) == "0.001" and cooked("0", :gram, 6) == "0"
}

test "nothing is rounded at the batch that it was written at" {
  serves = each(1, 2, 24)
  expect cooked("1.01", :teaspoon, serves, serves: serves) == "1.01"
}

test "a size is refused only if it takes the amount past 9999" {
  expect cooked("5000", :gram, 4) == "refused" and cooked("4999.501", :gram, 4) == "refused"
  expect cooked("4999½", :gram, 4) == "9999" and cooked("9999", :minute, 24) == "9999"
}

// Whether a kitchen can measure this many thousandths.
fn is_measure(n: Int, unit: Unit) -> Bool {
  n % 1_000 is 333 | 667
    or [unit.scale.coarse, unit.scale.fine, unit.scale.finest].any(it => n % it == 0)
}

type Small = Int where 0 <= it <= 3_000

test "rounding agrees with a search of every amount within 2%" (
  written: Small,
  unit: Unit,
  batch: Batch,
) {
  if unit.is_time_or_heat() or batch.people == batch.serves { return }
  found = scaled(Amount { thousandths: written }, unit, batch)?.thousandths
    else panic("that's far from 9999")
  (top, bottom) = (Int(written) * batch.people, Int(batch.serves))
  var near = List<Int>()
  for n in top * 97 / 100 / bottom..=top * 103 / 100 / bottom + 1 {
    if is_measure(n, unit) and 50 * (n * bottom - top).abs() <= top { near.push(n) }
  }

  expect if near.is_empty() {
    found == max((2 * top + bottom) / (2 * bottom), 1)
  } else {
    near.has(found)
  }
}

// ## Across rewrites

// The growth of a recipe that's rewritten by each of these fractions, `times` over.
pub fn grown(steps: [(People, People)], times: Int = 1) -> Growth? {
  var growth: Growth? = none
  for _ in 0..times {
    for (people, serves) in steps { growth = Batch { people, serves, growth }.as_growth() }
  }

  growth
}

type Steps = List<(People, People)> where it.size <= 3

test "a portion is placed and compared as its fraction is, whatever was rewritten in between" (
  amount: Amount,
  earlier: Steps,
  later: Steps,
  tasted: (People, People),
  cooked: (People, People),
) {
  from = Batch { people: tasted.0, serves: tasted.1, growth: grown(earlier) }
  shown = Batch { people: cooked.0, serves: cooked.1, growth: grown(earlier + later) }
  var top = Int(cooked.0) * tasted.1, bottom = Int(cooked.1) * tasted.0
  for (people, serves) in later { (top, bottom) = (top * people, bottom * serves) }
  expect from.is_same_size(shown) == (top == bottom)

  (portion, whole) = (Portion { amount, batch: from }, amount.thousandths * top)
  exact = Exact(portion, :gram, shown)
  expect exact.floor() == min(whole / bottom, off_the_scale)
  expect exact.ceil() == min(whole.ceil_div(bottom), off_the_scale)
  for n in [exact.floor(), exact.ceil()].filter(it => it <= most) {
    other = Portion { amount: Amount { thousandths: n }, batch: shown }
    expect other.compare(portion, :gram).clamp(-1, 1) == (n * bottom - whole).clamp(-1, 1)
    expect portion.compare(other, :gram).clamp(-1, 1) == (whole - n * bottom).clamp(-1, 1)
  }

  expect Exact(portion, :minute, shown).floor() == amount.thousandths
}

test "a pot can grow past any Int and shrink again, and nothing is lost" {
  spoon = Portion { amount: of("1"), batch: Batch.single(2) }
  huge = Batch.single(2, growth: grown([(23, 1)], times: 40))
  expect "{amount.Point { thousandths: Exact(spoon, :cup, huge).floor() }}" == "5759424+"

  var back = copy huge
  for _ in 0..40 {
    back.growth = Batch { ..back, people: 1, serves: 23 }.as_growth()
  }

  expect Portion { ..spoon, batch: back }.compare(spoon, :cup) == 0
  expect Portion { amount: of("9999"), batch: huge }.compare(spoon, :cup) < 0
}
