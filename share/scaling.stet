// Taking an amount from one batch to another: exactly, to compare it, and rounded, to cook with it.
import ./amount { Amount, Thousandths, most, one }
import ./batch { Batch }
import ./units { Unit }

// The claims go by this, and the code doesn't. It's above 0 if `n`
// thousandths in the pot `shown` are more than `amount` was in the pot `from`, and below 0 if less.
pub spec fn excess(n: Int, shown: Batch, amount: Amount, from: Batch, unit: Unit) -> Int {
  opaque
  if unit is :minute | :hour | :celsius | :fahrenheit { return n - amount.thousandths }
  n * shown.serves * from.people - amount.thousandths * from.serves * shown.people
}

// Whether `rounded` may stand for `amount` in the pot `shown`. It's within 2% or a thousandth, and
// it's the very same for a time or heat, or in a pot of the same size.
pub spec fn is_rounding(
  rounded: Amount,
  shown: Batch,
  amount: Amount,
  from: Batch,
  unit: Unit,
) -> Bool {
  if unit is :minute | :hour | :celsius | :fahrenheit { return rounded == amount }
  (top, bottom) = (amount.thousandths * from.serves * shown.people, shown.serves * from.people)
  error = (rounded.thousandths * bottom - top).abs()
  (50 * error <= top or error < bottom)
    and (rounded.thousandths > 0 or top == 0)
    and (rounded == amount or shown.people * from.serves != from.people * shown.serves)
}

// Every number of people divides this.
const parts = 5_354_228_880

// What an amount comes to at a batch of 1, in `parts` of a thousandth. That's always a whole
// number, so comparing two of them never rounds.
pub type Proportion = Int where 0 <= it <= most * 24 * parts

pub fn proportion(amount: Amount, unit: Unit, batch: Batch) -> Proportion {
  amount.thousandths * weight(unit, batch)
}

type Weight = Int where parts / 24 <= it <= 24 * parts

// The proportion that one thousandth has in this batch.
fn weight(unit: Unit, batch: Batch) -> Weight {
  if unit.is_time_or_heat() { parts } else { parts / batch.people * batch.serves }
}

// A proportion in some batch, where it's `top / bottom` thousandths.
pub type Exact { top: Proportion, bottom: Weight }

pub fn Exact.new(top: Proportion, unit: Unit, batch: Batch) -> Exact {
  Exact { top, bottom: weight(unit, batch) }
}

pub fn Exact.floor(self) -> Int { @top / @bottom }
pub fn Exact.ceil(self) -> Int { (@top + @bottom - 1) / @bottom }

// The nearest multiple of `step` thousandths.
pub fn Exact.nearest(self, step: Int = 1) -> Int { (2 * @top / @bottom + step) / (2 * step) * step }

fn Exact.distance(self, thousandths: Int) -> Int { (thousandths * @bottom - @top).abs() }

// The kitchen measures that are next to this, best first.
fn Exact.measures(self, unit: Unit) -> [Int; 3] {
  // Quarters are everyday measures, but a hundredth of a spoon and a third of a gram aren't.
  step = if unit.scale is :counted { unit.scale.finest } else { unit.scale.fine }
  (everyday, finest) = (@nearest(step), @nearest(unit.scale.finest))
  third = @floor() / one * one + if @floor() % one < one / 2 { 333 } else { 667 }
  if step < one and @distance(third) < @distance(everyday) {
    [third, everyday, finest]
  } else {
    [everyday, third, finest]
  }
}

// Rounds this as far as it can go without leaving `lowest..=highest`, which it has to be in or be
// less than a thousandth from.
pub fn Exact.rounded(self, unit: Unit, lowest: Thousandths, highest: Thousandths) -> Amount {
  require lowest <= @ceil() and @floor() <= highest and lowest <= highest

  for measure in @measures(unit) {
    if lowest <= measure <= highest and @distance(measure) <= @top / 50 {
      return Amount { thousandths: measure }
    }
  }

  // Where the nearest thousandth is 0 or is ruled out, this takes the one on the other side.
  Amount { thousandths: max(@nearest(), 1).clamp(lowest, highest) }
}

// A written amount for a batch, or none if that takes it past 9999.
pub fn scaled(written: Amount, unit: Unit, batch: Batch) -> Amount? {
  if unit.is_time_or_heat() or batch.people == batch.serves { return written }
  exact = Exact(proportion(written, unit, Batch.single(batch.serves)), unit, batch)
  if exact.ceil() > most { none } else { exact.rounded(unit, 0, most) }
}
