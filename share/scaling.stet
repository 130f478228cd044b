// Taking an amount from one batch to another: exactly, to compare it, and rounded, to cook with it.
part scaling_claims

import ./amount { Amount, Thousandths, most, one }
import ./batch { Batch }
import ./units { Unit }

// Every number of people divides this.
const parts = 5_354_228_880

// What an amount comes to at a batch of 1, in `parts` of a thousandth. That's always a whole
// number, so comparing two of them never rounds.
pub type Proportion = Int where 0 <= it <= most * 24 * parts

pub fn proportion(amount: Amount, unit: Unit, batch: Batch) -> Proportion {
  claim result == worth(amount.thousandths, unit, batch)

  amount.thousandths * weight(unit, batch)
}

type Weight = Int where parts / 24 <= it <= 24 * parts

// The proportion that one thousandth has in this batch.
fn weight(unit: Unit, batch: Batch) -> Weight {
  if unit.is_time_or_heat() { parts } else { parts / batch.people * batch.serves }
}

// A proportion in some batch, where it's `top / bottom()` thousandths.
pub type Exact { pub readonly top: Proportion, pub readonly unit: Unit, pub readonly batch: Batch }

pub fn Exact.new(top: Proportion, unit: Unit, batch: Batch) -> Exact { Exact { top, unit, batch } }

fn Exact.bottom(self) -> Weight { weight(@unit, @batch) }

pub fn Exact.floor(self) -> Int {
  claim every n: Int { (n > result) == (worth(n, @unit, @batch) > @top) }

  @top / @bottom()
}

pub fn Exact.ceil(self) -> Int {
  claim every n: Int { (n < result) == (worth(n, @unit, @batch) < @top) }

  (@top + @bottom() - 1) / @bottom()
}

// The nearest multiple of `step` thousandths.
pub fn Exact.nearest(self, step: Int = 1) -> Int {
  (2 * @top / @bottom() + step) / (2 * step) * step
}

fn Exact.distance(self, thousandths: Int) -> Int { (thousandths * @bottom() - @top).abs() }

// The kitchen measures that are next to this, best first.
fn Exact.measures(self) -> [Int; 3] {
  // Quarters are everyday measures, but a hundredth of a spoon and a third of a gram aren't.
  scale = @unit.scale
  step = if scale is :counted { scale.finest } else { scale.fine }
  (everyday, finest) = (@nearest(step), @nearest(scale.finest))
  third = @floor() / one * one + if @floor() % one < one / 2 { 333 } else { 667 }
  if scale is :weighed {
    [everyday, finest, third]
  } else if @distance(third) < @distance(everyday) {
    [third, everyday, finest]
  } else {
    [everyday, third, finest]
  }
}

// Rounds this as far as it can go without leaving `lowest..=highest`, which it has to be in or be
// less than a thousandth from.
pub fn Exact.rounded(self, lowest: Thousandths, highest: Thousandths) -> Amount {
  require lowest <= @ceil() and @floor() <= highest and lowest <= highest
  claim lowest <= result.thousandths <= highest
  claim is_near(result, @top, @unit, @batch) or (highest == 0 and @top > 0)

  for measure in @measures() {
    if lowest <= measure <= highest and @distance(measure) <= @top / 50 {
      return Amount { thousandths: measure }
    }
  }

  // Where the nearest thousandth is 0 or is ruled out, this takes the one on the other side.
  nearest = if @nearest() == 0 { @ceil() } else { @nearest() }
  prove @floor() <= nearest <= @ceil()
  prove every n in @floor()..=@ceil() {
    (worth(n, @unit, @batch) - @top).abs() < worth(1, @unit, @batch)
  }

  Amount { thousandths: nearest.clamp(lowest, highest) }
}

// A written amount for a batch, or none if that takes it past 9999. It's unchanged at a batch of 1,
// and if it's a time or heat.
pub fn scaled(written: Amount, unit: Unit, batch: Batch) -> Amount? {
  spec single = Batch { people: 1, serves: 1 }
  claim (result is none) == (excess(most, batch, written, single, unit) < 0)
  claim result is not some(it) or is_rounding(it, batch, written, single, unit)

  exact = Exact(proportion(written, unit, Batch.single(1)), unit, batch)
  if exact.ceil() > most { return none }
  is_unchanged = proportion(written, unit, batch) == exact.top
  amount = if is_unchanged { written } else { exact.rounded(0, most) }
  proof rounds(amount, batch, written, single, unit)
  amount
}
