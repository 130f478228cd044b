// Taking an amount from one batch to another: exactly, to compare it, and rounded, to cook with it.
part scaling_claims

import big { Nat }
import ./amount { Amount, Thousandths, most, off_the_scale, one }
import ./batch { Batch, grown_by }
import ./units { Unit }

// An amount in the pot that it was written for, or that it went into.
pub data Portion { amount: Amount, batch: Batch }

// This is above 0 if this portion is more than the other in exact proportion, and below 0 if less.
pub fn Portion.compare(self, other: Portion, unit: Unit) -> Int {
  spec over = excess(@amount.thousandths, @batch, other.amount, other.batch, unit)
  claim (result > 0) == (over > 0) and (result < 0) == (over < 0)

  exact = Exact(other, unit, @batch)
  proof whole_sides(@amount.thousandths, exact.parts, other.amount, other.batch, @batch, unit)
  @amount.thousandths * per_thousandth - exact.parts
}

// Whether this is within 2%, or a thousandth, of what the other comes to in this one's pot.
pub fn Portion.is_next_to(self, other: Portion, unit: Unit) -> Bool {
  claim result == is_much_like(self, other, unit)

  exact = Exact(other, unit, @batch)
  proof keeps_distance(self, other, exact, unit)
  exact.distance(@amount.thousandths) <= max(exact.parts / 50, per_thousandth)
}

// Comparing and rounding only ask which side of a whole, a half, or 2% off a whole thousandth an
// amount is on. Each of those is a multiple of one notch.
const notches = 2 * 49 * 51  // in a thousandth
const per_thousandth = 2 * notches

// What a portion comes to in some batch. `parts` is even on a notch, and odd anywhere between two,
// so it compares with every notch just as the exact fraction does.
pub type Exact { parts: Int, unit: Unit } where 0 <= parts <= off_the_scale * per_thousandth

pub fn Exact.new(portion: Portion, unit: Unit, shown: Batch) -> Exact {
  claim result.is_of(portion, unit, shown)
  claim every n in 0..=most {
    (n > result.floor()) == (excess(n, shown, portion.amount, portion.batch, unit) > 0)
      and (n < result.ceil()) == (excess(n, shown, portion.amount, portion.batch, unit) < 0)
  } by {
    whole_sides(n, result.parts, portion.amount, portion.batch, shown, unit)
  }

  Portion { amount, batch } = portion
  if unit.is_time_or_heat() {
    Exact { parts: amount.thousandths * per_thousandth, unit }
  } else if batch.growth == shown.growth {
    Exact { parts: parts_within(amount, batch, shown), unit }
  } else {
    Exact { parts: parts_across(amount, batch, shown), unit }
  }
}

// For two batches with no rewrite between them.
fn parts_within(amount: Amount, from: Batch, shown: Batch) -> Int {
  proved require from.growth == shown.growth
  claim stands_for(result, amount, from, shown, :gram)

  top = amount.thousandths * notches * from.serves * shown.people
  bottom = Int(from.people) * shown.serves
  proof divides(top, bottom)
  proof expands(top / bottom * 2 + min(top % bottom, 1), top, bottom, common_factor(shown))
  proof cancels(shown, from, :gram)
  top / bottom * 2 + min(top % bottom, 1)
}

// For any two batches. All that's off the scale is alike, since it's far more than any Amount.
fn parts_across(amount: Amount, from: Batch, shown: Batch) -> Int {
  claim stands_for(result, amount, from, shown, :gram)

  top = Nat.from_u64(u64(amount.thousandths * notches)).mul(shown.top().mul(from.bottom()))
  bottom = from.top().mul(shown.bottom())
  found = top.div_rem(bottom) else panic("no pot is empty")
  proof divides(top.value(), bottom.value())
  if found.quotient.to_u64() is some(whole) and whole < off_the_scale * notches {
    return Int(whole) * 2 + if found.remainder.is_zero() { 0 } else { 1 }
  }

  off_the_scale * per_thousandth
}

pub fn Exact.floor(self) -> Int { @parts / per_thousandth }
pub fn Exact.ceil(self) -> Int { (@parts + per_thousandth - 1) / per_thousandth }

// The nearest multiple of `step` thousandths.
pub fn Exact.nearest(self, step: Int = 1) -> Int {
  (2 * @parts / per_thousandth + step) / (2 * step) * step
}

fn Exact.distance(self, thousandths: Int) -> Int { (thousandths * per_thousandth - @parts).abs() }

// The kitchen measures that are next to this, best first.
fn Exact.measures(self) -> [Int; 3] {
  // Quarters are everyday measures, but a hundredth of a spoon and a third of a gram aren't.
  scale = @unit.scale
  step = if scale is :counted { scale.finest } else { scale.fine }
  (everyday, finest) = (@nearest(step), @nearest(scale.finest))
  third = @floor() / one * one + if @floor() % one < one / 2 { 333 } else { 667 }
  if scale is :weighed {
    [everyday, finest, third]
  } else if @distance(third) < @distance(everyday) {
    [third, everyday, finest]
  } else {
    [everyday, third, finest]
  }
}

// Rounds this as far as it can go without leaving `lowest..=highest`, which it has to be in or be
// less than a thousandth from.
pub fn Exact.rounded(self, lowest: Thousandths, highest: Thousandths) -> Amount {
  require lowest <= @ceil() and @floor() <= highest and lowest <= highest
  claim lowest <= result.thousandths <= highest
  claim @is_close_to(result) or (highest == 0 and @ceil() > 0)

  for measure in @measures() {
    if lowest <= measure <= highest and @distance(measure) <= @parts / 50 {
      return Amount { thousandths: measure }
    }
  }

  // Where the nearest thousandth is 0 or is ruled out, this takes the one on the other side.
  nearest = if @nearest() == 0 { @ceil() } else { @nearest() }
  Amount { thousandths: nearest.clamp(lowest, highest) }
}

// A written amount for a batch, or none if that takes it past 9999. It's unchanged at a batch of 1,
// and if it's a time or heat.
pub fn scaled(written: Amount, unit: Unit, batch: Batch) -> Amount? {
  spec single = Batch { people: 1, serves: 1, growth: batch.growth }
  claim (result is none) == (excess(most, batch, written, single, unit) < 0)
  claim (result is none)
    == (not unit.is_time_or_heat() and written.thousandths * batch.people > most * batch.serves)
  claim result is not some(it) or is_rounding(it, batch, written, single, unit)

  if unit.is_time_or_heat() { return written }
  proof cancels(batch, single, unit)
  if batch.people == batch.serves { return written }
  exact = Exact { parts: parts_within(written, Batch.single(1, growth: batch.growth), batch), unit }
  proof whole_sides(most, exact.parts, written, single, batch, unit)
  if exact.ceil() > most { return none }
  amount = exact.rounded(0, most)
  proof rounds(amount, exact, Portion { amount: written, batch: single }, unit, batch)
  proof scales_order(batch.people, batch.serves, common_factor(batch))
  amount
}
