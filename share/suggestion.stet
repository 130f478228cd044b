// What to try next time, given both partners' verdicts on one amount.
import ./amount { Amount, Thousandths, most }
import ./range { Range, Tasting, respects }
import ./units { Unit }

pub type Reason =
  | agreed      // Both partners called it right.
  | middle      // It's the middle of the overlap.
  | liked       // The overlap is open at an end, and one partner called this right.
  | as_written  // The overlap is open at an end, and the recipe's own amount is in it.
  | step_up     // Nothing has been too much yet.
  | step_down   // Nothing has been too little yet.

pub data Suggestion { amount: Amount, reason: Reason }

// Returns none if no amount fits the verdicts. `written` is the amount that the recipe has.
pub fn suggest(first: [Tasting], second: [Tasting], unit: Unit, written: Amount) -> Suggestion? {
  claim if result is some(it) {
    respects(it.amount.thousandths, first) and respects(it.amount.thousandths, second)
  } else {
    every n in 0..=most { not (respects(n, first) and respects(n, second)) }
  }

  // Nobody is served an amount that they've already complained of.
  claim if result is some(it) {
    every tasting in first + second { tasting.amount != it.amount or tasting.verdict is :right }
  }

  // Nobody is told that they liked something that they didn't.
  claim if result is some(it) and it.reason is :agreed {
    (any one in first { one.amount == it.amount and one.verdict is :right })
      and (any other in second { other.amount == it.amount and other.verdict is :right })
  }

  // The search doesn't pass over an amount that they both liked.
  claim every liked in first {
    if liked.verdict is :right
        and second.has(liked)
        and respects(liked.amount.thousandths, first)
        and respects(liked.amount.thousandths, second) {
      result?.reason == :agreed
    }
  }

  // Rounding never takes a suggestion out of the middle half of the overlap.
  spec ends = range.overlap(first, second)
  claim if ends.above is some(a)
      and ends.below is some(b)
      and result is some(it)
      and it.reason is not :agreed {
    3 * a.thousandths + b.thousandths
      <= 4 * it.amount.thousandths
      <= a.thousandths + 3 * b.thousandths
  }

  overlap = range.overlap(first, second)
  if overlap.is_empty() { return none }
  chosen = choose(overlap, first, second, unit, written)
  prove respects(chosen.amount.thousandths, first) and respects(chosen.amount.thousandths, second)
  chosen
}

fn choose(
  overlap: Range,
  first: [Tasting],
  second: [Tasting],
  unit: Unit,
  written: Amount,
) -> Suggestion {
  require not overlap.is_empty()
  claim overlap.has(result.amount)

  if first.last_where(it => is_liked(it, overlap) and second.has(it)) is some(shared) {
    return Suggestion { amount: shared.amount, reason: :agreed }
  }

  if overlap.above is some(low) and overlap.below is some(high) {
    return Suggestion { amount: middle(low.thousandths, high.thousandths, unit), reason: :middle }
  }

  liked = first.last_where(it => is_liked(it, overlap))
    else second.last_where(it => is_liked(it, overlap))
  if liked is some(tasting) { return Suggestion { amount: tasting.amount, reason: :liked } }
  if overlap.has(written) { return Suggestion { amount: written, reason: :as_written } }
  step_into(overlap, unit)
}

fn is_liked(tasting: Tasting, overlap: Range) -> Bool {
  tasting.verdict is :right and overlap.has(tasting.amount)
}

// The middle of two amounts, on the coarsest measure that doesn't take it far from there.
fn middle(low: Thousandths, high: Thousandths, unit: Unit) -> Amount {
  require high - low >= 2
  claim low < result.thousandths < high
  claim 3 * low + high <= 4 * result.thousandths <= low + 3 * high

  exact = (low + high) / 2
  for measure in [unit.scale.coarse, unit.scale.fine, unit.scale.finest] {
    rounded = (exact + measure / 2) / measure * measure
    if 3 * low + high <= 4 * rounded <= low + 3 * high { return Amount { thousandths: rounded } }
  }

  Amount { thousandths: exact }
}

// A range with one end has no middle, so this supposes that the other end is a modest way off.
fn step_into(overlap: Range, unit: Unit) -> Suggestion {
  require not overlap.is_empty() and (overlap.above is none) != (overlap.below is none)
  claim overlap.has(result.amount)

  if overlap.below is none {
    low = overlap.lowest() - 1
    high = min(low + reach(low, unit), most)
    amount = if high - low >= 2 { middle(low, high, unit) } else { Amount { thousandths: low + 1 } }
    Suggestion { amount, reason: :step_up }
  } else {
    high = overlap.highest() + 1
    low = max(high - reach(high, unit), 0)
    amount = if high - low >= 2 {
      middle(low, high, unit)
    } else {
      Amount { thousandths: high - 1 }
    }

    Suggestion { amount, reason: :step_down }
  }
}

fn reach(end: Thousandths, unit: Unit) -> Int {
  max(end * unit.scale.reach_percent / 100, 2 * unit.scale.fine)
}
