// What to try next time, given both partners' verdicts on one amount.
part suggestion_claims

import ./amount { Amount, most }
import ./batch { Batch }
import ./range { AmountRange, PortionRange, Tasting, respects }
import ./scaling { Exact, Portion, excess, is_much_like, is_near, is_rounding }
import ./units { Unit }

// The first of these that applies is the one that's given.
pub type Reason =
  | agreed      // Both partners called it right.
  | middle      // It's the middle of the overlap.
  | liked       // The overlap is open at an end, and one partner called this right.
  | as_written  // The overlap is open at an end, and the recipe's own amount is well in it.
  | step_up     // Nothing has been too much yet.
  | step_down   // Nothing has been too little yet.

pub data Suggestion { amount: Amount, reason: Reason }

// Returns none if no amount fits the verdicts in the batch that's shown. `written` is the amount
// that the recipe has.
pub fn suggest(
  first: [Tasting],
  second: [Tasting],
  unit: Unit,
  written: Portion,
  shown: Batch,
) -> Suggestion? {
  spec facts = Facts { first, second, unit, written, shown }

  // The brief's rule.
  claim if result is some(it) {
    facts.suits(it.amount.thousandths, shown)
  } else {
    every n in 0..=most { not facts.suits(n, shown) }
  }

  claim if result is some(it) {
    facts.bear_out(it) and facts.no_agreement_is_missed(it) and facts.is_in_middle_half(it)
  }

  exact_overlap = range.exact_overlap(first, second, unit)
  overlap = exact_overlap.at(unit, shown)
  if overlap.is_empty() { return none }
  Chooser { first, second, unit, written, shown, exact_overlap, overlap }.choose()
}

// Picks one of the amounts that fit. `overlap` is `exact_overlap` in the batch that's shown.
type Chooser {
  first: [Tasting],
  second: [Tasting],
  unit: Unit,
  written: Portion,
  shown: Batch,
  exact_overlap: PortionRange,
  overlap: AmountRange,
}
  claim every n in 0..=most {
    (@overlap.lowest() <= n <= @overlap.highest())
      == @exact_overlap.has_by_definition(n, @unit, @shown)
  }
  claim every batch: Batch {
    every n in 0..=most {
      @exact_overlap.has_by_definition(n, @unit, batch)
        == (respects(n, @first, @unit, batch) and respects(n, @second, @unit, batch))
    }
  }

// This tries each Reason in turn.
fn Chooser.choose(self) -> Suggestion {
  require not @overlap.is_empty()
  claim @overlap.has(result.amount)
  claim @facts().bear_out(result) and @facts().no_agreement_is_missed(result)

  proof @offers_equals_alike()
  (firsts, seconds) = (@liked_by(@first), @liked_by(@second))
  if @last_shared(firsts, seconds) is some(shared) {
    return Suggestion { amount: @amount_of(shared), reason: :agreed }
  }

  if @overlap.above is some(low) and @overlap.below is some(high) {
    return Suggestion { amount: middle(low.thousandths, high.thousandths, @unit), reason: :middle }
  }

  liked = if firsts.is_empty() { seconds } else { firsts }
  if liked.last() is some(latest) {
    return Suggestion { amount: @amount_of(latest), reason: :liked }
  }

  if @may_offer(@written) and not @is_written_next_to_rejected() {
    return Suggestion { amount: @amount_of(@written), reason: :as_written }
  }

  step_into(@overlap, @unit)
}

// The portions that one partner called right, and that can still be suggested.
fn Chooser.liked_by(self, tastings: [Tasting]) -> List<Portion> {
  claim every portion: Portion {
    result.has(portion)
      == (@may_offer_by_definition(portion)
        and any it in tastings { it.verdict is :right and it.portion() == portion })
  }

  tastings.filter(it => it.verdict is :right).map(it => it.portion()).filter(it => @may_offer(it))
}

// The last of `firsts` that's in exact proportion to one of `seconds`.
fn Chooser.last_shared(self, firsts: [Portion], seconds: [Portion]) -> Portion? {
  claim if result is some(it) {
    firsts.has(it) and any other in seconds { are_equal(it, other, @unit) }
  } else {
    every one in firsts {
      every other in seconds { not are_equal(one, other, @unit) }
    }
  }

  // This saves comparing every pair.
  placed = seconds.map(it => @here(it))
  places = Set.of(placed)
  proof @equals_share_a_place(firsts, seconds, placed, places)
  firsts.last_where(
    one => places.has(@here(one)) and seconds.any(other => one.compare(other, @unit) == 0)
  )
}

// Whether its exact proportion fits the verdicts, isn't past 9999, and needn't be rounded to 0.
fn Chooser.may_offer(self, portion: Portion) -> Bool {
  claim result == @may_offer_by_definition(portion)

  @exact_overlap.has(portion, @unit)
    and @here(portion).ceil() <= most
    and (portion.amount.thousandths == 0 or @overlap.highest() > 0)
}

// Rounding can leave an ingredient just inside a range, as ⅓ tsp for 2 is if 1 tsp for 6 was too
// much. Nobody could taste that difference, though they might a few degrees.
fn Chooser.is_written_next_to_rejected(self) -> Bool {
  claim result == @facts().is_written_as_good_as_rejected()

  not @unit.is_time_or_heat()
    and (@first + @second).any(
      it => it.verdict is not :right and @written.is_next_to(it.portion(), @unit)
    )
}

// Nothing is rounded in a batch that it was written or tasted in, whoever tasted it there.
fn Chooser.amount_of(self, portion: Portion) -> Amount {
  proved require @may_offer_by_definition(portion) and not @overlap.is_empty()
  claim @overlap.has(result) and is_near(result, @shown, portion.amount, portion.batch, @unit)
  claim every it in @first {
    if it.portion() == portion { is_rounding(result, @shown, it.amount, it.batch, @unit) }
  }

  exact = @here(portion)
  whole = Amount { thousandths: exact.floor() }
  proof @needs_no_rounding(portion, exact, whole)
  is_known = @is_unchanged(@written, whole)
    or @first.any(it => @is_unchanged(it.portion(), whole))
    or @second.any(it => @is_unchanged(it.portion(), whole))
  if is_known and exact.floor() == exact.ceil() { return whole }
  amount = exact.rounded(@overlap.lowest(), @overlap.highest())
  proof scaling.rounds(amount, exact, portion, @unit, @shown)
  proof scaling.is_kept(amount, portion, @unit, @shown)
  amount
}

// Whether a portion is this amount, both in its own batch and in the one that's shown.
fn Chooser.is_unchanged(self, portion: Portion, amount: Amount) -> Bool {
  portion.amount == amount and Portion { amount, batch: @shown }.compare(portion, @unit) == 0
}

// What a portion comes to in the batch that's shown.
fn Chooser.here(self, portion: Portion) -> Exact { Exact(portion, @unit, @shown) }

// The middle of two amounts, on the coarsest measure that doesn't take it far from there. If
// that's past 9999, it's as near as an amount can be.
fn middle(low: Int, high: Int, unit: Unit) -> Amount {
  require 0 <= low < most and high - low >= 2
  claim low < result.thousandths < high
  claim min(3 * low + high, 4 * most) <= 4 * result.thousandths <= low + 3 * high

  exact = (low + high) / 2
  for measure in [unit.scale.coarse, unit.scale.fine, unit.scale.finest] {
    rounded = (exact + measure / 2) / measure * measure
    if 3 * low + high <= 4 * rounded <= low + 3 * high {
      return Amount { thousandths: min(rounded, most) }
    }
  }

  Amount { thousandths: min(exact, most) }
}

// A range with one end has no middle, so this supposes that the other end is a modest way off. One
// with no ends is only here if the recipe's own amount is past 9999, and steps down from there.
fn step_into(overlap: AmountRange, unit: Unit) -> Suggestion {
  require not overlap.is_empty() and (overlap.above is none or overlap.below is none)
  claim overlap.has(result.amount)

  if overlap.above is not none {
    low = overlap.lowest() - 1
    high = min(low + reach(low, unit), most)
    amount = if high - low >= 2 { middle(low, high, unit) } else { Amount { thousandths: low + 1 } }
    Suggestion { amount, reason: :step_up }
  } else {
    high = overlap.highest() + 1
    low = max(high - reach(high, unit), 0)
    amount = if high - low >= 2 {
      middle(low, high, unit)
    } else {
      Amount { thousandths: high - 1 }
    }

    Suggestion { amount, reason: :step_down }
  }
}

fn reach(end: Int, unit: Unit) -> Int {
  max(end * unit.scale.reach_percent / 100, 2 * unit.scale.fine)
}
