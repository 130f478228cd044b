// What to try next time, given both partners' verdicts on one amount.
import ./amount { Amount, most }
import ./batch { Batch }
import ./range { PortionRange, AmountRange, Tasting, respects }
import ./scaling { Exact, Portion, excess, is_much_like, is_near, is_rounding }
import ./units { Unit }

pub type Reason =
  | agreed      // Both partners called it right.
  | middle      // It's the middle of the overlap.
  | liked       // The overlap is open at an end, and one partner called this right.
  | as_written  // The overlap is open at an end, and the recipe's own amount is well in it.
  | step_up     // Nothing has been too much yet.
  | step_down   // Nothing has been too little yet.

pub data Suggestion { amount: Amount, reason: Reason }

// Returns none if no amount fits the verdicts in the batch that's shown. `written` is the amount
// that the recipe has.
pub fn suggest(
  first: [Tasting],
  second: [Tasting],
  unit: Unit,
  written: Portion,
  shown: Batch,
) -> Suggestion? {
  claim if result is some(it) {
    suits(it.amount.thousandths, first, second, unit, shown)
  } else {
    every n in 0..=most { not suits(n, first, second, unit, shown) }
  }

  // Nobody is served an amount that they've already complained of.
  claim if result is some(it) {
    every tasting in first + second {
      excess(it.amount.thousandths, shown, tasting.amount, tasting.batch, unit) != 0
        or tasting.verdict is :right
    }
  }

  // Nobody is told that they liked something that they didn't.
  claim if result is some(it) and it.reason is :agreed {
    any one in first {
      both_liked(one, second, unit) and is_rounding(it.amount, shown, one.amount, one.batch, unit)
    }
  }

  // Rounding never lets in a liked amount, or the recipe's own, whose exact proportion is ruled
  // out.
  claim if result is some(it) and it.reason is :agreed | :liked {
    any one in first + second {
      one.verdict is :right
        and suits(one.amount.thousandths, first, second, unit, one.batch)
        and is_near(it.amount, shown, one.amount, one.batch, unit)
    }
  }

  claim if result is some(it) and it.reason is :as_written {
    suits(written.amount.thousandths, first, second, unit, written.batch)
      and is_near(it.amount, shown, written.amount, written.batch, unit)
  }

  // Nobody is told that nothing rules out what they've as good as rejected. That's the only reason
  // to step past a written amount that fits.
  spec is_rejected = is_as_good_as_rejected(written, first, second, unit)
  claim result?.reason != :as_written or not is_rejected
  claim if result is some(it) and it.reason is :step_up | :step_down {
    is_rejected or not can_suggest(written, first, second, unit, shown)
  }

  // The search doesn't pass over a proportion that they both liked.
  claim every liked in first {
    if both_liked(liked, second, unit)
        and can_suggest(liked.portion(), first, second, unit, shown) {
      result is none or result?.reason == :agreed
    }
  }

  // Rounding never takes a suggestion out of the middle half of the overlap, unless that's past
  // 9999.
  spec ends = range.overlap(first, second, unit, shown)
  claim if ends.above is some(a)
      and ends.below is some(b)
      and result is some(it)
      and it.reason is not :agreed {
    min(3 * a.thousandths + b.thousandths, 4 * most)
      <= 4 * it.amount.thousandths
      <= a.thousandths + 3 * b.thousandths
  }

  exact_overlap = range.exact_overlap(first, second, unit)
  chooser = Chooser {
    first,
    second,
    unit,
    written,
    shown,
    exact_overlap,
    overlap: exact_overlap.at(unit, shown),
  }

  if chooser.overlap.is_empty() { none } else { chooser.choose() }
}

spec fn suits(n: Int, first: [Tasting], second: [Tasting], unit: Unit, shown: Batch) -> Bool {
  respects(n, first, unit, shown) and respects(n, second, unit, shown)
}

spec fn both_liked(one: Tasting, second: [Tasting], unit: Unit) -> Bool {
  one.verdict is :right and any other in second {
    other.verdict is :right
      and excess(one.amount.thousandths, one.batch, other.amount, other.batch, unit) == 0
  }
}

spec fn are_equal(one: Portion, other: Portion, unit: Unit) -> Bool {
  excess(one.amount.thousandths, one.batch, other.amount, other.batch, unit) == 0
}

// Whether its exact proportion fits the verdicts, isn't past 9999, and needn't be rounded to 0.
spec fn can_suggest(
  portion: Portion,
  first: [Tasting],
  second: [Tasting],
  unit: Unit,
  shown: Batch,
) -> Bool {
  suits(portion.amount.thousandths, first, second, unit, portion.batch)
    and excess(most, shown, portion.amount, portion.batch, unit) >= 0
    and (portion.amount.thousandths == 0
      or any n in 1..=most { suits(n, first, second, unit, shown) })
}

spec fn is_as_good_as_rejected(
  written: Portion,
  first: [Tasting],
  second: [Tasting],
  unit: Unit,
) -> Bool {
  unit is not (:minute | :hour | :celsius | :fahrenheit) and any it in first + second {
    it.verdict is not :right and is_much_like(written, it.portion(), unit)
  }
}

type Chooser {
  first: [Tasting],
  second: [Tasting],
  unit: Unit,
  written: Portion,
  shown: Batch,
  exact_overlap: PortionRange,
  overlap: AmountRange,
}
  claim every n in 0..=most {
    (@overlap.lowest() <= n <= @overlap.highest())
      == @exact_overlap.has_by_definition(n, @unit, @shown)
  }

fn Chooser.choose(self) -> Suggestion {
  require not @overlap.is_empty()
  claim @overlap.has(result.amount)
  claim if result.reason is :agreed {
    any one in @first {
      both_liked(one, @second, @unit)
        and is_rounding(result.amount, @shown, one.amount, one.batch, @unit)
    }
  }

  claim every one in @first {
    if both_liked(one, @second, @unit) and @may_offer(one.portion()) { result.reason is :agreed }
  }

  claim if result.reason is :agreed | :liked {
    any one in @first + @second {
      one.verdict is :right
        and @may_offer(one.portion())
        and is_near(result.amount, @shown, one.amount, one.batch, @unit)
    }
  }

  claim if result.reason is :as_written {
    @may_offer(@written) and is_near(result.amount, @shown, @written.amount, @written.batch, @unit)
  }

  spec is_rejected = is_as_good_as_rejected(@written, @first, @second, @unit)
  claim result.reason is not :as_written or not is_rejected
  claim if result.reason is :step_up | :step_down { is_rejected or not @may_offer(@written) }

  (firsts, seconds) = (@liked_by(@first), @liked_by(@second))
  prove every one in @first {
    every other in @second {
      if are_equal(one.portion(), other.portion(), @unit) and @may_offer(one.portion()) {
        @may_offer(other.portion())
      }
    }
  } by {
    @fit_alike(one.portion(), other.portion())
  }

  if @last_shared(firsts, seconds) is some(shared) {
    return Suggestion { amount: @amount_of(shared), reason: :agreed }
  }

  if @overlap.above is some(low) and @overlap.below is some(high) {
    return Suggestion { amount: middle(low.thousandths, high.thousandths, @unit), reason: :middle }
  }

  liked = if firsts.is_empty() { seconds } else { firsts }
  if liked.last() is some(latest) {
    return Suggestion { amount: @amount_of(latest), reason: :liked }
  }

  if @fits(@written) and not @is_written_next_to_rejected() {
    return Suggestion { amount: @amount_of(@written), reason: :as_written }
  }

  step_into(@overlap, @unit)
}

// Rounding can leave an ingredient just inside a range, as ⅓ tsp for 2 is if 1 tsp for 6 was too
// much. Nobody could taste that difference, though they might a few degrees.
fn Chooser.is_written_next_to_rejected(self) -> Bool {
  claim result == is_as_good_as_rejected(@written, @first, @second, @unit)

  not @unit.is_time_or_heat()
    and (@first + @second).any(
      it => it.verdict is not :right and @written.is_next_to(it.portion(), @unit)
    )
}

// The portions that one partner called right, and that can still be suggested.
fn Chooser.liked_by(self, tastings: [Tasting]) -> List<Portion> {
  claim every portion: Portion {
    result.has(portion)
      == (@may_offer(portion)
        and any it in tastings { it.verdict is :right and it.portion() == portion })
  }

  tastings.filter(it => it.verdict is :right).map(it => it.portion()).filter(it => @fits(it))
}

// The last of `firsts` that's in exact proportion to one of `seconds`.
fn Chooser.last_shared(self, firsts: [Portion], seconds: [Portion]) -> Portion? {
  claim if result is some(it) {
    firsts.has(it) and any other in seconds { are_equal(it, other, @unit) }
  } else {
    every one in firsts {
      every other in seconds { not are_equal(one, other, @unit) }
    }
  }

  // This saves comparing every pair.
  placed = seconds.map(it => @here(it))
  places = Set.of(placed)
  prove every i, other in seconds {
    placed[i].is_of(other, @unit, @shown) and places.has(placed[i])
  }

  prove every one in firsts {
    every i, other in seconds {
      every here: Exact {
        if are_equal(one, other, @unit) and here.is_of(one, @unit, @shown) { places.has(here) }
      }
    }
  } by {
    scaling.land_together(one, here, other, placed[i], @unit, @shown)
  }

  firsts.last_where(
    one => places.has(@here(one)) and seconds.any(other => one.compare(other, @unit) == 0)
  )
}

spec fn Chooser.may_offer(self, portion: Portion) -> Bool {
  @exact_overlap.has_by_definition(portion.amount.thousandths, @unit, portion.batch)
    and excess(most, @shown, portion.amount, portion.batch, @unit) >= 0
    and (portion.amount.thousandths == 0 or @overlap.highest() > 0)
}

fn Chooser.fits(self, portion: Portion) -> Bool {
  claim result == @may_offer(portion)

  @exact_overlap.has(portion, @unit)
    and @here(portion).ceil() <= most
    and (portion.amount.thousandths == 0 or @overlap.highest() > 0)
}

proof fn Chooser.fit_alike(self, one: Portion, other: Portion) {
  require are_equal(one, other, @unit) and @may_offer(one)
  claim @may_offer(other)

  scaling.is_ordered(one, other, @unit)
  scaling.is_ordered(one, @exact_overlap.above else one, @unit)
  scaling.is_ordered(other, @exact_overlap.above else one, @unit)
  scaling.is_ordered(one, @exact_overlap.below else one, @unit)
  scaling.is_ordered(other, @exact_overlap.below else one, @unit)
  scaling.is_kept(one.amount, one, @unit, @shown)
  scaling.is_kept(other.amount, other, @unit, @shown)
}

// Nothing is rounded in a batch that it was written or tasted in, whoever tasted it there.
fn Chooser.amount_of(self, portion: Portion) -> Amount {
  proved require @may_offer(portion) and not @overlap.is_empty()
  claim @overlap.has(result) and is_near(result, @shown, portion.amount, portion.batch, @unit)
  claim every it in @first {
    if it.portion() == portion { is_rounding(result, @shown, it.amount, it.batch, @unit) }
  }

  exact = @here(portion)
  whole = Amount { thousandths: exact.floor() }
  prove (exact.floor() == exact.ceil())
    == are_equal(Portion { amount: whole, batch: @shown }, portion, @unit)
  proof scaling.is_ordered(Portion { amount: whole, batch: @shown }, portion, @unit)
  is_known = @is_unchanged(@written, whole)
    or @first.any(it => @is_unchanged(it.portion(), whole))
    or @second.any(it => @is_unchanged(it.portion(), whole))
  proof scaling.is_ordered(portion, @exact_overlap.above else portion, @unit)
  proof scaling.is_ordered(portion, @exact_overlap.below else portion, @unit)
  proof scaling.is_kept(whole, portion, @unit, @shown)
  if is_known and exact.floor() == exact.ceil() { return whole }
  amount = exact.rounded(@overlap.lowest(), @overlap.highest())
  proof scaling.rounds(amount, exact, portion, @unit, @shown)
  proof scaling.is_kept(amount, portion, @unit, @shown)
  amount
}

// Whether a portion is this amount, both in its own batch and in the one that's shown.
fn Chooser.is_unchanged(self, portion: Portion, amount: Amount) -> Bool {
  portion.amount == amount and Portion { amount, batch: @shown }.compare(portion, @unit) == 0
}

// What a portion comes to in the batch that's shown.
fn Chooser.here(self, portion: Portion) -> Exact { Exact(portion, @unit, @shown) }

// The middle of two amounts, on the coarsest measure that doesn't take it far from there. If
// that's past 9999, it's as near as an amount can be.
fn middle(low: Int, high: Int, unit: Unit) -> Amount {
  require 0 <= low < most and high - low >= 2
  claim low < result.thousandths < high
  claim min(3 * low + high, 4 * most) <= 4 * result.thousandths <= low + 3 * high

  exact = (low + high) / 2
  for measure in [unit.scale.coarse, unit.scale.fine, unit.scale.finest] {
    rounded = (exact + measure / 2) / measure * measure
    if 3 * low + high <= 4 * rounded <= low + 3 * high {
      return Amount { thousandths: min(rounded, most) }
    }
  }

  Amount { thousandths: min(exact, most) }
}

// A range with one end has no middle, so this supposes that the other end is a modest way off. One
// with no ends is only here if the recipe's own amount is past 9999, and steps down from there.
fn step_into(overlap: AmountRange, unit: Unit) -> Suggestion {
  require not overlap.is_empty() and (overlap.above is none or overlap.below is none)
  claim overlap.has(result.amount)

  if overlap.above is not none {
    low = overlap.lowest() - 1
    high = min(low + reach(low, unit), most)
    amount = if high - low >= 2 { middle(low, high, unit) } else { Amount { thousandths: low + 1 } }
    Suggestion { amount, reason: :step_up }
  } else {
    high = overlap.highest() + 1
    low = max(high - reach(high, unit), 0)
    amount = if high - low >= 2 {
      middle(low, high, unit)
    } else {
      Amount { thousandths: high - 1 }
    }

    Suggestion { amount, reason: :step_down }
  }
}

fn reach(end: Int, unit: Unit) -> Int {
  max(end * unit.scale.reach_percent / 100, 2 * unit.scale.fine)
}
