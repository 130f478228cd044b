// The amounts that are still possible after some verdicts.
import ./amount { Amount, Point, most }
import ./batch { Batch }
import ./scaling { Exact, Portion, excess }
import ./units { Unit }

pub table Verdict | words: Str {
  too_little      | "too little"
  right           | "just right"
  too_much        | "too much"
}

// What one person said of the amount that really went into a pot.
pub data Tasting { amount: Amount, batch: Batch, verdict: Verdict }

pub fn Tasting.portion(self) -> Portion { Portion { amount: @amount, batch: @batch } }

// What's left at one size, in thousandths, as a chart draws it. The ends aren't part of the range,
// and one is none until a verdict sets it.
pub data AmountRange { above: Point? = none, below: Point? = none }

pub fn AmountRange.has(self, amount: Amount) -> Bool {
  @lowest() <= amount.thousandths <= @highest()
}

pub fn AmountRange.is_empty(self) -> Bool { @lowest() > @highest() }

pub fn AmountRange.lowest(self) -> Int {
  if @above is some(end) { end.thousandths + 1 } else { 0 }
}

pub fn AmountRange.highest(self) -> Int {
  if @below is some(end) { min(end.thousandths - 1, most) } else { most }
}

// What's left at every size at once. Its ends are portions as they were tasted, so nothing is
// rounded.
pub data PortionRange { above: Portion? = none, below: Portion? = none }

pub fn PortionRange.has(self, portion: Portion, unit: Unit) -> Bool {
  claim result == @has_by_definition(portion.amount.thousandths, unit, portion.batch)

  (@above is not some(low) or portion.compare(low, unit) > 0)
    and (@below is not some(high) or portion.compare(high, unit) < 0)
}

// What's left of this range after some tastings.
pub fn PortionRange.narrowed(self, tastings: [Tasting], unit: Unit) -> PortionRange {
  claim every batch: Batch {
    every n in 0..=most {
      result.has_by_definition(n, unit, batch)
        == (@has_by_definition(n, unit, batch) and respects(n, tastings, unit, batch))
    }
  }

  var left = copy self
  for at, tasting in tastings {
    invariant every batch: Batch {
      every n in 0..=most {
        left.has_by_definition(n, unit, batch)
          == (@has_by_definition(n, unit, batch) and respects(n, tastings[..at], unit, batch))
      }
    }

    tasted = tasting.portion()
    proof scaling.is_ordered(tasted, left.above else tasted, unit)
    proof scaling.is_ordered(tasted, left.below else tasted, unit)
    if tasting.verdict is :too_little
        and (left.above is not some(low) or tasted.compare(low, unit) > 0) {
      left.above = tasted
    } else if tasting.verdict is :too_much
        and (left.below is not some(high) or tasted.compare(high, unit) < 0) {
      left.below = tasted
    }
  }

  left
}

// An end that falls between two thousandths goes outward, to the one that it rules out.
pub fn PortionRange.at(self, unit: Unit, shown: Batch) -> AmountRange {
  claim every n in 0..=most {
    (result.lowest() <= n <= result.highest()) == @has_by_definition(n, unit, shown)
  }

  AmountRange {
    above: @above.map(end => Point { thousandths: Exact(end, unit, shown).floor() }),
    below: @below.map(end => Point { thousandths: Exact(end, unit, shown).ceil() }),
  }
}

pub fn exact_overlap(first: [Tasting], second: [Tasting], unit: Unit) -> PortionRange {
  claim every batch: Batch {
    every n in 0..=most {
      result.has_by_definition(n, unit, batch)
        == (respects(n, first, unit, batch) and respects(n, second, unit, batch))
    }
  }

  PortionRange {}.narrowed(first, unit).narrowed(second, unit)
}

// One person's remaining range.
pub fn left_by(tastings: [Tasting], unit: Unit, shown: Batch) -> AmountRange {
  claim every n in 0..=most {
    (result.lowest() <= n <= result.highest()) == respects(n, tastings, unit, shown)
  }

  PortionRange {}.narrowed(tastings, unit).at(unit, shown)
}

// Where two people's ranges overlap.
pub fn overlap(first: [Tasting], second: [Tasting], unit: Unit, shown: Batch) -> AmountRange {
  claim every n in 0..=most {
    (result.lowest() <= n <= result.highest())
      == (respects(n, first, unit, shown) and respects(n, second, unit, shown))
  }

  exact_overlap(first, second, unit).at(unit, shown)
}

// ## What the claims mean

// The brief's rule, in its own words. The claims go by this, and the code doesn't.
pub spec fn respects(thousandths: Int, tastings: [Tasting], unit: Unit, shown: Batch) -> Bool {
  every tasting in tastings {
    match tasting.verdict {
      :too_little => excess(thousandths, shown, tasting.amount, tasting.batch, unit) > 0
      :right => true
      :too_much => excess(thousandths, shown, tasting.amount, tasting.batch, unit) < 0
    }
  }
}

// What `has` means, for `n` thousandths in the batch that's shown. It shares no arithmetic with it.
pub spec fn PortionRange.has_by_definition(self, n: Int, unit: Unit, shown: Batch) -> Bool {
  (@above is not some(low) or excess(n, shown, low.amount, low.batch, unit) > 0)
    and (@below is not some(high) or excess(n, shown, high.amount, high.batch, unit) < 0)
}
