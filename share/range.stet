// The amounts that are still possible after some verdicts.
import ./amount { Amount, Point, most }
import ./batch { Batch }
import ./scaling { Exact, Portion, excess }
import ./units { Unit }

pub table Verdict | words: Str {
  too_little      | "too little"
  right           | "just right"
  too_much        | "too much"
}

// What one person said of the amount that really went into a pot.
pub data Tasting { amount: Amount, batch: Batch, verdict: Verdict }

pub fn Tasting.portion(self) -> Portion { Portion { amount: @amount, batch: @batch } }

// The brief's rule, in its own words. The claims go by this, and the code doesn't.
pub spec fn respects(thousandths: Int, tastings: [Tasting], unit: Unit, shown: Batch) -> Bool {
  every tasting in tastings {
    match tasting.verdict {
      :too_little => excess(thousandths, shown, tasting.amount, tasting.batch, unit) > 0
      :right => true
      :too_much => excess(thousandths, shown, tasting.amount, tasting.batch, unit) < 0
    }
  }
}

// What's left at one size. The ends aren't part of the range, and one is none until a verdict sets
// it.
pub data Range { above: Point? = none, below: Point? = none }

pub fn Range.has(self, amount: Amount) -> Bool { @lowest() <= amount.thousandths <= @highest() }

pub fn Range.is_empty(self) -> Bool { @lowest() > @highest() }

pub fn Range.lowest(self) -> Int {
  if @above is some(end) { end.thousandths + 1 } else { 0 }
}

pub fn Range.highest(self) -> Int {
  if @below is some(end) { min(end.thousandths - 1, most) } else { most }
}

// The same in exact proportion, which is alike at every size.
pub data Limits { above: Portion? = none, below: Portion? = none }

pub fn Limits.has(self, portion: Portion, unit: Unit) -> Bool {
  claim result == @hold(portion.amount.thousandths, unit, portion.batch)

  (@above is not some(low) or portion.compare(low, unit) > 0)
    and (@below is not some(high) or portion.compare(high, unit) < 0)
}

pub spec fn Limits.hold(self, n: Int, unit: Unit, shown: Batch) -> Bool {
  (@above is not some(low) or excess(n, shown, low.amount, low.batch, unit) > 0)
    and (@below is not some(high) or excess(n, shown, high.amount, high.batch, unit) < 0)
}

// What's left within these limits after some tastings.
pub fn Limits.narrowed(self, tastings: [Tasting], unit: Unit) -> Limits {
  claim every batch: Batch {
    every n in 0..=most {
      result.hold(n, unit, batch) == (@hold(n, unit, batch) and respects(n, tastings, unit, batch))
    }
  }

  var limits = copy self
  for at, tasting in tastings {
    invariant every batch: Batch {
      every n in 0..=most {
        limits.hold(n, unit, batch)
          == (@hold(n, unit, batch) and respects(n, tastings[..at], unit, batch))
      }
    }

    tasted = tasting.portion()
    proof scaling.is_ordered(tasted, limits.above else tasted, unit)
    proof scaling.is_ordered(tasted, limits.below else tasted, unit)
    if tasting.verdict is :too_little
        and (limits.above is not some(low) or tasted.compare(low, unit) > 0) {
      limits.above = tasted
    } else if tasting.verdict is :too_much
        and (limits.below is not some(high) or tasted.compare(high, unit) < 0) {
      limits.below = tasted
    }
  }

  limits
}

// An end that falls between two thousandths goes outward, to the one that it rules out.
pub fn Limits.at(self, unit: Unit, shown: Batch) -> Range {
  claim every n in 0..=most {
    (result.lowest() <= n <= result.highest()) == @hold(n, unit, shown)
  }

  Range {
    above: @above.map(end => Point { thousandths: Exact(end, unit, shown).floor() }),
    below: @below.map(end => Point { thousandths: Exact(end, unit, shown).ceil() }),
  }
}

pub fn limits_of(first: [Tasting], second: [Tasting], unit: Unit) -> Limits {
  claim every batch: Batch {
    every n in 0..=most {
      result.hold(n, unit, batch)
        == (respects(n, first, unit, batch) and respects(n, second, unit, batch))
    }
  }

  Limits {}.narrowed(first, unit).narrowed(second, unit)
}

// One person's remaining range.
pub fn left_by(tastings: [Tasting], unit: Unit, shown: Batch) -> Range {
  claim every n in 0..=most {
    (result.lowest() <= n <= result.highest()) == respects(n, tastings, unit, shown)
  }

  Limits {}.narrowed(tastings, unit).at(unit, shown)
}

// Where two people's ranges overlap.
pub fn overlap(first: [Tasting], second: [Tasting], unit: Unit, shown: Batch) -> Range {
  claim every n in 0..=most {
    (result.lowest() <= n <= result.highest())
      == (respects(n, first, unit, shown) and respects(n, second, unit, shown))
  }

  limits_of(first, second, unit).at(unit, shown)
}
