// The amounts that are still possible after some verdicts.
import ./amount { Amount, most }

pub table Verdict | words: Str {
  too_little      | "too little"
  right           | "just right"
  too_much        | "too much"
}

// What one person said of one amount.
pub data Tasting { amount: Amount, verdict: Verdict }

// The brief's rule, in its own words. The claims go by this, and the code doesn't.
pub spec fn respects(thousandths: Int, tastings: [Tasting]) -> Bool {
  every tasting in tastings {
    match tasting.verdict {
      :too_little => thousandths > tasting.amount.thousandths
      :right => true
      :too_much => thousandths < tasting.amount.thousandths
    }
  }
}

// The ends aren't part of the range, and one is none until a verdict sets it.
pub data Range { above: Amount? = none, below: Amount? = none }

pub fn Range.has(self, amount: Amount) -> Bool { @lowest() <= amount.thousandths <= @highest() }

pub fn Range.is_empty(self) -> Bool { @lowest() > @highest() }

pub fn Range.lowest(self) -> Int {
  if @above is some(end) { end.thousandths + 1 } else { 0 }
}

pub fn Range.highest(self) -> Int {
  if @below is some(end) { end.thousandths - 1 } else { most }
}

// What's left of this range after some tastings.
pub fn Range.narrowed(self, tastings: [Tasting]) -> Range {
  claim every n: Int {
    (result.lowest() <= n <= result.highest())
      == (@lowest() <= n <= @highest() and respects(n, tastings))
  }

  var range = copy self
  for tasting in tastings {
    tasted = tasting.amount.thousandths
    if tasting.verdict is :too_little and tasted >= range.lowest() { range.above = tasting.amount }
    if tasting.verdict is :too_much and tasted <= range.highest() { range.below = tasting.amount }
  }

  range
}

// One person's remaining range.
pub fn left_by(tastings: [Tasting]) -> Range {
  claim every n in 0..=most {
    (result.lowest() <= n <= result.highest()) == respects(n, tastings)
  }

  Range {}.narrowed(tastings)
}

// Where two people's ranges overlap.
pub fn overlap(first: [Tasting], second: [Tasting]) -> Range {
  claim every n in 0..=most {
    (result.lowest() <= n <= result.highest()) == (respects(n, first) and respects(n, second))
  }

  left_by(first).narrowed(second)
}
