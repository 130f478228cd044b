// Puts ranges and suggestions into words.
import locale
import ../../share/amount { Amount }
import ../../share/range { Range, Tasting }
import ../../share/units { Unit }
import ../../src/adjusting { Progress }

pub fn range_words(range: Range, unit: Unit) -> Text {
  if range.is_empty() { return "no amount is left" }
  match (range.above, range.below) {
    (some(low), some(high)) => "between {low} and {unit.show(high)}"
    (some(low), none) => "more than {unit.show(low)}"
    (none, some(high)) => "less than {unit.show(high)}"
    (none, none) => "nothing ruled out yet"
  }
}

pub fn explanation(progress: Progress) -> Text {
  next = progress.suggestion else return conflict(progress)
  match next.reason {
    :agreed => "You both called this just right."
    :middle => "That's about the middle of what's left for you both."
    :liked => "One of you called this just right, and nothing rules it out."
    :as_written => "That's what the recipe says, and nothing rules it out."
    :step_up => "Nothing has been too much yet, so this is a step up."
    :step_down => "Nothing has been too little yet, so this is a step down."
  }
}

fn conflict(progress: Progress) -> Text {
  "{verdicts_behind(progress, [progress.overlap])}. You can look again at your own verdicts, or settle on a compromise."
}

// Names a verdict of each partner who has ruled out an amount, or is "" if neither has.
pub fn objections(progress: Progress, amount: Amount) -> Text {
  verdicts_behind(progress, progress.tasters.map(it => ends_crossed(it.range, amount)))
}

fn ends_crossed(range: Range, amount: Amount) -> Range {
  var crossed = Range {}
  if amount.thousandths < range.lowest() { crossed.above = range.above }
  if amount.thousandths > range.highest() { crossed.below = range.below }
  crossed
}

// Says who set each end of these ranges.
fn verdicts_behind(progress: Progress, ranges: [Range]) -> Text {
  lows = ranges.filter_map(it => some(Tasting { amount: try it.above, verdict: :too_little }))
  highs = ranges.filter_map(it => some(Tasting { amount: try it.below, verdict: :too_much }))
  var ends = List<Tasting>()
  for end in lows + highs {
    if not ends.has(end) { ends.push(end) }
  }

  ends.map(end => who_said(progress, end)).join(", and ")
}

fn who_said(progress: Progress, tasting: Tasting) -> Text {
  names = progress.tasters.filter(it => it.tastings.has(tasting)).map(it => it.name)
  "{locale.list(names)} called {progress.line.unit.show(tasting.amount)} {tasting.verdict.words}"
}
