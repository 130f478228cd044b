// Puts ranges and suggestions into words.
import locale
import ../../share/amount { Amount, Point }
import ../../share/progress { Progress, Seat }
import ../../share/range { AmountRange, Tasting, Verdict }
import ../../share/units { Unit }

pub fn range_words(range: AmountRange, unit: Unit) -> Text {
  if range.is_empty() { return "no amount is left" }
  match (range.above, range.below) {
    (some(low), some(high)) => "between {low} and {unit.show_point(high)}"
    (some(low), none) => "more than {unit.show_point(low)}"
    (none, some(high)) => "less than {unit.show_point(high)}"
    (none, none) => "nothing ruled out yet"
  }
}

// What the suggestion and the ranges are for. A number always means the recipe's pot for so many.
pub fn size_words(progress: Progress) -> Text {
  if progress.is_for_another_pot() { "for this meal's pot" } else { "for {progress.batch.people}" }
}

pub fn explanation(progress: Progress) -> Text {
  next = progress.suggestion else return conflict(progress)
  match next.reason {
    :agreed => "You both called this just right."
    :middle => "That's about the middle of what's left for you both."
    :liked => "One of you called this just right, and nothing rules it out."
    :as_written => "That's what the recipe says, and nothing rules it out."
    :step_up => "Nothing has been too much yet, so this is a step up."
    :step_down => "Nothing has been too little yet, so this is a step down."
  }
}

fn conflict(progress: Progress) -> Text {
  "{verdicts_behind(progress, [progress.overlap])}. You can look again at your own verdicts, or settle on a compromise."
}

// Names a verdict of each partner who has ruled out an amount, or is "" if neither has.
pub fn objections(progress: Progress, amount: Amount) -> Text {
  verdicts_behind(progress, progress.tasters.map(it => ends_crossed(it.range, amount)))
}

fn ends_crossed(range: AmountRange, amount: Amount) -> AmountRange {
  var crossed = AmountRange {}
  if amount.thousandths < range.lowest() { crossed.above = range.above }
  if amount.thousandths > range.highest() { crossed.below = range.below }
  crossed
}

// Says who set each end of these ranges.
fn verdicts_behind(progress: Progress, ranges: [AmountRange]) -> Text {
  lows = ranges.filter_map(it => it.above).flat_map(end => said_at(progress, end, :too_little))
  highs = ranges.filter_map(it => it.below).flat_map(end => said_at(progress, end, :too_much))
  var seats_by_words = Map<Text, Set<Seat>>()
  for (seat, words) in lows + highs { seats_by_words.get_or_insert(words, Set()).add(seat) }
  seats_by_words
    .map((words, seats) => {
      names = progress.tasters.filter(it => seats.has(it.seat)).map(it => it.name)
      "{locale.list(names)} called {words}"
    })
    .join(", and ")
}

// Each partner's latest verdict at one end of a range, such as "2 tsp too much".
fn said_at(progress: Progress, end: Point, verdict: Verdict) -> List<(Seat, Text)> {
  progress.tasters.filter_map(taster => {
    tasting =
      try taster.tastings.last_where(it => it.verdict == verdict and progress.point(it) == end)
    some((taster.seat, "{tasted(progress, tasting)} {verdict.words}"))
  })
}

// What was really used, as in "3 tsp for 6 (1 tsp at this size)" if that was in another batch.
pub fn tasted(progress: Progress, tasting: Tasting) -> Text {
  unit = progress.line.unit
  var words = unit.show(tasting.amount)
  if not tasting.batch.is_same_size(progress.batch) { words += " for {tasting.batch.people}" }
  if not progress.is_as_tasted(tasting) {
    words += " ({unit.show_point(progress.point(tasting))} at this size)"
  }

  words
}
