// How the search for one disputed amount stands. The server works that out for the number that the
// recipe serves, and the page for any other, so the size that someone cooks for is never sent.
import ./amount { Amount, Point, most }
import ./batch { Batch }
import ./range { AmountRange, Tasting }
import ./recipe { Line }
import ./scaling { Exact, Portion }
import ./suggestion { Suggestion }

// The founder has the first seat. The second is empty until their partner joins.
pub type Seat = first | second

pub data Taster { key seat: Seat, name: Text, tastings: List<Tasting>, range: AmountRange }

// `line` is as it's written, for `written_for`, and the ranges and the suggestion are for `batch`.
// `suggestion` is none if no amount fits the verdicts.
pub data Progress {
  line: Line,
  written_for: Batch,
  batch: Batch,
  tasters: List<Taster>,
  overlap: AmountRange,
  suggestion: Suggestion?,
}

// `names` has the founder's, and then their partner's if they've joined.
pub fn Progress.new(
  line: Line,
  written_for: Batch,
  batch: Batch,
  names: [Text],
  first: [Tasting],
  second: [Tasting],
) -> Progress {
  require names.size == 2 or (names.size == 1 and second.is_empty())
  claim (result.line, result.batch, result.tasters.size) == (line, batch, names.size)
  claim result.written_for == written_for
  claim result.tastings(:first) == first and result.tastings(:second) == second
  claim result.follows_from_tastings() and result.fits_tastings()

  amount = line.amount else panic("a line that's being adjusted has an amount")
  written = Portion { amount, batch: written_for }
  Progress {
    line,
    written_for,
    batch,
    tasters: List.filled_by(names.size, i => {
      tastings = if i == 0 { first } else { second }
      Taster {
        seat: Seat.all[i],
        name: names[i],
        tastings,
        range: range.left_by(tastings, line.unit, batch),
      }
    }),
    overlap: range.overlap(first, second, line.unit, batch),
    suggestion: suggestion.suggest(first, second, line.unit, written, batch),
  }
}

// The same search, worked out for another batch.
pub fn Progress.at(self, batch: Batch) -> Progress {
  claim result.batch == batch and result.is_resized(self)

  second = @tasters.get(1)?.tastings else []
  Progress(@line, @written_for, batch, @tasters.map(it => it.name), @tasters[0].tastings, second)
}

// To a time or heat, every pot is alike.
pub fn Progress.is_for_another_pot(self) -> Bool {
  not @line.unit.is_time_or_heat() and @batch.is_another_pot(@written_for)
}

// Whether a tasting's amount is as it would be in this batch.
pub fn Progress.is_as_tasted(self, tasting: Tasting) -> Bool {
  @line.unit.is_time_or_heat() or tasting.batch.is_same_size(@batch)
}

// What a tasting comes to in this batch. One that rules something out is at the end of the range
// that it leaves, and one that's right is rounded as its suggestion would be.
pub fn Progress.point(self, tasting: Tasting) -> Point {
  if @is_as_tasted(tasting) { return tasting.amount.point() }
  exact = Exact(tasting.portion(), @line.unit, @batch)
  (lowest, highest) = (@overlap.lowest(), @overlap.highest())
  match tasting.verdict {
    :too_little => Point { thousandths: exact.floor() }
    :too_much => Point { thousandths: exact.ceil() }
    :right if lowest <= exact.nearest() <= highest => exact.rounded(lowest, highest).point()
    :right => Point { thousandths: exact.nearest() }
  }
}

// ## What the claims mean

pub spec fn Progress.tastings(self, seat: Seat) -> List<Tasting> {
  @tasters.get(Int(seat))?.tastings else []
}

// Whether the ranges and the suggestion are the ones that are proved in range.stet and
// suggestion.stet.
pub spec fn Progress.follows_from_tastings(self) -> Bool {
  opaque
  (first, second) = (@tastings(:first), @tastings(:second))
  amount = @line.amount else return false
  written = Portion { amount, batch: @written_for }
  @suggestion == suggestion.suggest(first, second, @line.unit, written, @batch)
    and @overlap == range.overlap(first, second, @line.unit, @batch)
    and every i, taster in @tasters {
      Int(taster.seat) == i and taster.range == range.left_by(taster.tastings, @line.unit, @batch)
    }
}

pub spec fn Progress.fits_tastings(self) -> Bool {
  opaque
  if @suggestion is some(next) {
    @allows(next.amount.thousandths)
  } else {
    every n in 0..=most { not @allows(n) }
  }
}

pub spec fn Progress.allows(self, n: Int) -> Bool {
  range.respects(n, @tastings(:first), @line.unit, @batch)
    and range.respects(n, @tastings(:second), @line.unit, @batch)
}

// Whether this is worked out from the same line and verdicts as `sent`, for whatever batch it has.
pub spec fn Progress.is_resized(self, sent: Progress) -> Bool {
  @line == sent.line
    and @written_for == sent.written_for
    and @tastings(:first) == sent.tastings(:first)
    and @tastings(:second) == sent.tastings(:second)
    and @follows_from_tastings()
    and @fits_tastings()
}
