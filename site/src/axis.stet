// Where amounts go along a chart, in percent of its width.
import ../../share/amount { Point, one }
import ../../share/range { AmountRange }

// Labels that are closer than this would run together on a phone.
const label_gap = 12.0

// The ends are in thousandths.
pub type Axis { from: Int, to: Int } where from < to

// It leaves room at each side, so that a range with no end can be seen to go on.
pub fn Axis.around(amounts: [Point]) -> Axis {
  values = amounts.map(it => Int(it.thousandths))
  (least, greatest) = (values.min() else 0, values.max() else 0)
  margin = if least == greatest { one } else { (greatest - least).ceil_div(8) }
  Axis { from: least - margin, to: greatest + margin }
}

pub fn Axis.place(self, amount: Point) -> F64 {
  100.0 * F64(amount.thousandths - @from) / F64(@to - @from)
}

pub data Span { left: F64, width: F64 }

// Returns none for a range that has nothing in it.
pub fn Axis.span(self, range: AmountRange) -> Span? {
  if range.is_empty() { return none }
  left = range.above.map(end => @place(end)) else 0.0
  right = range.below.map(end => @place(end)) else 100.0
  Span { left, width: right - left }
}

// Picks the amounts that there's room to label, preferring earlier ones, and puts them in order.
pub fn Axis.labels(self, wanted: [Point]) -> List<Point> {
  var chosen = List<Point>()
  for amount in wanted {
    if chosen.all(other => (@place(other) - @place(amount)).abs() >= label_gap) {
      chosen.push(amount)
    }
  }

  chosen.sorted_by(it => it.thousandths)
}
