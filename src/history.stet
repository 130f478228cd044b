// What past meals say about an amount.
import ../share/amount { Amount, most }
import ../share/range { Tasting }
import ../share/recipe { Line }
import ../share/suggestion { Suggestion }
import ./state { Meal, Verdicts }

// The founder has the first seat. The second is empty until their partner joins.
pub type Seat = first | second

pub data PastMeal { id: Text, meal: Meal, first: Verdicts, second: Verdicts }

pub fn PastMeal.verdict(self, seat: Seat, line_id: Int) -> range.Verdict? {
  if seat is :first { @first.get(line_id) } else { @second.get(line_id) }
}

fn PastMeal.tasting(self, seat: Seat, line_id: Int) -> Tasting? {
  Tasting { amount: try @meal.cooked.line(line_id)?.amount, verdict: try @verdict(seat, line_id) }
}

// All that one partner has said of one line.
pub fn tastings(meals: [PastMeal], seat: Seat, line_id: Int) -> List<Tasting> {
  meals.filter_map(past => past.tasting(seat, line_id))
}

// Whether `n` is above what either partner called too little at this meal, and below what either
// called too much.
spec fn PastMeal.allows(self, line_id: Int, n: Int) -> Bool {
  used = @meal.cooked.line(line_id)?.amount else return true
  (one, other) = (@first.get(line_id), @second.get(line_id))
  (n > used.thousandths or (one != :too_little and other != :too_little))
    and (n < used.thousandths or (one != :too_much and other != :too_much))
}

pub fn suggest(meals: [PastMeal], line: Line) -> Suggestion? {
  claim if result is some(it) {
    every past in meals { past.allows(line.id, it.amount.thousandths) }
  } else {
    every n in 0..=most {
      any past in meals { not past.allows(line.id, n) }
    }
  }

  written = line.amount else panic("a line that's being adjusted has an amount")
  suggestion.suggest(
    tastings(meals, :first, line.id),
    tastings(meals, :second, line.id),
    line.unit,
    written,
  )
}
