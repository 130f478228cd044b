// What past meals say about an amount.
import ../share/amount { Amount, most }
import ../share/range { Tasting }
import ../share/recipe { Line }
import ../share/suggestion { Suggestion }
import ./lineage { Lineage }
import ./state { Meal, Verdicts }

// The founder has the first seat. The second is empty until their partner joins.
pub type Seat = first | second

pub data PastMeal { id: Text, meal: Meal, first: Verdicts, second: Verdicts }

pub fn PastMeal.verdict(self, seat: Seat, line_id: Int) -> range.Verdict? {
  if seat is :first { @first.get(line_id) } else { @second.get(line_id) }
}

fn PastMeal.tasting(self, seat: Seat, tasted: Line) -> Tasting? {
  Tasting { amount: try tasted.amount, verdict: try @verdict(seat, tasted.id) }
}

// All that one partner has said of one line, and of those whose place it took.
pub fn tastings(meals: [PastMeal], known: Lineage, seat: Seat, line: Line) -> List<Tasting> {
  var said = List<Tasting>()
  for past in meals {
    for tasted in past.meal.cooked.lines {
      if known.counts(past.meal.cooked, tasted, line) and past.tasting(seat, tasted) is some(it) {
        said.push(it)
      }
    }
  }

  said
}

// Whether `n` is above what this partner called too little at each of these meals, and below what
// they called too much.
pub spec fn allows(meals: [PastMeal], known: Lineage, seat: Seat, line: Line, n: Int) -> Bool {
  every past in meals { past.allows(known, seat, line, n) }
}

spec fn PastMeal.allows(self, known: Lineage, seat: Seat, line: Line, n: Int) -> Bool {
  verdicts = if seat is :first { @first } else { @second }
  every tasted in @meal.cooked.lines {
    if known.counts(@meal.cooked, tasted, line) and tasted.amount is some(used) {
      (n > used.thousandths or verdicts.get(tasted.id) != :too_little)
        and (n < used.thousandths or verdicts.get(tasted.id) != :too_much)
    }
  }
}

pub fn suggest(meals: [PastMeal], known: Lineage, line: Line) -> Suggestion? {
  claim if result is some(it) {
    allows(meals, known, :first, line, it.amount.thousandths)
      and allows(meals, known, :second, line, it.amount.thousandths)
  } else {
    every n in 0..=most {
      not (allows(meals, known, :first, line, n) and allows(meals, known, :second, line, n))
    }
  }

  written = line.amount else panic("a line that's being adjusted has an amount")
  suggestion.suggest(
    tastings(meals, known, :first, line),
    tastings(meals, known, :second, line),
    line.unit,
    written,
  )
}
