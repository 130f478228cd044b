// What past meals say about an amount.
import ../share/amount { Amount, most }
import ../share/range { Tasting }
import ../share/recipe { Line }
import ../share/suggestion { Suggestion }
import ./lineage { KeyedRecipe, Lineage }
import ./state { Meal, State, Verdicts }

// The founder has the first seat. The second is empty until their partner joins.
pub type Seat = first | second

pub data PastMeal { id: Text, meal: Meal, first: Verdicts, second: Verdicts }

// A recipe's meals, with the keys of what was cooked at each.
pub type History { pub readonly meals: List<PastMeal>, pub readonly cooked: List<KeyedRecipe> }
  claim @cooked.size == @meals.size
  claim every i, past in @meals { @cooked[i].recipe == past.meal.cooked }

pub fn History.new(take meals: List<PastMeal>) -> History {
  claim identical(result.meals, old meals)

  cooked = meals.map(past => KeyedRecipe(past.meal.cooked))
  History { meals, cooked }
}

// A meal and the couple's verdicts on it, as the store has them.
pub spec fn stored(db: State, book_id: Str, id: Str) -> PastMeal? {
  book = try db.books.row(book_id)
  PastMeal {
    id,
    meal: try db.stored_meal(book_id, id),
    first: db.stored_verdicts(book_id, id, book.founder_id),
    second: if book.partner_id is some(it) { db.stored_verdicts(book_id, id, it) } else { Map() },
  }
}

// Whether these are all of the meals that the store has for a recipe, and no others.
pub spec fn are_all_meals(meals: [PastMeal], db: State, book_id: Str, recipe_id: Str) -> Bool {
  are_stored = every past in meals {
    past.meal.recipe_id == recipe_id and identical(stored(db, book_id, past.id), some(past))
  }

  are_stored and every id: Text {
    if db.stored_meal(book_id, id)?.recipe_id == recipe_id {
      any past in meals { past.id == id }
    }
  }
}

pub fn PastMeal.verdict(self, seat: Seat, line_id: Int) -> range.Verdict? {
  if seat is :first { @first.get(line_id) } else { @second.get(line_id) }
}

// `ids` saves a search of the lineage for each line that was cooked.
fn PastMeal.tastings(
  self,
  cooked: KeyedRecipe,
  known: Lineage,
  seat: Seat,
  line: Line,
  ids: [Int],
) -> List<Tasting> {
  proved require cooked.recipe == @meal.cooked
  proved require every id: Int {
    ids.has(id) == (id == line.id or known.heirs.has((id, line.id)))
  }

  claim every it: Tasting { result.has(it) == @says(known, seat, line, it) }
  claim every n: Int { range.respects(n, result) == @allows(known, seat, line, n) }

  cooked.lines.filter_map(tasted => {
    if not (ids.has(tasted.line.id) and known.counts(cooked, tasted, line)) { return none }
    some(Tasting { amount: try tasted.line.amount, verdict: try @verdict(seat, tasted.line.id) })
  })
}

// All that one partner has said of one line, and of those whose place it took.
pub fn History.tastings(self, known: Lineage, seat: Seat, line: Line) -> List<Tasting> {
  claim every n: Int {
    range.respects(n, result) == allows(@meals, known, seat, line, n)
  }

  claim every it: Tasting { result.has(it) == says(@meals, known, seat, line, it) }

  ids = known.linked_ids(line.id)
  List
    .filled_by(@meals.size, i => @meals[i].tastings(@cooked[i], known, seat, line, ids))
    .flat_map(it => it)
}

// Whether this partner said that of `line` at any of these meals.
pub spec fn says(meals: [PastMeal], known: Lineage, seat: Seat, line: Line, said: Tasting) -> Bool {
  opaque
  any past in meals { past.says(known, seat, line, said) }
}

pub spec fn PastMeal.says(self, known: Lineage, seat: Seat, line: Line, said: Tasting) -> Bool {
  opaque
  verdicts = if seat is :first { @first } else { @second }
  any tasted in @meal.cooked.lines {
    known.applies(@meal.cooked, tasted, line)
      and tasted.amount == said.amount
      and verdicts.get(tasted.id) == said.verdict
  }
}

// Whether `n` is above what this partner called too little at each of these meals, and below what
// they called too much.
pub spec fn allows(meals: [PastMeal], known: Lineage, seat: Seat, line: Line, n: Int) -> Bool {
  opaque
  every past in meals { past.allows(known, seat, line, n) }
}

pub spec fn PastMeal.allows(self, known: Lineage, seat: Seat, line: Line, n: Int) -> Bool {
  opaque
  verdicts = if seat is :first { @first } else { @second }
  every tasted in @meal.cooked.lines {
    if known.applies(@meal.cooked, tasted, line) and tasted.amount is some(used) {
      (n > used.thousandths or verdicts.get(tasted.id) != :too_little)
        and (n < used.thousandths or verdicts.get(tasted.id) != :too_much)
    }
  }
}

// The brief's rule: the suggestion fits every verdict, and there's none only if no amount would.
pub spec fn is_sound(offered: Suggestion?, meals: [PastMeal], known: Lineage, line: Line) -> Bool {
  opaque
  if offered is some(it) {
    allows(meals, known, :first, line, it.amount.thousandths)
      and allows(meals, known, :second, line, it.amount.thousandths)
  } else {
    every n in 0..=most {
      not (allows(meals, known, :first, line, n) and allows(meals, known, :second, line, n))
    }
  }
}

pub fn History.suggest(self, known: Lineage, line: Line) -> Suggestion? {
  claim is_sound(result, @meals, known, line)

  written = line.amount else panic("a line that's being adjusted has an amount")
  suggestion.suggest(
    @tastings(known, :first, line),
    @tastings(known, :second, line),
    line.unit,
    written,
  )
}
