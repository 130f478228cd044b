// What past meals say about an amount.
import ../share/batch { Batch }
import ../share/progress { Seat }
import ../share/range { Tasting }
import ../share/recipe { Line, Recipe }
import ../share/scaling { excess }
import ./lineage { KeyedRecipe, Lineage }
import ./state { Meal, State, Verdicts }

pub data PastMeal { id: Text, meal: Meal, first: Verdicts, second: Verdicts }

// A meal and the couple's verdicts on it, as the store has them.
pub spec fn stored(db: State, book_id: Str, id: Str) -> PastMeal? {
  book = try db.books.row(book_id)
  PastMeal {
    id,
    meal: try db.stored_meal(book_id, id),
    first: db.stored_verdicts(book_id, id, book.founder_id),
    second: if book.partner_id is some(it) { db.stored_verdicts(book_id, id, it) } else { Map() },
  }
}

// Whether these are all of the meals that the store has for a recipe, and no others.
pub spec fn are_all_meals(meals: [PastMeal], db: State, book_id: Str, recipe_id: Str) -> Bool {
  are_stored = every past in meals {
    past.meal.recipe_id == recipe_id and identical(stored(db, book_id, past.id), some(past))
  }

  are_stored and every id: Text {
    if db.stored_meal(book_id, id)?.recipe_id == recipe_id {
      any past in meals { past.id == id }
    }
  }
}

pub fn PastMeal.verdict(self, seat: Seat, line_id: Int) -> range.Verdict? {
  if seat is :first { @first.get(line_id) } else { @second.get(line_id) }
}

// One verdict, and the line of today's recipe that it counts toward.
pub data Counted { line: Line, seat: Seat, tasting: Tasting }

// Every verdict from these meals that counts toward a line, in the order of the meals.
pub fn count(meals: [PastMeal], lineage: Lineage, recipe: KeyedRecipe) -> List<Counted> {
  claim are_counted(result, meals, lineage, recipe.recipe)
  claim (every it in result { it.seat is :first })
    or any past in meals { not past.second.is_empty() }

  meals.flat_map(past => past.count(lineage, recipe))
}

fn PastMeal.count(self, lineage: Lineage, recipe: KeyedRecipe) -> List<Counted> {
  claim every it: Counted {
    result.has(it) == @says(lineage, recipe.recipe, it.seat, it.line, it.tasting)
  }

  @meal.cooked.lines.flat_map(tasted => @count_one(lineage, recipe, tasted))
}

fn PastMeal.count_one(self, lineage: Lineage, recipe: KeyedRecipe, tasted: Line) -> List<Counted> {
  claim every it: Counted {
    result.has(it)
      == (lineage.holder_in(recipe.recipe, tasted) == it.line
        and tasted.amount == it.tasting.amount
        and @meal.batch() == it.tasting.batch
        and @verdict(it.seat, tasted.id) == it.tasting.verdict)
  }

  if not (@first.has(tasted.id) or @second.has(tasted.id)) { return [] }
  (some(line), some(amount)) = (lineage.holder(recipe, tasted), tasted.amount) else return []
  Seat.all.filter_map(seat => {
    some(Counted {
      line,
      seat,
      tasting: Tasting { amount, batch: @meal.batch(), verdict: try @verdict(seat, tasted.id) },
    })
  })
}

// All that one partner has said of one line.
pub fn tastings(counted: [Counted], seat: Seat, line: Line) -> List<Tasting> {
  claim every tasting: Tasting {
    result.has(tasting) == counted.has(Counted { line, seat, tasting })
  }

  counted.filter(it => it.seat == seat and it.line == line).map(it => it.tasting)
}

// Whether these are all of the verdicts from those meals that count toward a line, and no others.
pub spec fn are_counted(
  counted: [Counted],
  meals: [PastMeal],
  lineage: Lineage,
  recipe: Recipe,
) -> Bool {
  opaque
  every it: Counted {
    counted.has(it)
      == any past in meals { past.says(lineage, recipe, it.seat, it.line, it.tasting) }
  }
}

// Whether this partner said that of `line` at this meal.
pub spec fn PastMeal.says(
  self,
  lineage: Lineage,
  recipe: Recipe,
  seat: Seat,
  line: Line,
  said: Tasting,
) -> Bool {
  opaque
  verdicts = if seat is :first { @first } else { @second }
  any tasted in @meal.cooked.lines {
    lineage.holder_in(recipe, tasted) == line
      and tasted.amount == said.amount
      and @meal.batch() == said.batch
      and verdicts.get(tasted.id) == said.verdict
  }
}

// Whether `n`, in the batch that's shown, is above this amount if either partner called it too
// little, and below it if either called it too much.
pub spec fn PastMeal.allows(self, tasted: Line, n: Int, shown: Batch) -> Bool {
  used = tasted.amount else return true
  over = excess(n, shown, used, @meal.batch(), tasted.unit)
  (first, second) = (@first.get(tasted.id), @second.get(tasted.id))
  (over > 0 or (first != :too_little and second != :too_little))
    and (over < 0 or (first != :too_much and second != :too_much))
}
