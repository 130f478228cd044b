// What the claims on `progress` and `links` mean.
part of adjusting

// Whether this is the first line to be adjusted under its name. Edits allow no second one.
spec fn is_answered(line: Line, recipe: Recipe) -> Bool {
  opaque
  recipe.lines.first_where(it => it.is_adjusting and are_alike(it, line)) == line
}

spec fn Progress.tastings(self, seat: Seat) -> List<Tasting> {
  @tasters.get(Int(seat))?.tastings else []
}

// Whether the tastings are all of the saved verdicts on this line, and no others.
spec fn Progress.has_saved_tastings(
  self,
  db: State,
  book_id: Str,
  recipe_id: Str,
  known: Lineage,
  recipe: Recipe,
) -> Bool {
  opaque
  every seat: Seat {
    every tasting: Tasting {
      @tastings(seat).has(tasting) == any id: Text {
        history.stored(db, book_id, id) is some(past)
          and past.meal.recipe_id == recipe_id
          and past.says(known, recipe, seat, @line, tasting)
      }
    }
  }
}

// Whether the ranges and the suggestion are the ones that share/ has proved.
spec fn Progress.follows_from_tastings(self) -> Bool {
  opaque
  (first, second) = (@tastings(:first), @tastings(:second))
  written = @line.amount else return false
  @suggestion == suggestion.suggest(first, second, @line.unit, written)
    and @overlap == range.overlap(first, second)
    and every i, taster in @tasters {
      Int(taster.seat) == i and taster.range == range.left_by(taster.tastings)
    }
}

// The brief's rule, from the saved rows to the reply.
spec fn Progress.is_sound(
  self,
  db: State,
  book_id: Str,
  recipe_id: Str,
  known: Lineage,
  recipe: Recipe,
) -> Bool {
  opaque
  if @suggestion is some(next) {
    suits_both(db, book_id, recipe_id, known, recipe, @line, next.amount.thousandths)
  } else {
    every n in 0..=most {
      not suits_both(db, book_id, recipe_id, known, recipe, @line, n)
    }
  }
}

// Whether `n` fits what both said of `line` at every meal that's saved for the recipe.
spec fn suits_both(
  db: State,
  book_id: Str,
  recipe_id: Str,
  known: Lineage,
  recipe: Recipe,
  line: Line,
  n: Int,
) -> Bool {
  every id: Text {
    if history.stored(db, book_id, id) is some(past) and past.meal.recipe_id == recipe_id {
      every tasted in past.meal.cooked.lines {
        if known.holder_in(recipe, tasted) == line { past.allows(tasted, n) }
      }
    }
  }
}

// Whether the suggestion fits every verdict that was given under its line's name and unit.
spec fn Progress.obeys_its_name(self, db: State, book_id: Str, recipe_id: Str) -> Bool {
  next = @suggestion else return true
  every id: Text {
    if history.stored(db, book_id, id) is some(past) and past.meal.recipe_id == recipe_id {
      every tasted in past.meal.cooked.lines {
        if are_alike(tasted, @line) { past.allows(tasted, next.amount.thousandths) }
      }
    }
  }
}

// Whether no line of any meal counts toward two of these. By `has_saved_tastings`, each of them has
// only the verdicts that count toward it.
spec fn share_no_verdict(answers: [Progress], known: Lineage, recipe: Recipe) -> Bool {
  every tasted: Line {
    every one in answers {
      every other in answers {
        holder = known.holder_in(recipe, tasted)
        one.line == other.line or holder != one.line or holder != other.line
      }
    }
  }
}

// Whether what was said at the meal `cooked` counts along each of these links.
spec fn are_true(links: [Link], known: Lineage, cooked: Recipe, recipe: Recipe) -> Bool {
  every link in links {
    any tried in cooked.lines {
      tried.id == link.tried_id and known.holder_in(recipe, tried)?.id == link.line_id
    }
  }
}

// ## The proof

spec fn Progress.has_just(self, counted: [Counted]) -> Bool {
  opaque
  every seat: Seat {
    every tasting: Tasting {
      @tastings(seat).has(tasting) == counted.has(Counted { line: @line, seat, tasting })
    }
  }
}

spec fn Progress.fits_tastings(self) -> Bool {
  opaque
  if @suggestion is some(next) {
    @allows(next.amount.thousandths)
  } else {
    every n in 0..=most { not @allows(n) }
  }
}

spec fn Progress.allows(self, n: Int) -> Bool {
  range.respects(n, @tastings(:first)) and range.respects(n, @tastings(:second))
}

// An answer that has what was counted from all of a recipe's meals has what's in the store.
proof fn from_list_to_store(
  answer: Progress,
  db: State,
  book_id: Str,
  recipe_id: Str,
  meals: [PastMeal],
  known: Lineage,
  recipe: Recipe,
  counted: [Counted],
) {
  require history.are_all_meals(meals, db, book_id, recipe_id) and answer.has_just(counted)
  require history.are_counted(counted, meals, known, recipe)
  claim answer.has_saved_tastings(db, book_id, recipe_id, known, recipe)
}

proof fn from_tastings_to_suggestion(
  answer: Progress,
  db: State,
  book_id: Str,
  recipe_id: Str,
  known: Lineage,
  recipe: Recipe,
) {
  require answer.has_saved_tastings(db, book_id, recipe_id, known, recipe)
    and answer.fits_tastings()
  require is_answered(answer.line, recipe)
  claim answer.is_sound(db, book_id, recipe_id, known, recipe)
  claim answer.obeys_its_name(db, book_id, recipe_id)

  prove every id: Text {
    if history.stored(db, book_id, id) is some(past) and past.meal.recipe_id == recipe_id {
      every tasted in past.meal.cooked.lines {
        every seat: Seat {
          if known.holder_in(recipe, tasted) == answer.line
              and tasted.amount is some(amount)
              and past.verdict(seat, tasted.id) is some(verdict) {
            past.says(known, recipe, seat, answer.line, Tasting { amount, verdict })
              and answer.tastings(seat).has(Tasting { amount, verdict })
          }
        }
      }
    }
  }

  prove every n: Int {
    answer.allows(n) == suits_both(db, book_id, recipe_id, known, recipe, answer.line, n)
  }

  prove every tasted: Line {
    not are_alike(tasted, answer.line) or known.holder_in(recipe, tasted) == answer.line
  }
}
