// What the claims on `progress` and `links` mean, and the lemma that proves them.
part of adjusting

spec fn Progress.tastings(self, seat: Seat) -> List<Tasting> {
  @tasters.get(Int(seat))?.tastings else []
}

// Whether the tastings are all of the saved verdicts on this line, and no others.
spec fn Progress.has_saved_tastings(self, db: State, book_id: Str, recipe_id: Str) -> Bool {
  opaque
  every seat: Seat {
    every tasting: Tasting {
      @tastings(seat).has(tasting) == has_said(db, book_id, recipe_id, seat, @line, tasting)
    }
  }
}

// Whether the ranges and the suggestion are the ones that share/ has proved.
spec fn Progress.follows_from_tastings(self) -> Bool {
  opaque
  (first, second) = (@tastings(:first), @tastings(:second))
  written = @line.amount else return false
  @suggestion == suggestion.suggest(first, second, @line.unit, written)
    and @overlap == range.overlap(first, second)
    and every i, taster in @tasters {
      Int(taster.seat) == i and taster.range == range.left_by(taster.tastings)
    }
}

// Whether one partner said this of `line` at any meal that's saved for the recipe.
spec fn has_said(
  db: State,
  book_id: Str,
  recipe_id: Str,
  seat: Seat,
  line: Line,
  tasting: Tasting,
) -> Bool {
  known = db.stored_lineage(book_id, recipe_id)
  any id: Text {
    history.stored(db, book_id, id) is some(past)
      and past.meal.recipe_id == recipe_id
      and past.says(known, seat, line, tasting)
  }
}

// The brief's rule, from the saved rows to the reply.
spec fn Progress.is_sound(self, db: State, book_id: Str, recipe_id: Str) -> Bool {
  opaque
  if @suggestion is some(next) {
    suits_both(db, book_id, recipe_id, @line, next.amount.thousandths)
  } else {
    every n in 0..=most { not suits_both(db, book_id, recipe_id, @line, n) }
  }
}

// Whether `n` fits what both said of `line` at every meal that's saved for the recipe.
spec fn suits_both(db: State, book_id: Str, recipe_id: Str, line: Line, n: Int) -> Bool {
  known = db.stored_lineage(book_id, recipe_id)
  every id: Text {
    if history.stored(db, book_id, id) is some(past) and past.meal.recipe_id == recipe_id {
      past.allows(known, :first, line, n) and past.allows(known, :second, line, n)
    }
  }
}

// Whether the suggestion fits every verdict that was given under its line's name and unit.
spec fn Progress.obeys_its_name(self, db: State, book_id: Str, recipe_id: Str) -> Bool {
  next = @suggestion else return true
  every id: Text {
    if history.stored(db, book_id, id) is some(past) and past.meal.recipe_id == recipe_id {
      every tasted in past.meal.cooked.lines {
        if lineage.are_alike(tasted, @line) and tasted.amount is some(used) {
          said = [past.first.get(tasted.id), past.second.get(tasted.id)]
          (next.amount.thousandths > used.thousandths or not said.has(:too_little))
            and (next.amount.thousandths < used.thousandths or not said.has(:too_much))
        }
      }
    }
  }
}

// Whether no line of any meal counts toward two of these. By `has_saved_tastings`, each of them has
// only the verdicts that count toward it.
spec fn share_no_verdict(answers: [Progress], db: State, book_id: Str, recipe_id: Str) -> Bool {
  known = db.stored_lineage(book_id, recipe_id)
  every cooked: Recipe {
    every tasted in cooked.lines {
      every i, one in answers {
        every j, other in answers {
          i == j or not (known.applies(cooked, tasted, one.line) and known.applies(cooked, tasted, other.line))
        }
      }
    }
  }
}

// Whether what was said at the meal `cooked` counts along each of these links.
spec fn are_true(links: [Link], known: Lineage, cooked: Recipe, recipe: Recipe) -> Bool {
  every link in links {
    any tried in cooked.lines {
      any line in recipe.lines {
        (tried.id, line.id) == (link.tried_id, link.line_id) and known.applies(cooked, tried, line)
      }
    }
  }
}

// ## The proof

// An answer that agrees with all of a recipe's meals agrees with the store.
proof fn from_list_to_store(
  answer: Progress,
  db: State,
  book_id: Str,
  recipe_id: Str,
  meals: [PastMeal],
  known: Lineage,
) {
  require history.are_all_meals(meals, db, book_id, recipe_id)
  require identical(db.stored_lineage(book_id, recipe_id), known)
  require answer.agrees_with(meals, known)
  claim answer.has_saved_tastings(db, book_id, recipe_id)
  claim answer.is_sound(db, book_id, recipe_id)

  prove every n: Int {
    suits_both(db, book_id, recipe_id, answer.line, n)
      == (history.allows(meals, known, :first, answer.line, n)
        and history.allows(meals, known, :second, answer.line, n))
  }
}

spec fn Progress.agrees_with(self, meals: [PastMeal], known: Lineage) -> Bool {
  opaque
  history.is_sound(@suggestion, meals, known, @line) and every seat: Seat {
    every tasting: Tasting {
      @tastings(seat).has(tasting) == history.says(meals, known, seat, @line, tasting)
    }
  }
}
