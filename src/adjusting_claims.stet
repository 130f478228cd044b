// What the claims on `progress` and `links` mean.
part of adjusting

// The meals that the store has for one recipe.
data SavedMeals { db: State, book_id: Text, recipe_id: Text }

spec fn SavedMeals.get(self, id: Str) -> PastMeal? {
  past = try history.stored(@db, @book_id, id)
  if past.meal.recipe_id == @recipe_id { past } else { none }
}

// The same, with the lineage that traces each of their lines to a line of today's recipe.
data TracedMeals { saved_meals: SavedMeals, lineage: Lineage, recipe: Recipe }

spec fn TracedMeals.counts_toward(self, tasted: Line, line: Line) -> Bool {
  @lineage.holder_in(@recipe, tasted) == line
}

// Whether this is the first line to be adjusted under its name. Edits allow no second one.
spec fn is_answered(line: Line, recipe: Recipe) -> Bool {
  opaque
  recipe.lines.first_where(it => it.is_adjusting and are_alike(it, line)) == line
}

// Whether the tastings are all of the saved verdicts on this line, and no others.
spec fn has_saved_tastings(answer: Progress, traced: TracedMeals) -> Bool {
  opaque
  every seat: Seat {
    every tasting: Tasting {
      answer.tastings(seat).has(tasting) == any id: Text {
        traced.saved_meals.get(id) is some(past)
          and past.says(traced.lineage, traced.recipe, seat, answer.line, tasting)
      }
    }
  }
}

// The brief's rule, from the saved rows to the reply.
spec fn is_sound(answer: Progress, traced: TracedMeals) -> Bool {
  opaque
  if answer.suggestion is some(next) {
    suits_both(next.amount.thousandths, answer, traced)
  } else {
    every n in 0..=most { not suits_both(n, answer, traced) }
  }
}

// Whether `n`, in the answer's batch, fits what both said of its line at every meal.
spec fn suits_both(n: Int, answer: Progress, traced: TracedMeals) -> Bool {
  every id: Text {
    if traced.saved_meals.get(id) is some(past) {
      every tasted in past.meal.cooked.lines {
        if traced.counts_toward(tasted, answer.line) { past.allows(tasted, n, answer.batch) }
      }
    }
  }
}

// Whether the suggestion fits every verdict that was given under its line's name and unit.
spec fn obeys_its_name(answer: Progress, saved_meals: SavedMeals) -> Bool {
  opaque
  next = answer.suggestion else return true
  every id: Text {
    if saved_meals.get(id) is some(past) {
      every tasted in past.meal.cooked.lines {
        if are_alike(tasted, answer.line) {
          past.allows(tasted, next.amount.thousandths, answer.batch)
        }
      }
    }
  }
}

// Whether no line of any meal counts toward two of these. By `has_saved_tastings`, each of them has
// only the verdicts that count toward it.
spec fn share_no_verdict(answers: [Progress], traced: TracedMeals) -> Bool {
  every tasted: Line {
    every one in answers {
      every other in answers {
        if traced.counts_toward(tasted, one.line) and traced.counts_toward(tasted, other.line) {
          one.line == other.line
        }
      }
    }
  }
}

// Whether what was said at the meal `cooked` counts along each of these links.
spec fn are_true(links: [Link], lineage: Lineage, cooked: Recipe, recipe: Recipe) -> Bool {
  every link in links {
    any tried in cooked.lines {
      tried.id == link.tried_id and lineage.holder_in(recipe, tried)?.id == link.line_id
    }
  }
}

// ## The proof

spec fn has_just(answer: Progress, counted: [Counted]) -> Bool {
  opaque
  every seat: Seat {
    every tasting: Tasting {
      answer.tastings(seat).has(tasting)
        == counted.has(Counted { line: answer.line, seat, tasting })
    }
  }
}

// An answer that has what was counted from all of a recipe's meals has what's in the store.
proof fn from_list_to_store(
  answer: Progress,
  traced: TracedMeals,
  meals: [PastMeal],
  counted: [Counted],
) {
  spec saved = traced.saved_meals

  require history.are_all_meals(meals, saved.db, saved.book_id, saved.recipe_id)
  require history.are_counted(counted, meals, traced.lineage, traced.recipe)
  require has_just(answer, counted)

  claim has_saved_tastings(answer, traced)
}

proof fn from_tastings_to_suggestion(answer: Progress, traced: TracedMeals) {
  require has_saved_tastings(answer, traced) and answer.fits_tastings()
  require is_answered(answer.line, traced.recipe)
  claim is_sound(answer, traced) and obeys_its_name(answer, traced.saved_meals)

  prove every id: Text {
    if traced.saved_meals.get(id) is some(past) {
      every tasted in past.meal.cooked.lines {
        every seat: Seat {
          if traced.counts_toward(tasted, answer.line)
              and tasted.amount is some(amount)
              and past.verdict(seat, tasted.id) is some(verdict) {
            tasting = Tasting { amount, batch: past.meal.batch(), verdict }
            past.says(traced.lineage, traced.recipe, seat, answer.line, tasting)
              and answer.tastings(seat).has(tasting)
          }
        }
      }
    }
  }

  prove every n: Int { answer.allows(n) == suits_both(n, answer, traced) }
  prove every tasted: Line {
    not are_alike(tasted, answer.line) or traced.counts_toward(tasted, answer.line)
  }
}

spec fn holds_at_every_size(sent: Progress, traced: TracedMeals) -> Bool {
  every shown: Progress {
    if shown.is_resized(sent) {
      is_sound(shown, traced) and obeys_its_name(shown, traced.saved_meals)
    }
  }
}

proof fn at_every_size(sent: Progress, traced: TracedMeals) {
  require has_saved_tastings(sent, traced) and is_answered(sent.line, traced.recipe)
  claim holds_at_every_size(sent, traced)

  prove every shown: Progress {
    if shown.is_resized(sent) {
      is_sound(shown, traced) and obeys_its_name(shown, traced.saved_meals)
    }
  } by {
    from_tastings_to_suggestion(shown, traced)
  }
}
