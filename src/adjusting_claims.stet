// What the claims on `progress` and `links` mean.
part of adjusting

// Whether this is the first line to be adjusted under its name. Edits allow no second one.
spec fn is_answered(line: Line, recipe: Recipe) -> Bool {
  opaque
  recipe.lines.first_where(it => it.is_adjusting and are_alike(it, line)) == line
}

// Whether the tastings are all of the saved verdicts on this line, and no others.
spec fn has_saved_tastings(
  answer: Progress,
  db: State,
  book_id: Str,
  recipe_id: Str,
  lineage: Lineage,
  recipe: Recipe,
) -> Bool {
  opaque
  every seat: Seat {
    every tasting: Tasting {
      answer.tastings(seat).has(tasting) == any id: Text {
        history.stored(db, book_id, id) is some(past)
          and past.meal.recipe_id == recipe_id
          and past.says(lineage, recipe, seat, answer.line, tasting)
      }
    }
  }
}

// The brief's rule, from the saved rows to the reply.
spec fn is_sound(
  answer: Progress,
  db: State,
  book_id: Str,
  recipe_id: Str,
  lineage: Lineage,
  recipe: Recipe,
) -> Bool {
  opaque
  if answer.suggestion is some(next) {
    suits_both(
      db, book_id, recipe_id, lineage, recipe, answer.line, next.amount.thousandths, answer.batch,
    )
  } else {
    every n in 0..=most {
      not suits_both(db, book_id, recipe_id, lineage, recipe, answer.line, n, answer.batch)
    }
  }
}

// Whether `n` fits what both said of `line` at every meal that's saved for the recipe.
spec fn suits_both(
  db: State,
  book_id: Str,
  recipe_id: Str,
  lineage: Lineage,
  recipe: Recipe,
  line: Line,
  n: Int,
  shown: Batch,
) -> Bool {
  every id: Text {
    if history.stored(db, book_id, id) is some(past) and past.meal.recipe_id == recipe_id {
      every tasted in past.meal.cooked.lines {
        if lineage.holder_in(recipe, tasted) == line { past.allows(tasted, n, shown) }
      }
    }
  }
}

// Whether the suggestion fits every verdict that was given under its line's name and unit.
spec fn obeys_its_name(answer: Progress, db: State, book_id: Str, recipe_id: Str) -> Bool {
  next = answer.suggestion else return true
  every id: Text {
    if history.stored(db, book_id, id) is some(past) and past.meal.recipe_id == recipe_id {
      every tasted in past.meal.cooked.lines {
        if are_alike(tasted, answer.line) {
          past.allows(tasted, next.amount.thousandths, answer.batch)
        }
      }
    }
  }
}

spec fn is_always_sound(
  sent: Progress,
  db: State,
  book_id: Str,
  recipe_id: Str,
  lineage: Lineage,
  recipe: Recipe,
) -> Bool {
  opaque
  every shown: Progress {
    not shown.is_resized(sent) or is_sound(shown, db, book_id, recipe_id, lineage, recipe)
  }
}

spec fn always_obeys_its_name(sent: Progress, db: State, book_id: Str, recipe_id: Str) -> Bool {
  opaque
  every shown: Progress {
    not shown.is_resized(sent) or obeys_its_name(shown, db, book_id, recipe_id)
  }
}

// Whether no line of any meal counts toward two of these. By `has_saved_tastings`, each of them has
// only the verdicts that count toward it.
spec fn share_no_verdict(answers: [Progress], lineage: Lineage, recipe: Recipe) -> Bool {
  every tasted: Line {
    every one in answers {
      every other in answers {
        holder = lineage.holder_in(recipe, tasted)
        one.line == other.line or holder != one.line or holder != other.line
      }
    }
  }
}

// Whether what was said at the meal `cooked` counts along each of these links.
spec fn are_true(links: [Link], lineage: Lineage, cooked: Recipe, recipe: Recipe) -> Bool {
  every link in links {
    any tried in cooked.lines {
      tried.id == link.tried_id and lineage.holder_in(recipe, tried)?.id == link.line_id
    }
  }
}

// ## The proof

spec fn has_just(answer: Progress, counted: [Counted]) -> Bool {
  opaque
  every seat: Seat {
    every tasting: Tasting {
      answer.tastings(seat).has(tasting)
        == counted.has(Counted { line: answer.line, seat, tasting })
    }
  }
}

// An answer that has what was counted from all of a recipe's meals has what's in the store.
proof fn from_list_to_store(
  answer: Progress,
  db: State,
  book_id: Str,
  recipe_id: Str,
  meals: [PastMeal],
  lineage: Lineage,
  recipe: Recipe,
  counted: [Counted],
) {
  require history.are_all_meals(meals, db, book_id, recipe_id) and has_just(answer, counted)
  require history.are_counted(counted, meals, lineage, recipe)
  claim has_saved_tastings(answer, db, book_id, recipe_id, lineage, recipe)
}

proof fn from_tastings_to_suggestion(
  answer: Progress,
  db: State,
  book_id: Str,
  recipe_id: Str,
  lineage: Lineage,
  recipe: Recipe,
) {
  require has_saved_tastings(answer, db, book_id, recipe_id, lineage, recipe)
    and answer.fits_tastings()
  require is_answered(answer.line, recipe)
  claim is_sound(answer, db, book_id, recipe_id, lineage, recipe)
  claim obeys_its_name(answer, db, book_id, recipe_id)

  prove every id: Text {
    if history.stored(db, book_id, id) is some(past) and past.meal.recipe_id == recipe_id {
      every tasted in past.meal.cooked.lines {
        every seat: Seat {
          if lineage.holder_in(recipe, tasted) == answer.line
              and tasted.amount is some(amount)
              and past.verdict(seat, tasted.id) is some(verdict) {
            past.says(lineage, recipe, seat, answer.line, Tasting {
              amount,
              batch: past.meal.batch(),
              verdict,
            }) and answer.tastings(seat).has(Tasting { amount, batch: past.meal.batch(), verdict })
          }
        }
      }
    }
  }

  prove every n: Int {
    answer.allows(n)
      == suits_both(db, book_id, recipe_id, lineage, recipe, answer.line, n, answer.batch)
  }

  prove every tasted: Line {
    not are_alike(tasted, answer.line) or lineage.holder_in(recipe, tasted) == answer.line
  }
}

proof fn at_every_size(
  sent: Progress,
  db: State,
  book_id: Str,
  recipe_id: Str,
  lineage: Lineage,
  recipe: Recipe,
) {
  require has_saved_tastings(sent, db, book_id, recipe_id, lineage, recipe)
    and is_answered(sent.line, recipe)
  claim is_always_sound(sent, db, book_id, recipe_id, lineage, recipe)
  claim always_obeys_its_name(sent, db, book_id, recipe_id)

  prove every shown: Progress {
    if shown.is_resized(sent) {
      is_sound(shown, db, book_id, recipe_id, lineage, recipe)
        and obeys_its_name(shown, db, book_id, recipe_id)
    }
  } by {
    from_tastings_to_suggestion(shown, db, book_id, recipe_id, lineage, recipe)
  }
}
