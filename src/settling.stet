// Ending the search for an amount, and taking it up again. Either partner may do either.
import calls { Seen }
import server/backend { Now, User }
import ../share/amount { Amount }
import ../share/recipe { Line, Recipe }
import ./access
import ./state { Settlement, State }
import ./tasted_lines

// The amount needn't fit the verdicts, since a compromise is the way out when none does.
// `begun_after` is the recipe's `rewrites()` when the form opened. A page that has been open since
// the release before Rewrite doesn't send it. That counts as 0, which any rewrite makes too late.
export mutation settle(
  user: User,
  edit db: State,
  now: Now,
  book_id: Text,
  recipe_id: Text,
  seen: Seen<Line>,
  amount: Amount,
  begun_after: Int = 0,
) {
  partner = access.partner(db, user, book_id)
  var saved = partner.recipe(db, recipe_id)
  too_late = saved.recipe.why_too_late(begun_after)
  edit line = saved.recipe.lines[position(saved.recipe, seen.value.id)]
  if not line.is_adjusting {
    fail calls.invalid("“{line.name}” is no longer being adjusted.")
  }

  if too_late is some(reason) { fail calls.invalid(reason) }
  seen.check_unchanged(line)

  line = Line { ..line, amount, is_adjusting: false }
  saved.settlements[line.id] = Settlement { partner_id: user.id, at: now }
  partner.save_recipe(edit db, recipe_id, saved)
}

// The line's earlier verdicts count again.
export mutation reopen(
  user: User,
  edit db: State,
  book_id: Text,
  recipe_id: Text,
  seen: Seen<Line>,
) {
  claim if succeeds {
    db.stored_recipe(book_id, recipe_id) is some(it)
      and it.recipe.line(seen.value.id) is some(line)
      and tasted_lines.has_own_name(line, it.recipe)
  }

  partner = access.partner(db, user, book_id)
  var saved = partner.recipe(db, recipe_id)
  at = position(saved.recipe, seen.value.id)
  line = saved.recipe.lines[at]
  if saved.settlements.swap_remove(line.id) is none {
    fail calls.invalid("“{line.name}” isn't settled.")
  }

  seen.check_unchanged(line)

  tasted_lines.check_may_adjust(line, saved.recipe)
  saved.recipe.lines[at].is_adjusting = true
  partner.save_recipe(edit db, recipe_id, saved)
}

fn position(recipe: Recipe, line_id: Int) -> Int {
  recipe.lines.find_where(it => it.id == line_id)
    else fail calls.not_found("That's no longer in the recipe.")
}
