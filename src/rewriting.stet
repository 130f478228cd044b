// Writing the same dish out for another number of people.
import calls { Seen }
import server/backend { User }
import ../share/batch { People }
import ../share/recipe { Line, Recipe }
import ./access
import ./state { SavedRecipe, State }

// `listed` has the lines as the confirmation said they'd be. The page works those out, and one that
// has been open since an earlier release might round them differently.
export mutation rewrite(
  user: User,
  edit db: State,
  book_id: Text,
  id: Text,
  seen: Seen<Recipe>,
  people: People,
  listed: List<Line>,
) {
  partner = access.partner(db, user, book_id)
  saved = partner.recipe(db, id)
  seen.check_unchanged(
    saved.recipe,
    message: "The recipe has changed since you opened this, so nothing was saved. Close this, and look it over.",
  )
  if people == saved.recipe.serves { fail calls.invalid("The recipe already serves {people}.") }
  if saved.recipe.why_not_for(people) is some(reason) { fail calls.invalid(reason) }

  recipe = saved.recipe.rewritten_for(people)
  if recipe.lines != listed {
    fail calls.invalid("These amounts aren't right for {people}. Reload the page, and try again.")
  }

  partner.save_recipe(edit db, id, SavedRecipe { ..saved, recipe })
}
