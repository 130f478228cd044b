// Writing the same dish out for another number of people.
import calls { Seen }
import server/backend { User }
import ../share/batch { Batch, People }
import ../share/recipe { Line, Recipe }
import ../share/scaling
import ./access
import ./state { SavedRecipe, State }

// `listed` has the lines as the confirmation said they'd be. The page works those out, and one that
// has been open since an earlier release might round them differently.
export mutation rewrite(
  user: User,
  edit db: State,
  book_id: Text,
  id: Text,
  seen: Seen<Recipe>,
  people: People,
  listed: List<Line>,
) {
  spec was = (old db).stored_recipe(book_id, id)

  // It's accepted just when a partner confirms the recipe as it stands, for another size.
  claim succeeds
    == ((old db).is_partner(book_id, user.id)
      and was?.recipe == seen.value
      and people != seen.value.serves
      and seen.value.can_be_for(people)
      and listed == seen.value.lines.map(line => as_scaled(line, seen.value, people)))

  // It saves what was listed, and nothing else changes, not even who settled what.
  claim if succeeds {
    was is some(before)
      and db.stored_recipe(book_id, id) is some(after)
      and after.recipe
        == Recipe { ..before.recipe, serves: people, lines: listed, growth: after.recipe.growth }
      and identical(after, SavedRecipe { ..before, recipe: after.recipe })
  }

  claim if fails { identical(db, old db) }

  // The store never lowers this count, so `seen` can't match the recipe again.
  claim if succeeds {
    db.stored_recipe(book_id, id)?.recipe.rewrites() == seen.value.rewrites() + 1
  }

  // Cooking for any number takes the pot that it did before, so every verdict means what it did.
  claim if succeeds and db.stored_recipe(book_id, id) is some(after) {
    every n: People {
      scaling.are_same_pot(after.recipe.batch_for(n), seen.value.batch_for(n))
    }
  }

  partner = access.partner(db, user, book_id)
  saved = partner.recipe(db, id)
  seen.check_unchanged(
    saved.recipe,
    message: "The recipe has changed since you opened this, so nothing was saved. Close this, and look it over.",
  )
  if people == saved.recipe.serves { fail calls.invalid("The recipe already serves {people}.") }
  if saved.recipe.why_not_for(people) is some(reason) { fail calls.invalid(reason) }

  recipe = saved.recipe.rewritten_for(people)
  if recipe.lines != listed {
    fail calls.invalid("These amounts aren't right for {people}. Reload the page, and try again.")
  }

  partner.save_recipe(edit db, id, SavedRecipe { ..saved, recipe })
}

spec fn as_scaled(line: Line, recipe: Recipe, people: People) -> Line {
  written = line.amount else return line
  batch = Batch { people, serves: recipe.serves, growth: recipe.growth }
  Line { ..line, amount: scaling.scaled(written, line.unit, batch) }
}
