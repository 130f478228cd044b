// How the search for each disputed amount stands.
part adjusting_claims

import server/backend { User }
import ../share/amount { most }
import ../share/batch { Batch }
import ../share/progress { Progress, Seat }
import ../share/range { Tasting }
import ../share/recipe { Line, Recipe }
import ./access
import ./account
import ./history { Counted, PastMeal }
import ./lineage { KeyedRecipe, Lineage, are_alike }
import ./state { State }
import ./tasted_lines

export query progress(user: User, db: State, book_id: Text, recipe_id: Text) -> List<Progress> {
  spec stored = db.stored_recipe(book_id, recipe_id)
  spec saved_meals = SavedMeals { db, book_id, recipe_id }

  // A partner gets an answer for each line that's being adjusted, with a taster for each of the
  // couple.
  claim if db.is_partner(book_id, user.id) and stored is some(saved) {
    succeeds
      and result.map(it => it.line)
        == saved.recipe.lines.filter(it => is_answered(it, saved.recipe))
  }

  spec couple_size = if db.books.row(book_id)?.partner_id is none { 1 } else { 2 }
  claim if succeeds {
    every it in result { it.tasters.size == couple_size }
  }

  claim if succeeds and stored is some(saved) {
    every it in result {
      it.written_for == it.batch
        and it.batch == Batch {
          people: saved.recipe.serves,
          serves: saved.recipe.serves,
          growth: saved.recipe.growth,
        }
    }
  }

  // An answer's ranges and suggestion follow from its tastings, as they do at any other size. So
  // `shown`, in the next two claims, covers the answer itself and all that `Progress.at` makes of
  // it.
  claim if succeeds {
    every sent in result { sent.is_resized(sent) }
  }

  // This holds whatever was edited, since it doesn't go by the recipe's lineage.
  claim if succeeds {
    every sent in result {
      every shown: Progress {
        not shown.is_resized(sent) or obeys_its_name(shown, saved_meals)
      }
    }
  }

  claim if succeeds and stored is some(saved) and db.is_partner(book_id, user.id) {
    any lineage: Lineage {
      traced = TracedMeals { saved_meals, lineage, recipe: saved.recipe }
      db.has_lineage(book_id, recipe_id, lineage)
        and share_no_verdict(result, traced)
        and every sent in result {
          has_saved_tastings(sent, traced)
            and every shown: Progress { not shown.is_resized(sent) or is_sound(shown, traced) }
        }
    }
  }

  partner = access.partner_unless_relative(db, user, book_id) else return []
  names = account.couples_names(db, partner.book(db))
  recipe = KeyedRecipe(partner.recipe(db, recipe_id).recipe)
  (meals, lineage) = (partner.meals_of(db, recipe_id), partner.lineage(db, recipe_id))
  counted = history.count(meals, lineage, recipe)
  batch = recipe.recipe.written_for()
  answers = answered(recipe, lineage).map(line => progress_of(line, batch, counted, names))
  spec traced = TracedMeals { saved_meals, lineage, recipe: recipe.recipe }
  prove every sent in answers {
    has_saved_tastings(sent, traced) and holds_at_every_size(sent, traced)
  } by {
    from_list_to_store(sent, traced, meals, counted)
    at_every_size(sent, traced)
  }

  answers
}

// An earlier version let two lines be adjusted under one name. Only the first has its verdicts, so
// a suggestion for the other could go against them.
fn answered(recipe: KeyedRecipe, lineage: Lineage) -> List<Line> {
  claim result == recipe.recipe.lines.filter(it => is_answered(it, recipe.recipe))

  recipe.recipe.lines.filter(it => it.is_adjusting and lineage.holder(recipe, it) == it)
}

fn progress_of(line: Line, batch: Batch, counted: [Counted], names: [Text]) -> Progress {
  proved require names.size == 2 or (names.size == 1 and every it in counted { it.seat is :first })
  claim result.line == line and result.batch == batch and result.tasters.size == names.size
  claim result.written_for == batch
  claim result.follows_from_tastings() and has_just(result, counted) and result.fits_tastings()

  Progress(
    line,
    batch,
    batch,
    names,
    history.tastings(counted, :first, line),
    history.tastings(counted, :second, line),
  )
}

// The recipe's tasted lines, which keep their verdicts whatever is typed over them.
export query tasted(user: User, db: State, book_id: Text, recipe_id: Text) -> List<Line> {
  partner = access.partner_unless_relative(db, user, book_id) else return []
  recipe = partner.recipe(db, recipe_id).recipe
  ids = tasted_lines.ids_in(recipe, partner.lineage(db, recipe_id), partner.tasted(db, recipe_id))
  recipe.lines.filter(it => ids.has(it.id))
}

// A line of a meal, and the line of today's recipe that the verdicts on it count toward.
pub data Link { tried_id: Int, line_id: Int }

export query links(user: User, db: State, book_id: Text, meal_id: Text) -> List<Link> {
  // The page puts a line's suggestion beside these verdicts, so it has to be one that obeys them.
  claim if succeeds
      and db.stored_meal(book_id, meal_id) is some(meal)
      and db.stored_recipe(book_id, meal.recipe_id) is some(saved) {
    any lineage: Lineage {
      db.has_lineage(book_id, meal.recipe_id, lineage)
        and are_true(result, lineage, meal.cooked, saved.recipe)
    }
  }

  partner = access.partner(db, user, book_id)
  meal = partner.meal(db, meal_id).meal
  recipe = KeyedRecipe(partner.recipe(db, meal.recipe_id).recipe)
  links_to(recipe, meal.cooked, partner.lineage(db, meal.recipe_id))
}

fn links_to(recipe: KeyedRecipe, cooked: Recipe, lineage: Lineage) -> List<Link> {
  claim are_true(result, lineage, cooked, recipe.recipe)

  cooked.adjusting().filter_map(tried => some(Link {
    tried_id: tried.id,
    line_id: (try lineage.holder(recipe, tried)).id,
  }))
}
