// How the search for each disputed amount stands.
part adjusting_claims

import server/backend { User }
import ../share/amount { most }
import ../share/batch { Batch }
import ../share/progress { Progress, Seat }
import ../share/range { Tasting }
import ../share/recipe { Line, Recipe }
import ./access
import ./account
import ./history { Counted, PastMeal }
import ./lineage { KeyedRecipe, Lineage, are_alike }
import ./state { State }
import ./tasted_lines

export query progress(user: User, db: State, book_id: Text, recipe_id: Text) -> List<Progress> {
  spec stored = db.stored_recipe(book_id, recipe_id)

  // A partner gets an answer for each line that's being adjusted, with a taster for each of the
  // couple.
  claim if db.is_partner(book_id, user.id) and stored is some(saved) {
    succeeds
      and result.map(it => it.line)
        == saved.recipe.lines.filter(it => is_answered(it, saved.recipe))
  }

  spec couple_size = if db.books.row(book_id)?.partner_id is none { 1 } else { 2 }
  claim if succeeds {
    every it in result {
      it.tasters.size == couple_size and it.follows_from_tastings()
    }
  }

  claim if succeeds and stored is some(saved) {
    every it in result {
      it.written_for == it.batch
        and it.batch == Batch {
          people: saved.recipe.serves,
          serves: saved.recipe.serves,
          growth: saved.recipe.growth,
        }
    }
  }

  // This holds whatever was edited, since it doesn't go by the recipe's lineage. It and the next
  // claim are also about all that `Progress.at` can make of an answer, which is every size.
  claim if succeeds {
    every it in result {
      obeys_its_name(it, db, book_id, recipe_id)
        and always_obeys_its_name(it, db, book_id, recipe_id)
    }
  }

  claim if succeeds and stored is some(saved) and db.is_partner(book_id, user.id) {
    any lineage: Lineage {
      db.has_lineage(book_id, recipe_id, lineage)
        and share_no_verdict(result, lineage, saved.recipe)
        and every it in result {
          has_saved_tastings(it, db, book_id, recipe_id, lineage, saved.recipe)
            and is_sound(it, db, book_id, recipe_id, lineage, saved.recipe)
            and is_always_sound(it, db, book_id, recipe_id, lineage, saved.recipe)
        }
    }
  }

  partner = access.partner_unless_relative(db, user, book_id) else return []
  names = account.couples_names(db, partner.book(db))
  recipe = KeyedRecipe(partner.recipe(db, recipe_id).recipe)
  (meals, lineage) = (partner.meals_of(db, recipe_id), partner.lineage(db, recipe_id))
  counted = history.count(meals, lineage, recipe)
  batch = recipe.recipe.batch_for(recipe.recipe.serves)
  answers = answered(recipe, lineage).map(line => progress_of(line, batch, counted, names))
  prove every it in answers {
    has_saved_tastings(it, db, book_id, recipe_id, lineage, recipe.recipe)
      and is_sound(it, db, book_id, recipe_id, lineage, recipe.recipe)
      and obeys_its_name(it, db, book_id, recipe_id)
      and is_always_sound(it, db, book_id, recipe_id, lineage, recipe.recipe)
      and always_obeys_its_name(it, db, book_id, recipe_id)
  } by {
    from_list_to_store(it, db, book_id, recipe_id, meals, lineage, recipe.recipe, counted)
    from_tastings_to_suggestion(it, db, book_id, recipe_id, lineage, recipe.recipe)
    at_every_size(it, db, book_id, recipe_id, lineage, recipe.recipe)
  }

  answers
}

// An earlier version let two lines be adjusted under one name. Only the first has its verdicts, so
// a suggestion for the other could go against them.
fn answered(recipe: KeyedRecipe, lineage: Lineage) -> List<Line> {
  claim result == recipe.recipe.lines.filter(it => is_answered(it, recipe.recipe))

  recipe.recipe.lines.filter(it => it.is_adjusting and lineage.holder(recipe, it) == it)
}

fn progress_of(line: Line, batch: Batch, counted: [Counted], names: [Text]) -> Progress {
  proved require names.size == 2 or (names.size == 1 and every it in counted { it.seat is :first })
  claim result.line == line and result.batch == batch and result.tasters.size == names.size
  claim result.written_for == batch
  claim result.follows_from_tastings() and has_just(result, counted) and result.fits_tastings()

  Progress(
    line,
    batch,
    batch,
    names,
    history.tastings(counted, :first, line),
    history.tastings(counted, :second, line),
  )
}

// The recipe's tasted lines, which keep their verdicts whatever is typed over them.
export query tasted(user: User, db: State, book_id: Text, recipe_id: Text) -> List<Line> {
  partner = access.partner_unless_relative(db, user, book_id) else return []
  recipe = partner.recipe(db, recipe_id).recipe
  ids = tasted_lines.ids_in(recipe, partner.lineage(db, recipe_id), partner.tasted(db, recipe_id))
  recipe.lines.filter(it => ids.has(it.id))
}

// A line of a meal, and the line of today's recipe that the verdicts on it count toward.
pub data Link { tried_id: Int, line_id: Int }

export query links(user: User, db: State, book_id: Text, meal_id: Text) -> List<Link> {
  // The page puts a line's suggestion beside these verdicts, so it has to be one that obeys them.
  claim if succeeds
      and db.stored_meal(book_id, meal_id) is some(meal)
      and db.stored_recipe(book_id, meal.recipe_id) is some(saved) {
    any lineage: Lineage {
      db.has_lineage(book_id, meal.recipe_id, lineage)
        and are_true(result, lineage, meal.cooked, saved.recipe)
    }
  }

  partner = access.partner(db, user, book_id)
  meal = partner.meal(db, meal_id).meal
  recipe = KeyedRecipe(partner.recipe(db, meal.recipe_id).recipe)
  links_to(recipe, meal.cooked, partner.lineage(db, meal.recipe_id))
}

fn links_to(recipe: KeyedRecipe, cooked: Recipe, lineage: Lineage) -> List<Link> {
  claim are_true(result, lineage, cooked, recipe.recipe)

  cooked.adjusting().filter_map(tried => some(Link {
    tried_id: tried.id,
    line_id: (try lineage.holder(recipe, tried)).id,
  }))
}
