// How the search for each disputed amount stands.
part adjusting_claims

import server/backend { User }
import ../share/amount { most }
import ../share/range { Range, Tasting }
import ../share/recipe { Line, Recipe }
import ../share/suggestion { Suggestion }
import ./access
import ./account
import ./history { History, PastMeal, Seat }
import ./lineage { KeyedRecipe, Lineage }
import ./state { State }

pub data Taster { key seat: Seat, name: Text, tastings: List<Tasting>, range: Range }

// `suggestion` is none if no amount fits the verdicts.
pub data Progress { line: Line, tasters: List<Taster>, overlap: Range, suggestion: Suggestion? }

export query progress(user: User, db: State, book_id: Text, recipe_id: Text) -> List<Progress> {
  // A partner gets an answer for each line that's being adjusted, with a taster for each of the
  // couple.
  claim if db.is_partner(book_id, user.id)
      and db.stored_recipe(book_id, recipe_id) is some(stored) {
    succeeds and result.map(it => it.line) == stored.recipe.lines.filter(it => it.is_adjusting)
  }

  spec couple_size = if db.books.row(book_id)?.partner_id is none { 1 } else { 2 }
  claim if succeeds {
    every it in result { it.tasters.size == couple_size }
  }

  claim if succeeds {
    every it in result {
      it.has_saved_tastings(db, book_id, recipe_id)
        and it.follows_from_tastings()
        and it.is_sound(db, book_id, recipe_id)
    }
  }

  // These two hold whatever was edited, and whatever the recipe's lineage says.
  claim if succeeds { every it in result { it.obeys_its_name(db, book_id, recipe_id) } }
  claim if succeeds { share_no_verdict(result, db, book_id, recipe_id) }

  partner = access.partner_unless_relative(db, user, book_id) else return []
  names = account.couples_names(db, partner.book(db))
  eaten = History(partner.meals_of(db, recipe_id))
  saved = partner.recipe(db, recipe_id)
  known = partner.lineage(db, recipe_id)
  answers = saved.recipe.adjusting().map(line => progress_of(line, eaten, known, names))
  prove every it in answers {
    it.has_saved_tastings(db, book_id, recipe_id) and it.is_sound(db, book_id, recipe_id)
  } by {
    from_list_to_store(it, db, book_id, recipe_id, eaten.meals, known)
  }

  answers
}

fn progress_of(line: Line, eaten: History, known: Lineage, names: [Text]) -> Progress {
  proved require names.size == 2
    or (names.size == 1 and every past in eaten.meals { past.second.is_empty() })
  claim result.line == line and result.tasters.size == names.size
  claim every seat: Seat { result.tastings(seat) == eaten.tastings(known, seat, line) }

  claim result.follows_from_tastings()
  claim result.agrees_with(eaten.meals, known)

  said = Seat.all.map(seat => eaten.tastings(known, seat, line))
  Progress {
    line,
    tasters: List.filled_by(names.size, i => Taster {
      seat: Seat.all[i],
      name: names[i],
      tastings: said[i],
      range: range.left_by(said[i]),
    }),
    overlap: range.overlap(said[0], said[1]),
    suggestion: eaten.suggest(known, line),
  }
}

// A line of a meal, and the line of today's recipe that the verdicts on it count toward.
pub data Link { tried_id: Int, line_id: Int }

export query links(user: User, db: State, book_id: Text, meal_id: Text) -> List<Link> {
  // The page puts a line's suggestion beside these verdicts, so it has to be one that obeys them.
  claim if succeeds
      and db.stored_meal(book_id, meal_id) is some(meal)
      and db.stored_recipe(book_id, meal.recipe_id) is some(saved) {
    are_true(result, db.stored_lineage(book_id, meal.recipe_id), meal.cooked, saved.recipe)
  }

  partner = access.partner(db, user, book_id)
  past = partner.meal(db, meal_id)
  recipe_id = past.meal.recipe_id
  cooked = KeyedRecipe(past.meal.cooked)
  links_to(partner.recipe(db, recipe_id).recipe, cooked, partner.lineage(db, recipe_id))
}

// A line that's still in the recipe comes before any other that has its verdicts too.
fn links_to(recipe: Recipe, cooked: KeyedRecipe, known: Lineage) -> List<Link> {
  claim are_true(result, known, cooked.recipe, recipe)

  cooked.lines.filter(it => it.line.is_adjusting).filter_map(tried => {
    counting = recipe.lines.filter(it => known.counts(cooked, tried, it))
    own = counting.first_where(it => it.id == tried.line.id)
    line = try (own else counting.first_where(it => it.is_adjusting))
    some(Link { tried_id: tried.line.id, line_id: line.id })
  })
}
