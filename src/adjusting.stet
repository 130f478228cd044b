// How the search for each disputed amount stands.
part adjusting_claims

import server/backend { User }
import ../share/amount { most }
import ../share/range { Range, Tasting }
import ../share/recipe { Line }
import ../share/suggestion { Suggestion }
import ./access
import ./account
import ./history { PastMeal, Seat }
import ./lineage { Lineage }
import ./state { State }

pub data Taster { key seat: Seat, name: Text, tastings: List<Tasting>, range: Range }

// `suggestion` is none if no amount fits the verdicts.
pub data Progress { line: Line, tasters: List<Taster>, overlap: Range, suggestion: Suggestion? }

export query progress(user: User, db: State, book_id: Text, recipe_id: Text) -> List<Progress> {
  // A partner gets an answer for each line that's being adjusted, with a taster for each of the
  // couple.
  claim if db.is_partner(book_id, user.id)
      and db.stored_recipe(book_id, recipe_id) is some(stored) {
    succeeds and result.map(it => it.line) == stored.recipe.lines.filter(it => it.is_adjusting)
  }

  spec couple_size = if db.books.row(book_id)?.partner_id is none { 1 } else { 2 }
  claim if succeeds {
    every it in result { it.tasters.size == couple_size }
  }

  claim if succeeds {
    every it in result {
      it.has_saved_tastings(db, book_id, recipe_id)
        and it.follows_from_tastings()
        and it.is_sound(db, book_id, recipe_id)
    }
  }

  partner = access.partner_unless_relative(db, user, book_id) else return []
  names = account.couples_names(db, partner.book(db))
  meals = partner.meals_of(db, recipe_id)
  saved = partner.recipe(db, recipe_id)
  known = partner.lineage(db, recipe_id)
  answers = saved.recipe.adjusting().map(line => progress_of(line, meals, known, names))
  prove every it in answers {
    it.has_saved_tastings(db, book_id, recipe_id) and it.is_sound(db, book_id, recipe_id)
  } by {
    from_list_to_store(it, db, book_id, recipe_id, meals, known)
  }

  answers
}

fn progress_of(line: Line, meals: [PastMeal], known: Lineage, names: [Text]) -> Progress {
  proved require names.size == 2
    or (names.size == 1 and every past in meals { past.second.is_empty() })
  claim result.line == line and result.tasters.size == names.size
  claim every seat: Seat {
    result.tastings(seat) == history.tastings(meals, known, seat, line)
  }

  claim result.follows_from_tastings()
  claim result.agrees_with(meals, known)

  said = Seat.all.map(seat => history.tastings(meals, known, seat, line))
  Progress {
    line,
    tasters: List.filled_by(names.size, i => Taster {
      seat: Seat.all[i],
      name: names[i],
      tastings: said[i],
      range: range.left_by(said[i]),
    }),
    overlap: range.overlap(said[0], said[1]),
    suggestion: history.suggest(meals, known, line),
  }
}
