// How the search for each disputed amount stands.
import server/backend { User }
import ../share/range { Range, Tasting }
import ../share/recipe { Line }
import ../share/suggestion { Suggestion }
import ./access
import ./account
import ./history { PastMeal, Seat }
import ./state { State }

pub data Taster { key seat: Seat, name: Text, tastings: List<Tasting>, range: Range }

// `suggestion` is none if no amount fits the verdicts.
pub data Progress { line: Line, tasters: List<Taster>, overlap: Range, suggestion: Suggestion? }

export query progress(user: User, db: State, book_id: Text, recipe_id: Text) -> List<Progress> {
  partner = access.partner_unless_relative(db, user, book_id) else return []
  names = account.couples_names(db, partner.book(db))
  meals = partner.meals_of(db, recipe_id)
  partner.recipe(db, recipe_id).recipe.adjusting().map(line => progress_of(line, meals, names))
}

fn progress_of(line: Line, meals: [PastMeal], names: [Text]) -> Progress {
  said = Seat.all.map(seat => history.tastings(meals, seat, line.id))
  Progress {
    line,
    tasters: List.filled_by(names.size, i => Taster {
      seat: Seat.all[i],
      name: names[i],
      tastings: said[i],
      range: range.left_by(said[i]),
    }),
    overlap: range.overlap(said[0], said[1]),
    suggestion: history.suggest(meals, line),
  }
}
