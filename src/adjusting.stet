// How the search for each disputed amount stands.
import server/backend { User }
import ../share/range { Range, Tasting }
import ../share/recipe { Line }
import ../share/suggestion { Suggestion }
import ./access
import ./account
import ./history { PastMeal, Seat }
import ./lineage { Lineage }
import ./state { State }

pub data Taster { key seat: Seat, name: Text, tastings: List<Tasting>, range: Range }

// `line_ids` has the line's own id, and those of the lines whose place it took. `suggestion` is
// none if no amount fits the verdicts.
pub data Progress {
  line: Line,
  line_ids: List<Int> = [],
  tasters: List<Taster>,
  overlap: Range,
  suggestion: Suggestion?,
}

export query progress(user: User, db: State, book_id: Text, recipe_id: Text) -> List<Progress> {
  partner = access.partner_unless_relative(db, user, book_id) else return []
  names = account.couples_names(db, partner.book(db))
  meals = partner.meals_of(db, recipe_id)
  saved = partner.recipe(db, recipe_id)
  saved.recipe.adjusting().map(line => progress_of(line, meals, saved.lineage, names))
}

fn progress_of(line: Line, meals: [PastMeal], known: Lineage, names: [Text]) -> Progress {
  said = Seat.all.map(seat => history.tastings(meals, known, seat, line))
  Progress {
    line,
    line_ids: known.linked_ids(line.id),
    tasters: List.filled_by(names.size, i => Taster {
      seat: Seat.all[i],
      name: names[i],
      tastings: said[i],
      range: range.left_by(said[i]),
    }),
    overlap: range.overlap(said[0], said[1]),
    suggestion: history.suggest(meals, known, line),
  }
}
