// Past meals, as the partners see them. All that's shown of one comes from its own copy of the
// recipe.
import time
import server/backend { User }
import ../share/batch { People }
import ../share/progress { Seat }
import ../share/range { Verdict }
import ../share/recipe { Line, Recipe }
import ./access { Partner }
import ./account
import ./history { PastMeal }
import ./state { State }

pub data Opinion { key seat: Seat, name: Text, is_mine: Bool, verdict: Verdict? }

// An amount that was up for a verdict. `line` has what was used.
pub data Tried { line: Line, opinions: List<Opinion> }

pub data MealSummary {
  key id: Text,
  title: Text,
  day: time.Date,
  people: People,
  cook: Text,
  note: Text,
  tried: List<Tried>,
}

pub data MealPage { summary: MealSummary, recipe_id: Text, cooked: Recipe, may_remove: Bool }

export query page(user: User, db: State, book_id: Text, id: Text) -> MealPage {
  partner = access.partner(db, user, book_id)
  past = partner.meal(db, id)
  MealPage {
    summary: summarize(db, partner, past),
    recipe_id: past.meal.recipe_id,
    cooked: past.meal.cooked,
    may_remove: partner.why_not_remove(db, id) is none,
  }
}

// Each of these lists has the newest meal first.
export query diary(user: User, db: State, book_id: Text) -> List<MealSummary> {
  partner = access.partner(db, user, book_id)
  partner.meal_ids(db).map(id => summarize(db, partner, partner.meal(db, id)))
}

export query of_recipe(user: User, db: State, book_id: Text, recipe_id: Text) -> List<MealSummary> {
  partner = access.partner_unless_relative(db, user, book_id) else return []
  partner.meals_of(db, recipe_id).reversed().map(past => summarize(db, partner, past))
}

// Someone who missed a meal, or has forgotten it, shouldn't be asked about it for ever.
const remembered_meals = 3

export query awaiting_me(user: User, db: State, book_id: Text) -> List<MealSummary> {
  partner = access.partner_unless_relative(db, user, book_id) else return []
  var latest = partner.meal_ids(db)
  latest.truncate(remembered_meals)
  latest.map(id => summarize(db, partner, partner.meal(db, id))).filter(lacks_my_verdict)
}

fn lacks_my_verdict(meal: MealSummary) -> Bool {
  meal.tried.any(tried => tried.opinions.any(it => it.is_mine and it.verdict is none))
}

fn summarize(db: State, partner: Partner, past: PastMeal) -> MealSummary {
  (names, own_seat) = (account.couples_names(db, partner.book(db)), partner.seat(db))
  MealSummary {
    id: past.id,
    title: past.meal.cooked.title,
    day: past.meal.day,
    people: past.meal.people,
    cook: account.name_of(db, past.meal.cook_id),
    note: past.meal.note,
    tried: past.meal.cooked.adjusting()
      .map(line => Tried { line, opinions: opinions_on(past, line.id, names, own_seat) }),
  }
}

fn opinions_on(past: PastMeal, line_id: Int, names: [Text], own_seat: Seat) -> List<Opinion> {
  List.filled_by(names.size, i => {
    seat = Seat.all[i]
    Opinion {
      seat,
      name: names[i],
      is_mine: seat == own_seat,
      verdict: past.verdict(seat, line_id),
    }
  })
}
