// Past meals, as the partners see them. All that's shown of one comes from its own copy of the
// recipe.
import time
import server/backend { User }
import ../share/range { Verdict }
import ../share/recipe { Line, Recipe }
import ./access { Partner }
import ./account
import ./history { PastMeal, Seat }
import ./lineage { Lineage }
import ./state { State }

pub data Opinion { key seat: Seat, name: Text, is_mine: Bool, verdict: Verdict? }

// An amount that was up for a verdict. `line` has what was used.
pub data Tried { line: Line, opinions: List<Opinion> }

pub data MealSummary {
  key id: Text,
  title: Text,
  day: time.Date,
  cook: Text,
  note: Text,
  tried: List<Tried>,
}

// A line of a meal, and the line of today's recipe that the verdicts on it count toward.
pub data Link { tried_id: Int, line_id: Int }

pub data MealPage {
  summary: MealSummary,
  recipe_id: Text,
  cooked: Recipe,
  links: List<Link>,
  may_remove: Bool,
}

export query page(user: User, db: State, book_id: Text, id: Text) -> MealPage {
  // The page puts a line's suggestion beside these verdicts, so it has to be one that obeys them.
  claim if succeeds and db.stored_recipe(book_id, result.recipe_id) is some(saved) {
    are_true(result.links, db.stored_lineage(book_id, result.recipe_id), result.cooked, saved.recipe)
  }

  partner = access.partner(db, user, book_id)
  past = partner.meal(db, id)
  recipe_id = past.meal.recipe_id
  saved = partner.recipe(db, recipe_id)
  MealPage {
    summary: summarize(db, partner, past),
    recipe_id,
    cooked: past.meal.cooked,
    links: links_to(saved.recipe, past.meal.cooked, partner.lineage(db, recipe_id)),
    may_remove: partner.why_not_remove(db, id) is none,
  }
}

fn links_to(recipe: Recipe, cooked: Recipe, known: Lineage) -> List<Link> {
  cooked.adjusting().filter_map(tried => {
    line = try recipe.adjusting().first_where(it => known.links(tried, it))
    some(Link { tried_id: tried.id, line_id: line.id })
  })
}

spec fn are_true(links: [Link], known: Lineage, cooked: Recipe, recipe: Recipe) -> Bool {
  every link in links {
    any tried in cooked.lines {
      any line in recipe.lines {
        (tried.id, line.id) == (link.tried_id, link.line_id) and known.applies(cooked, tried, line)
      }
    }
  }
}

// Each of these lists has the newest meal first.
export query diary(user: User, db: State, book_id: Text) -> List<MealSummary> {
  partner = access.partner(db, user, book_id)
  partner.meal_ids(db).map(id => summarize(db, partner, partner.meal(db, id)))
}

export query of_recipe(user: User, db: State, book_id: Text, recipe_id: Text) -> List<MealSummary> {
  partner = access.partner_unless_relative(db, user, book_id) else return []
  partner.meals_of(db, recipe_id).reversed().map(past => summarize(db, partner, past))
}

// Someone who missed a meal, or has forgotten it, shouldn't be asked about it for ever.
const remembered_meals = 3

export query awaiting_me(user: User, db: State, book_id: Text) -> List<MealSummary> {
  partner = access.partner_unless_relative(db, user, book_id) else return []
  var latest = partner.meal_ids(db)
  latest.truncate(remembered_meals)
  latest.map(id => summarize(db, partner, partner.meal(db, id))).filter(lacks_my_verdict)
}

fn lacks_my_verdict(meal: MealSummary) -> Bool {
  meal.tried.any(tried => tried.opinions.any(it => it.is_mine and it.verdict is none))
}

fn summarize(db: State, partner: Partner, past: PastMeal) -> MealSummary {
  (names, own_seat) = (account.couples_names(db, partner.book(db)), partner.seat(db))
  MealSummary {
    id: past.id,
    title: past.meal.cooked.title,
    day: past.meal.day,
    cook: account.name_of(db, past.meal.cook_id),
    note: past.meal.note,
    tried: past.meal.cooked.adjusting()
      .map(line => Tried { line, opinions: opinions_on(past, line.id, names, own_seat) }),
  }
}

fn opinions_on(past: PastMeal, line_id: Int, names: [Text], own_seat: Seat) -> List<Opinion> {
  List.filled_by(names.size, i => {
    seat = Seat.all[i]
    Opinion {
      seat,
      name: names[i],
      is_mine: seat == own_seat,
      verdict: past.verdict(seat, line_id),
    }
  })
}
