// Recording a meal, and each partner's verdicts on it.
part cooking_claims

import calls { Seen }
import time
import server/backend { Tx, User }
import server/private_rows { Private }
import ../share/amount { Amount }
import ../share/batch { Batch, People }
import ../share/range { Verdict }
import ../share/recipe { Line, Note, Recipe }
import ../share/scaling
import ./access { Partner }
import ./account
import ./state { Meal, State }

pub data Used { key line_id: Int, amount: Amount }

// `used` has an amount for each line that's being adjusted, as it went into the pot for `people`.
pub data NewMeal { day: time.Date, people: People, used: List<Used>, note: Note = "" }

// The server doesn't know the cook's time zone, and none is further ahead of UTC than this.
const earliest_zone = 14h

// An earlier one is a slip of the finger. Meals that were saved with one stay.
const earliest_year = 1900

// The meal keeps a copy of the recipe, which therefore has to be the one that the cook saw.
export mutation record(
  user: User,
  edit db: State,
  edit tx: Tx,
  book_id: Text,
  recipe_id: Text,
  seen: Seen<Recipe>,
  new: NewMeal,
) -> Text {
  claim succeeds == may_record(old db, user.id, old tx.now, book_id, recipe_id, seen.value, new)
  claim if succeeds {
    db.stored_meal(book_id, result) is some(it)
      and (it.recipe_id, it.day, it.cook_id, it.note) == (recipe_id, new.day, user.id, new.note)
      and it.batch()
        == Batch { people: new.people, serves: seen.value.serves, growth: seen.value.growth }
      and is_cooked_with(it.cooked, seen.value, new.people, new.used)
  }

  claim if succeeds {
    (old db).stored_meal(book_id, result) is none
      and db.meals.differs_only_at((old db).meals, (book_id, result))
      and identical(db.verdicts, (old db).verdicts)
  }

  partner = access.partner(db, user, book_id)
  saved = partner.recipe(db, recipe_id)
  if saved.is_put_away {
    fail calls.invalid("This recipe has been put away. Bring it back first.")
  }

  seen.check_unchanged(
    saved.recipe,
    message: "The recipe has just been changed. Close this, look it over, and record the meal again.",
  )
  if new.day > time.date(tx.now + earliest_zone) {
    fail calls.invalid("That day hasn't come yet.", field: "day")
  }

  if new.day.year < earliest_year {
    fail calls.invalid("Enter a day in {earliest_year} or later.", field: "day")
  }

  if saved.recipe.why_not_for(new.people) is some(reason) {
    fail calls.invalid(reason, field: "people")
  }

  meal = Meal {
    recipe_id,
    cooked: as_cooked(saved.recipe, new.people, new.used),
    people: new.people,
    day: new.day,
    cook_id: user.id,
    note: new.note,
  }

  check_is_new(db, partner, meal)
  id = tx.new_id()
  db.meals.insert((book_id, id), Private(book_id, meal))
  id
}

fn as_cooked(recipe: Recipe, people: People, used: [Used]) -> Recipe {
  proved require recipe.can_be_for(people)
  claim succeeds == has_every_amount(recipe, used)
  claim if succeeds { is_cooked_with(result, recipe, people, used) }

  var cooked = recipe.scaled_for(people)
  for edit line in cooked.lines {
    if not line.is_adjusting { continue }
    given = used.first_where(it => it.line_id == line.id)
      else fail calls.invalid("Say how much you used for “{line.name}”.")
    line.amount = given.amount
  }

  cooked
}

// Both partners may reach for their phones after the same dinner.
fn check_is_new(db: State, partner: Partner, meal: Meal) {
  claim fails == any id: Text {
    db.stored_meal(partner.book_id, id) is some(it)
      and it.recipe_id == meal.recipe_id
      and it.day == meal.day
      and it.people == meal.people
      and it.cooked == meal.cooked
  }

  for earlier in partner.meals_of(db, meal.recipe_id) {
    if earlier.meal.day == meal.day
        and earlier.meal.people == meal.people
        and earlier.meal.cooked == meal.cooked {
      fail calls.invalid(
        "{account.name_of(db, earlier.meal.cook_id)} has already recorded this meal."
      )
    }
  }
}

// Gives, changes or takes back the caller's own verdict. There's no way to name anyone else's.
export mutation judge(
  user: User,
  edit db: State,
  book_id: Text,
  meal_id: Text,
  line_id: Int,
  verdict: Verdict?,
) {
  claim succeeds == may_judge(old db, user.id, book_id, meal_id, line_id)
  claim if succeeds {
    every id: Int {
      db.stored_verdicts(book_id, meal_id, user.id).get(id)
        == if id == line_id {
          verdict
        } else {
          (old db).stored_verdicts(book_id, meal_id, user.id).get(id)
        }
    }
  }

  claim if succeeds {
    db.verdicts.differs_only_at((old db).verdicts, (book_id, meal_id, user.id))
      and identical(db.meals, (old db).meals)
  }

  partner = access.partner(db, user, book_id)
  if partner.meal(db, meal_id).meal.cooked.line(line_id)?.is_adjusting != true {
    fail calls.invalid("That amount wasn't being adjusted at this meal.")
  }

  var verdicts = partner.verdicts(db, meal_id, user.id)
  if verdict is some(given) { verdicts[line_id] = given } else { _ = verdicts.swap_remove(line_id) }
  key = (book_id, meal_id, user.id)
  if verdicts.is_empty() {
    db.verdicts.remove(key)
  } else {
    db.verdicts.put(key, Private(book_id, verdicts))
  }
}

// For a meal that was recorded by mistake.
export mutation remove(user: User, edit db: State, book_id: Text, meal_id: Text) {
  claim if succeeds {
    (old db).stored_meal(book_id, meal_id)?.cook_id == user.id
      and db.stored_meal(book_id, meal_id) is none
      and db.meals.differs_only_at((old db).meals, (book_id, meal_id))
      and db.verdicts.differs_only_at((old db).verdicts, (book_id, meal_id, user.id))
  }

  partner = access.partner(db, user, book_id)
  if partner.why_not_remove(db, meal_id) is some(reason) { fail calls.forbidden(reason) }
  db.verdicts.remove((book_id, meal_id, user.id))
  db.meals.remove((book_id, meal_id))
}
