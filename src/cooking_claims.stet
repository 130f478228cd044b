// Which meals and verdicts are valid, as NOTES.md has it.
part of cooking

spec fn may_record(
  db: State,
  user_id: Str,
  now: Moment,
  book_id: Str,
  recipe_id: Str,
  seen: Recipe,
  new: NewMeal,
) -> Bool {
  saved = db.stored_recipe(book_id, recipe_id) else return false
  is_repeat = any id: Text {
    db.stored_meal(book_id, id) is some(meal)
      and meal.recipe_id == recipe_id
      and meal.day == new.day
      and meal.people == new.people
      and is_cooked_with(meal.cooked, seen, new.people, new.used)
  }

  db.is_partner(book_id, user_id)
    and saved.recipe == seen
    and not saved.is_put_away
    and new.day.year >= 1900
    and new.day <= time.date(now + 14h)
    and seen.can_be_for(new.people)
    and has_every_amount(seen, new.used)
    and not is_repeat
}

spec fn has_every_amount(recipe: Recipe, used: [Used]) -> Bool {
  every line in recipe.lines {
    not line.is_adjusting or any it in used { it.line_id == line.id }
  }
}

// Whether `cooked` is the recipe at that size, with the amount that was used on each line that's
// being adjusted.
spec fn is_cooked_with(cooked: Recipe, recipe: Recipe, people: People, used: [Used]) -> Bool {
  cooked == Recipe { ..recipe, lines: cooked.lines }
    and cooked.lines == recipe.lines.map(
      line => as_used(line, Batch { people, serves: recipe.serves, growth: recipe.growth }, used)
    )
}

spec fn as_used(line: Line, batch: Batch, used: [Used]) -> Line {
  if not line.is_adjusting {
    written = line.amount else return line
    return Line { ..line, amount: scaling.scaled(written, line.unit, batch) }
  }

  Line { ..line, amount: used.first_where(it => it.line_id == line.id)?.amount }
}

spec fn may_judge(db: State, user_id: Str, book_id: Str, meal_id: Str, line_id: Int) -> Bool {
  meal = db.stored_meal(book_id, meal_id) else return false
  db.is_partner(book_id, user_id) and meal.cooked.line(line_id)?.is_adjusting == true
}
