// What each rule in `State.rules` means. Each is given the saved data before and after a change,
// and the id of the user who made it. A row is none before it's added, and after it's removed.
part of state

// ## People

fn own_name(before: State, after: State, user_id: Str) -> Bool {
  after.names.all_changes(before.names, (id, _, _) => id == user_id)
}

fn own_address(before: State, after: State, user_id: Str) -> Bool {
  after.addresses.all_changes(before.addresses, (id, was, _) => id == user_id and was is none)
}

fn couple_stays(before: State, after: State, user_id: Str) -> Bool {
  after.books.all_changes(before.books, (id, was, now) => match (was, now) {
    (none, some(book)) => book.founder_id == user_id and book.partner_id is none
    (some(old_book), some(book)) => book.founder_id == old_book.founder_id
      and (old_book.partner_id is none or book.partner_id == old_book.partner_id)
    (_, none) => before.is_partner(id, user_id) and before.is_blank(id)
  })
}

fn partners_rename(before: State, after: State, user_id: Str) -> Bool {
  after.books.all_changes(before.books, (id, was, now) => {
    was is none or was?.title == now?.title or before.is_partner(id, user_id)
  })
}

fn only_invited(before: State, after: State, user_id: Str) -> Bool {
  as_partner = after.books.all_changes(before.books, (id, was, now) => {
    was?.partner_id == now?.partner_id
      or (now?.partner_id == user_id and before.invited_as(id, user_id) == :partner)
  })

  as_relative = after.relatives.all_changes(before.relatives, ((book_id, relative_id), _, now) => {
    now is none or (relative_id == user_id and before.invited_as(book_id, user_id) == :relative)
  })

  as_partner and as_relative
}

// An invitation that was left open would let a removed relative back in. One who leaves by choice
// may still have been asked to be the partner.
fn no_way_back(before: State, after: State, user_id: Str) -> Bool {
  after.relatives.all_changes(before.relatives, ((book_id, relative_id), _, now) => {
    has_left = now is none and relative_id == user_id
    has_left or after.invited_as(book_id, relative_id) is none
  })
}

fn State.invited_as(self, book_id: Str, user_id: Str) -> Role? {
  @invitations.get((book_id, try @address_key(user_id)))?.role
}

fn State.address_key(self, user_id: Str) -> Text? { key_of(try @addresses.get(user_id)) }

// Anyone may answer their own invitation, and a relative may leave.
fn partners_host(before: State, after: State, user_id: Str) -> Bool {
  inviting = after.invitations.all_changes(before.invitations, ((book_id, key), _, now) => {
    before.is_partner(book_id, user_id) or (now is none and before.address_key(user_id) == key)
  })

  removing = after.relatives.all_changes(before.relatives, ((book_id, relative_id), _, _) => {
    before.is_partner(book_id, user_id) or relative_id == user_id
  })

  inviting and removing
}

// ## Cooking

fn partners_write(before: State, after: State, user_id: Str) -> Bool {
  after.recipes.all_changes(before.recipes, ((book_id, _), _, now) => {
    before.is_partner(book_id, user_id) and now?.owner == book_id
  })
}

// A meal begins in its recipe's units, and the recipe can't then leave those that were tasted.
fn units_stay(before: State, after: State) -> Bool {
  in_meals = after.meals.all_changes(before.meals, ((book_id, _), _, now) => {
    meal = opened(now) else return true
    saved = opened(after.recipes.get((book_id, meal.recipe_id))) else return false
    meal.cooked.lines.all(line => has_unit_of(saved.recipe, line))
  })

  in_recipes = after.recipes.all_changes(before.recipes, (key, was, now) => {
    (some(earlier), some(saved)) = (opened(was), opened(now)) else return true
    changed = saved.recipe.lines.filter(line => not has_unit_of(earlier.recipe, line))
    changed.is_empty() or before.agrees_on_units(key, changed)
  })

  in_meals and in_recipes
}

fn has_unit_of(recipe: Recipe, line: Line) -> Bool {
  recipe.lines.any(it => it.id == line.id and it.unit == line.unit)
}

// Whether each of these lines has the unit that it had at every meal where it was up for a verdict.
fn State.agrees_on_units(self, recipe_key: (Text, Text), lines: [Line]) -> Bool {
  claim result == every id: Text {
    if @stored_meal(recipe_key.0, id) is some(meal) and meal.recipe_id == recipe_key.1 {
      meal.agrees_on_units(lines)
    }
  }

  keys = @meals.all_with_key(it => it.recipe, recipe_key).keys()
  prove every key in keys {
    key.0 == recipe_key.0 and @stored_meal(key.0, key.1)?.recipe_id == recipe_key.1
  }

  prove every id: Text {
    if @stored_meal(recipe_key.0, id)?.recipe_id == recipe_key.1 { keys.has((recipe_key.0, id)) }
  }

  keys.all(key => opened(@meals.get(key))?.agrees_on_units(lines) != false)
}

pub fn Meal.agrees_on_units(self, lines: [Line]) -> Bool {
  @cooked.lines.all(
    tasted => not tasted.is_adjusting
      or lines.all(it => it.id != tasted.id or it.unit == tasted.unit)
  )
}

// The count never comes round again, so a confirmation fits its recipe for one rewrite at most.
fn rewrites_count(before: State, after: State) -> Bool {
  after.recipes.all_changes(before.recipes, (_, was, now) => {
    (earlier, later) = (opened(was)?.recipe.growth, opened(now)?.recipe.growth)
    later == earlier or (was is not none and later?.rewrites == (earlier?.rewrites else 0) + 1)
  })
}

fn partners_trace(before: State, after: State, user_id: Str) -> Bool {
  origins = after.origins.all_changes(before.origins, ((book_id, _, _), _, now) => {
    before.is_partner(book_id, user_id) and (now is none or now?.owner == book_id)
  })

  names = after.last_names.all_changes(before.last_names, ((book_id, _, _), _, now) => {
    before.is_partner(book_id, user_id) and (now is none or now?.owner == book_id)
  })

  old_ones = after.old_lineages.all_changes(before.old_lineages, ((book_id, _), _, now) => {
    before.is_partner(book_id, user_id) and now is none
  })

  origins and names and old_ones
}

// The claim in main.stet keeps this from any code but the rules.
fn opened<T: Copy + Owned>(row: Private<T>?) -> T? {
  found = try row
  found.read(private_rows.read_as(found.owner))
}

fn meals_are_fixed(before: State, after: State, user_id: Str) -> Bool {
  after.meals.all_changes(before.meals, ((book_id, _), was, now) => {
    before.is_partner(book_id, user_id) and (now is none or (was is none and now?.owner == book_id))
  })
}

fn edits_spare_the_past(before: State, after: State) -> Bool {
  same_recipes = after.recipes.all_changes(before.recipes, (_, _, _) => false)
  same_meals = after.meals.all_changes(before.meals, (_, _, _) => false)
  same_verdicts = after.verdicts.all_changes(before.verdicts, (_, _, _) => false)
  same_recipes or (same_meals and same_verdicts)
}

fn own_verdicts(before: State, after: State, user_id: Str) -> Bool {
  after.verdicts.all_changes(before.verdicts, ((book_id, _, giver_id), _, now) => {
    giver_id == user_id
      and before.is_partner(book_id, user_id)
      and (now is none or now?.owner == book_id)
  })
}

// Without this, a partner could silence the other's verdict by removing the meal that it's about.
fn verdicts_have_meals(before: State, after: State) -> Bool {
  given = after.verdicts.all_changes(before.verdicts, ((book_id, meal_id, _), _, now) => {
    now is none or after.meals.has((book_id, meal_id))
  })

  left = after.meals.all_changes(before.meals, (key, _, now) => {
    now is not none or after.verdicts.count_under(key) == 0
  })

  given and left
}
