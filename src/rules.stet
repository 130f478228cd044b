// What each rule in `State.rules` means. Each is given the saved data before and after a change,
// and the id of the user who made it. A row is none before it's added, and after it's removed.
part of state

// ## People

fn own_name(before: State, after: State, user_id: Str) -> Bool {
  after.names.all_changes(before.names, (id, _, _) => id == user_id)
}

fn own_address(before: State, after: State, user_id: Str) -> Bool {
  after.addresses.all_changes(before.addresses, (id, was, _) => id == user_id and was is none)
}

fn couple_stays(before: State, after: State, user_id: Str) -> Bool {
  after.books.all_changes(before.books, (id, was, now) => match (was, now) {
    (none, some(book)) => book.founder_id == user_id and book.partner_id is none
    (some(old_book), some(book)) => book.founder_id == old_book.founder_id
      and (old_book.partner_id is none or book.partner_id == old_book.partner_id)
    (_, none) => before.is_partner(id, user_id) and before.is_blank(id)
  })
}

fn partners_rename(before: State, after: State, user_id: Str) -> Bool {
  after.books.all_changes(before.books, (id, was, now) => {
    was is none or was?.title == now?.title or before.is_partner(id, user_id)
  })
}

fn only_invited(before: State, after: State, user_id: Str) -> Bool {
  as_partner = after.books.all_changes(before.books, (id, was, now) => {
    was?.partner_id == now?.partner_id
      or (now?.partner_id == user_id and before.invited_as(id, user_id) == :partner)
  })

  as_relative = after.relatives.all_changes(before.relatives, ((book_id, relative_id), _, now) => {
    now is none or (relative_id == user_id and before.invited_as(book_id, user_id) == :relative)
  })

  as_partner and as_relative
}

fn State.invited_as(self, book_id: Str, user_id: Str) -> Role? {
  @invitations.get((book_id, try @addresses.get(user_id)))?.role
}

// Anyone may answer their own invitation, and a relative may leave.
fn partners_host(before: State, after: State, user_id: Str) -> Bool {
  inviting = after.invitations.all_changes(before.invitations, ((book_id, address), _, now) => {
    before.is_partner(book_id, user_id)
      or (now is none and before.addresses.get(user_id) == address)
  })

  removing = after.relatives.all_changes(before.relatives, ((book_id, relative_id), _, _) => {
    before.is_partner(book_id, user_id) or relative_id == user_id
  })

  inviting and removing
}

// ## Cooking

fn partners_write(before: State, after: State, user_id: Str) -> Bool {
  after.recipes.all_changes(before.recipes, ((book_id, _), _, now) => {
    before.is_partner(book_id, user_id) and now?.owner == book_id
  })
}

fn meals_are_fixed(before: State, after: State, user_id: Str) -> Bool {
  after.meals.all_changes(before.meals, ((book_id, _), was, now) => {
    before.is_partner(book_id, user_id) and (now is none or (was is none and now?.owner == book_id))
  })
}

fn edits_spare_the_past(before: State, after: State) -> Bool {
  same_recipes = after.recipes.all_changes(before.recipes, (_, _, _) => false)
  same_meals = after.meals.all_changes(before.meals, (_, _, _) => false)
  same_verdicts = after.verdicts.all_changes(before.verdicts, (_, _, _) => false)
  same_recipes or (same_meals and same_verdicts)
}

fn own_verdicts(before: State, after: State, user_id: Str) -> Bool {
  after.verdicts.all_changes(before.verdicts, ((book_id, _, giver_id), _, now) => {
    giver_id == user_id
      and before.is_partner(book_id, user_id)
      and (now is none or now?.owner == book_id)
  })
}

// Without this, a partner could silence the other's verdict by removing the meal that it's about.
fn verdicts_have_meals(before: State, after: State) -> Bool {
  given = after.verdicts.all_changes(before.verdicts, ((book_id, meal_id, _), _, now) => {
    now is none or after.meals.has((book_id, meal_id))
  })

  left = after.meals.all_changes(before.meals, (key, _, now) => {
    now is not none or after.verdicts.count_under(key) == 0
  })

  given and left
}
