// Who may see and do what. Queries and mutations begin by asking for a Member or a Partner, and
// don't test the user themselves.
part lineage_rows

import calls
import server/backend { User }
import server/private_rows { Private, Reader }
import server/store
import ../share/progress { Seat }
import ../share/recipe { Line }
import ./addresses
import ./history { PastMeal }
import ./lineage { Lineage }
import ./state { Book, Invitation, Meal, SavedRecipe, State, Verdicts }

// A partner or a relative, who may read a book's recipes. Only this module can make one.
pub check Member { pub readonly book_id: Text, pub readonly is_partner: Bool, reader: Reader }

// One of the couple, who may see and change all of a book. Only this module can make one.
pub check Partner { pub readonly book_id: Text, user_id: Text, member: Member }
  where member.book_id == book_id and member.is_partner

// A stranger gets this whether or not the book exists.
const no_such_book = "That book isn't on your shelf."

pub fn member(db: State, user: User, book_id: Str) -> Member {
  claim succeeds
    == (db.is_partner(book_id, user.id) or db.relatives.row((book_id, user.id)) is not none)
  claim if succeeds {
    result.book_id == book_id and result.is_partner == db.is_partner(book_id, user.id)
  }

  claim if succeeds { result.reader.owner == book_id }

  is_partner = db.is_partner(book_id, user.id)
  if not is_partner and not db.relatives.has((book_id, user.id)) {
    fail calls.not_found(no_such_book)
  }

  Member { book_id, is_partner, reader: private_rows.read_as(book_id) }
}

pub fn partner(db: State, user: User, book_id: Str) -> Partner {
  claim succeeds == db.is_partner(book_id, user.id)
  claim if succeeds { result.book_id == book_id and result.user_id == user.id }

  asking = member(db, user, book_id)
  if not asking.is_partner {
    fail calls.forbidden("That's only for the two who keep this book. You can read its recipes.")
  }

  Partner { book_id, user_id: user.id, member: asking }
}

// For a query on a screen that relatives share, which gives them nothing and doesn't refuse them.
pub fn partner_unless_relative(db: State, user: User, book_id: Str) -> Partner? {
  if member(db, user, book_id).is_partner { partner(db, user, book_id) } else { none }
}

fn Member.open<T: Copy + Owned>(self, row: Private<T>) -> T {
  row.read(@reader) else panic("a row belongs to the book that's in its key")
}

// ## Books

pub fn memberships(db: State, user: User) -> List<Member> {
  kept = db.books.all_with_key(it => it.partner, user.id).keys()
  shared = db.relatives.all_with_key(it => it.user, user.id).keys().map(key => key.0)
  (kept + shared).map(id => member(db, user, id))
}

pub fn Member.book(self, db: State) -> Book { existing_book(db, @book_id) }
pub fn Partner.book(self, db: State) -> Book { existing_book(db, @book_id) }

pub fn Member.may_discard(self, db: State) -> Bool { @is_partner and db.is_blank(@book_id) }

pub fn Partner.seat(self, db: State) -> Seat {
  if @book(db).founder_id == @user_id { :first } else { :second }
}

fn existing_book(db: State, id: Str) -> Book {
  db.books.get(id) else panic("a book that has members or invitations exists")
}

// ## People

pub data RelativeAccount { id: Text, saved_address: Text }

pub fn Partner.relatives(self, db: State) -> List<RelativeAccount> {
  ids = db.relatives.all().under(@book_id).keys().map(key => key.1)
  ids.map(id => RelativeAccount { id, saved_address: saved_address_of(db, id) })
}

// Returns none for someone who isn't one of the book's relatives.
pub fn Partner.relatives_address_key(self, db: State, user_id: Str) -> Text? {
  if db.relatives.has((@book_id, user_id)) { address_key_of(db, user_id) } else { none }
}

pub fn Partner.couples_address_keys(self, db: State) -> List<Text> {
  @book(db).partner_ids().map(id => address_key_of(db, id))
}

// The book's open invitations, with the keys of the addresses that they're to.
pub fn Partner.invitations(self, db: State) -> List<(Text, Invitation)> {
  db.invitations.all().under(@book_id).map(row => (row.key().1, row.value()))
}

// An invitation lets its recipient see the book's title and who keeps it, and no more.
pub data Received { book_id: Text, address_key: Text, book: Book, invitation: Invitation }

pub fn invitation(db: State, user: User, book_id: Str) -> Received {
  address_key = address_key_of(db, user.id)
  found = db.invitations.get((book_id, address_key))
    else fail calls.not_found("That invitation is no longer open.")
  Received { book_id, address_key, book: existing_book(db, book_id), invitation: found }
}

pub fn invitations(db: State, user: User) -> List<Received> {
  keys = db.invitations.all_with_key(it => it.address_key, address_key_of(db, user.id)).keys()
  keys.map(key => invitation(db, user, key.0))
}

fn address_key_of(db: State, user_id: Str) -> Text {
  addresses.key_of(saved_address_of(db, user_id))
}

fn saved_address_of(db: State, user_id: Str) -> Text {
  db.addresses.get(user_id) else panic("joining saves an address")
}

// ## Recipes

fn Member.may_read(self, saved: SavedRecipe) -> Bool { @is_partner or not saved.is_put_away }

// The recipes that this member may read, with their ids.
pub fn Member.recipes(self, db: State) -> List<(Text, SavedRecipe)> {
  all = db.recipes.all().under(@book_id).map(row => (row.key().1, @open(row.value())))
  all.filter(it => @may_read(it.1))
}

pub fn Member.recipe(self, db: State, id: Str) -> SavedRecipe {
  spec stored = db.stored_recipe(@book_id, id)
  claim succeeds == (stored is some(it) and (@is_partner or not it.is_put_away))
  claim if succeeds { identical(stored, some(result)) }

  if db.recipes.get((@book_id, id)).map(row => @open(row)) is some(saved) and @may_read(saved) {
    return saved
  }

  fail calls.not_found("That recipe isn't in this book.")
}

pub fn Partner.recipe(self, db: State, id: Str) -> SavedRecipe { @member.recipe(db, id) }

pub fn Partner.add_recipe(self, edit db: State, id: Str, saved: SavedRecipe) {
  db.recipes.insert((@book_id, id), Private(@book_id, saved))
}

pub fn Partner.save_recipe(self, edit db: State, id: Str, saved: SavedRecipe) {
  claim identical(db.stored_recipe(@book_id, id), some(saved))

  db.recipes.put((@book_id, id), Private(@book_id, saved))
}

// ## Meals and verdicts
// These are all methods of Partner, so nothing that's done for a relative can reach them.

pub fn Partner.meal(self, db: State, id: Str) -> PastMeal {
  claim succeeds == (db.meals.row((@book_id, id)) is not none)
  claim if succeeds {
    result.id == id and db.stored_meal(@book_id, id) == result.meal
  }

  claim if succeeds { identical(history.stored(db, @book_id, id), some(result)) }

  row = db.meals.get((@book_id, id)) else fail calls.not_found("That meal has been removed.")
  book = @book(db)
  PastMeal {
    id,
    meal: @member.open(row),
    first: @verdicts(db, id, book.founder_id),
    second: if book.partner_id is some(second_id) { @verdicts(db, id, second_id) } else { Map() },
  }
}

// The meals that were cooked from one recipe, in the order that they were eaten.
pub fn Partner.meals_of(self, db: State, recipe_id: Str) -> List<PastMeal> {
  claim succeeds and history.are_all_meals(result, db, @book_id, recipe_id)

  keys = db.meals.all_with_key(it => it.recipe, (@book_id, recipe_id)).keys()
  prove every key in keys {
    key.0 == @book_id and db.stored_meal(@book_id, key.1)?.recipe_id == recipe_id
  }

  prove every id: Text {
    if db.stored_meal(@book_id, id)?.recipe_id == recipe_id { keys.has((@book_id, id)) }
  }

  meals = keys.map(key => @meal(db, key.1))
  prove every i, key in keys {
    meals[i].id == key.1 and meals[i].meal.recipe_id == recipe_id
  }

  meals.sorted_by(past => past.meal.day)
}

// Each line that was adjusted at one of a recipe's meals, as it was then.
pub fn Partner.tasted(self, db: State, recipe_id: Str) -> List<Line> {
  claim succeeds and db.has_tasted(@book_id, recipe_id, result)

  @meals_of(db, recipe_id).flat_map(past => past.meal.cooked.adjusting())
}

// The ids of the book's meals, newest first.
pub fn Partner.meal_ids(self, db: State) -> List<Text> {
  db.meals.all_by(it => it.day).under(@book_id).reversed().keys().map(key => key.1)
}

pub fn Partner.verdicts(self, db: State, meal_id: Str, giver_id: Str) -> Verdicts {
  row = db.verdicts.get((@book_id, meal_id, giver_id)) else return Map()
  @member.open(row)
}

// The page asks this too, so that it offers only what would be allowed.
pub fn Partner.why_not_remove(self, db: State, meal_id: Str) -> Literal? {
  if @meal(db, meal_id).meal.cook_id != @user_id {
    return "Only the one who recorded a meal can remove it."
  }

  own = if db.verdicts.has((@book_id, meal_id, @user_id)) { 1 } else { 0 }
  if db.verdicts.count_under((@book_id, meal_id)) > own {
    return "Your partner has given a verdict on this meal, so it has to stay."
  }

  none
}
