// Proves that a book's meals and verdicts make no difference to what anyone but its partners is
// told about it. Nothing calls this code. `fails nothing` makes sure that refusals are compared
// too.
import calls { Edit, Seen }
import server/backend { Now, Tx, User }
import ../share/amount { Amount }
import ../share/batch { People }
import ../share/range { Verdict }
import ../share/recipe { Line, Recipe }
import ./account
import ./adjusting
import ./books
import ./cooking { NewMeal }
import ./family
import ./invitations
import ./meals
import ./recipes
import ./rewriting
import ./settling
import ./state { BookTitle, Role, State }

// A copy of `db` with all of the other's meals and verdicts, and the lineages that come of them.
fn with_secrets_of(db: State, other: State) -> State {
  var swapped = copy db
  swapped.meals = copy other.meals
  swapped.verdicts = copy other.verdicts
  swapped.origins = copy other.origins
  swapped.last_names = copy other.last_names
  swapped.old_lineages = copy other.old_lineages
  swapped
}

type Outcome<T, E> = replied(T) | refused(E)

fn outcome<T: Owned, E>(edit db: State, call: fn(edit State) -> T fails E) -> Outcome<T, E> {
  :replied(call(edit db) catch refusal { return :refused(refusal) })
}

// Whether a call ends the same way with either state's secrets.
fn is_blind<T: Owned, E>(
  db: State,
  other: State,
  call: fn(edit State) -> T fails E,
) -> ProofOnly<Bool> {
  var one = copy db, two = with_secrets_of(db, other)

  // allow(lost-edit): it's a dry run.
  (first, second) = (outcome(edit one, call), outcome(edit two, call))
  proof_only(identical(first, second))
}

// Add a case for each new query.
pub type Query =
  | my_name
  | shelf
  | cover
  | family
  | invitations
  | contents
  | recipe
  | progress
  | tasted
  | links
  | meal
  | diary
  | meals_of_recipe
  | awaiting_me

pub fn no_query_tells(
  db: State,
  other: State,
  user: User,
  query: Query,
  book_id: Text,
  id: Text,
) -> ProofOnly<Bool> fails nothing {
  claim result

  if db.is_partner(book_id, user.id) { return proof_only(true) }
  match query {
    :my_name => is_blind(db, other, it => account.my_name(user, it))
    :shelf => is_blind(db, other, it => books.shelf(user, it))
    :cover => is_blind(db, other, it => books.cover(user, it, book_id))
    :family => is_blind(db, other, it => family.list(user, it, book_id))
    :invitations => is_blind(db, other, it => invitations.mine(user, it))
    :contents => is_blind(db, other, it => recipes.contents(user, it, book_id))
    :recipe => is_blind(db, other, it => recipes.page(user, it, book_id, id))
    :progress => is_blind(db, other, it => adjusting.progress(user, it, book_id, id))
    :tasted => is_blind(db, other, it => adjusting.tasted(user, it, book_id, id))
    :links => is_blind(db, other, it => adjusting.links(user, it, book_id, id))
    :meal => is_blind(db, other, it => meals.page(user, it, book_id, id))
    :diary => is_blind(db, other, it => meals.diary(user, it, book_id))
    :meals_of_recipe => is_blind(db, other, it => meals.of_recipe(user, it, book_id, id))
    :awaiting_me => is_blind(db, other, it => meals.awaiting_me(user, it, book_id))
  }
}

// The mutations that change a saved recipe.
pub type RecipeChange =
  | update(Edit<Recipe>)
  | set_put_away(Bool)
  | settle(Seen<Line>, Amount, Int)
  | reopen(Seen<Line>)
  | rewrite(Seen<Recipe>, People, List<Line>)

fn change_recipe(
  edit db: State,
  user: User,
  now: Now,
  change: RecipeChange,
  book_id: Text,
  id: Text,
) {
  match change {
    :update(edited) => _ = recipes.update(user, edit db, book_id, id, edited)
    :set_put_away(is_put_away) => recipes.set_put_away(user, edit db, book_id, id, is_put_away)
    :settle(seen, amount, begun_after) =>
      settling.settle(user, edit db, now, book_id, id, seen, amount, begun_after)
    :reopen(seen) => settling.reopen(user, edit db, book_id, id, seen)
    :rewrite(seen, people, listed) =>
      rewriting.rewrite(user, edit db, book_id, id, seen, people, listed)
  }
}

// Relatives read the recipes, so a partner's change mustn't copy a secret into one.
pub fn no_recipe_tells(
  db: State,
  other: State,
  user: User,
  now: Now,
  change: RecipeChange,
  book_id: Text,
  id: Text,
) -> ProofOnly<Bool> fails nothing {
  claim result

  var one = copy db, two = with_secrets_of(db, other)

  // allow(lost-edit): it's a dry run.
  change_recipe(edit one, user, now, change, book_id, id) catch _ { return proof_only(true) }

  // allow(lost-edit): it's a dry run.
  change_recipe(edit two, user, now, change, book_id, id) catch _ { return proof_only(true) }
  proof_only(identical(one.stored_recipe(book_id, id), two.stored_recipe(book_id, id)))
}

// Add a case for each new mutation that takes a book.
pub type Mutation =
  | change_recipe(RecipeChange)
  | add_recipe(Recipe)
  | record(Seen<Recipe>, NewMeal)
  | judge(line_id: Int, verdict: Verdict?)
  | remove_meal
  | rename_book(Edit<BookTitle>)
  | discard_book
  | invite(Role, Text)
  | withdraw
  | remove_relative
  | leave
  | accept(Seen<Role>)
  | decline

pub fn no_mutation_tells(
  db: State,
  other: State,
  user: User,
  tx: Tx,
  now: Now,
  mutation: Mutation,
  book_id: Text,
  id: Text,
) -> ProofOnly<Bool> fails nothing {
  claim result

  if db.is_partner(book_id, user.id) { return proof_only(true) }
  match mutation {
    :change_recipe(change) =>
      is_blind(db, other, it => change_recipe(edit it, user, now, change, book_id, id))
    :add_recipe(recipe) => is_blind(db, other, it => {
      var own_tx = copy tx

      // allow(lost-edit): it's a dry run.
      recipes.add(user, edit it, edit own_tx, book_id, recipe)
    })
    :record(seen, new) => is_blind(db, other, it => {
      var own_tx = copy tx

      // allow(lost-edit): it's a dry run.
      cooking.record(user, edit it, edit own_tx, book_id, id, seen, new)
    })
    :judge(line_id, verdict) =>
      is_blind(db, other, it => cooking.judge(user, edit it, book_id, id, line_id, verdict))
    :remove_meal => is_blind(db, other, it => cooking.remove(user, edit it, book_id, id))
    :rename_book(title) => is_blind(db, other, it => books.rename(user, edit it, book_id, title))
    :discard_book => is_blind(db, other, it => books.discard(user, edit it, book_id))
    :invite(role, to) => is_blind(db, other, it => {
      var own_tx = copy tx

      // allow(lost-edit): it's a dry run.
      family.invite(user, edit it, edit own_tx, book_id, role, to)
    })
    :withdraw => is_blind(db, other, it => family.withdraw(user, edit it, book_id, id))
    :remove_relative => is_blind(db, other, it => family.remove(user, edit it, book_id, id))
    :leave => is_blind(db, other, it => family.leave(user, edit it, book_id))
    :accept(role) =>
      is_blind(db, other, it => invitations.accept(user, edit it, now, book_id, role))
    :decline => is_blind(db, other, it => invitations.decline(user, edit it, book_id))
  }
}
