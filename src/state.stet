// What the server saves, and the rules that every change has to follow. Rows are held in memory,
// and each change is synced to a log on disk before the reply is sent.
part rules
part stored

import time
import server/members
import server/private_rows { Private }
import server/saved_state
import server/store
import ../share/batch { Batch, People }
import ../share/range { Verdict }
import ../share/recipe { Line, LineName, Note, Recipe }
import ./addresses { key_of }
import ./lineage { Lineage }
import ./old_lineage { OldLineage }

// A form shows the message that follows each `where`.
pub type UserName = Text
  where not it.is_blank() and it.char_count() <= 40, "Enter a name of up to 40 characters."

pub type BookTitle = Text
  where not it.is_blank() and it.char_count() <= 60, "Name the book, in up to 60 characters."

// The founder and the partner are equals. A book has no room for a third.
pub data Book { title: BookTitle, founder_id: Text, partner_id: Text? = none }

pub fn Book.partner_ids(self) -> List<Text> {
  if @partner_id is some(id) { [@founder_id, id] } else { [@founder_id] }
}

pub data BookIndexes { partner: store.Index<Text> }

pub BookIndexes is store.Indexes<Text, Book> {
  fn add_keys(edit self, _id: Text, book: Book) {
    @partner.add(book.founder_id)
    if book.partner_id is some(id) { @partner.add(id) }
  }
}

pub data Relative { since: Moment }
pub data RelativeIndexes { user: store.Index<Text> }

pub RelativeIndexes is store.Indexes<(Text, Text), Relative> {
  fn add_keys(edit self, key: (Text, Text), _relative: Relative) { @user.add(key.1) }
}

pub type Role = partner | relative

// `typed` is the address as its sender wrote it. An earlier version kept only its key.
pub data Invitation { role: Role, sender_id: Text, typed: Text? = none }
pub data InvitationIndexes { address_key: store.Index<Text> }

pub InvitationIndexes is store.Indexes<(Text, Text), Invitation> {
  fn add_keys(edit self, key: (Text, Text), _invitation: Invitation) { @address_key.add(key.1) }
}

pub data DailyCount { day: time.Date, count: Int }

// Who wrote in a line's settled amount, and when.
pub data Settlement { partner_id: Text, at: Moment }

pub data SavedRecipe {
  recipe: Recipe,
  settlements: Map<Int, Settlement> = Map(),  // by line id
  is_put_away: Bool = false,
  old_removed_lines: List<Line> = [],  // An earlier version wrote this, for its OldLineage.
}

pub SavedRecipe is store.Row { old_removed_lines as "removed" }

// `cooked` is a whole copy of the recipe, with the amounts that went into the pot in place of its
// own. So nothing that's later done to the recipe, or to what it serves, can show in a meal.
pub data Meal {
  recipe_id: Text,
  cooked: Recipe,
  people: People = 2,
  day: time.Date,
  cook_id: Text,
  note: Note,
}

pub fn Meal.batch(self) -> Batch {
  // The suggestions and their claims both call this, so only this claim would notice a mistake in
  // it.
  claim result == Batch { people: @people, serves: @cooked.serves, growth: @cooked.growth }

  @cooked.batch_for(@people)
}

pub data MealIndexes { recipe: store.Index<(Text, Text)>, day: store.Index<(Text, time.Date)> }

pub MealIndexes is store.Indexes<(Text, Text), Private<Meal>> {
  fn add_keys(edit self, key: (Text, Text), meal: Private<Meal>) {
    @recipe.add((key.0, meal.read_for_index(@recipe).recipe_id))
    @day.add((key.0, meal.read_for_index(@day).day))
  }
}

// What one person said of one meal, by line id.
pub type Verdicts = Map<Int, Verdict>

pub type State {
  pub names: store.Table<Text, UserName> = store.Table(),  // by user
  pub addresses: store.Table<Text, Text> = store.Table(),  // saved addresses, by user
  pub books: store.Table<Text, Book, store.InMemory, BookIndexes> = store.Table(),

  // By book and user.
  pub relatives: store.Table<(Text, Text), Relative, store.InMemory, RelativeIndexes> =
    store.Table(),

  // By book and the key of an email address.
  pub invitations: store.Table<(Text, Text), Invitation, store.InMemory, InvitationIndexes> =
    store.Table(),

  pub letters_sent: store.Table<Text, DailyCount> = store.Table(),  // by sender

  // The rest are private. A row's owner is its book, whose id begins its key.
  pub recipes: store.Table<(Text, Text), Private<SavedRecipe>> = store.Table(),
  pub meals: store.Table<(Text, Text), Private<Meal>, store.InMemory, MealIndexes> = store.Table(),

  // A recipe's lineage, by book, recipe and the key that it has there. It grows with the meals, so
  // each entry has a row, and an edit writes only those that it changes.
  pub origins: store.Table<(Text, Text, Int), Private<Int>> = store.Table(),
  pub last_names: store.Table<(Text, Text, Int), Private<LineName>> = store.Table(),

  // By book and recipe. Only an earlier version wrote these.
  pub old_lineages: store.Table<(Text, Text), Private<OldLineage>> = store.Table(),

  // By book, meal and the person who gave them.
  pub verdicts: store.Table<(Text, Text, Text), Private<Verdicts>> = store.Table(),
}

pub State is store.Tables { old_lineages as "lineages" }

pub const database = saved_state.Database<State>.new()

// Users sign in with an email address that they've shown is theirs. Their session is in a cookie.
pub const store_options: saved_state.Options = saved_state.Options {
  members: members.Options { token_transport: :cookie, names: :confirmed_emails },
}

pub fn State.is_partner(self, book_id: Str, user_id: Str) -> Bool {
  // The rules and the mutations both call this, so only this claim would notice a mistake in it.
  claim result
    == (@books.row(book_id) is some(row)
      and (row.founder_id == user_id or row.partner_id == user_id))

  book = @books.get(book_id) else return false
  book.founder_id == user_id or book.partner_id == user_id
}

// Whether a book has only its founder, with nothing written in it and nobody invited.
pub fn State.is_blank(self, book_id: Str) -> Bool {
  @books.get(book_id)?.partner_id is none
    and @recipes.count_under(book_id) == 0
    and @relatives.count_under(book_id) == 0
    and @invitations.count_under(book_id) == 0
}

pub State is saved_state.Stored {
  keeps_members = true
  keeps_jobs = true

  // This runs after every change, and nothing is saved if a rule is broken. Each `proved require`
  // has `stet prove` show that no mutation can break that rule.
  fn rules(before: State, after: State, edit tx: saved_state.Tx) {
    // A new table won't compile until it's listed here, as a reminder to give it a rule.
    State {
      names: _,
      addresses: _,
      books: _,
      relatives: _,
      invitations: _,
      letters_sent: _,
      recipes: _,
      meals: _,
      origins: _,
      last_names: _,
      old_lineages: _,
      verdicts: _,
    } = after

    user_id = copy tx.user_id

    tx.guard_rule("nobody sets someone else's name", own_name(before, after, user_id))
    tx.guard_rule("an address is set once, by its owner", own_address(before, after, user_id))

    kept_couple = tx.keeps_rule("a partner is never replaced", couple_stays(before, after, user_id))
    proved require kept_couple

    kept_title =
      tx.keeps_rule("only a partner renames a book", partners_rename(before, after, user_id))
    proved require kept_title

    kept_invited = tx.keeps_rule("nobody gets in uninvited", only_invited(before, after, user_id))
    proved require kept_invited

    kept_out = tx.keeps_rule(
      "a relative who is let in or removed has no invitation left",
      no_way_back(before, after, user_id),
    )
    proved require kept_out

    kept_hosts = tx.keeps_rule(
      "only a partner invites or removes someone else",
      partners_host(before, after, user_id),
    )
    proved require kept_hosts

    kept_recipes =
      tx.keeps_rule("only a partner changes a recipe", partners_write(before, after, user_id))
    proved require kept_recipes

    kept_units = tx.keeps_rule("a tasted line keeps its unit", units_stay(before, after))
    proved require kept_units

    kept_growth =
      tx.keeps_rule("a recipe's pot grows one rewrite at a time", rewrites_count(before, after))
    proved require kept_growth

    kept_lineages =
      tx.keeps_rule("only a partner changes a lineage", partners_trace(before, after, user_id))
    proved require kept_lineages

    kept_meals = tx.keeps_rule(
      "only a partner records or removes a meal, and nobody edits one",
      meals_are_fixed(before, after, user_id),
    )
    proved require kept_meals

    kept_past = tx.keeps_rule(
      "a change to a recipe touches no meal or verdict",
      edits_spare_the_past(before, after),
    )
    proved require kept_past

    kept_verdicts =
      tx.keeps_rule("a verdict is its giver's alone", own_verdicts(before, after, user_id))
    proved require kept_verdicts

    kept_judged =
      tx.keeps_rule("a verdict never loses its meal", verdicts_have_meals(before, after))
    proved require kept_judged
  }
}
