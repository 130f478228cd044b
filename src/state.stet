// What the server saves, and the rules that every change has to follow. Rows are held in memory,
// and each change is synced to a log on disk before the reply is sent.
import server/members
import server/saved_state
import server/store

// A form shows the message that follows each `where`.
pub type UserName = Text
  where not it.is_blank() and it.char_count() <= 40, "Enter a name of up to 40 characters."

pub type BookTitle = Text
  where not it.is_blank() and it.char_count() <= 60, "Name the book, in up to 60 characters."

// The founder and the partner are equals. A book has no room for a third.
pub data Book { title: BookTitle, founder_id: Text, partner_id: Text? = none }

pub fn Book.partner_ids(self) -> List<Text> {
  if @partner_id is some(id) { [@founder_id, id] } else { [@founder_id] }
}

pub data BookIndexes { partner: store.Index<Text> }

pub BookIndexes is store.Indexes<Text, Book> {
  fn add_keys(edit self, _id: Text, book: Book) {
    @partner.add(book.founder_id)
    if book.partner_id is some(id) { @partner.add(id) }
  }
}

pub data Relative { since: Moment }
pub data RelativeIndexes { user: store.Index<Text> }

pub RelativeIndexes is store.Indexes<(Text, Text), Relative> {
  fn add_keys(edit self, key: (Text, Text), _relative: Relative) { @user.add(key.1) }
}

pub type Role = partner | relative
pub data Invitation { role: Role, sender_id: Text }
pub data InvitationIndexes { address: store.Index<Text> }

pub InvitationIndexes is store.Indexes<(Text, Text), Invitation> {
  fn add_keys(edit self, key: (Text, Text), _invitation: Invitation) { @address.add(key.1) }
}

pub type State {
  pub names: store.Table<Text, UserName> = store.Table(),  // by user
  pub addresses: store.Table<Text, Text> = store.Table(),  // by user, in lower case
  pub books: store.Table<Text, Book, store.InMemory, BookIndexes> = store.Table(),

  // By book and user.
  pub relatives: store.Table<(Text, Text), Relative, store.InMemory, RelativeIndexes> =
    store.Table(),

  // By book and email address.
  pub invitations: store.Table<(Text, Text), Invitation, store.InMemory, InvitationIndexes> =
    store.Table(),
}

pub State is store.Tables

pub const database = saved_state.Database<State>.new()

// Users sign in with an email address that they've shown is theirs. Their session is in a cookie.
pub const store_options: saved_state.Options = saved_state.Options {
  members: members.Options { token_transport: :cookie, names: :confirmed_emails },
}

pub fn State.is_partner(self, book_id: Str, user_id: Str) -> Bool {
  // The rules and the mutations both call this, so only this claim would notice a mistake in it.
  claim result
    == (@books.row(book_id) is some(row)
      and (row.founder_id == user_id or row.partner_id == user_id))

  book = @books.get(book_id) else return false
  book.founder_id == user_id or book.partner_id == user_id
}

fn State.invited_as(self, book_id: Str, user_id: Str) -> Role? {
  @invitations.get((book_id, try @addresses.get(user_id)))?.role
}

pub State is saved_state.Stored {
  keeps_members = true
  keeps_jobs = true

  // This runs after every change, and nothing is saved if a rule is broken. Each `proved require`
  // has `stet prove` show that no mutation can break that rule.
  fn rules(before: State, after: State, edit tx: saved_state.Tx) {
    State { names, addresses, books, relatives, invitations } = after
    user_id = copy tx.user_id

    own_name = names.all_changes(before.names, (id, _, _) => id == user_id)
    tx.guard_rule("nobody sets someone else's name", own_name)

    own_address =
      addresses.all_changes(before.addresses, (id, was, _) => id == user_id and was is none)
    tx.guard_rule("an address is set once, by its owner", own_address)

    couple_stays = books.all_changes(before.books, (_, was, now) => match (was, now) {
      (none, some(book)) => book.founder_id == user_id and book.partner_id is none
      (some(old_book), some(book)) => book.founder_id == old_book.founder_id
        and (old_book.partner_id is none or book.partner_id == old_book.partner_id)
      (_, none) => false
    })

    kept_couple = tx.keeps_rule("a partner is never replaced", couple_stays)
    proved require kept_couple

    partners_rename = books.all_changes(before.books, (id, was, now) => {
      was is none or was?.title == now?.title or before.is_partner(id, user_id)
    })

    kept_title = tx.keeps_rule("only a partner renames a book", partners_rename)
    proved require kept_title

    partners_invited = books.all_changes(before.books, (id, was, now) => {
      was?.partner_id == now?.partner_id
        or (now?.partner_id == user_id and before.invited_as(id, user_id) == :partner)
    })

    relatives_invited = relatives.all_changes(before.relatives, (key, _, now) => {
      now is none or (key.1 == user_id and before.invited_as(key.0, user_id) == :relative)
    })

    kept_invited = tx.keeps_rule("nobody gets in uninvited", partners_invited and relatives_invited)
    proved require kept_invited

    partners_invite = invitations.all_changes(before.invitations, (key, _, now) => {
      before.is_partner(key.0, user_id) or (now is none and before.addresses.get(user_id) == key.1)
    })

    partners_remove = relatives.all_changes(before.relatives, (key, _, _) => {
      before.is_partner(key.0, user_id) or key.1 == user_id
    })

    kept_hosts = tx.keeps_rule(
      "only a partner invites or removes someone else",
      partners_invite and partners_remove,
    )
    proved require kept_hosts
  }
}
