// Joining, signing in, and a user's own account.
import calls { Edit }
import error
import server/backend { Password, Session, User }
import ./account_mail
import ./addresses
import ./chromium_addresses
import ./state { Book, database, State }

pub type UserName = state.UserName

pub fn name_of(db: State, user_id: Str) -> UserName {
  db.names.get(user_id) else panic("joining saves a name")
}

// The founder's comes first.
pub fn couples_names(db: State, book: Book) -> List<Text> {
  book.partner_ids().map(id => name_of(db, id))
}

// The address that this mailbox's account is saved under, or the typed one if it has no account.
pub fn saved_address(email: Str) -> Text {
  typed = email.trim()
  with_accounts(addresses.same_mailbox(typed)).first() else typed
}

// Those of these addresses that have an account, leaving out a second one for the same account.
fn with_accounts(candidates: [Text]) -> List<Text> {
  var found = List<Text>(), ids = Set<Text>()
  for candidate in candidates {
    member = database.members().by_name(candidate) else continue
    if ids.add(member.id) { found.push(candidate) }
  }

  found
}

export query my_name(user: User, db: State) -> UserName { name_of(db, user.id) }

export mutation rename(user: User, edit db: State, name: Edit<UserName>) -> UserName {
  new_name = name.over(name_of(db, user.id))
  db.names.put(user.id, new_name)
  new_name
}

// The page calls this twice: the first call mails a code, and the second brings it. Without that, a
// stranger could take someone's address, and accept the invitations that are sent to it. The
// function that's passed last runs in the transaction that adds the user.
export mutation join(
  edit session: Session,
  name: UserName,
  email: Text,
  password: Password,
  code: Text?,
) by anyone {
  safe to repeat

  account_mail.check_can_send()
  saved = saved_address(email)
  backend.sign_up_with_code(edit session, saved, password, code, database, (draft, user) => {
    draft.state.names.insert(user.id, name)
    draft.state.addresses.insert(user.id, user.name.lower_ascii())
  })
}

// Someone who joined as uwe@straße.de in an earlier version may have an account at strasse.de.
// Their password shows that it's theirs, so this alone may try another domain.
export mutation sign_in(edit session: Session, email: Text, password: Password) by anyone {
  safe to repeat

  typed = email.trim()
  var candidates =
    with_accounts(addresses.same_mailbox(typed) + [chromium_addresses.as_chromium_sent(typed)])

  // An address with no account is tried anyway, so that it's refused just as a wrong password is.
  if candidates.is_empty() { candidates.push(typed) }
  for i, candidate in candidates {
    backend.sign_in(edit session, candidate, password, database) catch error.Error(refusal) {
      // The password may be the next account's. If there's no other, this refusal is the answer.
      if refusal.status == 401 and i + 1 < candidates.size { continue }
      fail refusal
    }

    return
  }
}

export mutation change_password(
  edit session: Session,
  user: User,
  old_password: Password,
  new_password: Password,
) {
  backend.change_password(edit session, user, old_password, new_password, database, (_, _) => {})
}
