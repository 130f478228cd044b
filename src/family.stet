// The people whom the partners let into their book.
import calls
import server/backend { Tx, User }
import ./access { Partner }
import ./account
import ./addresses
import ./invitation_mail { Letter }
import ./state { Invitation, State }

pub type Role = state.Role

// Each `address` is a listed one.
pub data Relative { key id: Text, name: Text, address: Text }
pub data Invited { key address: Text, role: Role }
pub data Family { relatives: List<Relative>, invited: List<Invited> }

export query list(user: User, db: State, book_id: Text) -> Family {
  partner = access.partner(db, user, book_id)
  Family {
    relatives: partner.relatives(db).map(it => Relative {
      id: it.id,
      name: account.name_of(db, it.id),
      address: addresses.as_listed(it.saved_address),
    }),
    invited: partner.invitations(db)
      .map(((key, sent)) => Invited { address: listed_address(key, sent), role: sent.role }),
  }
}

fn listed_address(key: Str, sent: Invitation) -> Text {
  if sent.typed is some(typed) { addresses.as_listed(typed) } else { key }
}

// This answers the same whether or not the address has an account.
export mutation invite(
  user: User,
  edit db: State,
  edit tx: Tx,
  book_id: Text,
  role: Role,
  to: Text,
) {
  partner = access.partner(db, user, book_id)
  typed = to.trim()
  if not addresses.can_join(typed) {
    fail calls.invalid("That isn't a valid email address.", field: "to")
  }

  key = addresses.key_of(typed)
  if why_not_invite(db, partner, role, key) is some(reason) {
    fail calls.invalid(reason, field: "to")
  }

  db.invitations.put((book_id, key), Invitation { role, sender_id: user.id, typed })
  invitation_mail.post(edit db, edit tx, Letter {
    address: typed.lower_ascii(),
    sender: account.name_of(db, user.id),
    book_title: partner.book(db).title,
    is_for_partner: role is :partner,
  })
}

fn why_not_invite(db: State, partner: Partner, role: Role, address_key: Str) -> Literal? {
  open = partner.invitations(db)
  if open.any(it => it.0 == address_key) { return "They've been invited already." }
  if partner.couples_address_keys(db).has(address_key) { return "They already keep this book." }
  match role {
    :relative
      if partner.relatives(db).any(it => addresses.key_of(it.saved_address) == address_key) =>
        "They can already read this book."
    :partner if partner.book(db).partner_id is not none => "This book already has its two partners."
    :partner if open.any(it => it.1.role is :partner) =>
      "You've already invited a partner. Withdraw that invitation first."
    else => none
  }
}

// `address` is the listed one, as `list` gave it.
export mutation withdraw(user: User, edit db: State, book_id: Text, address: Text) {
  partner = access.partner(db, user, book_id)
  (key, _) = partner.invitations(db).first_where(it => listed_address(it.0, it.1) == address)
    else fail calls.not_found("That invitation has already been answered or withdrawn.")
  db.invitations.remove((book_id, key))
}

// This also withdraws any invitation that they have to be the partner.
export mutation remove(user: User, edit db: State, book_id: Text, relative_id: Text) {
  partner = access.partner(db, user, book_id)
  key = partner.relatives_address_key(db, relative_id) else return
  db.relatives.remove((book_id, relative_id))
  db.invitations.remove((book_id, key))
}

export mutation leave(user: User, edit db: State, book_id: Text) {
  if access.member(db, user, book_id).is_partner {
    fail calls.forbidden("A partner can't leave their own book.")
  }

  db.relatives.remove((book_id, user.id))
}
