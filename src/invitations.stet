// The invitations that someone has received, and their answers.
import calls { Seen }
import server/backend { Now, User }
import ./access
import ./account
import ./family { Role }
import ./state { Book, Relative, State }

pub data Offer { key book_id: Text, title: Text, sender: Text, role: Role }

export query mine(user: User, db: State) -> List<Offer> {
  access.invitations(db, user).map(received => Offer {
    book_id: received.book_id,
    title: received.book.title,
    sender: account.name_of(db, received.invitation.sender_id),
    role: received.invitation.role,
  })
}

// Becoming a partner is for good, so it mustn't happen to someone who saw an invitation to read.
export mutation accept(user: User, edit db: State, now: Now, book_id: Text, seen_role: Seen<Role>) {
  received = access.invitation(db, user, book_id)
  seen_role.check_unchanged(received.invitation.role)
  db.invitations.remove((book_id, received.address_key))
  match received.invitation.role {
    :relative => db.relatives.put((book_id, user.id), Relative { since: now })
    :partner => {
      if received.book.partner_id is not none {
        fail calls.invalid("That book already has its two partners.")
      }

      db.books.put(book_id, Book { ..received.book, partner_id: user.id })
      db.relatives.remove((book_id, user.id))
    }
  }
}

export mutation decline(user: User, edit db: State, book_id: Text) {
  received = access.invitation(db, user, book_id)
  db.invitations.remove((book_id, received.address_key))
}
