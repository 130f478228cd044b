// The recipe books on someone's shelf.
import calls { Edit }
import server/backend { Tx, User }
import ./access { Member }
import ./account
import ./state { Book, State }

pub type BookTitle = state.BookTitle

// `couple` has the partners' names, with the founder's first.
pub data Cover {
  key id: Text,
  title: BookTitle,
  couple: List<Text>,
  is_partner: Bool,
  may_discard: Bool,
}

fn cover_for(db: State, member: Member) -> Cover {
  book = member.book(db)
  Cover {
    id: member.book_id,
    title: book.title,
    couple: account.couples_names(db, book),
    is_partner: member.is_partner,
    may_discard: member.may_discard(db),
  }
}

export query shelf(user: User, db: State) -> List<Cover> {
  access.memberships(db, user).map(member => cover_for(db, member))
}

export query cover(user: User, db: State, book_id: Text) -> Cover {
  cover_for(db, access.member(db, user, book_id))
}

export mutation start(user: User, edit db: State, edit tx: Tx, title: BookTitle) -> Text {
  id = tx.new_id()
  db.books.insert(id, Book { title, founder_id: user.id })
  id
}

export mutation rename(
  user: User,
  edit db: State,
  book_id: Text,
  title: Edit<BookTitle>,
) -> BookTitle {
  var book = access.partner(db, user, book_id).book(db)
  book.title = title.over(book.title)
  db.books.put(book_id, book)
  book.title
}

// For when both partners have started a book, and one is left over.
export mutation discard(user: User, edit db: State, book_id: Text) {
  if not access.member(db, user, book_id).may_discard(db) {
    fail calls.forbidden(
      "A book can't be thrown away once it has a recipe, or someone else is in it or invited."
    )
  }

  db.books.remove(book_id)
}
