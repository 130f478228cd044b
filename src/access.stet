// Who may see and do what. Queries and mutations begin by asking for a Member or a Partner, and
// don't test the user themselves.
import calls
import server/backend { User }
import ./state { Book, State }

// Someone who may read a book. Only this module can make one.
pub check Member { pub readonly book_id: Text, pub readonly is_partner: Bool }

// A stranger gets the same answer whether or not the book exists.
pub fn member(db: State, user: User, book_id: Str) -> Member {
  is_partner = db.is_partner(book_id, user.id)
  if not is_partner { fail calls.not_found("That book isn't on your shelf.") }
  Member { book_id, is_partner }
}

pub fn Member.book(self, db: State) -> Book {
  db.books.get(@book_id) else panic("a book that has members exists")
}

pub fn memberships(db: State, user: User) -> List<Member> {
  db.books.all_with_key(it => it.partner, user.id).keys().map(id => member(db, user, id))
}
