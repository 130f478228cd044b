// These tests break each rule in `State.rules` on purpose. The mutations never do, so nothing else
// would notice if a rule were weakened or removed.

// Ann and Bo share the book "ours", and Di has started "solo".
fn sample_state() -> State {
  var db = State {}
  db.books.insert("ours", book_of("ann", "bo"))
  db.books.insert("solo", book_of("di", none))
  db
}

fn book_of(founder_id: Text, partner_id: Text?) -> Book {
  Book { title: "Ours", founder_id, partner_id }
}

fn is_allowed(user_id: Str, make_edit: fn(edit State)) -> Bool {
  before = sample_state()
  var after = copy before, tx = saved_state.fake_tx(user_id, Moment.epoch())
  make_edit(edit after)
  saved_state.run_rules(before, after, edit tx)
  tx.broken_rule is none
}

test "nobody sets someone else's name" {
  expect is_allowed("ann", db => db.names.put("ann", "Ann"))
  expect not is_allowed("bo", db => db.names.put("ann", "Ann"))
}

test "a partner is never replaced" {
  expect is_allowed("ann", db => db.books.put("new", book_of("ann", none)))
  expect not is_allowed("ann", db => db.books.put("new", book_of("bo", none)))
  expect not is_allowed("ann", db => db.books.put("new", book_of("ann", "bo")))
  expect not is_allowed("ann", db => db.books.put("ours", book_of("ann", none)))
  expect not is_allowed(each("ann", "mal"), db => db.books.put("ours", book_of("ann", "mal")))
  expect not is_allowed(each("bo", "mal"), db => db.books.put("ours", book_of("mal", "bo")))
  expect not is_allowed("ann", db => db.books.remove("ours"))
}
