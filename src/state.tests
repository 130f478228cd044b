// These tests break each rule in `State.rules` on purpose. The mutations never do, so nothing else
// would notice if a rule were weakened or removed.

// Ann and Bo share the book "ours", which Cy reads. Di has started "solo", and has invited Ed as
// her partner and Flo as a relative.
fn sample_state() -> State {
  var db = State {}
  db.books.insert("ours", book_of("ann", "bo"))
  db.books.insert("solo", book_of("di", none))
  db.relatives.insert(("ours", "cy"), reader)
  for id in ["ed", "flo", "mal"] { db.addresses.insert(id, "{id}@example.com") }
  db.invitations.insert(("solo", "ed@example.com"), Invitation { role: :partner, sender_id: "di" })
  db.invitations.insert(("solo", "flo@example.com"), Invitation {
    role: :relative,
    sender_id: "di",
  })

  db.recipes.insert(("ours", "chili"), recipe_in("ours", "Chili"))
  db
}

const reader = Relative { since: Moment.epoch() }

fn book_of(founder_id: Text, partner_id: Text?) -> Book {
  Book { title: "Ours", founder_id, partner_id }
}

fn recipe_in(book_id: Str, title: Str) -> Private<SavedRecipe> {
  Private(book_id, SavedRecipe { recipe: Recipe { title } })
}

fn is_allowed(user_id: Str, make_edit: fn(edit State)) -> Bool {
  before = sample_state()
  var after = copy before, tx = saved_state.fake_tx(user_id, Moment.epoch())
  make_edit(edit after)
  saved_state.run_rules(before, after, edit tx)
  tx.broken_rule is none
}

test "nobody sets someone else's name" {
  expect is_allowed("ann", db => db.names.put("ann", "Ann"))
  expect not is_allowed("bo", db => db.names.put("ann", "Ann"))
}

test "a partner is never replaced" {
  expect is_allowed("ann", db => db.books.put("new", book_of("ann", none)))
  expect not is_allowed("ann", db => db.books.put("new", book_of("bo", none)))
  expect not is_allowed("ann", db => db.books.put("new", book_of("ann", "bo")))
  expect not is_allowed("ann", db => db.books.put("ours", book_of("ann", none)))
  expect not is_allowed(each("ann", "mal"), db => db.books.put("ours", book_of("ann", "mal")))
  expect not is_allowed(each("bo", "mal"), db => db.books.put("ours", book_of("mal", "bo")))
  expect not is_allowed("ann", db => db.books.remove("ours"))
}

test "an address is set once, by its owner" {
  expect is_allowed("new", db => db.addresses.put("new", "new@example.com"))
  expect not is_allowed("mal", db => db.addresses.put(each("mal", "new"), "ed@example.com"))
}

test "nobody gets in uninvited" {
  expect is_allowed("ed", db => db.books.put("solo", book_of("di", "ed")))
  expect not is_allowed("di", db => db.books.put("solo", book_of("di", "ed")))
  expect not is_allowed("flo", db => db.books.put("solo", book_of("di", "flo")))
  expect is_allowed("flo", db => db.relatives.put(("solo", "flo"), reader))
  expect not is_allowed("flo", db => db.relatives.put(("ours", "flo"), reader))
  expect not is_allowed(each("mal", "flo"), db => db.relatives.put(("solo", "mal"), reader))
}

test "only a partner invites or removes someone else" {
  invitation = Invitation { role: :relative, sender_id: "bo" }
  expect is_allowed("bo", db => db.invitations.put(("ours", "mal@example.com"), invitation))
  expect not is_allowed(
    each("cy", "mal"),
    db => db.invitations.put(("ours", "mal@example.com"), invitation),
  )
  expect is_allowed("ed", db => db.invitations.remove(("solo", "ed@example.com")))
  expect not is_allowed("flo", db => db.invitations.remove(("solo", "ed@example.com")))
  expect is_allowed(each("ann", "cy"), db => db.relatives.remove(("ours", "cy")))
  expect not is_allowed("di", db => db.relatives.remove(("ours", "cy")))
}

test "only a partner renames a book" {
  renamed = Book { ..book_of("ann", "bo"), title: "Mine" }
  expect is_allowed(each("ann", "bo"), db => db.books.put("ours", renamed))
  expect not is_allowed(each("cy", "di"), db => db.books.put("ours", renamed))
}

test "only a partner changes a recipe" {
  key: (Text, Text) = ("ours", each("chili", "new"))
  expect is_allowed(each("ann", "bo"), db => db.recipes.put(key, recipe_in("ours", "Stew")))
  expect not is_allowed(each("cy", "di"), db => db.recipes.put(key, recipe_in("ours", "Stew")))
  expect not is_allowed("ann", db => db.recipes.put(key, recipe_in("solo", "Stew")))
  expect not is_allowed("ann", db => db.recipes.remove(("ours", "chili")))
}
