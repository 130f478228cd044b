// These tests break each rule in `State.rules` on purpose. The mutations never do, so nothing else
// would notice if a rule were weakened or removed.

// Ann and Bo share the book "ours", which Cy reads. Di has started "solo", which Ed reads, and has
// invited him as her partner and Flo as a relative. Of Ann's two meals of chili, Bo has judged
// Monday's. She made soup on Sunday.
fn sample_state() -> State {
  var db = State {}
  db.books.insert("ours", book_of("ann", "bo"))
  db.books.insert("solo", book_of("di", none))
  db.books.insert("blank", book_of("di", none))
  db.relatives.insert(("ours", "cy"), reader)
  db.relatives.insert(("solo", "ed"), reader)
  for id in ["ed", "flo", "mal"] { db.addresses.insert(id, "{id}@example.com") }
  db.invitations.insert(("solo", "ed@example.com"), Invitation { role: :partner, sender_id: "di" })
  db.invitations.insert(("solo", "flo@example.com"), Invitation {
    role: :relative,
    sender_id: "di",
  })

  db.recipes.insert(("ours", "chili"), recipe_in("ours", "Chili"))
  for id in ["monday", "friday"] { db.meals.insert(("ours", id), meal_in("ours", "")) }
  db.recipes.insert(("ours", "soup"), Private("ours", soup()))
  db.origins.insert(("ours", "soup", 1), Private("ours", 7))
  db.old_lineages.insert(("ours", "soup"), Private("ours", OldLineage {}))
  db.meals.insert(("ours", "sunday"), soup_meal(soup().recipe))
  db.verdicts.insert(bos_verdict, saying(:right))
  db
}

const reader = Relative { since: Moment.epoch() }

fn book_of(founder_id: Text, partner_id: Text?) -> Book {
  Book { title: "Ours", founder_id, partner_id }
}

fn recipe_in(book_id: Str, title: Str) -> Private<SavedRecipe> {
  Private(book_id, SavedRecipe { recipe: Recipe { title } })
}

fn meal_in(book_id: Str, note: Str) -> Private<Meal> {
  day = time.date(Moment.epoch())
  Private(book_id, Meal {
    recipe_id: "chili",
    cooked: Recipe { title: "Chili" },
    day,
    cook_id: "ann",
    note,
  })
}

fn soup() -> SavedRecipe {
  salt = Line { id: 1, name: "Salt", unit: :teaspoon, is_adjusting: true }
  SavedRecipe { recipe: Recipe { title: "Soup", lines: [salt, Line { id: 2, name: "Leeks" }] } }
}

fn soup_meal(cooked: Recipe, recipe_id: Str = "soup") -> Private<Meal> {
  Private("ours", Meal {
    recipe_id,
    cooked,
    day: time.date(Moment.epoch()),
    cook_id: "ann",
    note: "",
  })
}

const bos_verdict: (Text, Text, Text) = ("ours", "monday", "bo")

fn saying(verdict: Verdict) -> Private<Verdicts> {
  Private("ours", Map.of([1], id => (id, verdict)))
}

fn is_allowed(user_id: Str, make_edit: fn(edit State)) -> Bool {
  before = sample_state()
  var after = copy before, tx = saved_state.fake_tx(user_id, Moment.epoch())
  make_edit(edit after)
  saved_state.run_rules(before, after, edit tx)
  tx.broken_rule is none
}

test "nobody sets someone else's name" {
  expect is_allowed("ann", db => db.names.put("ann", "Ann"))
  expect not is_allowed("bo", db => db.names.put("ann", "Ann"))
}

test "a partner is never replaced" {
  expect is_allowed("ann", db => db.books.put("new", book_of("ann", none)))
  expect not is_allowed("ann", db => db.books.put("new", book_of("bo", none)))
  expect not is_allowed("ann", db => db.books.put("new", book_of("ann", "bo")))
  expect not is_allowed("ann", db => db.books.put("ours", book_of("ann", none)))
  expect not is_allowed(each("ann", "mal"), db => db.books.put("ours", book_of("ann", "mal")))
  expect not is_allowed(each("bo", "mal"), db => db.books.put("ours", book_of("mal", "bo")))
  expect not is_allowed("ann", db => db.books.remove("ours"))
  expect not is_allowed("di", db => db.books.remove("solo"))
  expect not is_allowed("ann", db => db.books.remove("blank"))
  expect is_allowed("di", db => db.books.remove("blank"))
}

test "an address is set once, by its owner" {
  expect is_allowed("new", db => db.addresses.put("new", "new@example.com"))
  expect not is_allowed("mal", db => db.addresses.put(each("mal", "new"), "ed@example.com"))
}

test "nobody gets in uninvited" {
  expect is_allowed("ed", db => db.books.put("solo", book_of("di", "ed")))
  expect not is_allowed("di", db => db.books.put("solo", book_of("di", "ed")))
  expect not is_allowed("flo", db => db.books.put("solo", book_of("di", "flo")))
  expect is_allowed("flo", db => {
    db.relatives.put(("solo", "flo"), reader)
    db.invitations.remove(("solo", "flo@example.com"))
  })

  expect not is_allowed("flo", db => db.relatives.put(("ours", "flo"), reader))
  expect not is_allowed(each("mal", "flo"), db => db.relatives.put(("solo", "mal"), reader))
}

test "a relative who is let in or removed has no invitation left" {
  expect not is_allowed("flo", db => db.relatives.put(("solo", "flo"), reader))
  expect not is_allowed("di", db => db.relatives.remove(("solo", "ed")))
  expect is_allowed("ed", db => db.relatives.remove(("solo", "ed")))
  expect is_allowed("di", db => {
    db.relatives.remove(("solo", "ed"))
    db.invitations.remove(("solo", "ed@example.com"))
  })
}

test "only a partner invites or removes someone else" {
  invitation = Invitation { role: :relative, sender_id: "bo" }
  expect is_allowed("bo", db => db.invitations.put(("ours", "mal@example.com"), invitation))
  expect not is_allowed(
    each("cy", "mal"),
    db => db.invitations.put(("ours", "mal@example.com"), invitation),
  )
  expect is_allowed("ed", db => db.invitations.remove(("solo", "ed@example.com")))
  expect not is_allowed("flo", db => db.invitations.remove(("solo", "ed@example.com")))
  expect is_allowed(each("ann", "cy"), db => db.relatives.remove(("ours", "cy")))
  expect not is_allowed("di", db => db.relatives.remove(("ours", "cy")))
}

test "only a partner renames a book" {
  renamed = Book { ..book_of("ann", "bo"), title: "Mine" }
  expect is_allowed(each("ann", "bo"), db => db.books.put("ours", renamed))
  expect not is_allowed(each("cy", "di"), db => db.books.put("ours", renamed))
}

test "only a partner changes a recipe" {
  key: (Text, Text) = ("ours", each("chili", "new"))
  expect is_allowed(each("ann", "bo"), db => db.recipes.put(key, recipe_in("ours", "Stew")))
  expect not is_allowed(each("cy", "di"), db => db.recipes.put(key, recipe_in("ours", "Stew")))
  expect not is_allowed("ann", db => db.recipes.put(key, recipe_in("solo", "Stew")))
  expect not is_allowed("ann", db => db.recipes.remove(("ours", "chili")))
}

fn may_edit_soup(change: fn(edit SavedRecipe)) -> Bool {
  var saved = soup()
  change(edit saved)
  is_allowed("ann", db => db.recipes.put(("ours", "soup"), Private("ours", saved)))
}

test "a tasted line keeps its unit" {
  expect may_edit_soup(it => it.recipe.lines[0].name = "Sea salt")
  expect may_edit_soup(it => it.recipe.lines[1].unit = :gram)
  expect may_edit_soup(it => it.recipe.lines[0] = Line { id: 3, name: "Salt", unit: :gram })
  expect not may_edit_soup(it => it.recipe.lines[0].unit = :gram)

  var cooked = soup().recipe
  expect is_allowed("ann", db => db.meals.put(("ours", "new"), soup_meal(cooked)))
  expect not is_allowed(
    "ann",
    db => db.meals.put(("ours", "new"), soup_meal(cooked, recipe_id: "none")),
  )
  cooked.lines[0].unit = :gram
  expect not is_allowed("ann", db => db.meals.put(("ours", "new"), soup_meal(cooked)))
}

test "a recipe's pot grows one rewrite at a time" {
  once = soup().recipe.rewritten_for(6)
  (twice, other) = (once.rewritten_for(2), soup().recipe.rewritten_for(4))
  expect may_edit_soup(it => it.recipe = once) and not may_edit_soup(it => it.recipe = twice)
  expect not is_allowed("ann", db => db.recipes.put(("ours", "new"), Private("ours", SavedRecipe {
    recipe: once,
  })))

  var before = sample_state()
  before.recipes.put(("ours", "soup"), Private("ours", SavedRecipe { recipe: once }))
  recipe = each(once, twice, other, soup().recipe)
  var after = copy before
  after.recipes.put(("ours", "soup"), Private("ours", SavedRecipe { recipe }))
  expect rewrites_count(before, after) == (recipe == once or recipe == twice)
}

test "only a partner changes a lineage" {
  key: (Text, Text, Int) = ("ours", "soup", 1)
  (user_id, owner) = each(("ann", "ours"), ("cy", "ours"), ("ann", "solo"))
  is_right = (user_id, owner) == ("ann", "ours")
  expect is_allowed(user_id, db => db.origins.put(key, Private(owner, 8))) == is_right
  expect is_allowed(user_id, db => db.last_names.put(key, Private(owner, "Salt"))) == is_right
  expect is_allowed(user_id, db => db.origins.remove(key)) == (user_id == "ann")
  expect is_allowed(user_id, db => db.old_lineages.remove(("ours", "soup"))) == (user_id == "ann")
  expect not is_allowed(
    user_id,
    db => db.old_lineages.put(("ours", "chili"), Private(owner, OldLineage {})),
  )
}

test "only a partner records or removes a meal, and nobody edits one" {
  expect is_allowed("bo", db => db.meals.put(("ours", "new"), meal_in("ours", "")))
  expect not is_allowed("cy", db => db.meals.put(("ours", "new"), meal_in("ours", "")))
  expect not is_allowed("bo", db => db.meals.put(("ours", "new"), meal_in("solo", "")))
  expect not is_allowed("ann", db => db.meals.put(("ours", "friday"), meal_in("ours", "Edited")))
  expect not is_allowed("cy", db => db.meals.remove(("ours", "friday")))
}

test "nothing changes a meal's number or its batch" {
  meal = Meal {
    recipe_id: "soup",
    cooked: soup().recipe,
    day: time.date(Moment.epoch()),
    cook_id: "ann",
    note: "",
  }

  resized =
    each(Meal { ..meal, people: 6 }, Meal { ..meal, cooked: Recipe { ..meal.cooked, serves: 4 } })
  expect is_allowed("ann", db => db.meals.put(("ours", "new"), Private("ours", resized)))
  expect not is_allowed("ann", db => db.meals.put(("ours", "sunday"), Private("ours", resized)))
}

test "a change to a recipe touches no meal or verdict" {
  touches_meal = each(true, false)
  expect not is_allowed("bo", db => {
    db.recipes.put(("ours", "chili"), recipe_in("ours", "Stew"))
    if touches_meal { db.meals.remove(("ours", "friday")) } else { db.verdicts.remove(bos_verdict) }
  })
}

test "a verdict is its giver's alone" {
  expect is_allowed("bo", db => db.verdicts.put(bos_verdict, saying(:too_much)))
  expect is_allowed("bo", db => db.verdicts.remove(bos_verdict))
  expect not is_allowed("ann", db => db.verdicts.put(bos_verdict, saying(:too_much)))
  expect not is_allowed("ann", db => db.verdicts.remove(bos_verdict))
  expect not is_allowed("ann", db => db.verdicts.put(("ours", "friday", "bo"), saying(:right)))
  expect not is_allowed("cy", db => db.verdicts.put(("ours", "friday", "cy"), saying(:right)))
}

test "a verdict never loses its meal" {
  expect is_allowed("ann", db => db.meals.remove(("ours", "friday")))
  expect not is_allowed("ann", db => db.meals.remove(("ours", "monday")))
  expect not is_allowed("ann", db => db.verdicts.put(("ours", "never", "ann"), saying(:right)))
}
