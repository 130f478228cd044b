// Books as an earlier version could leave them.
import calls { Edit }
import time
import server/backend { User }
import server/private_rows { Private }
import ../share/amount { of }
import ../share/range
import ./adjusting
import ./recipes
import ./state { Book, Meal, SavedRecipe, State }
import ./testing/kitchen { twin }

fn ann() -> User { backend.fake_user("ann") }

fn line(id: Int, name: Str, amount: Str = "1") -> Line {
  Line { ..twin, id, name, amount: of(amount) }
}

fn stew(lines: [Line]) -> Recipe { Recipe { title: "Stew", lines } }

// Ann called each line of each meal too much.
fn old_book(
  meals: [List<Line>],
  lines: [Line],
  heirs: [(Int, Int)] = [],
  later_names: [(Int, Text)] = [],
  removed: [Line] = [],
) -> State {
  var db = State {}
  db.names.insert("ann", "Ann")
  db.books.insert("ours", Book { title: "Ours", founder_id: "ann" })
  db.recipes.insert(("ours", "stew"), Private("ours", SavedRecipe {
    recipe: stew(lines),
    old_removed_lines: removed,
  }))

  earlier = OldLineage { heirs: Set.of(heirs), later_names: Set.of(later_names) }
  db.old_lineages.insert(("ours", "stew"), Private("ours", earlier))
  for i, cooked in meals {
    day = time.date(Moment.epoch())
    meal = Meal { recipe_id: "stew", cooked: stew(cooked), day, cook_id: "ann", note: "" }
    db.meals.insert(("ours", "{i}"), Private("ours", meal))
    verdicts = Map.of(cooked, it => (it.id, range.Verdict.too_much))
    db.verdicts.insert(("ours", "{i}", "ann"), Private("ours", verdicts))
  }

  db
}

// Each line that gets an answer, with the amounts that count toward it.
fn counted(db: State) -> List<Text> {
  adjusting.progress(ann(), db, "ours", "stew")
    .map(it => "{it.line.name}: {it.tasters[0].tastings.map(said => "{said.amount}").join(" ")}")
}

fn change(edit db: State, make: fn(edit List<Line>)) {
  was = recipes.page(ann(), db, "ours", "stew").recipe
  var lines = copy was.lines
  make(edit lines)
  _ = recipes.update(ann(), edit db, "ours", "stew", Edit.of(was, stew(lines)))
}

test "verdicts that were handed down stay with their heir, before the next edit and after" {
  var db = old_book(
    [[line(1, "Chili", "3")], [line(2, "Chili", "2")]],
    [line(3, "Cayenne")],
    heirs: [(1, 2), (1, 3), (2, 3)],
  )
  expect counted(db) == ["Cayenne: 3 2"]
  change(edit db, it => it[0].name = "Paprika")
  expect counted(db) == ["Paprika: 3 2"] and db.old_lineages.size() == 0
  expect change(edit db, it => it.push(line(4, "Chili"))) fails _
}

test "a removed line still owns the name that it was removed as" {
  meals: List<List<Line>> = [[line(1, "Chili", "3")]]
  var db = if each(true, false) {
    old_book(meals, [], later_names: [(1, "flakes"), (1, "cayenne")], removed: [line(1, "Flakes")])
  } else {
    old_book(meals, [], later_names: [(1, "cayenne"), (1, "flakes")])
  }

  change(edit db, it => it.push(line(2, "Cayenne")))
  change(edit db, it => it.push(line(3, "Flakes")))
  expect counted(db) == ["Cayenne: ", "Flakes: 3"]
}

test "verdicts that counted toward two lines go to their own, or else to the first heir" {
  meals: List<List<Line>> = [[line(1, "Chili", "3")]]
  with_own = old_book(meals, [line(2, "Garnish"), line(1, "Flakes")], heirs: [(1, 2)])
  expect counted(with_own) == ["Garnish: ", "Flakes: 3"]
  without = old_book(meals, [line(3, "Garnish"), line(2, "Flakes")], heirs: [(1, 2), (1, 3)])
  expect counted(without) == ["Garnish: ", "Flakes: 3"]
}

test "a line with a name that another was tasted under has those verdicts until it's renamed" {
  var db = old_book([[line(1, "Chili", "3")]], [line(1, "Flakes"), line(2, "Chili")])
  expect counted(db) == ["Flakes: ", "Chili: 3"]
  change(edit db, it => it[1].amount = of("2"))
  expect counted(db) == ["Flakes: ", "Chili: 3"]
  change(edit db, it => it[1].name = "Chili, to garnish")
  expect counted(db) == ["Flakes: 3", "Chili, to garnish: "]
}

test "two lines that were tasted under one name have their own verdicts once both are renamed" {
  both: List<Line> = [line(1, "Chili", "3"), line(2, "Chili", "2")]
  var db = old_book([both], both)
  expect counted(db) == ["Chili: 3 2"]
  expect change(edit db, it => it.push(line(3, "Salt"))) fails calls.CallError(e)
    and e.field == "lines[1].name"
  change(edit db, it => it[1].name = "Garnish")
  expect counted(db) == ["Chili: 3 2", "Garnish: "]
  change(edit db, it => it[0].name = "Flakes")
  expect counted(db) == ["Flakes: 3", "Garnish: 2"]

  // The name can be used again once neither is there.
  change(edit db, it => it = [line(3, "Chili")])
  expect counted(db) == ["Chili: 3 2"]
}
