// Draws histories of one recipe, and compares the app with a plain model of the rule on names.
import calls { Edit, Seen }
import time
import server/backend { User }
import server/saved_state
import ../share/amount { Amount, of }
import ./adjusting
import ./cooking { NewMeal, Used }
import ./recipes
import ./state { Book, State }

// With so few names and units, lines often share them.
table Spice | text: Str {
  chili     | "Chili"
  shouted   | " CHILI"
  flakes    | "Flakes"
  cumin     | "Cumin"
  salt      | "Salt"
}

type Place = Int where 0 <= it <= 3

type Change =
  | add(Spice, is_adjusting: Bool)
  | remove(Place)
  | rename(Place, Spice)
  | retype(Place)
  | switch_unit(Place)
  | tick(Place)
  | move_to_top(Place)

type Changes = List<Change> where 1 <= it.size <= 3
type Step = change(Change) | change_at_once(Changes) | dine | remove_meal(Place)
type Steps = List<Step> where it.size <= 24

// ## The model

// `line` is as it is now, or as it was when it was removed. `bites` are as they were at its meals.
type TastedLine { line: Line, bites: List<Line> }

fn read_alike(a: Line, b: Line) -> Bool {
  a.unit == b.unit and a.name.trim().lower_ascii() == b.name.trim().lower_ascii()
}

fn TastedLine.owns(self, line: Line) -> Bool {
  read_alike(@line, line) or @bites.any(it => read_alike(it, line))
}

// Returns the tasted lines after a save, or none if it's to be refused.
fn after_saving(take tasted: List<TastedLine>, lines: [Line]) -> List<TastedLine>? {
  for edit it in tasted {
    line = lines.first_where(line => line.id == it.line.id) else continue
    if line.unit != it.line.unit { return none }
    it.line = line
  }

  owners = copy tasted
  for line in lines {
    if line.is_adjusting and lines.count(it => read_alike(it, line)) > 1 { return none }
    for i, owner in owners {
      if owner.line.id == line.id or not owner.owns(line) { continue }
      is_in_recipe = lines.any(it => it.id == tasted[i].line.id)
      if is_in_recipe or owners.any(it => it.line.id == line.id) { return none }
      tasted[i].line = line
    }
  }

  tasted
}

// ## The app beside it

// One recipe, whose exports are called with no server. Each line of each meal is cooked with an
// amount of its own, so a line's tastings show just where its verdicts came from.
type Notebook {
  db: State,
  id: Text,
  last_number: Int = 0,
  meals: List<(Text, List<Line>)> = [],
  model: List<TastedLine> = [],
}

const book = "ours"

fn cook() -> User { backend.fake_user("ann") }

fn notebook_after(steps: [Step]) -> Notebook {
  var db = State {}, tx = saved_state.fake_tx("ann", Moment.epoch())
  db.names.insert("ann", "Ann")
  db.books.insert(book, Book { title: "Ours", founder_id: "ann" })
  id = recipes.add(cook(), edit db, edit tx, book, Recipe { title: "Stew" })
  var notebook = Notebook { db, id }
  for step in [Step.change(:add(:chili, true)), Step.dine] + steps {
    match step {
      :change(change) => _ = notebook.save(notebook.changed([change]))
      :change_at_once(changes) => _ = notebook.save(notebook.changed(changes))
      :dine => notebook.dine(edit tx)
      :remove_meal(at) => notebook.remove_meal(at)
    }

    notebook.check_verdicts()
  }

  notebook
}

fn Notebook.new_number(edit self) -> Int {
  @last_number += 1
  @last_number
}

fn Notebook.recipe(self) -> Recipe { recipes.page(cook(), @db, book, @id).recipe }

fn Notebook.changed(edit self, changes: [Change]) -> List<Line> {
  var lines = @recipe().lines
  for change in changes {
    (id, size) = (@new_number(), lines.size)
    match change {
      :add(name, is_adjusting) =>
        lines.push(Line { id, name: name.text, amount: of("1"), is_adjusting })
      _ if size == 0 => {}
      :remove(at) => _ = lines.remove(at % size)
      :rename(at, name) => lines[at % size].name = name.text
      :retype(at) => lines[at % size].id = id
      :switch_unit(at) => lines[at % size].unit = if lines[at % size].unit is :cup {
        :piece
      } else {
        :cup
      }
      :tick(at) => lines[at % size].is_adjusting = not lines[at % size].is_adjusting
      :move_to_top(at) => lines.swap(0, at % size)
    }
  }

  lines
}

// Returns whether the app accepted it.
fn Notebook.save(edit self, lines: [Line]) -> Bool {
  (was, expected) = (@recipe(), after_saving(@model, lines))
  sent = Recipe { ..was, lines }
  _ = recipes.update(cook(), edit @db, book, @id, Edit.of(was, sent)) catch calls.CallError(_) {
    expect expected is none and @recipe() == was
    return false
  }

  expect expected is not none and @recipe() == sent
  @model = expected else panic("that was just tested")
  true
}

fn Notebook.dine(edit self, edit tx: backend.Tx) {
  recipe = @recipe()
  var bites = recipe.adjusting(), used = List<Used>()
  for edit bite in bites {
    amount = of("{@new_number()}")
    bite.amount = amount
    used.push(Used { line_id: bite.id, amount })
  }

  day = time.date(Moment.epoch()).plus_days(-@new_number()) else panic("that's a date")
  meal = cooking.record(cook(), edit @db, edit tx, book, @id, Seen.of(recipe), NewMeal {
    day,
    people: 2,
    used,
  })

  for bite in bites {
    cooking.judge(cook(), edit @db, book, meal, bite.id, :too_much)
    match @model.find_where(it => it.line.id == bite.id) {
      some(i) => @model[i].bites.push(bite)
      none => @model.push(TastedLine { line: bite, bites: [bite] })
    }
  }

  @meals.push((meal, bites))
}

fn Notebook.remove_meal(edit self, at: Place) {
  if @meals.is_empty() { return }
  (meal, bites) = @meals.remove(at % @meals.size)
  cooking.remove(cook(), edit @db, book, meal)
  for edit it in @model { it.bites.retain(bite => not bites.has(bite)) }
  @model.retain(it => not it.bites.is_empty())
}

fn in_order(amounts: [Amount]) -> List<Int> { amounts.map(it => Int(it.thousandths)).sorted() }

// The amounts that count toward each line that's being adjusted.
fn Notebook.tastings(self) -> List<List<Int>> {
  adjusting.progress(cook(), @db, book, @id)
    .map(it => in_order(it.tasters[0].tastings.map(said => said.amount)))
}

fn Notebook.check_verdicts(self) {
  // These two don't depend on the model.
  counted = @tastings().flat_map(it => it)
  expect Set.of(counted).size == counted.size
  for answer in adjusting.progress(cook(), @db, book, @id) {
    for bite in @meals.flat_map(it => it.1).filter(it => read_alike(it, answer.line)) {
      expect answer.suggestion is some(next)
        and bite.amount is some(used)
        and next.amount.thousandths < used.thousandths
    }
  }

  expect @tastings() == @recipe().adjusting().map(line => {
    own = @model.filter(it => it.line.id == line.id).flat_map(it => it.bites)
    in_order(own.filter_map(it => it.amount))
  })
}

test "after any history, the app and the model agree on each save and each line's verdicts" (
  steps: Steps,
) {
  _ = notebook_after(steps)
}

test "typing lines in again in one save changes no line's verdicts" (
  steps: Steps,
  retyped: List<Place>,
) {
  var notebook = notebook_after(steps)
  had = notebook.tastings()
  expect notebook.save(notebook.changed(retyped.map(at => Change.retype(at))))
  expect notebook.tastings() == had
}

test "any line that's removed, and typed in again later, has just the verdicts that it had" (
  steps: Steps,
) {
  var notebook = notebook_after(steps)
  had = notebook.tastings()
  var lines = notebook.recipe().lines
  for at in 0..lines.size {
    line = lines.remove(at)
    expect notebook.save(lines)
    lines.insert(at, Line { ..line, id: notebook.new_number() })
    expect notebook.save(lines)
    expect notebook.tastings() == had
  }
}
