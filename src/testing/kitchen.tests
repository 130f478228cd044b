// A couple with a recipe, and the calls that scenes make about it.
import calls { Edit, ExportCall, Seen }
import test_tabs { BrowserTab }
import time
import server/scenarios { TestClient }
import ../../share/amount { of }
import ../../share/batch { People }
import ../../share/range { Verdict }
import ../../share/recipe { Line, Recipe }
import ../adjusting
import ../cooking { NewMeal, Used }
import ../recipes
import ../rewriting
import ../settling
import ./people { Couple, couple, let_in }

// The ids of the two lines that are being adjusted in `chili`.
pub const spice = 2
pub const simmer = 4

pub fn chili() -> Recipe {
  Recipe {
    title: "Bean chili",
    note: "Better the next day.",
    lines: [
      Line { id: 1, name: "Beans", amount: of("400"), unit: :gram },
      Line { id: spice, name: "Chili", amount: of("1"), unit: :teaspoon, is_adjusting: true },
      Line { id: 3, name: "Salt" },
      Line { id: simmer, name: "Simmering", amount: of("40"), unit: :minute, is_adjusting: true },
    ],
    method: "Fry the chili.\n\n Add the beans, and simmer.\n",
  }
}

// This reads just as the recipe's own line of chili does.
pub const twin = Line { id: 9, name: "Chili", amount: of("1"), unit: :teaspoon, is_adjusting: true }

pub fn teaspoons(id: Int, name: Str, amount: Str = "1") -> Line {
  Line { ..twin, id, name, amount: of(amount) }
}

// Ann and Bo's book, with `chili` in it.
pub data Kitchen { ann: TestClient, bo: TestClient, book: Text, chili: Text }

pub fn kitchen() -> Kitchen {
  Couple { ann, bo, book } = couple()
  Kitchen { chili: ann.send(Server.recipes.add(book, chili())), ann, bo, book }
}

// The usual chili, with ⅓ cup of stock at the end of its lines.
pub fn with_stock() -> Kitchen {
  home = kitchen()
  home.edit_recipe(it => it.lines.push(Line { id: 5, name: "Stock", amount: of("⅓"), unit: :cup }))
  home
}

pub fn Kitchen.relative(self) -> TestClient { let_in(@ann, @book, "Cy", :relative) }
pub fn Kitchen.recipe(self) -> Recipe { @ann.send(Server.recipes.page(@book, @chili)).recipe }

pub fn Kitchen.open_recipe(self, client: TestClient) -> BrowserTab {
  client.open_tab("/books/{@book}/recipes/{@chili}")
}

// Has Ann edit the chili.
pub fn Kitchen.edit_recipe(self, change: fn(edit Recipe)) {
  var edited = @recipe()
  change(edit edited)
  _ = @ann.send(Server.recipes.update(@book, @chili, Edit.of(@recipe(), edited)))
}

pub fn add_line(home: Kitchen, line: Line) { home.edit_recipe(it => it.lines.push(line)) }

pub fn remove_line(home: Kitchen, id: Int) {
  home.edit_recipe(it => it.lines.retain(line => line.id != id))
}

pub fn written(home: Kitchen) -> List<Text> { home.recipe().lines.map(it => it.quantity()) }

pub fn suggestions(home: Kitchen) -> List<Text> {
  home.bo.send(Server.adjusting.progress(home.book, home.chili)).map(it => {
    if it.suggestion is some(next) { it.line.unit.show(next.amount) } else { "none" }
  })
}

// Each line that's being adjusted, with its suggestion and then its verdicts.
pub fn standing(home: Kitchen) -> List<Text> {
  home.bo.send(Server.adjusting.progress(home.book, home.chili)).map(it => {
    var words =
      "{it.line.name}: {it.suggestion.map(next => it.line.unit.show(next.amount)) else "none"}"
    for taster in it.tasters {
      for said in taster.tastings {
        words.add("; {taster.name} {said.amount} {said.verdict.words}")
      }
    }

    words
  })
}

// ## Meals

// A scene starts on this day, at 09:00 UTC.
const today = "2027-03-01"

pub fn recording(
  home: Kitchen,
  chili: Str,
  minutes: Str = "40",
  day: Str = today,
  people: People = 2,
) -> ExportCall<Text> {
  Server.cooking.record(home.book, home.chili, Seen.of(home.recipe()), NewMeal {
    day: time.Date.parse(day) else panic("that's a date"),
    people,
    used: [
      Used { line_id: simmer, amount: of(minutes) },
      Used { line_id: spice, amount: of(chili) },
    ],
  })
}

// Ann cooks with the amounts that the recipe has. Returns the meal's id.
pub fn cook_as_written(home: Kitchen) -> Text {
  recipe = home.recipe()
  used = recipe.adjusting().filter_map(it => some(Used { line_id: it.id, amount: try it.amount }))
  new = NewMeal { day: time.Date.parse(today) else panic("that's a date"), people: 2, used }
  home.ann.send(Server.cooking.record(home.book, home.chili, Seen.of(recipe), new))
}

pub fn judging(home: Kitchen, meal: Str, verdict: Verdict?, line: Int = spice) -> ExportCall<()> {
  Server.cooking.judge(home.book, meal, line, verdict)
}

// Ann cooks with this much chili, and each says what they think of it. Returns the meal's id.
pub fn dine(
  home: Kitchen,
  chili: Str,
  anns: Verdict?,
  bos: Verdict?,
  day: Str = today,
  people: People = 2,
) -> ignorable Text {
  meal = home.ann.send(recording(home, chili, day: day, people: people))
  home.ann.send(judging(home, meal, anns))
  home.bo.send(judging(home, meal, bos))
  meal
}

// Ann calls 3 tsp and 40 minutes too little at a meal for 6, and Bo calls 2 tsp and 50 minutes too
// much at one for 2. Returns the two meals.
pub fn dine_twice(home: Kitchen) -> ignorable (Text, Text) {
  large = dine(home, "3", :too_little, none, day: "2027-02-01", people: 6)
  home.ann.send(judging(home, large, :too_little, line: simmer))
  small = home.bo.send(recording(home, "2", minutes: "50", day: "2027-02-02"))
  home.bo.send(judging(home, small, :too_much))
  home.bo.send(judging(home, small, :too_much, line: simmer))
  (large, small)
}

// The recipe has only its chili, and Bo has called 1 tsp of that too much.
pub fn too_hot() -> Kitchen {
  home = kitchen()
  home.edit_recipe(it => it.lines.retain(line => line.id == spice))
  home.bo.send(judging(home, cook_as_written(home), :too_much))
  home
}

// ## Settling and rewriting

pub fn settling_at(home: Kitchen, amount: Str) -> calls.ExportCall<()> {
  recipe = home.recipe()
  seen = Seen.of(recipe.lines[1])
  Server.settling.settle(home.book, home.chili, seen, of(amount), recipe.rewrites())
}

pub fn reopening(home: Kitchen) -> calls.ExportCall<()> {
  Server.settling.reopen(home.book, home.chili, Seen.of(home.recipe().lines[1]))
}

// The call that a confirmation would make, if it opened now.
pub fn rewriting_for(home: Kitchen, people: People) -> ExportCall<()> {
  recipe = home.recipe()
  listed = recipe.scaled_for(people).lines
  Server.rewriting.rewrite(home.book, home.chili, Seen.of(recipe), people, listed)
}

// What a change that was begun before a rewrite for 6 is refused with.
pub const too_late_for_six = "The recipe has been rewritten since you began this change, and now serves 6. Your change was for its old size, so it can't be saved."
