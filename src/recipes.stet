// Reading and writing recipes. Relatives can call the queries here, so nothing in their answers
// may come from a meal or a verdict.
import calls { Edit }
import server/backend { Tx, User }
import ../share/recipe { Course, Line, Recipe }
import ./access
import ./account
import ./lineage { Keyed, Lineage }
import ./state { SavedRecipe, Settlement, State }
import ./tasted_lines

const max_lines = 100

// A recipe in the book's list of contents. `ingredients` is for searching.
pub data Entry {
  key id: Text,
  title: Text,
  course: Course,
  note: Text,
  ingredients: List<Text>,
  adjusting: List<Text>,
  is_put_away: Bool,
}

pub data Settled { line_id: Int, name: Text, at: Moment }
pub data RecipePage { key id: Text, recipe: Recipe, settled: List<Settled>, is_put_away: Bool }

export query contents(user: User, db: State, book_id: Text) -> List<Entry> {
  access.member(db, user, book_id).recipes(db).map(((id, saved)) => Entry {
    id,
    title: saved.recipe.title,
    course: saved.recipe.course,
    note: saved.recipe.note,
    ingredients: saved.recipe.lines.map(line => Text(line.name)),
    adjusting: saved.recipe.adjusting().map(line => Text(line.name)),
    is_put_away: saved.is_put_away,
  })
}

export query page(user: User, db: State, book_id: Text, id: Text) -> RecipePage {
  saved = access.member(db, user, book_id).recipe(db, id)
  settled = saved.settlements.map((line_id, it) => Settled {
    line_id,
    name: account.name_of(db, it.partner_id),
    at: it.at,
  })

  RecipePage { id, recipe: saved.recipe, settled, is_put_away: saved.is_put_away }
}

export mutation add(
  user: User,
  edit db: State,
  edit tx: Tx,
  book_id: Text,
  recipe: Recipe,
) -> Text {
  claim if succeeds { tasted_lines.has_own_names(recipe) }

  partner = access.partner(db, user, book_id)
  new = accepted(recipe, none)
  tasted_lines.check_new(new)
  id = tx.new_id()
  partner.add_recipe(edit db, id, SavedRecipe { recipe: new })
  id
}

export mutation update(
  user: User,
  edit db: State,
  book_id: Text,
  id: Text,
  change: Edit<Recipe>,
) -> Recipe {
  spec was = (old db).stored_recipe(book_id, id)

  claim if succeeds {
    was is some(it)
      and result == Recipe { ..change.over(it.recipe), begun_after: none }
      and db.stored_recipe(book_id, id)?.recipe == result
  }

  claim if succeeds and was is some(it) {
    result.growth == it.recipe.growth
      and (change.over(it.recipe).begun_after is not some(count) or count == it.recipe.rewrites())
  }

  claim if succeeds { tasted_lines.has_own_names(result) }
  claim if succeeds and was is some(it) {
    any tasted: List<Line> {
      any earlier: Lineage {
        any now: Lineage {
          (old db).has_tasted(book_id, id, tasted)
            and (old db).has_lineage(book_id, id, earlier)
            and db.has_lineage(book_id, id, now)
            and tasted_lines.spares_verdicts(tasted, earlier, it.recipe, now, result)
        }
      }
    }
  }

  claim if succeeds {
    every meal_id: Text {
      if (old db).stored_meal(book_id, meal_id) is some(meal) and meal.recipe_id == id {
        meal.agrees_on_units(result.lines)
      }
    }
  }

  partner = access.partner(db, user, book_id)
  var saved = partner.recipe(db, id)
  before = copy saved.recipe
  saved.recipe = accepted(change.over(before), before)
  tasted = partner.tasted(db, id)
  lineage = tasted_lines.follow_edit(partner.lineage(db, id), tasted, before, saved.recipe)
  saved.settlements = still_settled(saved.settlements, before, saved.recipe)
  partner.save_with_lineage(edit db, id, saved, lineage)
  saved.recipe
}

// The recipe to save for what an editor sent, unless that's refused. `before` is none for a new
// one.
fn accepted(sent: Recipe, before: Recipe?) -> Recipe {
  if before?.why_too_late(sent.begun_after) is some(reason) { fail calls.invalid(reason) }
  check_lines(sent)

  // All of a recipe comes from the browser, and another growth would rescale its verdicts.
  if sent.growth != before?.growth {
    fail calls.invalid("Only a rewrite changes a recipe's size.")
  }

  Recipe { ..sent, begun_after: none }
}

// An amount that has been edited is no longer the one that a partner put their name to. One that's
// only typed in again still is. Relatives see this, so it doesn't go by the recipe's lineage.
fn still_settled(
  settled: Map<Int, Settlement>,
  before: Recipe,
  after: Recipe,
) -> Map<Int, Settlement> {
  added = after.lines.filter(it => before.line(it.id) is none).map(it => Keyed(it))
  var kept = Map<Int, Settlement>()
  for line_id, settlement in settled {
    was = Keyed(before.line(line_id) else continue)
    retyped = added.first_where(
      it => it.is_like(was) and it.line.amount == was.line.amount and not kept.has(it.line.id)
    )
    now = after.line(line_id) else retyped?.line else continue
    if now.amount == was.line.amount and now.unit == was.line.unit and not now.is_adjusting {
      kept[now.id] = settlement
    }
  }

  kept
}

// A recipe is put away and never deleted, so that neither partner can lose the other's work.
export mutation set_put_away(
  user: User,
  edit db: State,
  book_id: Text,
  id: Text,
  is_put_away: Bool,
) {
  partner = access.partner(db, user, book_id)
  saved = partner.recipe(db, id)
  partner.save_recipe(edit db, id, SavedRecipe { ..saved, is_put_away })
}

fn check_lines(recipe: Recipe) {
  claim if succeeds { recipe.has_distinct_ids() }

  if recipe.lines.size > max_lines {
    fail calls.invalid("A recipe can have up to {max_lines} lines.")
  }

  for i, line in recipe.lines {
    if line.is_adjusting and line.amount is none {
      fail calls.invalid("Give an amount to start from.", field: "lines[{i}].amount")
    }

    if recipe.lines[..i].any(earlier => earlier.id == line.id) {
      fail calls.invalid("Remove this line, and add it again.", field: "lines[{i}].name")
    }
  }
}
