// What the store holds, for claims to go by. These read the rows themselves, and share no code with
// the exports that they judge.
part of state

pub spec fn inside<T: Copy + Owned>(row: Private<T>?) -> T? {
  found = try row
  found.read(private_rows.read_as(found.owner))
}

pub spec fn State.stored_recipe(self, book_id: Str, id: Str) -> SavedRecipe? {
  inside(@recipes.row((book_id, id)))
}

// Whether this is the lineage that the store has for the recipe.
pub spec fn State.has_lineage(self, book_id: Str, recipe_id: Str, lineage: Lineage) -> Bool {
  if inside(@old_lineages.row((book_id, recipe_id))) is some(earlier) {
    saved = @stored_recipe(book_id, recipe_id) else return false
    if earlier.converted(saved.recipe, saved.old_removed_lines) returns it {
      return identical(lineage, it)
    }

    return false
  }

  every key: Int {
    lineage.origins.get(key) == inside(@origins.row((book_id, recipe_id, key)))
      and lineage.last_names.get(key) == inside(@last_names.row((book_id, recipe_id, key)))
  }
}

pub spec fn State.stored_meal(self, book_id: Str, id: Str) -> Meal? {
  inside(@meals.row((book_id, id)))
}

// Whether these are all of the lines that were adjusted at the recipe's meals, and no others.
pub spec fn State.has_tasted(self, book_id: Str, recipe_id: Str, lines: [Line]) -> Bool {
  every line: Line {
    lines.has(line) == any id: Text {
      @stored_meal(book_id, id) is some(meal)
        and meal.recipe_id == recipe_id
        and meal.cooked.lines.has(line)
        and line.is_adjusting
    }
  }
}

pub spec fn State.stored_verdicts(self, book_id: Str, meal_id: Str, giver_id: Str) -> Verdicts {
  inside(@verdicts.row((book_id, meal_id, giver_id))) else Map()
}
