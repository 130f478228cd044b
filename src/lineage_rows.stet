// How a recipe's lineage is stored. This is a part of access, and not a module, so that nothing
// outside that one has to be able to open a private row.
part of access

pub fn Partner.lineage(self, db: State, recipe_id: Str) -> Lineage {
  claim if succeeds {
    db.has_lineage(@book_id, recipe_id, result)
  } else {
    db.stored_recipe(@book_id, recipe_id) is none
  }

  if db.old_lineages.get((@book_id, recipe_id)) is some(row) {
    saved = @recipe(db, recipe_id)
    return @member.open(row).converted(saved.recipe, saved.old_removed_lines)
  }

  Lineage {
    origins: @read_rows(db.origins, recipe_id),
    last_names: @read_rows(db.last_names, recipe_id),
  }
}

// Saves an edited recipe, with the lineage that it now has.
pub fn Partner.save_with_lineage(
  self,
  edit db: State,
  recipe_id: Str,
  take saved: SavedRecipe,
  lineage: Lineage,
) {
  claim db.has_lineage(@book_id, recipe_id, lineage)
  claim db.stored_recipe(@book_id, recipe_id)?.recipe == (old saved).recipe

  // Any old lineage was converted as it was read, so `lineage` replaces both pieces of it.
  db.old_lineages.remove((@book_id, recipe_id))
  saved.old_removed_lines = []

  @write_rows(edit db.origins, recipe_id, lineage.origins)
  @write_rows(edit db.last_names, recipe_id, lineage.last_names)
  @save_recipe(edit db, recipe_id, saved)
}

// A table that holds a Map for each recipe.
type Rows<T: Copy + Owned> = store.Table<(Text, Text, Int), Private<T>>

fn Partner.read_rows<T: Copy + Owned>(self, rows: Rows<T>, recipe_id: Str) -> Map<Int, T> {
  claim every key: Int {
    identical(result.get(key), state.inside(rows.row((@book_id, recipe_id, key))))
  }

  keys = rows.all().under((@book_id, recipe_id)).keys()
  var map = Map<Int, T>()
  for at, key in keys {
    invariant every it: Int {
      if keys[..at].has((@book_id, recipe_id, it)) {
        identical(map.get(it), state.inside(rows.row((@book_id, recipe_id, it))))
      } else {
        not map.has(it)
      }
    }

    map[key.2] = @member.open(rows.get(key) else panic("that key was just listed"))
  }

  map
}

fn Partner.write_rows<T: Copy + Owned + Equal>(
  self,
  edit rows: Rows<T>,
  recipe_id: Str,
  map: Map<Int, T>,
) {
  claim every key: Int {
    map.get(key) == state.inside(rows.row((@book_id, recipe_id, key)))
  }

  claim every key: (Text, Text, Int) { @may_have_written(old rows, rows, key) }

  saved = @read_rows(rows, recipe_id)
  for key, _ in saved {
    invariant every it: (Text, Text, Int) { @may_have_written(old rows, rows, it) }
    invariant every it: Int {
      is_gone = not map.has(it) and not _rest.has(it)
      state.inside(rows.row((@book_id, recipe_id, it)))
        == if is_gone { none } else { saved.get(it) }
    }

    if not map.has(key) { rows.remove((@book_id, recipe_id, key)) }
  }

  for key, value in map {
    invariant every it: (Text, Text, Int) { @may_have_written(old rows, rows, it) }
    invariant every it: Int {
      state.inside(rows.row((@book_id, recipe_id, it)))
        == if _rest.has(it) { saved.get(it) } else { map.get(it) }
    }

    if saved.get(key) != value {
      rows.put((@book_id, recipe_id, key), Private(@book_id, value))
    }
  }
}

// Whether a row that has changed is in this book, and is the book's own.
spec fn Partner.may_have_written<T: Copy + Owned>(
  self,
  before: Rows<T>,
  after: Rows<T>,
  key: (Text, Text, Int),
) -> Bool {
  row = after.row(key)
  identical(row, before.row(key)) or (key.0 == @book_id and (row is none or row?.owner == @book_id))
}
