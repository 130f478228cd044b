// Starting the server on rows that only an earlier version would have saved.
import server/rules
import server/saved_state
import ../main
import ../state { State, database }

// For a scene's main. Each time that the server starts, it first has `add_rows` edit the store for
// each recipe, as its book's founder. That's given the recipe's key and the founder's id.
pub fn main_after(add_rows: fn(edit State, (Text, Text), Text)) -> u8 {
  edit_store(add_rows) catch _ { return 1 }
  main.main()
}

fn edit_store(add_rows: fn(edit State, (Text, Text), Text)) {
  with saved_state.Store = database.open(state.store_options) {
    for key in database.state().recipes.all().keys() {
      book = database.state().books.get(key.0) else panic("a recipe has a book")
      database.change(rules.no_caller(), (db, tx) => {
        saved_state.act_as(edit tx, book.founder_id)
        add_rows(edit db, key, book.founder_id)
      })
    }
  }
}
