// The button that rewrites a recipe for the size that's shown, and its confirmation.
import calls { Seen }
import fields
import extra/data_table
import widgets/dialog
import widgets/toasts
import ../../share/batch { People }
import ../../share/recipe { Line, Recipe }
import ../../src/rewriting

// `people` mustn't be a size that's refused.
pub view RewriteButton(book: Text, recipe_id: Text, recipe: Recipe, people: People) {
  var is_confirming = false

  if people != recipe.serves {
    <button class="screen-only" on.click={@is_confirming = true}>"Rewrite for {people}"</button>
  }

  // This stays if the other partner's rewrite takes the button away, so that it can say so.
  if @is_confirming {
    <RewriteForm
      book={book}
      recipe_id={recipe_id}
      recipe={recipe}
      people={people}
      on.close={@is_confirming = false}
    />
  }
}

view RewriteForm(book: Text, recipe_id: Text, recipe: Recipe, people: People, on.close) {
  // The form keeps what it opened with. If the recipe changes meanwhile, the server refuses it.
  var opened_with = copy recipe
  var size = people
  var listed = recipe.scaled_for(people).lines

  <dialog.Dialog aria-label="Rewrite the recipe" on.close={on.close()}>
    <form
      on.submit={
        // allow(unchecked-edit): no refresh can change this copy.
        await Server.rewriting.rewrite(book, recipe_id, Seen.of(@opened_with), @size, @listed)
        toasts.show("The recipe now serves {@size}.", kind: :success)
        await on.close()
      }
    >
      <hgroup>
        <h2>"Rewrite this recipe for {@size}?"</h2>
        <p>"It will open at {@size} for everyone. Times, heat and the method stay as they are."</p>
      </hgroup>
      <Changes recipe={@opened_with} people={@size} listed={@listed}/>
      <p class="alert warning">"Look over any amounts in the method, since they aren't scaled."</p>
      <footer>
        <button type="button" class="ghost" on.click={on.close()}>"Cancel"</button>
        <button class="primary">"Rewrite the recipe"</button>
      </footer>
    </form>
  </dialog.Dialog>
}

data Change { id: Text, name: Text, now: Text, afterward: Text }

Change is fields.Fields

// `listed` has each of the recipe's lines as it will be.
view Changes(recipe: Recipe, people: People, listed: [Line]) {
  live rows = listed
    .filter(it => it.amount is not none and not it.unit.is_time_or_heat())
    .map(line => Change {
      id: "{line.id}",
      name: line.name,
      now: recipe.line(line.id)?.quantity() else panic("a rewrite adds no line"),
      afterward: line.quantity(),
    })

  live columns = [
    data_table.column("name", "Ingredient", sortable: false, cell_class: "wrap"),
    data_table.column("now", "Now, for {recipe.serves}", sortable: false),
    data_table.column("afterward", "For {people}", sortable: false),
  ]

  // One page holds the longest recipe.
  live table =
    data_table.table(@rows, row => row.id, @columns, query: data_table.Query { page_size: 100 })

  <data_table.Table
    table={@table}
    label="Written amounts"
    class="changes"
    empty="No ingredient has an amount."
    cards={false}
  />
}
