// The screens that add a recipe and edit one.
import drafts
import editing { Draft }
import router
import ../../share/recipe { Course, Line, Recipe }
import ../../src/adjusting
import ../../src/books
import ../../src/recipes
import ./layout { BookLayout, Field }
import ./line_editor { LineEditor }

view NewRecipeScreen(book: Text) at "/books/{book}/new-recipe" in BookLayout {
  live cover = await Server.books.cover(book)
  var draft = Draft<Recipe>.blank()
  var pasted = ""

  <title>"Add a recipe"</title>
  if not @cover.is_partner {
    <OnlyForPartners/>
    return
  }
  <form
    class="editor"
    edits={edit @draft}
    key={book}
    on.submit={
      id = await Server.recipes.add(book, form)
      router.push("/books/{book}/recipes/{id}")
    }
  >
    <h1>"Add a recipe"</h1>
    <drafts.Autosave name="new recipe"/>
    <RecipeFields recipe={edit @draft} pasted={edit @pasted} tasted={[]}/>
    <footer>
      <button class="primary">"Save the recipe"</button>
      <button
        type="button"
        class="ghost"
        on.click={
          form.reset()
          router.push("/books/{book}")
        }
      >
        "Cancel"
      </button>
    </footer>
  </form>
}

view EditRecipeScreen(book: Text, id: Text) at "/books/{book}/recipes/{id}/edit" in BookLayout {
  live cover = await Server.books.cover(book)
  live page = await Server.recipes.page(book, id)
  live tasted = await Server.adjusting.tasted(book, id)
  var draft = Draft.of(@page.recipe)
  var pasted = ""
  live refusal = @page.recipe.why_too_late(@draft.begun_after.value())

  // The note is part of the draft, so that it's kept with it through a reload.
  task note_when_begun {
    restart on @draft, @pasted

    if @refusal is not none { return }
    saved = @page.recipe
    is_begun = @draft.serves.value() != saved.serves
      or @draft.lines.value() != saved.lines
      or not @pasted.is_blank()
    begun_after = if is_begun { some(saved.rewrites()) } else { none }
    if @draft.begun_after.value() != begun_after { @draft.begun_after.set(begun_after) }
  }

  fn drop_changes() {
    @draft.serves.set(@page.recipe.serves)
    @draft.lines.set(@page.recipe.lines)
    @draft.begun_after.set(none)
  }

  <title>"Edit {@page.recipe.title}"</title>
  if not @cover.is_partner {
    <OnlyForPartners/>
    return
  }
  <form
    class="editor"
    edits={edit @draft}
    key={id}
    on.submit={
      // The form would otherwise offer to merge the old amounts into the new ones.
      if @refusal is not none { return Window.focus("too-late") }
      await Server.recipes.update(book, id, form)
      router.push("/books/{book}/recipes/{id}")
    }
  >
    <hgroup><h1>"Edit the recipe"</h1><p>"Past meals stay just as you cooked them."</p></hgroup>
    <drafts.Autosave name="recipe"/>
    <RecipeFields recipe={edit @draft} pasted={edit @pasted} tasted={@tasted}/>
    if @refusal is some(reason) {
      <div id="too-late" class="alert danger stack" role="alert" tabindex="-1">
        <p>{reason}</p>
        <button type="button" on.click={drop_changes()}>
          "Drop my changes to the lines and Serves"
        </button>
      </div>
    }
    <footer>
      <button class="primary">"Save the recipe"</button>
      <button
        type="button"
        class="ghost"
        on.click={
          form.reset()
          router.push("/books/{book}/recipes/{id}")
        }
      >
        "Cancel"
      </button>
    </footer>
  </form>
}

// The server would refuse a relative's save, but they shouldn't have to type a recipe to learn
// that.
view OnlyForPartners() {
  <p class="empty">"Only the two who keep this book can write in it."</p>
}

view RecipeFields(edit recipe: Draft<Recipe>, edit pasted: Text, tasted: [Line]) {
  <div class="naming">
    <Field label="Name of the dish" value={edit @recipe.title} required/>
    <label>
      "Kind of dish"
      <select value={edit @recipe.course}>
        for course in Course.all { <option value={course.name}>{course.label}</option> }
      </select>
    </label>
  </div>
  <div class="serves">
    <label>
      "Serves"
      <input aria-label="Serves" inputmode="numeric" value={edit @recipe.serves} required/>
      <small>"How many the amounts below are for. Changing this doesn't change them."</small>
    </label>
  </div>
  <label>
    "A note about it"
    <textarea rows="2" placeholder="Even better the next day" value={edit @recipe.note}></textarea>
  </label>
  <LineEditor recipe={edit @recipe} pasted={edit @pasted} tasted={tasted}/>
  <label>
    "Method"
    <textarea
      class="method"
      placeholder="Put each step on a line of its own."
      value={edit @recipe.method}
    ></textarea>
  </label>
}
