// The screens that add a recipe and edit one.
import drafts
import editing { Draft }
import router
import ../../share/recipe { Course, Line, Recipe }
import ../../src/adjusting
import ../../src/books
import ../../src/recipes
import ./layout { BookLayout, Field }
import ./line_editor { LineEditor }
import ./too_late { TooLateNotice }

view NewRecipeScreen(book: Text) at "/books/{book}/new-recipe" in BookLayout {
  live cover = await Server.books.cover(book)
  var draft = Draft<Recipe>.blank()
  var pasted = ""

  <title>"Add a recipe"</title>
  if not @cover.is_partner {
    <OnlyForPartners/>
    return
  }
  <form
    class="editor"
    edits={edit @draft}
    key={book}
    on.submit={
      id = await Server.recipes.add(book, form)
      router.push("/books/{book}/recipes/{id}")
    }
  >
    <h1>"Add a recipe"</h1>
    <drafts.Autosave name="new recipe"/>
    <RecipeFields recipe={edit @draft} pasted={edit @pasted} tasted={[]}/>
    <Footer back_to="/books/{book}"/>
  </form>
}

view EditRecipeScreen(book: Text, id: Text) at "/books/{book}/recipes/{id}/edit" in BookLayout {
  live cover = await Server.books.cover(book)
  live page = await Server.recipes.page(book, id)
  live tasted = await Server.adjusting.tasted(book, id)
  var draft = Draft.of(@page.recipe)
  var pasted = ""

  <title>"Edit {@page.recipe.title}"</title>
  if not @cover.is_partner {
    <OnlyForPartners/>
    return
  }
  <form
    class="editor"
    edits={edit @draft}
    key={id}
    on.submit={
      if too_late.stops_save(@page.recipe, @draft) { return }
      await Server.recipes.update(book, id, form)
      router.push("/books/{book}/recipes/{id}")
    }
  >
    <hgroup><h1>"Edit the recipe"</h1><p>"Past meals stay just as you cooked them."</p></hgroup>
    <drafts.Autosave name="recipe"/>
    <RecipeFields recipe={edit @draft} pasted={edit @pasted} tasted={@tasted}/>
    <TooLateNotice saved={@page.recipe} draft={edit @draft} pasted={@pasted}/>
    <Footer back_to="/books/{book}/recipes/{id}"/>
  </form>
}

view Footer(back_to: Href) {
  <footer>
    <button class="primary">"Save the recipe"</button>
    <button
      type="button"
      class="ghost"
      on.click={
        form.reset()
        router.push(back_to)
      }
    >
      "Cancel"
    </button>
  </footer>
}

// The server would refuse a relative's save, but they shouldn't have to type a recipe to learn
// that.
view OnlyForPartners() {
  <p class="empty">"Only the two who keep this book can write in it."</p>
}

view RecipeFields(edit recipe: Draft<Recipe>, edit pasted: Text, tasted: [Line]) {
  <div class="naming">
    <Field label="Name of the dish" value={edit @recipe.title} required/>
    <label>
      "Kind of dish"
      <select value={edit @recipe.course}>
        for course in Course.all { <option value={course.name}>{course.label}</option> }
      </select>
    </label>
  </div>
  <div class="serves">
    <label>
      "Serves"
      <input aria-label="Serves" inputmode="numeric" value={edit @recipe.serves} required/>
      <small>"How many the amounts below are for. Changing this doesn't change them."</small>
    </label>
  </div>
  <label>
    "A note about it"
    <textarea rows="2" placeholder="Even better the next day" value={edit @recipe.note}></textarea>
  </label>
  <LineEditor recipe={edit @recipe} pasted={edit @pasted} tasted={tasted}/>
  <label>
    "Method"
    <textarea
      class="method"
      placeholder="Put each step on a line of its own."
      value={edit @recipe.method}
    ></textarea>
  </label>
}
