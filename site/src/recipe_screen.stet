// One recipe, to read and cook from.
import icons { Icon }
import widgets/menus
import ../../src/books
import ../../src/recipes { RecipePage }
import ./course_mark { CourseMark }
import ./layout { BookLayout }
import ./recipe_parts { Ingredients, Method }

view RecipeScreen(book: Text, id: Text) at "/books/{book}/recipes/{id}" in BookLayout {
  live cover = await Server.books.cover(book)
  live page = await Server.recipes.page(book, id)
  live recipe = @page.recipe

  <title>{@recipe.title}</title>
  <header>
    <div class="dish-heading">
      <CourseMark course={@recipe.course}/>
      <hgroup>
        <h1>{@recipe.title}</h1>
        if not @recipe.note.is_blank() { <p>{@recipe.note}</p> }
      </hgroup>
    </div>
    <div class="row screen-only">
      if @cover.is_partner {
        <PartnerButtons book={book} page={@page}/>
      } else {
        <button on.click={Window.print()}><Icon name={icons.printer}/>"Print"</button>
      }
    </div>
  </header>
  if @page.is_put_away {
    <p class="alert warning">"This recipe has been put away, so relatives can't see it."</p>
  }
  <div class="spread">
    <Ingredients recipe={@recipe}>
      view remark(line) {
        if line.is_adjusting { <small class="muted">"Still being adjusted"</small> }
      }
    </Ingredients>
    <div class="stack"><Method recipe={@recipe}/></div>
  </div>
}

view PartnerButtons(book: Text, page: RecipePage) {
  if page.is_put_away {
    <button class="primary" on.click={await Server.recipes.set_put_away(book, page.id, false)}>
      "Bring it back"
    </button>
  }
  <a class="button" href="/books/{book}/recipes/{page.id}/edit">
    <Icon name={icons.pencil}/>"Edit"
  </a>
  <menus.Menu class="icon" aria-label="More">
    view label() { <Icon name={icons.ellipsis}/> }
    <menus.MenuItem on.click={Window.print()}>"Print"</menus.MenuItem>
    if not page.is_put_away {
      <menus.MenuItem on.click={await Server.recipes.set_put_away(book, page.id, true)}>
        "Put this recipe away"
      </menus.MenuItem>
    }
  </menus.Menu>
}
