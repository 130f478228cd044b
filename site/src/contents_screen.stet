// A book's first screen, which lists its recipes.
import ./layout { BookLayout }

view ContentsScreen(book: Text) at "/books/{book}" in BookLayout {
  <title>"Recipes"</title>
  <h1>"Recipes"</h1>
  <p class="empty">"There are no recipes yet."</p>
}
