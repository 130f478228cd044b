// Every meal that the couple has recorded.
import ../../src/meals
import ./layout { BookLayout }
import ./meal_table { MealTable }

view DiaryScreen(book: Text) at "/books/{book}/meals" in BookLayout {
  live eaten = await Server.meals.diary(book)

  <title>"Meals"</title>
  <hgroup><h1>"Meals"</h1><p>"{@eaten.size.with_noun("meal", "meals")} so far"</p></hgroup>
  if @eaten.is_empty() {
    <p class="empty">"After your next meal, open its recipe and press “I cooked this”."</p>
  } else {
    <div class="card stack"><MealTable book={book} meals={@eaten} is_diary={true}/></div>
  }
}
