// Asks a partner for the verdicts that they still owe.
import icons { Icon }
import locale
import ../../src/meals { MealSummary }

pub view Reminder(book: Text, meal: MealSummary) {
  <div class="card row reminder">
    <Icon name={icons.utensils}/>
    <p><b>"How was {meal.title}? "</b>"{meal.cook} cooked it on {locale.date(meal.day, :long)}."</p>
    <a class="button" href="/books/{book}/meals/{meal.id}">"Give your verdict"</a>
  </div>
}
