// One meal, where each partner gives their verdicts.
import icons { Icon }
import locale
import router
import widgets/dialog
import ../../share/progress { Progress }
import ../../share/range { Verdict }
import ../../share/recipe { Line }
import ../../src/adjusting
import ../../src/cooking
import ../../src/meals { Opinion, Tried }
import ../../src/recipes
import ./course_mark { CourseMark }
import ./layout { BookLayout }
import ./progress_card { NextTime }
import ./range_chart { RangeChart }
import ./recipe_parts { Ingredients, Method }
import ./verdict_icon { VerdictIcon }

view MealScreen(book: Text, id: Text) at "/books/{book}/meals/{id}" in BookLayout {
  live page = await Server.meals.page(book, id)
  live meal = @page.summary
  live links = await Server.adjusting.links(book, id)
  live sent = Server.adjusting.progress(book, @page.recipe_id)
  live current = Server.recipes.page(book, @page.recipe_id)
  live batch = @page.cooked.batch_for(@meal.people)
  live progresses = @sent?.map(it => it.at(@batch))

  action remove() {
    skip if running

    recipe_id = copy @page.recipe_id
    if await dialog.confirm(
      "Remove this meal?",
      detail: "Your verdicts on it will go too.",
      accept: "Remove it",
      is_destructive: true,
    ) {
      await Server.cooking.remove(book, id)
      router.replace("/books/{book}/recipes/{recipe_id}")
    }
  }

  <title>"{@meal.title}, {locale.date(@meal.day)}"</title>
  <header>
    <div class="dish-heading">
      <CourseMark course={@page.cooked.course}/>
      <hgroup>
        <h1>{@meal.title}</h1>
        <p>"Cooked by {@meal.cook} on {locale.date(@meal.day, :long)}"</p>
        <p>"For {@meal.people.with_noun("person", "people")}"</p>
        if not @meal.note.is_blank() { <p><q>{@meal.note}</q></p> }
      </hgroup>
    </div>
    <div class="row screen-only">
      <a class="button" href="/books/{book}/recipes/{@page.recipe_id}">
        <Icon name={icons.book_open}/>"Go to the recipe"
      </a>
      if @page.may_remove {
        <button class="ghost" on.click={remove()}>"Remove this meal"</button>
      }
    </div>
  </header>
  if @current is some(it) and @batch.is_another_pot(it.recipe.written_for()) {
    <p class="alert warning">
      "Serves has been corrected since this meal, so its pot isn't what the recipe now makes for {@meal.people}. The ingredients here, and their suggestions and ranges, are for this meal's pot."
    </p>
  }
  if not @meal.tried.is_empty() {
    <div class="card-pairs">
      for tried in @meal.tried key tried.line.id {
        line_id = @links.first_where(it => it.tried_id == tried.line.id)?.line_id
        <TriedCard
          book={book}
          meal_id={id}
          tried={tried}
          progress={@progresses?.first_where(it => it.line.id == line_id)}
        />
      }
    </div>
  }
  <p class="muted">
    "This is the recipe as it was cooked that day."
    if @current?.recipe.serves is some(serves) and serves != @page.cooked.serves {
      " It said then that it served {@page.cooked.serves}, and now says {serves}."
    }
  </p>
  <div class="spread">
    <Ingredients recipe={@page.cooked}/>
    <Method recipe={@page.cooked} is_resized={@meal.people != @page.cooked.serves}/>
  </div>
}

// `progress` is none if the amount is no longer being adjusted.
view TriedCard(book: Text, meal_id: Text, tried: Tried, progress: Progress?) {
  <article class="card stack tried">
    <h2>"{tried.line.name}: {tried.line.quantity()}"</h2>
    for opinion in tried.opinions.sorted_by(it => not it.is_mine) {
      if opinion.is_mine {
        <OwnVerdict
          line={tried.line}
          opinion={opinion}
          on.judge={await Server.cooking.judge(book, meal_id, tried.line.id, value)}
        />
      } else {
        <PartnersVerdict opinion={opinion}/>
      }
    }
    if progress is some(it) {
      <div class="outcome"><NextTime progress={it}/><RangeChart progress={it}/></div>
    }
  </article>
}

view OwnVerdict(line: Line, opinion: Opinion, on.judge: Verdict?) {
  <div class="own seat-{opinion.seat.name}">
    <div class="row apart">
      <p>"What did you think, {opinion.name}?"</p>
      if opinion.verdict is not none {
        <button
          class="link"
          aria-label="Take back your verdict on {line.name}"
          on.click={await on.judge(none)}
        >
          "Take back"
        </button>
      }
    </div>
    <div class="choices">
      for verdict in Verdict.all {
        <button
          aria-label="{line.name} was {verdict.words}"
          aria-pressed={opinion.verdict == verdict}
          on.click={await on.judge(verdict)}
        >
          <VerdictIcon verdict={verdict}/><span>{verdict.words}</span>
        </button>
      }
    </div>
  </div>
}

view PartnersVerdict(opinion: Opinion) {
  <p class="theirs seat-{opinion.seat.name}">
    if opinion.verdict is some(verdict) {
      "{opinion.name} says "
      <span class="verdict-chip"><VerdictIcon verdict={verdict}/>{verdict.words}</span>
    } else {
      <span class="muted">"{opinion.name} hasn't said yet."</span>
    }
  </p>
}
