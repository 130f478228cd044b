// One recipe, to read and cook from.
import calls
import icons { Icon }
import locale
import widgets/menus
import ../../share/batch { People }
import ../../share/progress { Progress }
import ../../share/recipe { Line, Recipe }
import ../../src/adjusting
import ../../src/books
import ../../src/meals
import ../../src/recipes { RecipePage, Settled }
import ../../src/settling
import ./cook_for { CookFor, Request }
import ./course_mark { CourseMark }
import ./layout { BookLayout }
import ./meal_form { MealForm }
import ./meal_table { MealTable }
import ./progress_card { ProgressCard }
import ./range_chart { Legend }
import ./recipe_parts { Ingredients, Method }
import ./rewrite_form { RewriteButton }

view RecipeScreen(book: Text, id: Text) at "/books/{book}/recipes/{id}" in BookLayout {
  live cover = await Server.books.cover(book)
  live page = await Server.recipes.page(book, id)
  live sent = await Server.adjusting.progress(book, id)
  live eaten = await Server.meals.of_recipe(book, id)
  live recipe = @page.recipe
  var request = Request {}
  live people = @request.people(@recipe)
  live scaled = @recipe.scaled_for(@people)
  live progresses = @sent.map(it => it.at(@recipe.batch_for(@people)))

  <title>{@recipe.title}</title>
  <header>
    <div class="dish-heading">
      <CourseMark course={@recipe.course}/>
      <hgroup>
        <h1>{@recipe.title}</h1>
        if not @recipe.note.is_blank() { <p>{@recipe.note}</p> }
      </hgroup>
    </div>
    <div class="row screen-only">
      if @cover.is_partner {
        <PartnerButtons book={book} page={@page} progresses={@progresses} people={@people}/>
      } else {
        <button on.click={Window.print()}><Icon name={icons.printer}/>"Print"</button>
      }
    </div>
  </header>
  if @page.is_put_away {
    <p class="alert warning">"This recipe has been put away, so relatives can't see it."</p>
  }
  <CookFor recipe={@recipe} request={edit @request}>
    if @cover.is_partner {
      <RewriteButton book={book} recipe_id={id} recipe={@recipe} people={@people}/>
    }
  </CookFor>
  <div class="stack cooking">
    <div class="spread">
      <Ingredients recipe={with_suggestions(@scaled, @progresses)}>
        view remark(line) {
          <Remark
            line={@scaled.line(line.id) else line}
            progress={@progresses.first_where(it => it.line.id == line.id)}
            is_partner={@cover.is_partner}
          />
          if @page.settled.first_where(it => it.line_id == line.id) is some(settled) {
            <Settlement
              book={book}
              recipe_id={id}
              line={@recipe.line(line.id) else line}
              settled={settled}
              may_reopen={@cover.is_partner}
            />
          }
        }
      </Ingredients>
      <Method recipe={@recipe} is_resized={@people != @recipe.serves}/>
    </div>
    if not @progresses.is_empty() {
      <div class="stack charts screen-only">
        <div class="row apart"><h2>"Still adjusting"</h2><Legend/></div>
        <div class="card-pairs">
          for progress in @progresses key progress.line.id {
            <ProgressCard book={book} recipe_id={id} progress={progress}/>
          }
        </div>
      </div>
    }
  </div>
  if not @eaten.is_empty() {
    <div class="card stack screen-only">
      <h2>"Past meals"</h2>
      <MealTable book={book} meals={@eaten} is_diary={false}/>
    </div>
  }
}

// A partner who cooks from the list shouldn't be handed an amount that's been ruled out.
fn with_suggestions(take recipe: Recipe, progresses: [Progress]) -> Recipe {
  for edit line in recipe.lines {
    next = progresses.first_where(it => it.line.id == line.id)?.suggestion else continue
    line.amount = next.amount
  }

  recipe
}

// `line` has the written amount, at the size that's shown.
// `progress` is none for a relative, who only learns that the amount may change. It's also none
// for the second of two lines that an earlier version let be adjusted under one name.
view Remark(line: Line, progress: Progress?, is_partner: Bool) {
  if progress is some(it) and it.suggestion is none {
    <small class="warning">"No amount fits all your verdicts"</small>
  } else if progress is some(it) and it.suggestion?.amount != line.amount {
    <small class="muted">"Suggested in place of {line.quantity()}"</small>
  } else if line.is_adjusting and is_partner and progress is none {
    <small class="warning">"Give this a name of its own to get a suggestion"</small>
  } else if line.is_adjusting {
    <small class="muted">"Still being adjusted"</small>
  }
}

view Settlement(book: Text, recipe_id: Text, line: Line, settled: Settled, may_reopen: Bool) {
  live decision = calls.deciding_on(line)

  <small class="success">"Settled by {settled.name} on {locale.moment_date(settled.at)} "</small>
  if may_reopen {
    <button
      class="link screen-only"
      aria-label="Adjust {line.name} again"
      on.click={await Server.settling.reopen(book, recipe_id, @decision.seen)}
    >
      <small>"Adjust again"</small>
    </button>
  }
}

view PartnerButtons(book: Text, page: RecipePage, progresses: [Progress], people: People) {
  var is_recording = false

  if page.is_put_away {
    <button class="primary" on.click={await Server.recipes.set_put_away(book, page.id, false)}>
      "Bring it back"
    </button>
  } else {
    <button class="primary" on.click={@is_recording = true}>
      <Icon name={icons.chef_hat}/>"I cooked this"
    </button>
  }
  if @is_recording {
    <MealForm
      book={book}
      recipe_id={page.id}
      recipe={page.recipe}
      progresses={progresses}
      people={people}
      on.close={@is_recording = false}
    />
  }
  <a class="button" href="/books/{book}/recipes/{page.id}/edit">
    <Icon name={icons.pencil}/>"Edit"
  </a>
  <menus.Menu class="icon" aria-label="More">
    view label() { <Icon name={icons.ellipsis}/> }
    <menus.MenuItem on.click={Window.print()}>"Print"</menus.MenuItem>
    if not page.is_put_away {
      <menus.MenuItem on.click={await Server.recipes.set_put_away(book, page.id, true)}>
        "Put this recipe away"
      </menus.MenuItem>
    }
  </menus.Menu>
}
