// The dialog in which the cook records what was used.
import calls { Seen }
import editing { Draft }
import locale
import router
import time
import widgets/dialog
import ../../share/amount { Amount }
import ../../share/batch { People }
import ../../share/progress { Progress }
import ../../share/recipe { Recipe }
import ../../share/units { Unit }
import ../../src/cooking { NewMeal, Used }
import ./layout { Field }

fn today() -> time.Date { locale.local_date(Clock.now()) else time.date(Clock.now()) }

// The cook has most likely followed the suggestions.
fn likely_amounts(recipe: Recipe, progresses: [Progress], people: People) -> List<Used> {
  recipe.scaled_for(people).adjusting().filter_map(line => {
    progress = progresses.first_where(it => it.line.id == line.id)?.at(recipe.batch_for(people))
    some(Used { line_id: line.id, amount: try (progress?.suggestion?.amount else line.amount) })
  })
}

// `people` is the number that the form starts from, which mustn't be one that's refused.
pub view MealForm(
  book: Text,
  recipe_id: Text,
  recipe: Recipe,
  progresses: [Progress],
  people: People,
  on.close,
) {
  // The form keeps what it opened with, so that nothing changes under the cook's eyes. If the
  // recipe is edited meanwhile, the server refuses the meal.
  var opened_with = copy recipe
  var opened_progresses: List<Progress> = progresses
  var likely = NewMeal { day: today(), people, used: likely_amounts(recipe, progresses, people) }
  var draft = Draft<NewMeal>.blank().preset((edit new) => new.set(@likely))
  var typed_ids = Set<Int>()

  fn refill() {
    number = @draft.people.value() else return
    if @opened_with.why_not_for(number) is not none { return }
    for i, used in likely_amounts(@opened_with, @opened_progresses, number) {
      if not @typed_ids.has(used.line_id) { @draft.used[i].amount.set(used.amount) }
    }
  }

  <dialog.Dialog aria-label="Record a meal" on.close={on.close()}>
    <form
      edits={edit @draft}
      key={recipe_id}
      on.submit={
        // allow(unchecked-edit): no refresh can change this copy.
        id = await Server.cooking.record(book, recipe_id, Seen.of(@opened_with), form)
        router.push("/books/{book}/meals/{id}")
      }
    >
      <hgroup>
        <h2>"Record a meal"</h2>
        if not progresses.is_empty() {
          <p>"Put in what really went into the pot, even if it wasn't the suggestion."</p>
        }
      </hgroup>
      <Field
        label="How many was it for?"
        inputmode="numeric"
        autocomplete="off"
        value={edit @draft.people}
        on.input={refill()}
        required
      />
      for i, used in @likely.used {
        line = @opened_with.line(used.line_id) else continue
        <AmountField
          label={line.name}
          unit={line.unit}
          amount={edit @draft.used[i].amount}
          on.input={_ = @typed_ids.add(used.line_id)}
        />
      }
      <Field label="Day" type="date" value={edit @draft.day} required/>
      <Field
        label="Anything to remember?"
        placeholder="A new jar, a different pan…"
        value={edit @draft.note}
      />
      <footer>
        <button type="button" class="ghost" on.click={on.close()}>"Cancel"</button>
        <button class="primary">"Save the meal"</button>
      </footer>
    </form>
  </dialog.Dialog>
}

pub view AmountField(label: Str, unit: Unit, edit amount: Draft<Amount>, ...input) {
  <div>
    <label>
      {label}
      <span class="input">
        <input aria-label={label} autocomplete="off" value={edit @amount} required .../>
        <span class="unit">{unit.plural}</span>
      </span>
    </label>
  </div>
}
