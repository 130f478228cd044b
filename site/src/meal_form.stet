// The dialog in which the cook records what was used.
import calls { Seen }
import editing { Draft }
import locale
import router
import time
import widgets/dialog
import ../../share/amount { Amount }
import ../../share/progress { Progress }
import ../../share/recipe { Recipe }
import ../../share/units { Unit }
import ../../src/cooking { NewMeal, Used }
import ./layout { Field }

fn today() -> time.Date { locale.local_date(Clock.now()) else time.date(Clock.now()) }

// The cook has most likely followed the suggestions.
fn likely_amounts(recipe: Recipe, searches: [Progress]) -> List<Used> {
  recipe.adjusting().filter_map(line => some(Used {
    line_id: line.id,
    amount: try (searches.first_where(it => it.line.id == line.id)?.suggestion?.amount
      else line.amount),
  }))
}

pub view MealForm(book: Text, recipe_id: Text, recipe: Recipe, searches: [Progress], on.close) {
  // The form keeps what it opened with, so that nothing changes under the cook's eyes. If the
  // recipe is edited meanwhile, the server refuses the meal.
  var opened_with = copy recipe
  var likely = NewMeal {
    day: today(),
    people: recipe.serves,
    used: likely_amounts(recipe, searches),
  }

  var draft = Draft<NewMeal>.blank().preset((edit new) => new.set(@likely))

  <dialog.Dialog aria-label="Record a meal" on.close={on.close()}>
    <form
      edits={edit @draft}
      key={recipe_id}
      on.submit={
        // allow(unchecked-edit): no refresh can change this copy.
        id = await Server.cooking.record(book, recipe_id, Seen.of(@opened_with), form)
        router.push("/books/{book}/meals/{id}")
      }
    >
      <hgroup>
        <h2>"Record a meal"</h2>
        if not searches.is_empty() {
          <p>"Put in what you really used, even if it wasn't the suggestion."</p>
        }
      </hgroup>
      for i, used in @likely.used {
        line = @opened_with.line(used.line_id) else continue
        <AmountField label={line.name} unit={line.unit} amount={edit @draft.used[i].amount}/>
      }
      <Field label="Day" type="date" value={edit @draft.day} required/>
      <Field
        label="Anything to remember?"
        placeholder="A new jar, a different pan…"
        value={edit @draft.note}
      />
      <footer>
        <button type="button" class="ghost" on.click={on.close()}>"Cancel"</button>
        <button class="primary">"Save the meal"</button>
      </footer>
    </form>
  </dialog.Dialog>
}

pub view AmountField(label: Str, unit: Unit, edit amount: Draft<Amount>) {
  <div>
    <label>
      {label}
      <span class="input">
        <input aria-label={label} autocomplete="off" value={edit @amount} required/>
        <span class="unit">{unit.plural}</span>
      </span>
    </label>
  </div>
}
