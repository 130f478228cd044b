// The rows of a recipe's form that hold its ingredients, times and temperatures.
import editing { Draft }
import icons { Icon }
import extra/sortable { Sortable }
import widgets/dialog
import ../../share/recipe { Line, Recipe }
import ../../share/units { Unit }
import ./pasted_lines { PastedLine }

// What the sortable list knows of a line, whose own fields may be half typed.
data Row { key id: Int, index: Int, name: Text }

// `tasted` has the tasted lines, as they're saved. `pasted` is what's typed in Paste a list.
pub view LineEditor(edit recipe: Draft<Recipe>, edit pasted: Text, tasted: [Line]) {
  live rows = List.filled_by(@recipe.lines.size, index => Row {
    id: @recipe.lines[index].id.value() else panic("a line gets an id when it's added"),
    index,
    name: @recipe.lines[index].name.text(),
  })

  var is_pasting = false

  fn add_line(new: PastedLine) {
    id = new_line_id()
    edit line = @recipe.lines.add()
    line.id.set(id)
    line.amount.set(new.amount)
    line.unit.set(new.unit)
    editing.enter(edit line.name, new.name)
    Window.focus("amount-{id}")
  }

  fn move_line(from: Int, to: Int) {
    line = @recipe.lines.remove(from)
    @recipe.lines.insert(to, line)
  }

  <div class="card stack">
    <hgroup>
      <h2>"Ingredients, time and heat"</h2>
      <p>"Tick “Still adjusting” beside any amount that the two of you haven't agreed on."</p>
    </hgroup>
    if not @rows.is_empty() {
      <Sortable
        items={@rows}
        id={row => row.id}
        name={row => row.name}
        label="Lines"
        by_handle_only
        on.move={move_line(value.from.index, value.to.index)}
      >
        view row(row) {
          <LineFields
            number={row.index + 1}
            id={row.id}
            line={edit @recipe.lines[row.index]}
            tasted_name={tasted.first_where(it => it.id == row.id)?.name}
            on.remove={@recipe.lines.retain(it => it.id.value() != row.id)}
          />
        }
      </Sortable>
    }
    <div class="row">
      <button type="button" on.click={add_line(PastedLine { name: "" })}>
        <Icon name={icons.plus}/>"Add an ingredient"
      </button>
      <button type="button" on.click={add_line(PastedLine { unit: :minute, name: "" })}>
        <Icon name={icons.timer}/>"Add a time or heat"
      </button>
      <button type="button" on.click={@is_pasting = true}>
        <Icon name={icons.clipboard_list}/>"Paste a list"
      </button>
    </div>
  </div>
  if @is_pasting {
    <PasteDialog
      text={edit @pasted}
      on.add={for line in pasted_lines.read(@pasted) { add_line(line) }}
      on.close={
        @is_pasting = false
        @pasted = ""
      }
    />
  }
}

view PasteDialog(edit text: Text, on.add, on.close) {
  <dialog.Dialog aria-label="Paste a list" on.close={on.close()}>
    <div class="stack">
      <h2>"Paste a list"</h2>
      <label>
        "One ingredient on each line"
        <textarea
          placeholder="400 g beans\n1 1/2 tsp chili flakes\nsalt, to taste"
          value={edit @text}
        ></textarea>
      </label>
      <div class="row">
        <button type="button" class="ghost end" on.click={on.close()}>"Close"</button>
        <button
          type="button"
          class="primary"
          on.click={
            on.add()
            on.close()
          }
        >
          "Add these"
        </button>
      </div>
    </div>
  </dialog.Dialog>
}

// It's random so that the partners can't pick the same one, or one that a removed line once had.
fn new_line_id() -> Int { Random.below(1 << 50) }

view LineFields(number: Int, id: Int, edit line: Draft<Line>, tasted_name: Text?, on.remove) {
  live example = if @line.unit.value()?.is_time_or_heat() == true {
    "In the oven"
  } else {
    "Ingredient"
  }

  <div class="line">
    <div class="amount">
      <input
        id="amount-{id}"
        aria-label="Amount {number}"
        placeholder="Amount"
        autocomplete="off"
        value={edit @line.amount}
      />
    </div>
    <div class="unit">
      <select aria-label="Unit {number}" value={edit @line.unit}>
        for unit in Unit.all {
          <option value={unit.name}>
            if unit is :piece { "no unit" } else { {unit.plural} }
          </option>
        }
      </select>
    </div>
    <div class="name">
      <input aria-label="Name {number}" placeholder={@example} value={edit @line.name} required/>
    </div>
    <label>
      <input
        type="checkbox"
        aria-label="Still adjusting {number}"
        checked={edit @line.is_adjusting}
      />
      "Still adjusting"
    </label>
    <button
      type="button"
      class="icon ghost"
      aria-label="Remove line {number}"
      on.click={on.remove()}
    >
      <Icon name={icons.x}/>
    </button>
    if @line.amount.text().is_blank() and pasted_lines.has_number(@line.name.text()) {
      <small class="unscaled warning">"This line has no amount, so it won't be scaled."</small>
    }
    if tasted_name is some(saved) and @line.name.text() != saved {
      <small class="renaming muted" role="status">
        "You've tasted “{saved}”, and its verdicts stay with this line. Another ingredient needs a new line."
      </small>
    }
  </div>
}
