// A table of meals, with what was tried at each and what the partners said.
import fields
import locale
import time
import extra/data_table
import ../../src/meals { MealSummary, Tried }
import ./verdict_icon { VerdictIcon }

// What a table can sort and search by. `position` is the meal's place in the list that it's from.
data MealRow {
  id: Text,
  position: Int,
  day: time.Date,
  title: Text,
  people: Int,
  cook: Text,
  note: Text,
}

MealRow is fields.Fields

// The meals come newest first. Only the diary has several dishes, to name and to search.
pub view MealTable(book: Text, meals: [MealSummary], is_diary: Bool) {
  live rows = List.filled_by(meals.size, position => {
    MealSummary { id, day, title, people, cook, note, .. } = meals[position]
    MealRow { id, position, day, title, people, cook, note }
  })

  live about: List<data_table.Column> = if is_diary {
    [
      data_table.column("title", "Dish", cell_class: "wrap", also_shows: ["note"]),
      data_table.column("people", "For"),
    ]
  } else {
    [data_table.column("people", "For", cell_class: "wrap", also_shows: ["note"])]
  }

  live columns = [data_table.column("day", "Day")] + @about + [
    data_table.column("cook", "Cook", cell_class: "card-top"),
    data_table.column("tried", "Verdicts", cell_class: "wrap", has_data: false),
  ]
  live table = data_table.table(@rows, row => row.id, @columns)

  if is_diary { <data_table.Search table={@table}/> }
  <data_table.Table table={@table} label="Meals" class="meal-table">
    view cell(row, field) {
      match field {
        "day" => <a class="row-link" href="/books/{book}/meals/{row.id}">{locale.date(row.day)}</a>
        "title" => <div class="dish">"{row.title} "<small class="muted">{row.note}</small></div>
        "people" => <div class="dish">
          "{row.people.with_noun("person", "people")} "
          if not is_diary { <small class="muted">{row.note}</small> }
        </div>
        "tried" => <div class="verdicts">
          for tried in meals[row.position].tried key tried.line.id { <Verdicts tried={tried}/> }
        </div>
        else => "{row.cook}"
      }
    }
  </data_table.Table>
  if meals.size > rows_in_a_page { <data_table.Footer table={@table}/> }
}

const rows_in_a_page = data_table.Query {}.page_size

view Verdicts(tried: Tried) {
  <p>
    <span class="used">"{tried.line.name}: "<b>"{tried.line.quantity()} "</b></span>
    for opinion in tried.opinions {
      if opinion.verdict is some(verdict) {
        <span class="verdict-chip seat-{opinion.seat.name}">
          <VerdictIcon verdict={verdict}/>"{opinion.name}: {verdict.words} "
        </span>
      } else {
        <span class="missing muted seat-{opinion.seat.name}">
          "{opinion.name} hasn't said yet "
        </span>
      }
    }
  </p>
}
