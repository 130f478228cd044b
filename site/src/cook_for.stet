// The field that says how many to cook a recipe for. It saves nothing, and sends nothing.
import ../../share/batch { People }
import ../../share/recipe { Recipe }

// `typed` is none until the reader types. `earlier` is the size that was shown when they last
// finished an entry, so that the 2 on the way to a refused 25 doesn't count.
pub data Request { typed: Text? = none, earlier: People? = none }

fn Request.number(self) -> People? { People.of(try (try @typed).trim().parse_digits(10)) }

// The size to show. An edit to the recipe can change which ones are refused.
pub fn Request.people(self, recipe: Recipe) -> People {
  wanted = [@number(), @earlier].filter_map(it => it)
  wanted.first_where(it => recipe.why_not_for(it) is none) else recipe.serves
}

fn Request.refusal(self, recipe: Recipe) -> Text? {
  if @typed is none { return none }
  recipe.why_not_for(@number() else return "Enter a whole number from 1 to 24.")
}

// `children` go beside the field.
pub view CookFor(recipe: Recipe, edit request: Request, children: view()) {
  live people = @request.people(recipe)
  live refusal = @request.refusal(recipe)

  <div class="cook-for">
    <label>
      "Cook for"
      <input
        inputmode="numeric"
        autocomplete="off"
        data-never-store=""
        aria-invalid={@refusal is not none}
        value={@request.typed else "{recipe.serves}"}
        on.input={@request.typed = value}
        on.change={@request.earlier = @people}
      />
    </label>
    children()
    <p role="status">
      if @refusal is some(reason) { <span class="danger screen-only">"{reason} "</span> }
      "These amounts are for {@people}."
      if @people != recipe.serves { " The recipe serves {recipe.serves}." }
      if @people > recipe.serves { " A bigger pot may take longer." }
    </p>
  </div>
}
