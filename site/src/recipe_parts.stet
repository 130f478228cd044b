// The ingredients and the method of a recipe, as it is now or as it was at a meal.
import ../../share/recipe { Line, Recipe }

// `remark` draws whatever goes under a line's name.
pub view Ingredients(recipe: Recipe, remark: view(Line)) {
  <div class="card stack">
    if recipe.lines.is_empty() {
      <p class="muted">"No ingredients have been written down."</p>
    }
    <Lines
      heading="Ingredients"
      lines={recipe.lines.filter(it => not it.unit.is_time_or_heat())}
      remark={remark}
    />
    <Lines
      heading="Time and heat"
      lines={recipe.lines.filter(it => it.unit.is_time_or_heat())}
      remark={remark}
    />
  </div>
}

view Lines(heading: Str, lines: [Line], remark: view(Line)) {
  if lines.is_empty() { return }
  <h2>{heading}</h2>
  <ul class="lines">
    for line in lines {
      <li class.adjusting={line.is_adjusting}>
        <b>"{line.quantity()} "</b>
        <div>"{line.name} " remark(line)</div>
      </li>
    }
  </ul>
}

// `is_resized` says that the ingredients beside it are for another number than it was written for.
pub view Method(recipe: Recipe, is_resized: Bool) {
  if recipe.method.is_blank() { return }
  <div class="card stack">
    <h2>"Method"</h2>
    if is_resized {
      <p class="alert warning">"Any amounts in the method aren't scaled."</p>
    }
    <ol class="method">
      for i, step in recipe.steps() key i { <li>{step}</li> }
    </ol>
  </div>
}
