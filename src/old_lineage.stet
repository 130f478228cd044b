// What an earlier version saved of a recipe's lineage. It's converted as it's read, until the
// recipe's next edit saves it in today's form.
import ../share/recipe { Line, LineName, Recipe }
import ./lineage { Lineage }

// Each pair begins with the id of a line that had been up for a verdict. The latest are last.
pub data OldLineage {
  heirs: Set<(Int, Int)> = Set(),         // with the id of a line that had taken its place
  later_names: Set<(Int, Text)> = Set(),  // with the key of a name that it or an heir was given
}

// A line could have several heirs, even while it was in the recipe itself. It becomes one with the
// first that's there in its place, or else with the latest. `removed` has up to 100 removed lines.
pub fn OldLineage.converted(self, recipe: Recipe, removed: [Line]) -> Lineage {
  var lineage = Lineage {}
  for (tasted_id, heir_id) in @heirs {
    if recipe.line(lineage.origin(tasted_id)) is none { lineage.origins[tasted_id] = heir_id }
  }

  // A key can be longer than a name may be, and then only `removed` can tell what the name was.
  for (tasted_id, key) in @later_names {
    if LineName.of(key) is some(name) { lineage.last_names[lineage.origin(tasted_id)] = name }
  }

  for line in removed { lineage.last_names[line.id] = line.name }
  lineage
}
