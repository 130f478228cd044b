// What an edit of a recipe must never do to its verdicts. `tasted` has each line that was adjusted
// at one of its meals, and `was` and `now` are its lineage before the edit and after it.
part of tasted_lines

pub spec fn spares_verdicts(
  tasted: [Line],
  was: Lineage,
  before: Recipe,
  now: Lineage,
  edited: Recipe,
) -> Bool {
  keeps_lines(tasted, was, now, edited) and every line in edited.lines {
    becomes_only_an_owner(line, tasted, was, now, edited)
      and (had_its_name(line, before) or respects_owners(line, tasted, was, now, edited))
      and (before.line(line.id) is not none or is_alone(line, now, edited))
  }
}

// A tasted line stays itself, whatever it's now called, and keeps its unit.
spec fn keeps_lines(tasted: [Line], was: Lineage, now: Lineage, edited: Recipe) -> Bool {
  every it in tasted {
    now.origin_of(it) == was.origin_of(it) and every line in edited.lines {
      if was.origin_of(line) == was.origin_of(it) {
        now.origin_of(line) == was.origin_of(it) and line.unit == it.unit
      }
    }
  }
}

// A line becomes another only by taking a name that that one owns, and no second line does too.
spec fn becomes_only_an_owner(
  line: Line,
  tasted: [Line],
  was: Lineage,
  now: Lineage,
  edited: Recipe,
) -> Bool {
  now.origin_of(line) == was.origin_of(line)
    or (is_alone(line, now, edited) and is_an_owner(line, tasted, now))
}

spec fn is_alone(line: Line, now: Lineage, edited: Recipe) -> Bool {
  every other in edited.lines {
    other.id == line.id or now.origin_of(other) != now.origin_of(line)
  }
}

// A line that takes a name that was tasted under is an owner of that name. If an earlier version
// let it have two owners, the other isn't in the recipe.
spec fn respects_owners(
  line: Line,
  tasted: [Line],
  was: Lineage,
  now: Lineage,
  edited: Recipe,
) -> Bool {
  every it in tasted {
    if are_alike(it, line) and now.origin_of(it) != now.origin_of(line) {
      is_an_owner(line, tasted, now)
        and every other in edited.lines { was.origin_of(other) != was.origin_of(it) }
    }
  }
}

// Whether `line` is one with a tasted line that was tasted under its name, or was removed as that.
spec fn is_an_owner(line: Line, tasted: [Line], now: Lineage) -> Bool {
  any it in tasted {
    now.origin_of(it) == now.origin_of(line) and goes_by(it, now, line)
  }
}

spec fn goes_by(tasted: Line, lineage: Lineage, line: Line) -> Bool {
  last_name = lineage.last_names.get(lineage.origin_of(tasted)) else tasted.name
  are_alike(tasted, line) or are_alike(Line { ..tasted, name: last_name }, line)
}

spec fn had_its_name(line: Line, before: Recipe) -> Bool {
  any it in before.lines { it.id == line.id and are_alike(it, line) }
}

// Whether each line that's being adjusted has its name and unit to itself.
pub spec fn has_own_names(recipe: Recipe) -> Bool {
  every line in recipe.lines { not line.is_adjusting or has_own_name(line, recipe) }
}

pub spec fn has_own_name(line: Line, recipe: Recipe) -> Bool {
  every other in recipe.lines { other.id == line.id or not are_alike(other, line) }
}
