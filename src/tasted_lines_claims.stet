// What an edit of a recipe must never do to its verdicts. `was` and `now` are the recipe's lineage
// before the edit and after it.
part of tasted_lines

pub spec fn spares_meal(
  cooked: Recipe,
  was: Lineage,
  before: Recipe,
  now: Lineage,
  edited: Recipe,
) -> Bool {
  opaque
  keeps_units(now, cooked, edited) and every tasted in cooked.lines {
    if tasted.is_adjusting {
      forgets_nothing(cooked, tasted, was, before, now)
        and stays_in_recipe(cooked, tasted, now, edited)
        and stays_with_name(cooked, tasted, now, edited)
    }
  }
}

spec fn keeps_units(now: Lineage, cooked: Recipe, edited: Recipe) -> Bool {
  every tasted in cooked.lines {
    every line in edited.lines {
      if tasted.is_adjusting and now.links(tasted, line) { line.unit == tasted.unit }
    }
  }
}

// A line keeps the verdicts that it had, whatever it's renamed to, and its name is remembered.
spec fn forgets_nothing(
  cooked: Recipe,
  tasted: Line,
  was: Lineage,
  before: Recipe,
  now: Lineage,
) -> Bool {
  opaque
  is_kept = every line: Line {
    (now.applies(cooked, tasted, line) or not was.applies(cooked, tasted, line))
      and (now.goes_by(tasted, line) or not was.goes_by(tasted, line))
  }

  is_kept and every line in before.lines {
    if was.applies(cooked, tasted, line) { now.goes_by(tasted, line) }
  }
}

// While a line has taken one of the tasted line's names, its verdicts count in the recipe.
spec fn stays_in_recipe(cooked: Recipe, tasted: Line, now: Lineage, edited: Recipe) -> Bool {
  opaque
  every line in edited.lines {
    if now.goes_by(tasted, line)
        and not has_as(cooked, line.id, line)
        and not has_as(cooked, line.id, tasted) {
      any it in edited.lines { now.applies(cooked, tasted, it) }
    }
  }
}

// The harm, put without ids or lineage: if the recipe reads as it did at a meal that had one Chili,
// then what was said of that Chili counts toward the recipe's.
spec fn stays_with_name(cooked: Recipe, tasted: Line, now: Lineage, edited: Recipe) -> Bool {
  opaque
  was_only_one = every it in cooked.lines { it.id == tasted.id or not are_alike(it, tasted) }
  has_it = any it in edited.lines { are_alike(it, tasted) }
  has_nothing_new = every line in edited.lines {
    any it in cooked.lines { are_alike(it, line) }
  }

  if was_only_one and has_it and has_nothing_new {
    any it in edited.lines { are_alike(it, tasted) and now.applies(cooked, tasted, it) }
  } else {
    true
  }
}

// Verdicts pass only from a line that's gone, and only to one with its unit and one of its names.
spec fn adds_only_namesakes(meals: [PastMeal], was: Lineage, now: Lineage, edited: Recipe) -> Bool {
  every pair in now.heirs {
    was.heirs.has(pair)
      or (edited.line(pair.0) is none and any past in meals {
        any tasted in past.meal.cooked.lines {
          any line in edited.lines { pair == (tasted.id, line.id) and now.goes_by(tasted, line) }
        }
      })
  }
}

// ## The proof
// These say what each step of `follow_edit` has done for one meal.

spec fn has_noted(cooked: Recipe, was: Lineage, now: Lineage, before: Recipe) -> Bool {
  opaque
  every tasted in cooked.lines {
    every line in before.lines {
      if tasted.is_adjusting and was.applies(cooked, tasted, line) { now.goes_by(tasted, line) }
    }
  }
}

spec fn has_names(names: Set<(Int, Text)>, was: Lineage, cooked: Recipe, before: Recipe) -> Bool {
  every tasted in cooked.lines {
    every line in before.lines {
      if tasted.is_adjusting and was.applies(cooked, tasted, line) {
        line.name == tasted.name or names.has((tasted.id, lineage.key_of(line.name)))
      }
    }
  }
}

spec fn has_handed_down(cooked: Recipe, was: Lineage, now: Lineage, edited: Recipe) -> Bool {
  opaque
  every tasted in cooked.lines {
    every line in edited.lines {
      if tasted.is_adjusting
          and edited.line(tasted.id) is none
          and is_due(was, cooked, tasted, edited, line) {
        now.heirs.has((tasted.id, line.id))
      }
    }
  }
}

spec fn is_new_heir(
  was: Lineage,
  cooked: Recipe,
  among: [Line],
  edited: Recipe,
  pair: (Int, Int),
) -> Bool {
  any tasted in among {
    tasted.is_adjusting and edited.line(tasted.id) is none and any line in edited.lines {
      pair == (tasted.id, line.id) and is_due(was, cooked, tasted, edited, line)
    }
  }
}

spec fn is_due(was: Lineage, cooked: Recipe, tasted: Line, edited: Recipe, line: Line) -> Bool {
  opaque
  was.goes_by(tasted, line)
    and not has_as(cooked, line.id, line)
    and every it in edited.lines { not was.applies(cooked, tasted, it) or are_alike(it, line) }
}

spec fn is_trade(now: Lineage, cooked: Recipe, tasted: Line, edited: Recipe, line: Line) -> Bool {
  now.applies(cooked, tasted, line)
    and (any it in cooked.lines { are_alike(it, line) })
    and (any it in edited.lines { are_alike(it, tasted) and not has_as(cooked, it.id, tasted) })
    and every it in edited.lines {
      not (are_alike(it, tasted) and now.applies(cooked, tasted, it))
    }
}

spec fn has_no_trades(now: Lineage, cooked: Recipe, edited: Recipe) -> Bool {
  opaque
  every tasted in cooked.lines {
    every line in edited.lines {
      not (tasted.is_adjusting and is_trade(now, cooked, tasted, edited, line))
    }
  }
}

proof fn steps_spare_meal(
  cooked: Recipe,
  was: Lineage,
  named: Lineage,
  now: Lineage,
  before: Recipe,
  edited: Recipe,
) {
  require identical(named.heirs, was.heirs) and identical(now.later_names, named.later_names)
  require every name in was.later_names { named.later_names.has(name) }
  require every pair in named.heirs { now.heirs.has(pair) }
  require keeps_units(now, cooked, edited)
  require has_noted(cooked, was, named, before)
    and has_handed_down(cooked, named, now, edited)
    and has_no_trades(now, cooked, edited)

  claim spares_meal(cooked, was, before, now, edited)

  prove every tasted in cooked.lines {
    if tasted.is_adjusting { forgets_nothing(cooked, tasted, was, before, now) }
  }

  prove every tasted in cooked.lines {
    if tasted.is_adjusting {
      stays_in_recipe(cooked, tasted, now, edited) and stays_with_name(cooked, tasted, now, edited)
    }
  } by {
    verdicts_stay(cooked, tasted, named, now, edited)
    names_stay(cooked, tasted, now, edited)
  }
}

proof fn verdicts_stay(cooked: Recipe, tasted: Line, named: Lineage, now: Lineage, edited: Recipe) {
  require cooked.lines.has(tasted) and tasted.is_adjusting
  require identical(now.later_names, named.later_names)
  require every pair in named.heirs { now.heirs.has(pair) }
  require has_handed_down(cooked, named, now, edited) and keeps_units(now, cooked, edited)
  claim stays_in_recipe(cooked, tasted, now, edited)

  // Either the line is still there, or an heir is, or a namesake has just become one.
  if edited.line(tasted.id) is some(own) {
    prove now.applies(cooked, tasted, own)
  } else if any it in edited.lines { named.applies(cooked, tasted, it) } {
    prove any it in edited.lines { now.applies(cooked, tasted, it) }
  } else {
    prove every line in edited.lines {
      if now.goes_by(tasted, line) and not has_as(cooked, line.id, line) {
        is_due(named, cooked, tasted, edited, line)
          and now.heirs.has((tasted.id, line.id))
          and (has_as(cooked, line.id, tasted) or now.applies(cooked, tasted, line))
      }
    }
  }
}

proof fn names_stay(cooked: Recipe, tasted: Line, now: Lineage, edited: Recipe) {
  require cooked.lines.has(tasted) and tasted.is_adjusting
  require stays_in_recipe(cooked, tasted, now, edited) and has_no_trades(now, cooked, edited)
  claim stays_with_name(cooked, tasted, now, edited)

  if any it in cooked.lines { it.id != tasted.id and are_alike(it, tasted) } { return }
  line = edited.lines.first_where(it => are_alike(it, tasted)) else return
  prove are_alike(line, tasted) and now.goes_by(tasted, line)
  if line.id == tasted.id {
    prove now.applies(cooked, tasted, line)
    return
  }

  // Some line has the verdicts, and if it had another's name, that would be a trade.
  prove not has_as(cooked, line.id, tasted) and not has_as(cooked, line.id, line)
  prove any it in edited.lines { now.applies(cooked, tasted, it) }
  prove every it in edited.lines { not is_trade(now, cooked, tasted, edited, it) }
}
