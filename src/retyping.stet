// A line that's removed and typed in again gets its old id back, and so its verdicts. Relatives are
// sent ids, so this goes by the recipe's edits alone, and never by what was tasted.
import ../share/recipe { Line, Recipe }
import ./lineage { Keyed, are_alike }

// Verdicts on a line that's forgotten can still pass by its name, in tasted_lines.stet.
const remembered_lines = 100

// `removed` has the lines that earlier edits took out.
pub fn with_old_ids(sent: Recipe, before: Recipe, removed: [Line]) -> Recipe {
  claim differs_by_old_ids(sent, result, removed + before.lines)

  known = removed + before.lines
  staying = sent.lines.filter(line => has_id(known, line.id))
  var lines = copy sent.lines

  // A line that this edit took out comes first, and so does one with the very same amount.
  lines = pair_up(lines, known, before.lines, [], :same_amount)
  lines = pair_up(lines, known, before.lines, [], :any_amount)

  // A new line that reads like one that's staying may be about to replace that one instead.
  lines = pair_up(lines, known, known, staying, :same_amount)
  lines = pair_up(lines, known, known, staying, :any_amount)
  Recipe { ..sent, lines }
}

// The lines to remember after an edit, with the latest last.
pub fn still_removed(removed: [Line], before: Recipe, edited: Recipe) -> List<Line> {
  gone = (removed + before.lines).filter(line => edited.line(line.id) is none)
  copy gone[max(gone.size - remembered_lines, 0)..]
}

// Two lines read the same if they have the same name and unit, and this.
type Likeness = same_amount | any_amount

// Gives new lines the ids of missing candidates that read the same, in order. A wrong guess would
// hide a line's verdicts, so there must be as many of each, and no rival that reads the same.
fn pair_up(
  lines: [Line],
  known: [Line],
  candidates: [Line],
  rivals: [Line],
  likeness: Likeness,
) -> List<Line> {
  proved require every line in candidates { known.has(line) }
  claim are_retyped(lines, result, known)

  keyed_rivals = keyed(rivals)
  added = keyed(lines.filter(line => not has_id(known, line.id)))
    .filter(it => ids_like(it, keyed_rivals, likeness).is_empty())
  missing = keyed(candidates.filter(line => not has_id(lines, line.id)))
  lines.map(line => Line { ..line, id: old_id(line, added, missing, likeness) else line.id })
}

fn old_id(line: Line, added: [Keyed], missing: [Keyed], likeness: Likeness) -> Int? {
  claim if result is some(id) {
    (any it in added { it.line == line })
      and any it in missing { it.line.id == id and are_alike(it.line, line) }
  }

  new = try added.first_where(it => it.line == line)
  (new_ids, old_ids) = (ids_like(new, added, likeness), ids_like(new, missing, likeness))
  if new_ids.size != old_ids.size { return none }
  old_ids[new_ids.find(line.id) else panic("a line reads as itself")]
}

fn ids_like(like: Keyed, lines: [Keyed], likeness: Likeness) -> List<Int> {
  lines
    .filter(it => it.is_like(like))
    .filter(it => likeness is :any_amount or it.line.amount == like.line.amount)
    .map(it => it.line.id)
}

fn keyed(lines: [Line]) -> List<Keyed> {
  claim every it in result { lines.has(it.line) }

  lines.map(line => Keyed(line))
}

fn has_id(lines: [Line], id: Int) -> Bool { lines.any(it => it.id == id) }

// ## For claims

// Whether `saved` is just what was sent, except that a line with a new id may have taken that of a
// known line with its name and unit.
pub spec fn differs_by_old_ids(sent: Recipe, saved: Recipe, known: [Line]) -> Bool {
  saved == Recipe { ..sent, lines: saved.lines } and are_retyped(sent.lines, saved.lines, known)
}

spec fn are_retyped(sent: [Line], saved: [Line], known: [Line]) -> Bool {
  saved.size == sent.size and every i, line in sent { is_retyped(line, saved[i], known) }
}

spec fn is_retyped(sent: Line, saved: Line, known: [Line]) -> Bool {
  is_new = every it in known { it.id != sent.id }
  has_old_id = any it in known { it.id == saved.id and are_alike(it, sent) }
  saved == sent or (saved == Line { ..sent, id: saved.id } and is_new and has_old_id)
}
