// Holds the editor to the rule that a change to the lines or Serves can't be saved if the recipe
// has been rewritten since it began. See `Recipe.why_too_late`.
import editing { Draft }
import ../../share/recipe { Recipe }

fn refusal(saved: Recipe, draft: Draft<Recipe>) -> Text? {
  saved.why_too_late(draft.begun_after.value())
}

// Call this before saving, since the form would otherwise offer to merge the old amounts into the
// new ones. If it's too late, this points to the notice.
pub fn stops_save(saved: Recipe, draft: Draft<Recipe>) -> Bool {
  if refusal(saved, draft) is none { return false }
  Window.focus("too-late")
  true
}

// Notes when a change begins, and says so once it's too late. `pasted` is what's typed in Paste a
// list.
pub view TooLateNotice(saved: Recipe, edit draft: Draft<Recipe>, pasted: Str) {
  // The note is part of the draft, so that it's kept with it through a reload. The rest of a draft
  // follows the saved recipe, even through a rewrite.
  task note_when_begun {
    restart on @draft, pasted

    if refusal(saved, @draft) is not none { return }
    is_begun = @draft.serves.value() != saved.serves
      or @draft.lines.value() != saved.lines
      or not pasted.is_blank()
    begun_after = if is_begun { some(saved.rewrites()) } else { none }
    if @draft.begun_after.value() != begun_after { @draft.begun_after.set(begun_after) }
  }

  fn drop_changes() {
    @draft.serves.set(saved.serves)
    @draft.lines.set(saved.lines)
    @draft.begun_after.set(none)
  }

  if refusal(saved, @draft) is some(reason) {
    <div id="too-late" class="alert danger stack" role="alert" tabindex="-1">
      <p>{reason}</p>
      <button type="button" on.click={drop_changes()}>
        "Drop my changes to the lines and Serves"
      </button>
    </div>
  }
}
