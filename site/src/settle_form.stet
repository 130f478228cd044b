// The dialog in which a partner writes in a settled amount.
import editing { Draft }
import widgets/dialog
import ../../share/amount { Amount }
import ../../share/progress { Progress }
import ./meal_form { AmountField }
import ./wording

// `progress` is for the number that the recipe serves.
pub view SettleForm(progress: Progress, on.settle: Amount, on.close) {
  var offered = progress.suggestion?.amount
  var draft =
    Draft<Amount>.blank().preset((edit new) => if @offered is some(amount) { new.set(amount) })
  live objections = if @draft.value() is some(typed) {
    wording.objections(progress, typed)
  } else {
    ""
  }

  <dialog.Dialog aria-label="Settle an amount" on.close={on.close()}>
    <form edits={edit @draft} key={progress.line.id} on.submit={await on.settle(form)}>
      <hgroup>
        <h2>"Settle an amount"</h2>
        <p>"It goes into the recipe, and the suggestions stop. You can take it up again later."</p>
      </hgroup>
      <p>
        <b>
          "This is the amount for {progress.batch.people}, which is how many the recipe serves."
        </b>
      </p>
      <AmountField label={progress.line.name} unit={progress.line.unit} amount={edit @draft}/>
      if not @objections.is_empty() {
        <p class="alert warning" role="status">"{@objections}. You can still settle on this."</p>
      }
      <footer>
        <button type="button" class="ghost" on.click={on.close()}>"Cancel"</button>
        <button class="primary">"Write it in"</button>
      </footer>
    </form>
  </dialog.Dialog>
}
