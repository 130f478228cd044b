// One amount that's being adjusted: what to try next, and why.
import calls
import icons { Icon }
import widgets/toasts
import ../../share/progress { Progress }
import ../../src/settling
import ./range_chart { RangeChart }
import ./settle_form { SettleForm }
import ./wording

pub view ProgressCard(book: Text, recipe_id: Text, progress: Progress) {
  live line = progress.line
  live decision = calls.deciding_on(@line)

  // This is none while the Settle form is closed. See `Recipe.why_too_late`.
  var begun_after: Int? = none

  <article class="card stack progress" class.agreed={progress.suggestion?.reason == :agreed}>
    <div class="top">
      <h3>{progress.line.name}</h3>
      <NextTime progress={progress}/>
    </div>
    <RangeChart progress={progress}/>
    <div class="bottom">
      <p class="why">{wording.explanation(progress)}</p>
      <button
        aria-label="Settle {@line.name}"
        on.click={@begun_after = progress.written_for.rewrites()}
      >
        <Icon name={icons.pen_line}/>"Settle"
      </button>
    </div>
    if @begun_after is some(rewrites) {
      serves = progress.batch.serves
      <SettleForm
        progress={progress.at(progress.written_for)}
        on.settle={
          size = if progress.batch.people == serves { "" } else { " for {serves}" }
          news = "{@line.name}: settled at {@line.unit.show(value)}{size}."
          await Server.settling.settle(book, recipe_id, @decision.seen, value, rewrites)
          toasts.show(news, kind: :success)
        }
        on.close={@begun_after = none}
      />
    }
  </article>
}

pub view NextTime(progress: Progress) {
  live size = " {wording.size_words(progress)}"

  <p class="next-time" class.agreed={progress.suggestion?.reason == :agreed}>
    if progress.suggestion is some(next) {
      amount = progress.line.unit.show(next.amount)
      if next.reason is not :agreed {
        "Next time, try "<strong>{amount}</strong>{@size}
      } else if progress.batch.people == 2 and not progress.is_for_another_pot() {
        "Just right for two "<strong>{amount}</strong>
      } else {
        "Just right for you both: "<strong>{amount}</strong>{@size}
      }
    } else {
      <strong class="impossible">"No amount fits all your verdicts"</strong>{@size}
    }
  </p>
}
