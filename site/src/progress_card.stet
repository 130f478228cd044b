// One amount that's being adjusted: what to try next, and why.
import ../../src/adjusting { Progress }
import ./range_chart { RangeChart }
import ./wording

pub view ProgressCard(progress: Progress) {
  <article class="card stack progress" class.agreed={progress.suggestion?.reason == :agreed}>
    <div class="top">
      <h3>{progress.line.name}</h3>
      <NextTime progress={progress}/>
    </div>
    <RangeChart progress={progress}/>
    <div class="bottom"><p class="why">{wording.explanation(progress)}</p></div>
  </article>
}

pub view NextTime(progress: Progress) {
  <p class="next-time">
    if progress.suggestion is some(next) {
      if next.reason is :agreed { "Just right for two " } else { "Next time, try " }
      <strong>{progress.line.unit.show(next.amount)}</strong>
    } else {
      <strong class="impossible">"No amount fits all your verdicts"</strong>
    }
  </p>
}
