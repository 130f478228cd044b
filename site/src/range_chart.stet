// Draws each partner's remaining range, with their overlap and the suggestion under them.
import ../../share/amount { Point }
import ../../share/progress { Progress }
import ../../share/range { AmountRange, Verdict }
import ../../share/units { Unit }
import ./axis { Axis }
import ./verdict_icon { VerdictIcon }
import ./wording

// The amounts on the chart, starting with those that most need a label.
fn landmarks(progress: Progress) -> List<Point> {
  deciding = [progress.suggestion?.amount.point(), progress.overlap.above, progress.overlap.below]
  deciding.filter_map(it => it)
    + progress.tasters.flat_map(taster => taster.tastings.map(it => progress.point(it)))
}

pub view RangeChart(progress: Progress) {
  live amounts = landmarks(progress)
  live axis = Axis.around(@amounts)
  live unit = progress.line.unit

  <div class="chart">
    <small class="size muted">"Ranges {wording.size_words(progress)}"</small>
    for taster in progress.tasters {
      <Lane
        class="seat-{taster.seat.name}"
        name={taster.name}
        range={taster.range}
        unit={@unit}
        axis={@axis}
      >
        for i, tasting in taster.tastings key i {
          words = "{wording.tasted(progress, tasting)} was {tasting.verdict.words}"
          <span
            class="mark verdict-{tasting.verdict.name}"
            role="img"
            aria-label={words}
            data-tip={words}
            style.left="{@axis.place(progress.point(tasting))}%"
          >
            <VerdictIcon verdict={tasting.verdict}/>
          </span>
        }
      </Lane>
    }
    <Lane class="both" name="Together" range={progress.overlap} unit={@unit} axis={@axis}>
      if progress.suggestion is some(next) {
        <span class="pin" style.left="{@axis.place(next.amount.point())}%"></span>
      }
    </Lane>
    <div class="scale" aria-hidden="true">
      for amount in @axis.labels(@amounts) key amount.thousandths {
        <span
          class.suggested={amount == progress.suggestion?.amount.point()}
          style.left="{@axis.place(amount)}%"
        >
          "{amount}"
        </span>
      }
    </div>
  </div>
}

view Lane(name: Str, range: AmountRange, unit: Unit, axis: Axis, children: view(), ...div) {
  <div class="lane" ...>
    <p><b>"{name} "</b><span>{wording.range_words(range, unit)}</span></p>
    <div class="track">
      if axis.span(range) is some(span) {
        <span
          class="bar"
          class.open-start={range.above is none}
          class.open-end={range.below is none}
          style.left="{span.left}%"
          style.width="{span.width}%"
        ></span>
      }
      children()
    </div>
  </div>
}

pub view Legend() {
  <p class="legend">
    for verdict in Verdict.all {
      <span>
        <span class="mark verdict-{verdict.name}"><VerdictIcon verdict={verdict}/></span>
        {verdict.words}
      </span>
    }
    <span><span class="pin"></span>"suggestion"</span>
  </p>
}
