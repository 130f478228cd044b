// What a visitor sees: the idea of the app, beside the form for signing in.
import icons { Icon }
import ../../share/amount { Amount, one }
import ../../share/range { Tasting, Verdict }
import ../../share/recipe { Line }
import ../../share/suggestion
import ../../src/adjusting { Progress, Taster }
import ./progress_card { NextTime }
import ./range_chart { Legend, RangeChart }
import ./sign_in { SignInForm }

pub view Welcome() {
  live progress = example()

  <main class="welcome">
    <hgroup>
      <h1><Icon name={icons.blend}/>"Just Right for Two"</h1>
      <p>
        "A recipe book for two people who don't quite agree. After each meal you both say too little, just right or too much, and it suggests what to try next time."
      </p>
    </hgroup>
    <div class="entrance"><SignInForm/></div>
    <div class="card stack">
      <div class="row apart"><h2>"How much chili?"</h2><NextTime progress={@progress}/></div>
      <RangeChart progress={@progress}/>
      <Legend/>
    </div>
  </main>
}

fn spoons(count: u8) -> Amount { Amount { thousandths: Int(count) * one } }
fn said(count: u8, verdict: Verdict) -> Tasting { Tasting { amount: spoons(count), verdict } }

fn example() -> Progress {
  hers = [said(1, :too_little), said(2, :right), said(4, :too_much), said(5, :too_much)]
  his = [said(1, :too_little), said(2, :too_little), said(4, :right), said(5, :too_much)]
  Progress {
    line: Line { id: 1, name: "Chili", unit: :teaspoon },
    tasters: [
      Taster { seat: :first, name: "June", tastings: hers, range: range.left_by(hers) },
      Taster { seat: :second, name: "Arthur", tastings: his, range: range.left_by(his) },
    ],
    overlap: range.overlap(hers, his),
    suggestion: suggestion.suggest(hers, his, :teaspoon, spoons(1)),
  }
}
