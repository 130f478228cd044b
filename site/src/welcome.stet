// What a visitor sees: the idea of the app, beside the form for signing in.
import icons { Icon }
import ../../share/amount { Amount, one }
import ../../share/batch { Batch }
import ../../share/progress { Progress }
import ../../share/range { Tasting, Verdict }
import ../../share/recipe { Line }
import ./progress_card { NextTime }
import ./range_chart { Legend, RangeChart }
import ./sign_in { SignInForm }

pub view Welcome() {
  live progress = example()

  <main class="welcome">
    <hgroup>
      <h1><Icon name={icons.blend}/>"Just Right for Two"</h1>
      <p>
        "A recipe book for two people who don't quite agree. After each meal you both say too little, just right or too much, and it suggests what to try next time."
      </p>
    </hgroup>
    <div class="entrance"><SignInForm/></div>
    <div class="card stack">
      <div class="row apart"><h2>"How much chili?"</h2><NextTime progress={@progress}/></div>
      <RangeChart progress={@progress}/>
      <Legend/>
    </div>
  </main>
}

fn spoons(count: u8) -> Amount { Amount { thousandths: Int(count) * one } }

fn said(count: u8, verdict: Verdict) -> Tasting {
  Tasting { amount: spoons(count), batch: Batch.single(2), verdict }
}

fn example() -> Progress {
  hers = [said(1, :too_little), said(2, :right), said(4, :too_much), said(5, :too_much)]
  his = [said(1, :too_little), said(2, :too_little), said(4, :right), said(5, :too_much)]
  chili = Line { id: 1, name: "Chili", amount: spoons(1), unit: :teaspoon }
  Progress(chili, Batch.single(2), Batch.single(2), ["June", "Arthur"], hers, his)
}
