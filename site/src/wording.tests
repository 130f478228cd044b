import messages { Intl }
import ../../share/amount { one }
import ../../share/range { Verdict }
import ../../share/recipe { Line }
import ../../src/adjusting { Taster }

with Intl = messages.English {}

// With so few amounts, verdicts often tie or cross.
type Spoons = Int where 0 <= it <= 4
data Said { spoons: Spoons, verdict: Verdict }

fn spoons(count: Spoons) -> Amount { Amount { thousandths: count * one } }

fn tastings(said: [Said]) -> List<Tasting> {
  said.map(it => Tasting { amount: spoons(it.spoons), verdict: it.verdict })
}

fn is_against(said: Said, settled: Spoons) -> Bool {
  match said.verdict {
    :too_little => settled <= said.spoons
    :right => false
    :too_much => settled >= said.spoons
  }
}

test "the warning names just those whose verdicts an amount goes against" (
  anns: List<Said>,
  bos: List<Said>,
  settled: Spoons,
) {
  (hers, his) = (tastings(anns), tastings(bos))
  progress = Progress {
    line: Line { id: 1, name: "Chili", unit: :teaspoon },
    tasters: [
      Taster { seat: :first, name: "Ann", tastings: hers, range: range.left_by(hers) },
      Taster { seat: :second, name: "Bo", tastings: his, range: range.left_by(his) },
    ],
    overlap: range.overlap(hers, his),
    suggestion: none,
  }

  warning = objections(progress, spoons(settled))
  expect warning.contains("Ann") == anns.any(it => is_against(it, settled))
  expect warning.contains("Bo") == bos.any(it => is_against(it, settled))
}
