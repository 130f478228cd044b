import messages { Intl }
import ../../share/amount { one }
import ../../share/batch { Batch }
import ../../share/recipe { Line }

with Intl = messages.English {}

// With so few amounts, verdicts often tie or cross.
type Spoons = Int where 0 <= it <= 4
type Few = Int where 1 <= it <= 4
data Said { spoons: Spoons, people: Few, verdict: Verdict }

fn spoons(count: Spoons) -> Amount { Amount { thousandths: count * one } }

fn tastings(said: [Said]) -> List<Tasting> {
  said.map(it => Tasting {
    amount: spoons(it.spoons),
    batch: Batch { people: it.people, serves: 2 },
    verdict: it.verdict,
  })
}

fn is_against(said: Said, settled: Spoons) -> Bool {
  match said.verdict {
    :too_little => settled * said.people <= said.spoons * 2
    :right => false
    :too_much => settled * said.people >= said.spoons * 2
  }
}

test "the warning names just those whose verdicts an amount goes against" (
  anns: List<Said>,
  bos: List<Said>,
  settled: Spoons,
) {
  chili = Line { id: 1, name: "Chili", amount: spoons(1), unit: :teaspoon }
  progress =
    Progress(chili, Batch.single(2), Batch.single(2), ["Ann", "Bo"], tastings(anns), tastings(bos))
  warning = objections(progress, spoons(settled))
  expect warning.contains("Ann") == anns.any(it => is_against(it, settled))
  expect warning.contains("Bo") == bos.any(it => is_against(it, settled))
}
