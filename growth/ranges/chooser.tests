import ../samples { production }
import ../sizes { Production }
import ./sets/extras { just }

test "the productions that fit share the numbers by weight, in their order" {
  heavy = Production { ..production(0, 2, []), weight: 2 }
  plan = Plan.new(1, [production(0, 1, []), heavy, production(0, 1, []), production(0, 3, [])])
  var chooser = Chooser.new(plan.candidates[0], index => just(plan.productions[index].nodes))
  for (unfit, expected) in [(3, "01120"), (1, "11311"), (3, "01120"), (2, "02302")] {
    chosen = List.filled_by(5, n => chooser.choose(plan, u64(n), outcome => outcome != just(unfit)))
    expect chosen.map(index => "{index else -1}").join("") == expected
  }

  expect chooser.choose(plan, 0, _ => false) is none
}
