// Picks one of some productions, in proportion to their weights.
import ./plan { Plan }

// `totals` is the running total of the productions' weights.
pub type Shares { pub readonly productions: List<Size>, pub readonly totals: List<i128> }
  claim @totals.size == @productions.size and every total in @totals { total > 0 }

pub fn Shares.new(plan: Plan, take productions: List<Size>) -> Shares {
  require every index in productions { index < plan.productions.size }

  claim never panics
  claim result.productions == old productions and result.are_by_weight(plan)

  var totals = List<i128>(), total: i128 = 0
  for at, index in productions {
    invariant totals.size == at and total == weight_of(plan, productions[..at])

    total += plan.productions[index].weight
    totals.push(total)
  }

  Shares { productions, totals }
}

// Each production has as many tickets as its weight, and the number draws one of them.
pub fn Shares.pick(self, number: u64) -> Size {
  ticket = i128(number) % (@totals.last() else panic("some production always fits"))
  at = @totals.partition_point(total => total <= ticket)
  prove ticket < @totals[at] and (at == 0 or @totals[at - 1] <= ticket)
  @productions[at]
}

pub spec fn Shares.are_by_weight(self, plan: Plan) -> Bool {
  every at, total in @totals { total == weight_of(plan, @productions[..at + 1]) }
}

pub spec fn weight_of(plan: Plan, indexes: [Int]) -> Int {
  indexes.sum(index => plan.productions.get(index)?.weight else 0)
}
