// Works out the most nodes that each placeholder can turn into.
import graph
import ./plan { Plan }

// A largest size is `too_large` if there is one, but it doesn't fit in an Int.
pub type Largest = exactly(Int) | too_large | unlimited

// Counting stops here, since nested rules can double a size any number of times.
const uncountable = i128(Int.max_value()) + 1

// Placeholders that lead to each other form a family, and each family is settled after those that
// it leads to. If going around a family can add a node, it has no limit. Otherwise its members can
// all add the same number of nodes to their smallest sizes, by the best way out of the family.
pub fn largest_sizes(plan: Plan) -> List<Largest> {
  claim result.size == plan.smallest.size

  families = plan.leads(plan.candidates).strongly_connected_components()
  var extras = List<i128?>()
  for family in 0..families.count { extras.push(most_extra(plan, families, family, extras)) }

  List.filled_by(plan.smallest.size, placeholder => {
    extra = extras[families.labels[placeholder]] else return :unlimited
    size = Int.of(plan.smallest[placeholder] + extra) else return :too_large
    Largest.exactly(size)
  })
}

// The most nodes that a family's members can add to their smallest sizes, or none for no limit.
fn most_extra(plan: Plan, families: graph.Components, family: Size, earlier: [i128?]) -> i128? {
  var most: i128 = 0, can_fork = false
  for member in families.members(family) {
    for index in plan.candidates[member] {
      var extra = i128(plan.costs[index].nodes), relatives = 0
      for hole in plan.productions[index].holes {
        label = Int(families.labels[hole])
        if label == family { relatives += 1 } else { extra += try earlier[label] }
      }

      if relatives > 0 and extra > 0 { return none }
      if relatives > 1 { can_fork = true }
      most = max(most, extra)
    }
  }

  if can_fork and most > 0 { none } else { min(most, uncountable) }
}
