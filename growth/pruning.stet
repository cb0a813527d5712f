// Finds the productions that can still be finished when some others are left out.
import ./plan { Plan }
import ./sizes { TooLarge }

// Returns those of the `allowed` productions that can be finished by just the allowed ones, in at
// most 2^56 nodes. They keep their order.
pub fn finishable(plan: Plan, allowed: [Size]) -> List<Size> {
  var left = copy allowed
  loop {
    productions = left.map(index => plan.productions[index])
    finishes = sizes.smallest_finishes(plan.smallest.size, productions) catch TooLarge(large) {
      _ = left.remove(large.production)
      continue
    }

    return left.filter(index => {
      plan.productions[index].holes.all(hole => finishes[hole] is not none)
    })
  }
}
