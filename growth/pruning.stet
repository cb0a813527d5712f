// Finds the productions that can still be finished when some others are left out.
import ./plan { Plan }
import ./sizes { TooLarge }

// Returns those of the `allowed` productions that can be finished by just the allowed ones. They
// keep their order. Fails with `TooLarge` if one of them needs more than 2^56 nodes.
pub fn finishable(plan: Plan, allowed: [Size]) -> List<Size> {
  proved require are_positions(allowed, plan.productions.size)

  claim if succeeds {
    are_positions(result, plan.productions.size) and every index in result { allowed.has(index) }
  }

  productions = allowed.map(index => plan.productions[index])
  finishes = sizes.smallest_finishes(plan.smallest.size, productions) catch TooLarge(large) {
    fail TooLarge { production: allowed[large.production] }
  }

  allowed.filter(index => plan.productions[index].holes.all(hole => finishes[hole] is not none))
}

// Whether these are positions in a list of `count` items, in order and with no repeats.
pub spec fn are_positions(indexes: [Size], count: Int) -> Bool {
  every at, index in indexes {
    index < count and every earlier in 0..at { indexes[earlier] < index }
  }
}
