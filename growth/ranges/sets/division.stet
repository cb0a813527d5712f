// Decides how a set is divided into runs. Any division has the same numbers and gives the same
// graphs, so all that's decided here is how long they take.
import ./join { join_neighbors, only_stride }
import ./run { Run }
import ./strides { find_strides }
import ./sweep { remove_overlaps }

// How some runs came about: as the sum of two sets with so many runs, or from sets of which the
// largest had so many.
internal type Source = sum(Size, Size) | union(Size)

// Adding two sets of this many runs costs about as much as dividing their sum anew.
const many_runs = 32

// Returns the same numbers in few runs, which may overlap and are in no order.
//
// Runs that share one stride are the cheapest to add, and dividing them anew costs many times more
// than joining them. Runs with mixed strides are always divided anew.
internal fn divide(take runs: List<Run>, longest_step: i128, source: Source) -> List<Run> {
  joined = join_neighbors(runs, longest_step)
  if only_stride(joined) is none { return divided_anew(joined, longest_step) }

  is_worth_trying = match source {
    :sum(a, b) => min(a, b) >= many_runs or passes_power_of_two(max(a, b), joined.size)
    :union(largest) => passes_power_of_two(largest, joined.size)
  }

  if not is_worth_trying { return joined }
  anew = divided_anew(joined, longest_step)
  if 2 * anew.size <= joined.size { anew } else { joined }
}

fn divided_anew(runs: List<Run>, longest_step: i128) -> List<Run> {
  join_neighbors(find_strides(remove_overlaps(runs, longest_step)), longest_step)
}

// Whether a growing count has gone beyond a power of two, which it does once as it doubles.
fn passes_power_of_two(before: Size, after: Size) -> Bool {
  var power = 1
  while power < before { power *= 2 }
  after > power
}
