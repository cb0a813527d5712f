import ./samples { Sample, placeholder_count, production, productions_of }

const ceiling = 1_000_000

// The most nodes that each placeholder can turn into in so many levels, up to the ceiling.
fn plain_largest(plan: Plan, levels: Size) -> List<Int> {
  var most: List<Int> = plan.smallest.map(size => Int(size))
  for _ in 0..levels {
    for rule in plan.productions {
      size = min(rule.nodes + rule.holes.sum(hole => most[hole]), ceiling)
      most[rule.placeholder] = max(most[rule.placeholder], size)
    }
  }

  most
}

test "the largest sizes agree with a plain search" (samples: [Sample], count: u8) {
  // Many rules nearly always have no limit, so this often takes just a few.
  endings = List.filled_by(placeholder_count, at => production(at, at % 3, []))
  plan = Plan.new(placeholder_count, productions_of(samples.first_items(count % 8)) + endings)
  (early, late) = (plain_largest(plan, 20), plain_largest(plan, 40))
  for at, found in largest_sizes(plan) {
    is_growing = late[at] > early[at] or late[at] == ceiling
    expect found == if is_growing { Largest.unlimited } else { Largest.exactly(late[at]) }
  }
}
