import ./samples { Sample, doublings, placeholder_count, production, productions_of }

fn sizes_of(count: Size, productions: [Production]) -> List<Size?> {
  smallest_finishes(count, productions).map(finish => finish?.size)
}

test "the smallest finish may be the one with more steps" {
  productions = [production(0, 9, []), production(0, 1, [1, 1]), production(1, 2, [])]
  expect smallest_finishes(2, productions)[0] == Finish { size: 5, depth: 1 }
}

test "of two finishes with the same size, the shallower counts" {
  productions = [production(1, 2, []), production(0, 0, [1]), production(0, 2, [])]
  expect smallest_finishes(2, productions)[0] == Finish { size: 2, depth: 0 }
}

test "a placeholder can't finish if it has no rule, or each rule needs one that can't" {
  productions = [production(0, 1, [0]), production(1, 1, [2, 3]), production(2, 1, [])]
  expect sizes_of(4, productions) == [none, none, 1, none]
}

test "a size is exact up to the largest budget, and is refused after that" {
  one = [production(0, 1, [])]
  expect sizes_of(57, one + doublings(0, 56))[56] == 1 << 56
  expect sizes_of(99, one + doublings(0, 98)) fails TooLarge { production: 57 }
}

// Tries every production again, until none of them improves anything.
fn plain_smallest(productions: [Production]) -> List<Size?> {
  var sizes = List<Size?>.filled(placeholder_count, none)
  loop {
    before = copy sizes
    for rule in productions {
      if rule.holes.any(hole => sizes[hole] is none) { continue }
      size = rule.nodes + rule.holes.sum(hole => sizes[hole] else panic("it was just tested"))
      sizes[rule.placeholder] = min(size, sizes[rule.placeholder] else size)
    }

    if sizes == before { return sizes }
  }
}

test "the sizes agree with a plain search" (samples: List<Sample>) {
  productions = productions_of(samples)
  expect sizes_of(placeholder_count, productions) == plain_smallest(productions)
}
