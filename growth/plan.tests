import ./samples { Sample, placeholder_count, production, productions_of }

const idle = Cost { nodes: 0, idle_steps: 1 }

test "a production costs the nodes that it needs beyond the smallest finish" {
  plan = Plan.new(2, [production(0, 2, []), production(0, 1, [0, 1]), production(1, 3, [])])
  expect plan.smallest == [2, 3]
  expect plan.costs == [free, Cost { nodes: 4, idle_steps: 0 }, free]
  expect plan.candidates[0] == [0, 1] and plan.candidates[1] == [2]
}

test "every placeholder that can't finish is reported" {
  productions = [production(0, 1, [0]), production(1, 1, [2, 3]), production(2, 1, [])]
  expect Plan.new(4, productions) fails Unfinishable { placeholders: [0, 1, 3] }
}

test "a link that splits into two links is idle, and one that gains a node isn't" {
  plan = Plan.new(1, [production(0, 0, []), production(0, 0, [0, 0]), production(0, 1, [0, 0])])
  expect plan.costs == [free, idle, Cost { nodes: 1, idle_steps: 0 }]
}

test "a longer way to the same size is free if it can't loop" {
  productions = [production(0, 1, []), production(0, 0, [1]), production(1, 0, [2])]
  expect Plan.new(3, productions + [production(2, 1, [])]).costs.all(cost => cost == free)
}

test "in a loop, only the step away from the finish is idle" {
  plan = Plan.new(2, [production(0, 0, [1]), production(1, 0, [0]), production(1, 1, [])])
  expect plan.costs == [free, idle, free]
}

// Whether productions that pass a test can lead from the holes of `first` back to its placeholder.
fn can_loop(plan: Plan, first: Production, is_allowed: fn(Cost) -> Bool) -> Bool {
  var reached = Set.of(first.holes)
  for _ in 0..placeholder_count {
    for index, next in plan.productions {
      if reached.has(next.placeholder) and is_allowed(plan.costs[index]) {
        reached.extend(next.holes)
      }
    }
  }

  reached.has(first.placeholder)
}

test "free productions finish everything and never loop, and idle ones can" (samples: [Sample]) {
  // These endings are dear, so that the samples usually decide the sizes.
  endings = List.filled_by(placeholder_count, at => production(at, 3, []))
  plan = Plan.new(placeholder_count, productions_of(samples) + endings)
  expect plan.candidates.all(indexes => indexes.any(index => plan.costs[index] == free))
  for index, first in plan.productions {
    if plan.costs[index] == free { expect not can_loop(plan, first, cost => cost == free) }
    if plan.costs[index] == idle { expect can_loop(plan, first, cost => cost.nodes == 0) }
  }
}
