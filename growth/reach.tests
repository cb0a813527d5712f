import random { Rng }
import ./extras { Run }
import ./samples { placeholder_count, production }
import ./sizes { Production }

// Placeholder 0 is the start, which holds a single placeholder 1.
fn reach_of(productions: [Production], least: Int, most: Int) -> Reach {
  plan = Plan.new(3, [production(0, 0, [1]), production(2, 0, [])] + productions)
  Reach.new(plan, 0, Target { least, most }, :allowed)
}

const far = 1_000_000_000_000_000

test "a loop is followed to any size at once" {
  chain = [production(1, 1, []), production(1, 1, [1])]
  expect reach_of(chain, far, each(far, Int.max_value())).extras[0] == [Run { first: 0, last: far }]

  forks = [production(1, 1, []), production(1, 1, [1, 1])]
  expect reach_of(forks, far + 1, far + 1).extras[0] == [Run { first: 0, last: far + 2 }]
}

test "sizes that repeat take a run for each remainder" {
  threes = [
    production(1, 0, []),
    production(1, 3, [1]),
    production(1, 0, [2]),
    production(2, 1, []),
  ]
  expect reach_of(threes, far, far).extras[0]
    == [Run { first: 0, last: far - 1 }, Run { first: 1, last: far }]
}

// Few productions, whose nodes often share a factor, make sizes with many gaps.
fn random_plan(edit rng: Rng) -> Plan {
  unit = 1 + rng.below(4)
  var productions = List<Production>()
  for _ in 0..rng.below(8) {
    nodes = rng.below(3) * if rng.chance(0.8) { unit } else { 1 + rng.below(9) }
    holes = List.filled_by(rng.below(4), _ => Size(rng.below(placeholder_count)))
    productions.push(production(rng.below(placeholder_count), nodes, holes))
  }

  endings = List.filled_by(placeholder_count, at => production(at, rng.below(2) * unit, []))
  Plan.new(placeholder_count + 1, [production(placeholder_count, 0, [0])] + productions + endings)
}

// Whether each placeholder can make each number of extra nodes below `end`.
fn plain_extras(plan: Plan, end: Size, idle_steps: IdleSteps) -> List<List<Bool>> {
  var can_make = List.filled(plan.smallest.size, List.filled(end, false))
  loop {
    before = copy can_make
    for index, rule in plan.productions {
      if idle_steps is :forbidden and plan.costs[index].idle_steps > 0 { continue }
      var totals = List.filled_by(end, total => total == plan.costs[index].nodes)
      for hole in rule.holes {
        totals = List.filled_by(end, n => any k in 0..=n { totals[k] and can_make[hole][n - k] })
      }

      for total, is_made in totals {
        if is_made { can_make[rule.placeholder][total] = true }
      }
    }

    if can_make == before { return can_make }
  }
}

test "the sets meet the same targets as a plain search" (seed: Int, idle_steps: IdleSteps) {
  var rng = random.new(seed)
  plan = random_plan(edit rng)
  least = 1 + rng.below(90)
  target = Target { least, most: least + rng.below(2) * rng.below(5) }
  reach = Reach.new(plan, 0, target, idle_steps)
  for placeholder, can_make in plain_extras(plan, target.most + 1, idle_steps) {
    if reach.usable[placeholder].is_empty() { continue }
    for spent in 0..=least {
      left = Target { least: least - spent, most: target.most - spent }
      expect reach.scale.can_meet(left, just(0), reach.extras[placeholder])
        == can_make[left.least..=left.most].has(true)
    }
  }
}
