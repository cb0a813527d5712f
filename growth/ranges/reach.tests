import random
import ../plain { plain_possible_sizes, random_plan }
import ../samples { doublings, production }
import ../sizes { Production }
import ./sets/run { Run, block }

// Placeholder 0 is the start, which holds a single placeholder 1.
fn reach_of(productions: [Production], least: Int, most: Int) -> Reach {
  plan = Plan.new(3, [production(0, 0, [1]), production(2, 0, [])] + productions)
  Reach.new(plan, 0, Target { least, most }, :allowed)
}

const far = 1_000_000_000_000_000

test "a loop is followed to any size at once" {
  chain = [production(1, 1, []), production(1, 1, [1])]
  expect reach_of(chain, far, each(far, Int.max_value())).extras[0] == [block(0, far)]

  forks = [production(1, 1, []), production(1, 1, [1, 1])]
  expect reach_of(forks, far + 1, far + 1).extras[0]
    == [Run { first: 0, last: far + 2, stride: 2, width: 0 }]
}

test "sizes that repeat take a run for each block that repeats" {
  threes = [
    production(1, 0, []),
    production(1, 3, [1]),
    production(1, 0, [2]),
    production(2, 1, []),
  ]
  expect reach_of(threes, far, far).extras[0]
    == [Run { first: 0, last: far - 1, stride: 3, width: 1 }]
}

test "the sets meet the same targets as a plain search" (seed: Int, idle_steps: IdleSteps) {
  var rng = random.new(seed)
  plan = random_plan(edit rng)
  least = 1 + rng.below(90)
  target = Target { least, most: least + rng.below(2) * rng.below(5) }
  reach = Reach.new(plan, 0, target, idle_steps)
  end = target.most + 1 + (plan.smallest.max() else 0)
  for placeholder, sizes in plain_possible_sizes(
    plan,
    end,
    has_idle_steps: idle_steps is :allowed,
  ) {
    if reach.usable[placeholder].is_empty() { continue }
    can_make = sizes[plan.smallest[placeholder]..]
    for spent in 0..=least {
      left = Target { least: least - spent, most: target.most - spent }
      expect reach.scale.can_meet(left, just(0), reach.extras[placeholder])
        == can_make[left.least..=left.most].has(true)
    }
  }
}

test "sizes that are sparser at first don't break the later ones into pieces" {
  forks = [production(1, 0, []), production(1, 6, [1, 1]), production(1, 38, [1, 1])]
  reach = reach_of(forks, far, far)
  var total = reach.extras[0]
  for _ in 0..6 {
    expect total.size <= 4
    total = reach.scale.sum(total, total)
  }
}

// Placeholder n + 2 makes a multiple of `unit`, up to 2^n of those.
fn with_tower(loop_rules: [Production], unit: Size, least: Int) -> Reach {
  ground = [
    production(0, 0, [1]),
    production(1, 0, []),
    production(2, 0, []),
    production(2, unit, []),
  ]
  floors = doublings(2, 30)
  Reach.new(
    Plan.new(33, ground[..] + floors + loop_rules),
    0,
    Target { least, most: least },
    :allowed,
  )
}

test "a long loop whose side closes its gaps is followed until it has" {
  reach = with_tower([production(1, 100_000_002, [1, 32])], 7, far)
  expect reach.extras[0].last()?.end() == far and reach.extras[0].size < 100
}

test "a loop that repeats a short run is followed to any size" {
  reach = with_tower([production(1, 1000, [1]), production(1, 0, [6])], 2, far)
  expect reach.scale.last_below(reach.extras[0]) == far - 1000 + 32
}
