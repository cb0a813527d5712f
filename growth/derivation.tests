import random
import ./samples { Few, Sample, placeholder_count, production, productions_of }
import ./sizes { Production }

// Placeholder 0 is the start, which holds a single placeholder 1.
fn plan_of(productions: [Production]) -> Plan { Plan.new(2, [production(0, 0, [1])] + productions) }

fn chosen(plan: Plan, limits: Room, number: u64) -> List<Size> {
  derive(plan, 0, limits, () => number).map(step => step.production)
}

test "a chain stops when only its ending still fits" {
  plan = plan_of([production(1, 2, [1]), production(1, 3, [])])
  expect chosen(plan, Room { nodes: each(7, 8), idle_steps: 0 }, 0) == [0, 1, 1, 2]
  expect chosen(plan, Room { nodes: 3, idle_steps: 0 }, 0) == [0, 2]
  expect chosen(plan, Room { nodes: 2, idle_steps: 0 }, 0) fails BudgetTooSmall {
    budget: 2,
    needed: 3,
  }
}

test "a loop that adds no nodes stops when its idle steps run out" {
  plan = plan_of([production(1, 0, [1]), production(1, 1, [])])
  expect chosen(plan, Room { nodes: 9, idle_steps: 3 }, 0) == [0, 1, 1, 1, 2]
}

test "each production that fits gets its weight's share of the numbers" {
  plan = plan_of([
    Production { ..production(1, 1, []), weight: 2 },
    Production { ..production(1, 5, []), weight: 100 },
    Production { ..production(1, 4, []), weight: 3 },
  ])

  room = Room { nodes: 3, idle_steps: 0 }
  menu = Menu.new(plan, 1, room)
  expect List.filled_by(10, n => choose(plan, 1, room, menu, u64(n)))
    == [1, 1, 3, 3, 3, 1, 1, 3, 3, 3]
}

test "neither of two placeholders is favored for the room" {
  plan = Plan.new(2, [production(0, 0, [1, 1]), production(1, 1, []), production(1, 2, [])])
  var rng = random.new(1), wins = [0, 0]
  for _ in 0..4000 {
    for step in derive(plan, 0, Room { nodes: 3, idle_steps: 0 }, () => rng.next()) {
      if step.production == 2 and step.fills is some(slot) { wins[slot.hole] += 1 }
    }
  }

  expect wins.all(count => 1400 < count < 1600)  // Each wins 3 times in 8.
}

test "every hole is filled once, within the limits" (
  samples: [Sample],
  spare: u8,
  idle: Few,
  seed: u8,
) {
  endings = List.filled_by(placeholder_count, at => production(at, 3, []))
  start = production(placeholder_count, 1, [0, 1])
  plan = Plan.new(placeholder_count + 1, [start] + productions_of(samples) + endings)
  limits = Room { nodes: plan.smallest[placeholder_count] + spare, idle_steps: idle }
  var rng = random.new(seed), open = Map<Slot, Size>()
  steps = derive(plan, 0, limits, () => rng.next())
  for at, step in steps {
    used = plan.productions[step.production]
    expect (step.fills is none) == (at == 0)
    if step.fills is some(slot) { expect open.swap_remove(slot) == used.placeholder }
    for hole, placeholder in used.holes { open[Slot { step: at, hole }] = placeholder }
  }

  expect open.is_empty()
  expect steps.sum(step => plan.productions[step.production].nodes) <= limits.nodes
  expect steps.sum(step => plan.costs[step.production].idle_steps) <= idle
}
