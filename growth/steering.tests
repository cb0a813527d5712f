// Grows random grammars within random ranges, and checks each choice against the plain model.
import random
import ./derivation { Opening, Slot }
import ./plain { plain_possible_sizes, plain_totals, random_plan }

data GoesOnTooLong {}
data Request { least_size: Int, budget: Int, idle_steps: Int }

// The hardest thing that a run came to.
type Outcome = refused | within_allowance | allowance_used_up | beyond_allowance

fn Request.is_met(self, totals: [Bool]) -> Bool { totals[@least_size..=@budget].has(true) }

fn check_range(seed: Int) -> Outcome {
  var rng = random.new(seed)
  plan = random_plan(edit rng)
  least_size = plan.smallest_with(0) + rng.below(25)
  budget = least_size + rng.below(2) * rng.below(6)
  request = Request { least_size, budget, idle_steps: rng.below(2) * rng.below(5) }

  // Numbers that repeat in a short cycle are the likeliest to keep growth going forever.
  cycle = List.filled_by(if rng.chance(0.5) { 1 + rng.below(6) } else { 997 }, _ => rng.next())
  var numbers = List<u64>()
  largest = largest.largest_sizes(plan)[plan.productions[0].placeholder]
  limits = Room { nodes: budget, idle_steps: request.idle_steps }
  steps = derive_between(plan, 0, largest, least_size, limits, () => {
    if numbers.size > 10_000 { fail GoesOnTooLong {} }
    numbers.push(cycle[numbers.size % cycle.size])
    numbers[numbers.size - 1]
  }) catch NoSizeInRange(refusal) {
    expect numbers.is_empty()
    check_refusal(plan, request, refusal)
    return :refused
  }

  expect numbers.size == 2 * (steps.size - 1)
  check_choices(plan, request, steps, numbers)
}

fn check_refusal(plan: Plan, request: Request, refusal: NoSizeInRange) {
  // No gap between sizes is wider than the dearest production.
  end = request.budget + 2 + (plan.costs.map(cost => cost.nodes).max() else 0)
  totals = plain_possible_sizes(plan, end, has_idle_steps: true)[plan.productions[0].placeholder]
  possible = List.filled_by(end, size => size).filter(size => totals[size])
  expect not request.is_met(totals)
  expect refusal.below == possible.filter(size => size < request.least_size).max()
  expect refusal.above
    == possible.filter(size => size > request.budget).min().map(size => Count.exactly(size))
}

fn check_choices(plan: Plan, request: Request, steps: [Step], numbers: [u64]) -> Outcome {
  with_idle = plain_possible_sizes(plan, request.budget + 1, has_idle_steps: true)
  without_idle = plain_possible_sizes(plan, request.budget + 1, has_idle_steps: false)
  var open = List<Opening>(), nodes = 0, idle_steps = 0, outcome = Outcome.within_allowance
  for at, step in steps {
    if at > 0 {
      is_used_up = idle_steps >= request.idle_steps
      can_do_without = request.is_met(plain_totals(without_idle, nodes, placeholders_of(open)))
      opening = open.swap_remove(Int(numbers[2 * at - 2] % u64(open.size)))
      expect step.fills == opening.slot

      may_idle = not (is_used_up and can_do_without)
      sizes = if may_idle { with_idle } else { without_idle }
      tickets = plan.candidates[opening.placeholder].flat_map(index => {
        rule = plan.productions[index]
        totals = plain_totals(sizes, nodes + rule.nodes, placeholders_of(open) + rule.holes)
        fits = request.is_met(totals) and (may_idle or plan.costs[index].idle_steps == 0)
        List.filled(if fits { rule.weight } else { 0 }, index)
      })

      if is_used_up and not can_do_without {
        expect tickets.has(step.production)
        outcome = :beyond_allowance
      } else {
        expect step.production == tickets[Int(numbers[2 * at - 1] % u64(tickets.size))]
      }

      idle_steps += plan.costs[step.production].idle_steps
      if outcome is :within_allowance and idle_steps > 0 and idle_steps == request.idle_steps {
        outcome = :allowance_used_up
      }
    }

    nodes += plan.productions[step.production].nodes
    for hole, placeholder in plan.productions[step.production].holes {
      open.push(Opening { placeholder, slot: Slot { step: at, hole } })
    }
  }

  expect open.is_empty() and request.least_size <= nodes <= request.budget
  outcome
}

fn placeholders_of(open: [Opening]) -> List<Size> { open.map(opening => opening.placeholder) }

test "each choice and each refusal is the plain model's" (seed: Int) { _ = check_range(seed) }

test "the random ranges come to every outcome" {
  outcomes = List.filled_by(1000, seed => check_range(seed))
  for outcome in Outcome.all { expect outcomes.count(each => each == outcome) >= 30 }
}
