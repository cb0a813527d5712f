// Why a derivation ends, and why it leaves no hole open.

part of derivation

// A placeholder's work is more than that of all the holes in any free production that replaces it,
// since those are at lower levels, and there are fewer of them than the base.
spec fn work(plan: Plan, placeholder: Size) -> Int {
  claim result >= 1

  base_of(plan).power(level_of(plan.levels, placeholder))
}

spec fn base_of(plan: Plan) -> Int {
  claim result >= 1 and every production in plan.productions { production.holes.size < result }

  1 + plan.productions.sum(production => production.holes.size)
}

spec fn work_left(plan: Plan, open: [Opening]) -> Int {
  claim result >= 0

  open.sum(opening => work(plan, opening.placeholder))
}

proof fn free_step_lessens_work(plan: Plan, index: Size) {
  require index < plan.productions.size

  spec production = plan.productions[index]
  claim if plan.costs[index] == free {
    production.holes.sum(hole => work(plan, hole)) < work(plan, production.placeholder)
  }

  if plan.costs[index] == free and production.holes.size > 0 {
    level = level_of(plan.levels, production.placeholder)
    most = base_of(plan).power(level - 1)
    prove every hole in production.holes { work(plan, hole) <= most } by {
      power_grows_with_exponent(base_of(plan), level_of(plan.levels, hole), level - 1)
    }
  }
}

proof fn step_loses_no_hole(
  plan: Plan,
  steps: [Step],
  open: [Opening],
  pick: Int,
  next: Step,
  added: [Opening],
) {
  require none_is_lost(plan, steps, open)
  require 0 <= pick < open.size and next.fills == open[pick].slot
  require added.size == hole_count(plan, next)
  require every hole, each in added { each.slot.step == steps.size and each.slot.hole == hole }

  claim none_is_lost(plan, steps + [next], open.swap_removed(pick) + added)
}
