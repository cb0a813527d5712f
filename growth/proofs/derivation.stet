// Why a derivation ends, why it leaves no hole open, and why each production gets its share.

part of derivation

// A placeholder's work is more than that of all the holes in any free production that replaces it,
// since those are at lower levels, and there are fewer of them than the base.
spec fn work(plan: Plan, placeholder: Size) -> Int {
  claim result >= 1

  base_of(plan).power(level_of(plan.levels, placeholder))
}

spec fn base_of(plan: Plan) -> Int {
  claim result >= 1 and every production in plan.productions { production.holes.size < result }

  1 + plan.productions.sum(production => production.holes.size)
}

spec fn work_left(plan: Plan, open: [Opening]) -> Int {
  claim result >= 0

  open.sum(opening => work(plan, opening.placeholder))
}

proof fn free_step_lessens_work(plan: Plan, index: Size) {
  require index < plan.productions.size

  spec production = plan.productions[index]
  claim if plan.costs[index] == free {
    production.holes.sum(hole => work(plan, hole)) < work(plan, production.placeholder)
  }

  if plan.costs[index] == free and production.holes.size > 0 {
    level = level_of(plan.levels, production.placeholder)
    most = base_of(plan).power(level - 1)
    prove every hole in production.holes { work(plan, hole) <= most } by {
      power_grows_with_exponent(base_of(plan), level_of(plan.levels, hole), level - 1)
    }
  }
}

proof fn step_loses_no_hole(
  plan: Plan,
  steps: [Step],
  open: [Opening],
  pick: Int,
  next: Step,
  added: [Opening],
) {
  require none_is_lost(plan, steps, open)
  require 0 <= pick < open.size and next.fills == open[pick].slot
  require added.size == hole_count(plan, next)
  require every hole, each in added { each.slot.step == steps.size and each.slot.hole == hole }

  claim none_is_lost(plan, steps + [next], open.swap_removed(pick) + added)
}

spec fn fitting_before(plan: Plan, placeholder: Size, room: Room, count: Int) -> [Int] {
  replacing(plan.productions, placeholder, count)
    .filter(index => plan.costs.get(index) is some(cost) and room.fits(cost))
}

spec fn weight_of(plan: Plan, indexes: [Int]) -> Int {
  indexes.sum(index => plan.productions.get(index)?.weight else 0)
}

proof fn fitting_have_the_shares(plan: Plan, placeholder: Size, room: Room, count: Int) {
  require 0 <= count <= plan.productions.size
  decreases count

  spec fitting = fitting_before(plan, placeholder, room, count)
  claim weight_of(plan, fitting) == shares_before(plan, placeholder, room, count)
  claim every at, index in fitting {
    weight_of(plan, fitting[..at]) == shares_before(plan, placeholder, room, index)
  }

  if count > 0 {
    fitting_have_the_shares(plan, placeholder, room, count - 1)
    earlier = fitting_before(plan, placeholder, room, count - 1)
    prove fitting
      == if share(plan, placeholder, room, count - 1) > 0 { earlier + [count - 1] } else { earlier }
  }
}

proof fn shares_grow(plan: Plan, placeholder: Size, room: Room, low: Int, high: Int) {
  require 0 <= low <= high
  decreases high

  spec gained =
    shares_before(plan, placeholder, room, high) - shares_before(plan, placeholder, room, low)
  claim 0 <= gained <= (high - low) * u32.max_value()
  claim if low < high { gained >= share(plan, placeholder, room, low) }

  if low < high { shares_grow(plan, placeholder, room, low, high - 1) }
}

proof fn first_ticket_draws(
  plan: Plan,
  placeholder: Size,
  room: Room,
  index: Size,
  number: u64,
  drawn: Size,
) {
  require share(plan, placeholder, room, index) > 0
  require i128(number) == shares_before(plan, placeholder, room, index)
  require is_drawn(plan, placeholder, room, number, drawn)

  claim drawn == index

  shares_grow(plan, placeholder, room, index, plan.productions.size)
  prove i128(number) % shares_before(plan, placeholder, room, plan.productions.size) == i128(number)
  shares_grow(plan, placeholder, room, min(index, drawn), max(index, drawn))
  unfold is_drawn(plan, placeholder, room, number, drawn)
}
