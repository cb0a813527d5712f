// Why a derivation ends, why it fills each hole once, and why each production gets its share.

part of derivation

// A placeholder's work is more than that of all the holes in any free production that replaces it,
// since those are at lower levels, and there are fewer of them than the base.
spec fn work(plan: Plan, placeholder: Size) -> Int {
  claim result >= 1

  base_of(plan).power(level_of(plan.levels, placeholder))
}

spec fn base_of(plan: Plan) -> Int {
  claim result >= 1 and every production in plan.productions { production.holes.size < result }

  1 + plan.productions.sum(production => production.holes.size)
}

spec fn work_left(plan: Plan, open: [Opening]) -> Int {
  claim result >= 0

  open.sum(opening => work(plan, opening.placeholder))
}

proof fn free_step_lessens_work(plan: Plan, index: Size) {
  require index < plan.productions.size

  spec production = plan.productions[index]
  claim if plan.costs[index] == free {
    production.holes.sum(hole => work(plan, hole)) < work(plan, production.placeholder)
  }

  if plan.costs[index] == free and production.holes.size > 0 {
    level = level_of(plan.levels, production.placeholder)
    most = base_of(plan).power(level - 1)
    prove every hole in production.holes { work(plan, hole) <= most } by {
      power_grows_with_exponent(base_of(plan), level_of(plan.levels, hole), level - 1)
    }

    prove production.holes.sum(hole => work(plan, hole)) <= production.holes.size * most
  }
}

proof fn step_moves_reserve(plan: Plan, open: [Opening], pick: Int, index: Size, added: [Opening]) {
  require 0 <= pick < open.size and index < plan.productions.size

  spec production = plan.productions[index]

  require production.placeholder == open[pick].placeholder
  require added.map(opening => opening.placeholder) == production.holes

  spec left = open.swap_removed(pick) + added
  claim production.nodes + nodes_reserved(plan, left)
    == nodes_reserved(plan, open) + plan.costs[index].nodes
  claim if plan.costs[index] == free { work_left(plan, left) < work_left(plan, open) }

  free_step_lessens_work(plan, index)
}

spec fn times_open(open: [Opening], step: Int, hole: Int) -> Int {
  open.count(opening => opening.slot.step == step and opening.slot.hole == hole)
}

// Like `is_complete`, except that a hole may be open in place of being filled.
spec fn is_under_way(plan: Plan, steps: [Step], open: [Opening]) -> Bool {
  opaque

  each_fills_a_hole(plan, steps)
    and (every each in open { holds(plan, steps, each.slot, each.placeholder) })
    and every at, step in steps {
      every hole in 0..holes_of(plan, step).size {
        times_filled(steps, at, hole) + times_open(open, at, hole) == 1
      }
    }
}

spec fn are_openings(added: [Opening], holes: [Size], step: Int) -> Bool {
  added.size == holes.size and every hole, each in added {
    each.placeholder == holes[hole] and each.slot.step == step and each.slot.hole == hole
  }
}

proof fn start_opens_its_holes(plan: Plan, steps: [Step], open: [Opening]) {
  require steps.size == 1 and steps[0].production < plan.productions.size and steps[0].fills is none
  require are_openings(open, holes_of(plan, steps[0]), 0)

  claim is_under_way(plan, steps, open)
}

proof fn step_fills_its_hole(
  plan: Plan,
  steps: [Step],
  open: [Opening],
  pick: Int,
  next: Step,
  added: [Opening],
) {
  require is_under_way(plan, steps, open)
  require 0 <= pick < open.size and next.fills == open[pick].slot
  require plan.productions.get(next.production)?.placeholder == open[pick].placeholder
  require are_openings(added, holes_of(plan, next), steps.size)

  spec more = steps + [next]
  spec left = open.swap_removed(pick) + added
  claim is_under_way(plan, more, left)

  unfold is_under_way(plan, steps, open)
  prove each_fills_a_hole(plan, more)
  prove every each in left { holds(plan, more, each.slot, each.placeholder) }
  prove every hole in 0..added.size {
    times_filled(more, steps.size, hole) == 0 and times_open(left, steps.size, hole) == 1
  } by {
    prove times_open(open, steps.size, hole) == 0
    prove times_open(added[..hole], steps.size, hole) == 0
    prove times_open(added[hole + 1..], steps.size, hole) == 0
    prove times_open(added, steps.size, hole) == 1
  }

  prove every at, step in steps {
    every hole in 0..holes_of(plan, step).size {
      times_filled(more, at, hole) + times_open(left, at, hole) == 1
    }
  }
}

proof fn complete_when_none_is_open(plan: Plan, steps: [Step], open: [Opening]) {
  require is_under_way(plan, steps, open) and open.size == 0

  claim is_complete(plan, steps)
}

spec fn fitting_before(plan: Plan, placeholder: Size, room: Room, count: Int) -> [Int] {
  replacing(plan.productions, placeholder, count)
    .filter(index => plan.costs.get(index) is some(cost) and room.fits(cost))
}

spec fn Menu.is_for(self, plan: Plan, placeholder: Size, room: Room) -> Bool {
  @shares.productions == fitting_before(plan, placeholder, room, plan.productions.size)
    and @shares.are_by_weight(plan)
}

spec fn is_within_cost(plan: Plan, index: Int, most: Cost) -> Bool {
  plan.costs.get(index) is some(cost)
    and cost.nodes <= most.nodes
    and cost.idle_steps <= most.idle_steps
}

spec fn Menu.has_needs(self, plan: Plan) -> Bool {
  every index in @shares.productions { is_within_cost(plan, index, @needs) }
}

// Whether each menu was made for its placeholder, when there was at least this much room.
spec fn are_kept(plan: Plan, menus: Map<Size, Menu>, room: Room) -> Bool {
  every placeholder, menu in menus {
    menu.is_for(plan, placeholder, menu.room)
      and menu.has_needs(plan)
      and room.nodes <= menu.room.nodes
      and room.idle_steps <= menu.room.idle_steps
  }
}

proof fn same_ones_fit(plan: Plan, placeholder: Size, more: Room, less: Room, count: Int) {
  require 0 <= count <= plan.productions.size
  require less.nodes <= more.nodes and less.idle_steps <= more.idle_steps
  require every index in fitting_before(plan, placeholder, more, count) {
    plan.costs.get(index) is some(cost) and less.fits(cost)
  }

  claim fitting_before(plan, placeholder, less, count)
    == fitting_before(plan, placeholder, more, count)
}

proof fn fitting_have_the_shares(plan: Plan, placeholder: Size, room: Room, count: Int) {
  require 0 <= count <= plan.productions.size
  decreases count

  spec fitting = fitting_before(plan, placeholder, room, count)
  claim weight_of(plan, fitting) == shares_before(plan, placeholder, room, count)
  claim every at, index in fitting {
    weight_of(plan, fitting[..at]) == shares_before(plan, placeholder, room, index)
  }

  if count > 0 {
    fitting_have_the_shares(plan, placeholder, room, count - 1)
    earlier = fitting_before(plan, placeholder, room, count - 1)
    prove fitting
      == if share(plan, placeholder, room, count - 1) > 0 { earlier + [count - 1] } else { earlier }
  }
}

proof fn shares_grow(plan: Plan, placeholder: Size, room: Room, low: Int, high: Int) {
  require 0 <= low <= high
  decreases high

  spec gained =
    shares_before(plan, placeholder, room, high) - shares_before(plan, placeholder, room, low)
  claim 0 <= gained <= (high - low) * u32.max_value()
  claim if low < high { gained >= share(plan, placeholder, room, low) }

  if low < high { shares_grow(plan, placeholder, room, low, high - 1) }
}

proof fn first_ticket_draws(
  plan: Plan,
  placeholder: Size,
  room: Room,
  index: Size,
  number: u64,
  drawn: Size,
) {
  require share(plan, placeholder, room, index) > 0
  require i128(number) == shares_before(plan, placeholder, room, index)
  require is_drawn(plan, placeholder, room, number, drawn)

  claim drawn == index

  shares_grow(plan, placeholder, room, index, plan.productions.size)
  shares_grow(plan, placeholder, room, min(index, drawn), max(index, drawn))
}
