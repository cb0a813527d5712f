// Chooses a production for every placeholder, while keeping room for all that are still open.

part proofs/derivation

import ./plan { Cost, Plan, free, least_size, level_of, replacing, reserved }
import ./shares { Shares, weight_of }

// One of the holes in an earlier step's production.
pub data Slot { step: Size, hole: Size }

// One use of a production. Only the first step fills no slot.
pub data Step { production: Size, fills: Slot? }

pub data BudgetTooSmall { budget: Int, needed: Int }

BudgetTooSmall is Shown {
  fn text(self) -> Text {
    "the budget is {@budget}, and the smallest graph's size is {@needed}"
  }
}

// What's left to spend, once every open placeholder has had its smallest size reserved.
pub data Room { nodes: Int, idle_steps: Int }

pub data Opening { placeholder: Size, slot: Slot }

// A derivation that's under way.
pub type Progress {
  pub readonly steps: List<Step>,
  pub readonly open: List<Opening>,
  pub readonly room: Room,
}

// The productions for a placeholder that fit in some room. `needs` is the most that any of them
// costs. Room only shrinks, so it's right while that fits.
type Menu { shares: Shares, needs: Cost, room: ProofOnly<Room> }

// Returns the steps in the order that they were taken, beginning with the production `start`.
pub fn derive<E>(plan: Plan, start: Size, limits: Room, draw: fn() -> u64 fails E) -> List<Step> {
  require start < plan.productions.size
  require if limits.nodes >= 0 { limits.idle_steps >= 0 }

  claim terminates
  claim never panics
  claim (fails BudgetTooSmall) == (limits.nodes < plan.smallest_with(start))
  claim if succeeds {
    every step in result { step.production < plan.productions.size }
  }

  claim if succeeds {
    plan.smallest_with(start) <= nodes_made(plan, result) <= limits.nodes
  }

  claim if succeeds { is_complete(plan, result) and result[0].production == start }
  claim if succeeds { idle_steps_taken(plan, result) <= limits.idle_steps }

  // Each choice is offered all the room that the earlier ones left.
  spec spare = limits.nodes - plan.smallest_with(start)
  claim before choose(_, _, offered, _, _) {
    is_left(plan, spare, limits.idle_steps, choose.calls, offered)
  }

  claim if succeeds { are_as_chosen(result, 1, choose.calls) }

  Progress.new(plan, start, limits).finish(plan, proof_only(start), proof_only(limits.nodes), draw)
}

// Takes the first step, with the production `start`.
pub fn Progress.new(plan: Plan, start: Size, limits: Room) -> Progress {
  proved require start < plan.productions.size
  proved require if limits.nodes >= 0 { limits.idle_steps >= 0 }

  claim never panics
  claim (fails BudgetTooSmall) == (limits.nodes < plan.smallest_with(start))
  claim if succeeds {
    result.is_sound(plan, start, limits.nodes)
      and result.steps.size == 1
      and idle_steps_taken(plan, result.steps) == 0
      and result.room.nodes == limits.nodes - plan.smallest_with(start)
      and result.room.idle_steps == limits.idle_steps
  }

  needed = plan.smallest_with(start)
  if limits.nodes < needed { fail BudgetTooSmall { budget: limits.nodes, needed } }

  steps: List<Step> = [Step { production: start, fills: none }]
  open = openings(plan.productions[start].holes, 0)
  proof start_opens_its_holes(plan, steps, open)
  Progress { steps, open, room: Room { ..limits, nodes: limits.nodes - needed } }
}

// Picks an open placeholder. Taking them in order would let the first one spend all the room.
pub fn Progress.pick(self, number: u64) -> Size {
  require @open.size > 0

  Int(number % u64(@open.size))
}

// Replaces the open placeholder at `pick`. The last one takes its place in the list, and the
// production's holes go at the end. An idle step beyond the allowance leaves that used up.
pub fn Progress.replace(
  edit self,
  plan: Plan,
  start: ProofOnly<Size>,
  budget: ProofOnly<Int>,
  pick: Size,
  production: Size,
) {
  proved require @is_sound(plan, start, budget)
  require pick < @open.size and production < plan.productions.size
  require plan.productions[production].placeholder == @open[pick].placeholder
  require plan.costs[production].nodes <= @room.nodes

  spec cost = plan.costs[production]
  claim never panics
  claim @is_sound(plan, start, budget)
  claim @steps == old @steps + [Step { production, fills: (old @open)[pick].slot }]
  claim @room.nodes == old @room.nodes - cost.nodes
  claim @room.idle_steps == max(old @room.idle_steps - cost.idle_steps, 0)
  claim if cost == free { work_left(plan, @open) < work_left(plan, old @open) }

  spec open_before = @open
  spec steps_before = @steps

  opening = @open.swap_remove(pick)
  @room.nodes -= plan.costs[production].nodes
  @room.idle_steps = max(@room.idle_steps - plan.costs[production].idle_steps, 0)
  added = openings(plan.productions[production].holes, @steps.size)
  @open.extend(added)
  @steps.push(Step { production, fills: opening.slot })

  proof step_moves_reserve(plan, open_before, pick, production, added)
  proof step_fills_its_hole(plan, steps_before, open_before, pick, @steps[@steps.size - 1], added)
}

// Replaces all the placeholders that are left, by any productions that fit in the room.
pub fn Progress.finish<E>(
  take self,
  plan: Plan,
  start: ProofOnly<Size>,
  budget: ProofOnly<Int>,
  draw: fn() -> u64 fails E,
) -> List<Step> {
  proved require @is_sound(plan, start, budget)

  spec taken = old @steps
  spec spare = old @room
  claim terminates
  claim never panics
  claim if succeeds { is_complete(plan, result) and result[0].production == start }
  claim if succeeds { budget - spare.nodes <= nodes_made(plan, result) <= budget }
  claim if succeeds {
    idle_steps_taken(plan, result) <= idle_steps_taken(plan, taken) + spare.idle_steps
  }

  claim before choose(_, _, offered, _, _) {
    is_left(plan, spare.nodes, spare.idle_steps, choose.calls, offered)
  }

  claim if succeeds { are_as_chosen(result, taken.size, choose.calls) }

  var progress = self, menus = Map<Size, Menu>()
  while not progress.open.is_empty() {
    invariant progress.is_sound(plan, start, budget) and progress.room.nodes <= spare.nodes
    invariant idle_steps_taken(plan, progress.steps) + progress.room.idle_steps
      == idle_steps_taken(plan, taken) + spare.idle_steps
    invariant is_left(plan, spare.nodes, spare.idle_steps, choose.calls, progress.room)
    invariant are_as_chosen(progress.steps, taken.size, choose.calls)
    invariant are_kept(plan, menus, progress.room)
    decreases (progress.room.nodes, progress.room.idle_steps, work_left(plan, progress.open))

    pick = progress.pick(draw())
    placeholder = progress.open[pick].placeholder
    refresh(edit menus, plan, placeholder, progress.room)
    production = choose(plan, placeholder, progress.room, menus[placeholder], draw())
    progress.replace(plan, start, budget, pick, production)
  }

  proof complete_when_none_is_open(plan, progress.steps, progress.open)
  progress.steps
}

// Each node of the budget has been made, is reserved for an open placeholder, or is spare.
pub spec fn Progress.is_sound(self, plan: Plan, start: Size, budget: Int) -> Bool {
  @room.nodes >= 0
    and @room.idle_steps >= 0
    and nodes_made(plan, @steps) + nodes_reserved(plan, @open) + @room.nodes == budget
    and is_under_way(plan, @steps, @open)
    and @steps.first()?.production == start
    and every each in @open { each.placeholder < plan.smallest.size }
}

fn openings(holes: [Size], step: Size) -> List<Opening> {
  claim result.map(opening => opening.placeholder) == holes
  claim every hole, opening in result { opening.slot.step == step and opening.slot.hole == hole }

  List.filled_by(holes.size, hole => Opening {
    placeholder: holes[hole],
    slot: Slot { step, hole },
  })
}

// Makes a placeholder's menu, unless the one that it has is still right.
fn refresh(edit menus: Map<Size, Menu>, plan: Plan, placeholder: Size, room: Room) {
  proved require placeholder < plan.smallest.size and are_kept(plan, menus, room)

  claim never panics
  claim are_kept(plan, menus, room)
  claim menus.get(placeholder) is some(menu) and menu.is_for(plan, placeholder, room)

  if menus.get(placeholder) is some(menu) and room.fits(menu.needs) {
    proof same_ones_fit(plan, placeholder, menu.room, room, plan.productions.size)
    return
  }

  menus[placeholder] = Menu.new(plan, placeholder, room)
}

fn Menu.new(plan: Plan, placeholder: Size, room: Room) -> Menu {
  proved require placeholder < plan.smallest.size

  claim never panics
  claim result.room == room and result.is_for(plan, placeholder, room) and result.has_needs(plan)

  productions = plan.candidates[placeholder].filter(index => room.fits(plan.costs[index]))
  prove productions == fitting_before(plan, placeholder, room, plan.productions.size)
  var needs = free
  for at, index in productions {
    invariant every done in productions[..at] { is_within_cost(plan, done, needs) }

    needs.nodes = max(needs.nodes, plan.costs[index].nodes)
    needs.idle_steps = max(needs.idle_steps, plan.costs[index].idle_steps)
  }

  Menu { shares: Shares.new(plan, productions), needs, room: proof_only(room) }
}

// Picks one of the productions that fit, in proportion to their weights.
fn choose(plan: Plan, placeholder: Size, room: Room, menu: Menu, number: u64) -> Size {
  proved require placeholder < plan.smallest.size and room.nodes >= 0 and room.idle_steps >= 0
  proved require menu.is_for(plan, placeholder, room)

  claim never panics
  claim result < plan.productions.size and plan.productions[result].placeholder == placeholder
  claim plan.costs[result].nodes <= room.nodes and plan.costs[result].idle_steps <= room.idle_steps

  claim is_drawn(plan, placeholder, room, number, result)

  proof fitting_have_the_shares(plan, placeholder, room, plan.productions.size)
  menu.shares.pick(number)
}

// No production is passed over if it can be finished: there's a number that chooses it. Beyond 2^32
// productions, there could be more tickets than numbers.
pub proof fn any_that_fits_can_be_chosen(plan: Plan, room: Room, menu: Menu, index: Size) {
  require index < plan.productions.size <= 1 << 32
  require room.nodes >= 0 and room.idle_steps >= plan.costs[index].idle_steps

  spec placeholder = plan.productions[index].placeholder

  require menu.is_for(plan, placeholder, room)
  require plan.smallest_with(index) <= plan.smallest[placeholder] + room.nodes

  spec ticket = shares_before(plan, placeholder, room, index)
  claim 0 <= ticket < 1 << 64
    and if choose(plan, placeholder, room, menu, u64(ticket)) returns chosen { chosen == index }

  number = u64(ticket)
  if choose(plan, placeholder, room, menu, number) returns chosen {
    first_ticket_draws(plan, placeholder, room, index, number, chosen)
  }
}

fn Room.fits(self, cost: Cost) -> Bool { cost.nodes <= @nodes and cost.idle_steps <= @idle_steps }

// Each production has as many tickets as its share, and the number draws one of them.
spec fn is_drawn(plan: Plan, placeholder: Size, room: Room, number: u64, index: Int) -> Bool {
  opaque

  tickets = shares_before(plan, placeholder, room, plan.productions.size)
  first = shares_before(plan, placeholder, room, index)
  tickets > 0 and first <= i128(number) % tickets < first + share(plan, placeholder, room, index)
}

// A production's weight, if it replaces this placeholder and can be finished in the room that's
// left. Otherwise it's 0.
spec fn share(plan: Plan, placeholder: Size, room: Room, index: Int) -> Int {
  production = plan.productions.get(index) else return 0
  if production.placeholder != placeholder { return 0 }
  if least_size(production, plan.smallest) > reserved(plan.smallest, placeholder) + room.nodes {
    return 0
  }

  if plan.costs[index].idle_steps > room.idle_steps { return 0 }
  production.weight
}

spec fn shares_before(plan: Plan, placeholder: Size, room: Room, count: Int) -> Int {
  range_list(0, count).sum(index => share(plan, placeholder, room, index))
}

pub spec fn nodes_made(plan: Plan, steps: [Step]) -> Int {
  steps.sum(step => plan.productions.get(step.production)?.nodes else 0)
}

spec fn cost_of(plan: Plan, production: Size?) -> Cost {
  index = production else return free
  plan.costs.get(index) else free
}

// The first step isn't chosen, so it doesn't count.
spec fn idle_steps_taken(plan: Plan, steps: [Step]) -> Int {
  steps.sum(step => if step.fills is none { 0 } else { cost_of(plan, step.production).idle_steps })
}

// Whether `room` is what these choices leave of some spare nodes and idle steps.
spec fn is_left(
  plan: Plan,
  nodes: Int,
  idle_steps: Int,
  choices: [CallOf<choose>],
  room: Room,
) -> Bool {
  room.nodes == nodes - choices.sum(choice => cost_of(plan, choice.result).nodes)
    and room.idle_steps
      == idle_steps - choices.sum(choice => cost_of(plan, choice.result).idle_steps)
}

// Whether the steps from `first` on use just the productions that were chosen, in that order.
spec fn are_as_chosen(steps: [Step], first: Int, choices: [CallOf<choose>]) -> Bool {
  first >= 0
    and steps.size == first + choices.size
    and every at, choice in choices { choice.result == steps[first + at].production }
}

spec fn nodes_reserved(plan: Plan, open: [Opening]) -> Int {
  open.sum(opening => reserved(plan.smallest, opening.placeholder))
}

// Whether the steps leave no placeholder: each hole is filled exactly once, by a later step, with a
// production for that hole's own placeholder.
pub spec fn is_complete(plan: Plan, steps: [Step]) -> Bool {
  opaque

  each_fills_a_hole(plan, steps) and every at, step in steps {
    every hole in 0..holes_of(plan, step).size { times_filled(steps, at, hole) == 1 }
  }
}

pub spec fn each_fills_a_hole(plan: Plan, steps: [Step]) -> Bool {
  steps.size > 0 and every at, step in steps {
    plan.productions.get(step.production) is some(production)
      and (step.fills is none) == (at == 0)
      and if step.fills is some(slot) {
        slot.step < at and holds(plan, steps, slot, production.placeholder)
      }
  }
}

// Whether a slot is one of the steps' holes, and this is the placeholder in it.
pub spec fn holds(plan: Plan, steps: [Step], slot: Slot, placeholder: Size) -> Bool {
  steps.get(slot.step) is some(step) and holes_of(plan, step).get(slot.hole) == placeholder
}

pub spec fn holes_of(plan: Plan, step: Step) -> [Size] {
  production = plan.productions.get(step.production) else return []
  production.holes
}

pub spec fn times_filled(steps: [Step], step: Int, hole: Int) -> Int {
  steps.count(filler => filler.fills is some(slot) and slot.step == step and slot.hole == hole)
}
