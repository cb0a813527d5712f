// Chooses productions once the idle steps are used up, if the target can't be met without more.
//
// Any choice that fits could go around forever, as when a link splits and one half vanishes. So a
// placeholder only takes an idle step if nothing else fits, and then it owes an extra node. It
// hands that debt down, one level at each step, until a production with a cost pays it. The outlook
// counts on that, so there are never more debts than the target has room for, and they all get
// paid.
import ../derivation { Slot }
import ../plan { Plan }
import ./chooser { Chooser }
import ./outlook { Outlook, Turn }
import ./reach { Reach }
import ./sets/extras { Extras, Target, just }

// A debt of depth n is paid after at most n productions that cost no nodes.
type Debt = Size?

pub type Overdraft {
  outlook: Outlook,  // This one counts on any number of idle steps, and on each debt being paid.
  debts: Map<Slot, Size> = Map(),  // The depths, for just the open placeholders that owe a node.
  payments: Payments = Payments {},
}

// The ways to pay debts, which are worked out as they're needed.
type Payments {
  layers: List<List<Extras>> = [],  // What each placeholder can add with a debt of each depth.
  choosers: Map<(Size, Debt), Chooser> = Map(),
}

pub fn Overdraft.new(take outlook: Outlook) -> Overdraft { Overdraft { outlook } }

// Like `Outlook.choose`, which it stands in for.
pub fn Overdraft.choose(edit self, plan: Plan, turn: Turn) -> Size {
  var debt = @debts.swap_remove(turn.opening().slot)
  production = @outlook.replace(plan, turn, (edit others) => {
    if @payments.choose(plan, others, turn, debt) is some(chosen) { return chosen }
    debt = @payments.shallowest_debt(plan, others, turn.opening().placeholder, turn.target)
    @payments.choose(plan, others, turn, debt) else panic("the debt can be paid")
  })

  if debt is some(depth) and plan.costs[production].nodes == 0 {
    @hand_down(turn, plan.productions[production].holes, depth - 1)
  }

  production
}

// Gives a debt to the first of the holes that this turn opened that can pay it.
fn Overdraft.hand_down(edit self, turn: Turn, holes: [Size], depth: Size) {
  payer = @outlook.narrow_a_hole(holes, @payments.layers[depth], turn.target)
  hole = payer else panic("the production was chosen because one of its holes can pay")
  @debts[Slot { step: turn.progress.steps.size, hole }] = depth
}

// With no debt, this offers the productions that aren't idle. With one, it offers those that pay.
fn Payments.choose(edit self, plan: Plan, others: Outlook, turn: Turn, debt: Debt) -> Size? {
  placeholder = turn.opening().placeholder
  edit chooser = @choosers.get_or_insert_by((placeholder, debt), () => {
    Chooser.new(plan.candidates[placeholder], index => match debt {
      some(depth) => paying(plan, others.reach, @layers[..depth], index)
      none if plan.costs[index].idle_steps == 0 => others.reach.with_production(plan, index)
      none => []
    })
  })

  chooser.choose(plan, turn.number, outcome => others.can_meet_with(turn.target, outcome))
}

// Only a placeholder that has to add a node gets here, since a free production would fit otherwise.
// Any way to do that has some depth, so the search ends.
fn Payments.shallowest_debt(
  edit self,
  plan: Plan,
  others: Outlook,
  placeholder: Size,
  target: Target,
) -> Size {
  var depth: Size = 0
  loop {
    if depth == @layers.size { @layers.push(next_layer(plan, others.reach, @layers)) }
    if others.can_meet_with(target, @layers[depth][placeholder]) { return depth }
    depth += 1
  }
}

fn next_layer(plan: Plan, reach: Reach, shallower: [List<Extras>]) -> List<Extras> {
  reach.usable.map(indexes => {
    reach.scale.union(indexes.map(index => paying(plan, reach, shallower, index)))
  })
}

// What a production can add if it has a cost, or else if one of its holes pays a shallower debt.
fn paying(plan: Plan, reach: Reach, shallower: [List<Extras>], index: Size) -> Extras {
  if plan.costs[index].nodes > 0 { return reach.with_production(plan, index) }
  layer = shallower.last() else return []
  scale = reach.scale
  var paid = Extras(), all = just(0)
  for hole in plan.productions[index].holes {
    paid = scale.union([scale.sum(paid, reach.extras[hole]), scale.sum(all, layer[hole])])
    all = scale.sum(all, reach.extras[hole])
  }

  paid
}
