// Chooses productions once the idle steps are used up, if the target can't be met without more.
//
// Any choice that fits could go around forever, as when a link splits and one half vanishes. So a
// placeholder only takes an idle step if nothing else fits, and then it owes an extra node. It
// hands that debt down, one level at each step, until a production with a cost pays it. The outlook
// counts on that, so there are never more debts than the target has room for, and they all get
// paid.
import ../plan { Plan }
import ./chooser { Chooser }
import ./outlook { Outlook }
import ./reach { Reach }
import ./sets/extras { Extras, Target, just }

// A debt of depth n is paid after at most n productions that cost no nodes.
type Debt = Size?

pub type Overdraft {
  debts: List<Debt>,                // One for each open placeholder.
  layers: List<List<Extras>> = [],  // What each placeholder can add with a debt of each depth.
  choosers: Map<(Size, Debt), Chooser> = Map(),
}

pub fn Overdraft.new(open_count: Size) -> Overdraft {
  Overdraft { debts: List<Debt>.filled(open_count, none) }
}

// Like `Outlook.choose`, which it stands in for.
pub fn Overdraft.choose(
  edit self,
  plan: Plan,
  edit outlook: Outlook,
  pick: Size,
  placeholder: Size,
  target: Target,
  number: u64,
) -> Size {
  outlook.open.swap_remove(pick)
  var debt = @debts.swap_remove(pick)
  var chosen = @choose_with(plan, outlook, placeholder, debt, target, number)
  if chosen is none {
    debt = @shallowest_debt(plan, outlook, placeholder, target)
    chosen = @choose_with(plan, outlook, placeholder, debt, target, number)
  }

  production = chosen else panic("the debt can be paid")
  holes = plan.productions[production].holes
  outlook.add_holes(plan, production)
  @debts.grow_by(holes.size, none)
  if debt is some(depth) and plan.costs[production].nodes == 0 {
    @hand_down(edit outlook, holes, depth - 1, target)
  }

  production
}

// With no debt, this offers the productions that aren't idle. With one, it offers those that pay.
fn Overdraft.choose_with(
  edit self,
  plan: Plan,
  outlook: Outlook,
  placeholder: Size,
  debt: Debt,
  target: Target,
  number: u64,
) -> Size? {
  edit chooser = @choosers.get_or_insert_by((placeholder, debt), () => {
    Chooser.new(plan.candidates[placeholder], index => match debt {
      some(depth) => paying(plan, outlook.reach, @layers[..depth], index)
      none if plan.costs[index].idle_steps == 0 => outlook.reach.with_production(plan, index)
      none => []
    })
  })

  chooser.choose(plan, number, outcome => outlook.can_meet_with(target, outcome))
}

// Only a placeholder that has to add a node gets here, since a free production would fit otherwise.
// Any way to do that has some depth, so the search ends.
fn Overdraft.shallowest_debt(
  edit self,
  plan: Plan,
  outlook: Outlook,
  placeholder: Size,
  target: Target,
) -> Size {
  var depth: Size = 0
  loop {
    if depth == @layers.size { @layers.push(next_layer(plan, outlook.reach, @layers)) }
    if outlook.can_meet_with(target, @layers[depth][placeholder]) { return depth }
    depth += 1
  }
}

// Gives a debt to the first of the newly opened holes that can pay it.
fn Overdraft.hand_down(
  edit self,
  edit outlook: Outlook,
  holes: [Size],
  depth: Size,
  target: Target,
) {
  for at, hole in holes {
    position = @debts.size - holes.size + at
    outlook.open.set(position, @layers[depth][hole])
    if outlook.can_meet(target) {
      @debts[position] = depth
      return
    }

    outlook.open.set(position, outlook.reach.extras[hole])
  }

  panic("the production was chosen because one of its holes can pay")
}

fn next_layer(plan: Plan, reach: Reach, shallower: [List<Extras>]) -> List<Extras> {
  reach.usable.map(indexes => {
    reach.scale.union(indexes.map(index => paying(plan, reach, shallower, index)))
  })
}

// What a production can add if it has a cost, or else if one of its holes pays a shallower debt.
fn paying(plan: Plan, reach: Reach, shallower: [List<Extras>], index: Size) -> Extras {
  if plan.costs[index].nodes > 0 { return reach.with_production(plan, index) }
  layer = shallower.last() else return []
  scale = reach.scale
  var paid = Extras(), all = just(0)
  for hole in plan.productions[index].holes {
    paid = scale.union([scale.sum(paid, reach.extras[hole]), scale.sum(all, layer[hole])])
    all = scale.sum(all, reach.extras[hole])
  }

  paid
}
