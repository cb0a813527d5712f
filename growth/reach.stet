// Works out every number of extra nodes that each placeholder can make, as far as a target needs.
import graph
import ./extras { Extras, Scale, Target, first_from, just }
import ./loops { shortest_loop }
import ./plan { Plan }

pub type IdleSteps = allowed | forbidden

// The sets are empty for placeholders that the start never leads to.
pub type Reach {
  pub readonly scale: Scale,
  pub readonly usable: List<List<Size>>,  // The productions that count, for each placeholder.
  pub readonly extras: List<Extras>,
}

pub fn Reach.new(plan: Plan, start: Size, target: Target, idle_steps: IdleSteps) -> Reach {
  // allow(slow-guard): it checks a list of one.
  is_reached = plan.leads(plan.candidates).reached([plan.productions[start].placeholder])
  usable = List.filled_by(plan.candidates.size, placeholder => {
    plan.candidates[placeholder].filter(index => {
      is_reached[placeholder] and (idle_steps is :allowed or plan.costs[index].idle_steps == 0)
    })
  })

  // A family is some placeholders that all lead to each other. It comes after those it leads to.
  families = plan.leads(usable).strongly_connected_components()
  var reach = Reach { scale: Scale.new(target), usable, extras: List.filled(usable.size, Extras()) }
  for family in 0..families.count { reach.settle(plan, families, family) }
  reach
}

// The extra nodes that a placeholder can make if this production replaces it.
pub fn Reach.with_production(self, plan: Plan, index: Size) -> Extras {
  var total = just(plan.costs[index].nodes)
  for hole in plan.productions[index].holes { total = @scale.sum(total, @extras[hole]) }
  total
}

// Applies a family's productions until they add nothing.
fn Reach.settle(edit self, plan: Plan, families: graph.Components, family: Size) {
  members = families.members(family).map(member => Size(member))
  var passes = 0, next_shortcut = 1
  loop {
    var has_grown = false
    for member in members {
      made = @usable[member].flat_map(index => @with_production(plan, index))
      next = @scale.union(@extras[member], made)
      if @scale.has_grown(@extras[member], next) { has_grown = true }
      @extras[member] = next
    }

    if not has_grown { return }

    // A shortcut can cost much more than a pass, so they're taken less and less often.
    passes += 1
    if passes == next_shortcut {
      @repeat_loop(plan, families, members[members.size - 1])
      next_shortcut *= 2
    }
  }
}

// Goes around a placeholder's shortest loop any number of times at once. The next passes hand that
// on to the rest of its family.
fn Reach.repeat_loop(edit self, plan: Plan, families: graph.Components, home: Size) {
  step = shortest_loop(plan, @usable, families, home, side => first_from(@extras[side], 1))
  @extras[home] = @scale.sum(@extras[home], @scale.multiples(step else return))
}
