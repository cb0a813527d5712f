// Works out every number of extra nodes that each placeholder can make, as far as a target needs.
import graph
import ./extras { Extras, Scale, Target, first_from, just }
import ./loops { shortest_loop }
import ./plan { Plan }

pub type IdleSteps = allowed | forbidden

// The sets are empty for placeholders that the start never leads to.
pub type Reach {
  pub readonly scale: Scale,
  pub readonly usable: List<List<Size>>,  // The productions that count, for each placeholder.
  pub readonly extras: List<Extras>,
}

pub fn Reach.new(plan: Plan, start: Size, target: Target, idle_steps: IdleSteps) -> Reach {
  // allow(slow-guard): it checks a list of one.
  is_reached = plan.leads(plan.candidates).reached([plan.productions[start].placeholder])
  usable = List.filled_by(plan.candidates.size, placeholder => {
    plan.candidates[placeholder].filter(index => {
      is_reached[placeholder] and (idle_steps is :allowed or plan.costs[index].idle_steps == 0)
    })
  })

  // A family is some placeholders that all lead to each other. It comes after those it leads to.
  families = plan.leads(usable).strongly_connected_components()
  var reach = Reach { scale: Scale.new(target), usable, extras: List.filled(usable.size, Extras()) }
  for family in 0..families.count { reach.settle(plan, families, family) }
  reach
}

// The extra nodes that a placeholder can make if this production replaces it.
pub fn Reach.with_production(self, plan: Plan, index: Size) -> Extras {
  var total = just(plan.costs[index].nodes)
  for hole in plan.productions[index].holes { total = @scale.sum(total, @extras[hole]) }
  total
}

// Applies a family's productions until they add nothing. Where it has loops, one member takes
// shortcuts around its shortest one, and the next passes hand that on to the others.
fn Reach.settle(edit self, plan: Plan, families: graph.Components, family: Size) {
  members = families.members(family).map(member => Size(member))
  home = members[members.size - 1]
  var passes = 0, next_review = 2, lap: i128? = none
  loop {
    gain = @apply_productions(plan, members)
    if gain == 0 { return }

    passes += 1
    if passes == next_review {
      next_review *= 2
      lap = shortest_loop(plan, @usable, families, home, side => first_from(@extras[side], 1))

      // This always brings the end near, but it can make a run for each number that a pass gains.
      // More passes often close those up, so it waits until they've cost as much.
      if lap is some(step) and gain <= passes {
        @extras[home] = @scale.repeat_short_runs(@extras[home], step, passes)
      }
    }

    if lap is some(step) { @extras[home] = @scale.extend_long_runs(@extras[home], step) }
  }
}

// Returns the most that any of the members gained.
fn Reach.apply_productions(edit self, plan: Plan, members: [Size]) -> i128 {
  var gain: i128 = 0
  for member in members {
    made = @usable[member].flat_map(index => @with_production(plan, index))
    next = @scale.union(@extras[member], made)
    gain = max(gain, @scale.gain(@extras[member], next))
    @extras[member] = next
  }

  gain
}
