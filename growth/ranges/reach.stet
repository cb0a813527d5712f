// Works out every number of extra nodes that each placeholder can make, as far as a target needs.
import graph
import ../plan { Plan }
import ./loops { shortest_loop }
import ./review { Review }
import ./sets/extras { Extras, Scale, Target, first_from, just }

pub type IdleSteps = allowed | forbidden

// The sets are empty for placeholders that the start never leads to.
pub type Reach {
  pub readonly scale: Scale,
  pub readonly usable: List<List<Size>>,  // The productions that count, for each placeholder.
  pub readonly extras: List<Extras>,
}

pub fn Reach.new(plan: Plan, start: Size, target: Target, idle_steps: IdleSteps) -> Reach {
  // allow(slow-guard): it checks a list of one.
  is_reached = plan.leads(plan.candidates).reached([plan.productions[start].placeholder])
  usable = List.filled_by(plan.candidates.size, placeholder => {
    plan.candidates[placeholder].filter(index => {
      is_reached[placeholder] and (idle_steps is :allowed or plan.costs[index].idle_steps == 0)
    })
  })

  // A family is some placeholders that all lead to each other. It comes after those it leads to.
  families = plan.leads(usable).strongly_connected_components()
  var reach = Reach { scale: Scale.new(target), usable, extras: List.filled(usable.size, Extras()) }
  for family in 0..families.count { reach.settle(plan, families, family) }
  reach
}

// The extra nodes that a placeholder can make if this production replaces it.
pub fn Reach.with_production(self, plan: Plan, index: Size) -> Extras {
  var total = just(plan.costs[index].nodes)
  for hole in plan.productions[index].holes { total = @scale.sum(total, @extras[hole]) }
  total
}

// Applies a family's productions until they add nothing. Where it has loops, one member takes
// shortcuts around its shortest one, and the next passes hand that on to the others.
fn Reach.settle(edit self, plan: Plan, families: graph.Components, family: Size) {
  members = families.members(family).map(member => Size(member))
  home = members[members.size - 1]
  var pass = 0, loop_nodes: i128? = none
  loop {
    pass += 1
    var review = Review.due_at(pass)
    has_changed = @apply_productions(plan, members, home, edit review)
    if not has_changed or review?.gain() == :nothing { return }

    if review is not none {
      loop_nodes =
        shortest_loop(plan, @usable, families, home, side => first_from(@extras[side], 1))
    }

    if loop_nodes is some(nodes) { @take_shortcuts(home, nodes, review) }
  }
}

// Makes one pass over a family, and returns whether any member's set changed.
fn Reach.apply_productions(
  edit self,
  plan: Plan,
  members: [Size],
  home: Size,
  edit review: Review?,
) -> Bool {
  var has_changed = false
  for member in members {
    var parts = @usable[member].map(index => @with_production(plan, index))

    // The productions give all that they gave before, but not what the shortcuts added.
    if member == home { parts.push(@extras[home]) }
    next = @scale.union(parts)
    if next == @extras[member] { continue }
    has_changed = true
    if edit review is some(under_way) { under_way.measure(@scale, @extras[member], next) }
    @extras[member] = next
  }

  has_changed
}

// Adds what `home` can make by going again and again around a loop that adds `loop_nodes`.
fn Reach.take_shortcuts(edit self, home: Size, loop_nodes: i128, review: Review?) {
  @scale.extend_long_runs(edit @extras[home], loop_nodes)

  // This always brings the end near, but it can make a run for each number that a pass gains. More
  // passes often close those up, so it waits until they've cost as much.
  if review is some(done) and done.gain() is :small {
    @scale.repeat_short_runs(edit @extras[home], loop_nodes, done.most_blocks)
  }
}
