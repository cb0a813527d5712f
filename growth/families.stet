// Finds the loops among placeholders, and the spacing of the sizes that they make.
import ./plan { Plan }

// Placeholders that all lead to each other. Each is listed before the one that first led to it.
pub data Family {
  members: List<Size>,
  divisor: i128,     // It divides any number of extra nodes that a member can make.
  period: i128,      // It divides what any loop adds, and is 0 if no loop adds a node.
  step_limit: i128,  // If a loop adds nodes, each member is on one that adds from 1 to this many.
}

// Lists each family after those that it leads to, by just the `usable` productions of each
// placeholder.
pub fn families_of(plan: Plan, usable: [List<Size>]) -> List<Family> {
  components = plan.leads(usable).strongly_connected_components()
  var families = List<Family>(), dearest = List<Size>()
  for label in 0..components.count {
    members = components.members(label).map(member => Size(member))
    var divisor: i128 = 0, most: Size = 0
    for index in members.flat_map(member => usable[member]) {
      divisor = gcd(divisor, plan.costs[index].nodes)
      most = max(most, plan.costs[index].nodes)
      for hole in plan.productions[index].holes {
        other = Int(components.labels[hole])
        if other == label { continue }
        divisor = gcd(divisor, families[other].divisor)
        most = max(most, dearest[other])
      }
    }

    dearest.push(most)
    var family = Family { members, divisor, period: 0, step_limit: 0 }
    family.measure_loops(plan, usable, components.labels, families)

    // A loop that costs nothing adds its nodes at the side, where one costly production will do.
    if family.step_limit == 0 { family.step_limit = most }
    families.push(family)
  }

  families
}

fn Family.measure_loops(
  edit self,
  plan: Plan,
  usable: [List<Size>],
  labels: [u32],
  earlier: [Family],
) {
  // Any two paths to a member differ in cost by a multiple of the period.
  var path_costs = Map<Size, i128>()
  for member in @members.reversed() {
    here = path_costs.get(member) else 0
    path_costs[member] = here
    var dearest: Size = 0
    for index in usable[member] {
      holes = plan.productions[index].holes
      onward = holes.find_where(hole => labels[hole] == labels[member]) else continue
      cost = plan.costs[index].nodes
      dearest = max(dearest, cost)
      for at, hole in holes {
        is_member = labels[hole] == labels[member]
        if is_member {
          @period = gcd(@period, here + cost - path_costs.get_or_insert(hole, here + cost))
        }

        if at != onward {
          @period = gcd(@period, if is_member { @divisor } else { earlier[labels[hole]].divisor })
        }
      }
    }

    // The way to a costly production and the way back each pass a member at most once.
    @step_limit += 2 * i128(dearest)
  }
}

pub fn gcd(a: i128, b: i128) -> i128 {
  var larger = a.abs(), smaller = b.abs()
  while smaller != 0 { (larger, smaller) = (smaller, larger % smaller) }
  larger
}
