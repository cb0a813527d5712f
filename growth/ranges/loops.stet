// Finds a number of nodes that a placeholder can add again and again.
import graph
import ../plan { Plan }

// A line of replacements that has come to a placeholder, and the extra nodes that it has added.
type Trail { nodes: i128, placeholder: Size }

// The fewest nodes, above 0, that the `usable` productions can add on the way from `home` back to
// itself. `families` has the placeholders that all lead to each other. `least_gain` is the fewest
// nodes above 0 that a placeholder is known to add, which counts if it grows at the side of the
// way.
pub fn shortest_loop(
  plan: Plan,
  usable: [List<Size>],
  families: graph.Components,
  home: Size,
  least_gain: fn(Size) -> i128?,
) -> i128? {
  // This is Dijkstra's algorithm, which comes to each placeholder once with a gain and once
  // without.
  var trails = Heap.of([Trail { nodes: 0, placeholder: home }], is_shorter)
  var seen = Set<(Size, Bool)>()
  while trails.pop(is_shorter) is some(trail) {
    if trail.placeholder == home and trail.nodes > 0 { return trail.nodes }
    if not seen.add((trail.placeholder, trail.nodes > 0)) { continue }
    for index in usable[trail.placeholder] {
      holes = plan.productions[index].holes
      onward =
        holes.find_where(hole => families.labels[hole] == families.labels[home]) else continue
      nodes = trail.nodes + plan.costs[index].nodes
      for at, hole in holes {
        if families.labels[hole] == families.labels[home] {
          trails.push(Trail { nodes, placeholder: hole }, is_shorter)
        }

        if nodes == 0 and at != onward and least_gain(hole) is some(gain) {
          trails.push(Trail { nodes: gain, placeholder: holes[onward] }, is_shorter)
        }
      }
    }
  }

  none
}

fn is_shorter(a: Trail, b: Trail) -> Bool { a.nodes < b.nodes }
