// A slow, plain model of the sizes that a grammar can make, and random grammars to try it on.
import random { Rng }
import ./plan { Plan }
import ./samples { placeholder_count, production }
import ./sizes { Production }

// Few productions, whose nodes often share a factor, make sizes with many gaps, and empty ones
// make idle steps. Production 0 is the start.
pub fn random_plan(edit rng: Rng) -> Plan {
  unit = 1 + rng.below(4)
  empty_share = rng.float().sqrt()
  start = production(placeholder_count, 0, random_holes(edit rng, 1 + rng.below(2)))
  var productions: List<Production> = [start]
  for _ in 0..2 + rng.below(10) {
    holes = random_holes(edit rng, rng.below(4))
    is_empty = not holes.is_empty() and rng.chance(empty_share)
    nodes = if is_empty { 0 } else if rng.chance(0.8) { unit } else { rng.below(12) }
    weight = u32(1 + rng.below(3))
    productions.push(Production { placeholder: rng.below(placeholder_count), nodes, holes, weight })
  }

  for at in 0..placeholder_count {
    productions.push(production(at, if rng.chance(empty_share) { 0 } else { unit }, []))
  }

  Plan.new(placeholder_count + 1, productions)
}

fn random_holes(edit rng: Rng, count: Size) -> List<Size> {
  List.filled_by(count, _ => Size(rng.below(placeholder_count)))
}

// Whether each placeholder can turn into each number of nodes below `end`.
pub fn plain_possible_sizes(plan: Plan, end: Size, has_idle_steps: Bool) -> List<List<Bool>> {
  var sizes = List.filled(plan.smallest.size, List.filled(end, false))
  loop {
    before = copy sizes
    for index, rule in plan.productions {
      if not has_idle_steps and plan.costs[index].idle_steps > 0 { continue }
      for total, is_made in plain_totals(sizes, rule.nodes, rule.holes) {
        if is_made { sizes[rule.placeholder][total] = true }
      }
    }

    if sizes == before { return sizes }
  }
}

// Whether some nodes and some placeholders can add up to each number.
pub fn plain_totals(sizes: [List<Bool>], nodes: Int, placeholders: [Size]) -> List<Bool> {
  end = sizes[0].size
  var totals = List.filled_by(end, total => total == nodes)
  for placeholder in placeholders {
    var next = List.filled(end, false)
    for total in 0..end {
      if not totals[total] { continue }
      for size in 0..end - total {
        if sizes[placeholder][size] { next[total + size] = true }
      }
    }

    totals = next
  }

  totals
}
