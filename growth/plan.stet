// Works out, before anything grows, what it costs to choose each production.
import graph
import ./sizes { Finish, Production, are_smallest, are_within, is_within }

// What a production uses up, beyond what was reserved for the placeholder that it replaces.
//
// One that needs no extra nodes may still lead back to its placeholder, as when a link splits into
// two links. The node budget would never stop that, so it costs an idle step, unless it brings the
// placeholder nearer to its smallest finish.
pub data Cost { nodes: Size, idle_steps: Size }

pub const free = Cost { nodes: 0, idle_steps: 0 }

pub type Plan {
  pub readonly productions: List<Production>,
  pub readonly costs: List<Cost>,  // One for each production.
  pub readonly smallest: List<Size>,  // The fewest nodes that each placeholder can turn into.
  pub readonly candidates: List<List<Size>>,  // The productions that replace each placeholder.
  pub readonly levels: ProofOnly<List<Size>>,
  pub readonly finishes: ProofOnly<List<Finish?>>,
}
  claim @costs.size == @productions.size and @candidates.size == @smallest.size
  claim every production in @productions { is_within(production, @smallest.size) }
  claim @finishes.size == @smallest.size and are_smallest(@productions, @finishes, @smallest.size)
  claim every placeholder, size in @smallest { @finishes[placeholder]?.size == size }
  // A production's cost is just what it needs beyond the smallest size of what it replaces.
  claim every index, production in @productions {
    reserved(@smallest, production.placeholder) + @costs[index].nodes
      == least_size(production, @smallest)
  }
  claim every placeholder, indexes in @candidates {
    every index in indexes {
      index < @productions.size and @productions[index].placeholder == placeholder
    }
  }
  // No production is left out of the candidates, or listed twice.
  claim every placeholder, indexes in @candidates {
    indexes == replacing(@productions, placeholder, @productions.size)
  }
  // Every placeholder has a free production, and those only lead to lower levels.
  claim every indexes in @candidates {
    any index in indexes { @costs.get(index) == free }
  }
  claim @levels.size == @smallest.size
  claim every index, production in @productions {
    if @costs[index] == free { descends(production, @levels) }
  }

// Which of the first `count` productions replace a placeholder.
pub spec fn replacing(productions: [Production], placeholder: Int, count: Int) -> [Int] {
  range_list(0, count).filter(index => productions.get(index)?.placeholder == placeholder)
}

pub spec fn level_of(levels: [Size], placeholder: Size) -> Int { levels.get(placeholder) else 0 }

pub spec fn descends(production: Production, levels: [Size]) -> Bool {
  every hole in production.holes {
    level_of(levels, hole) < level_of(levels, production.placeholder)
  }
}

pub spec fn reserved(smallest: [Size], placeholder: Size) -> Int {
  smallest.get(placeholder) else 0
}

pub spec fn least_size(production: Production, smallest: [Size]) -> Int {
  production.nodes + production.holes.sum(hole => reserved(smallest, hole))
}

pub data Unfinishable { placeholders: List<Size> }

// Whether some placeholders have no finish, and these are just those.
pub spec fn Unfinishable.lists(self, finishes: [Finish?]) -> Bool {
  @placeholders.size > 0 and every placeholder: Size {
    @placeholders.has(placeholder)
      == (placeholder < finishes.size and finishes[placeholder] is none)
  }
}

pub fn Plan.new(placeholder_count: Size, take productions: List<Production>) -> Plan {
  proved require are_within(productions, placeholder_count)

  claim if succeeds {
    result.productions == old productions and result.smallest.size == placeholder_count
  }

  claim if fails Unfinishable(stuck) {
    any finishes: List<Finish?> {
      are_smallest(old productions, finishes, placeholder_count) and stuck.lists(finishes)
    }
  }

  found = sizes.smallest_finishes(placeholder_count, productions)
  finishes = finish_all(found)
  smallest: List<Size> = finishes.map(finish => finish.size)
  levels = levels_of(productions, smallest, finishes)
  costs = productions.map(production => cost_of(production, smallest, levels))
  candidates = candidates_of(placeholder_count, productions)

  // Growth could get stuck without this, so it's checked here and not just left to the search.
  if not candidates.all(indexes => indexes.any(index => costs[index] == free)) {
    panic("each smallest finish begins with a free production")
  }

  Plan {
    productions,
    costs,
    smallest,
    candidates,
    levels: proof_only(levels),
    finishes: proof_only(found),
  }
}

// The fewest nodes that a placeholder can turn into if this production replaces it.
pub fn Plan.smallest_with(self, index: Size) -> Int {
  require index < @productions.size

  claim result == least_size(@productions[index], @smallest)

  @smallest[@productions[index].placeholder] + @costs[index].nodes
}

// Which placeholders each one leads to directly, by its `usable` productions.
pub fn Plan.leads(self, usable: [List<Size>]) -> graph.Graph {
  graph.Graph.of(usable, (edit successors, indexes) => {
    for index in indexes {
      for hole in @productions[index].holes { successors.add(hole) }
    }
  })
}

fn finish_all(found: [Finish?]) -> List<Finish> {
  claim if succeeds {
    result.size == found.size and every at, finish in result { found[at] == finish }
  }

  claim if fails Unfinishable(stuck) { stuck.lists(found) }

  var finishes = List<Finish>(), placeholders = List<Size>()
  for placeholder, each in found {
    if each is some(finish) { finishes.push(finish) } else { placeholders.push(placeholder) }
  }

  if not placeholders.is_empty() { fail Unfinishable { placeholders } }
  finishes
}

fn candidates_of(placeholder_count: Size, productions: [Production]) -> List<List<Size>> {
  claim result.size == placeholder_count
  claim every placeholder, indexes in result {
    indexes == replacing(productions, placeholder, productions.size)
  }

  var candidates = List.filled(placeholder_count, List<Size>())
  for index, production in productions {
    invariant every placeholder, indexes in candidates {
      indexes == replacing(productions, placeholder, index)
    }

    candidates[production.placeholder].push(index)
  }

  candidates
}

// Ranks the placeholders so that a production with no extra nodes only leads to lower ones, unless
// it's part of a loop of such productions. Within a loop, the one nearer to finishing is lower.
fn levels_of(productions: [Production], smallest: [Size], finishes: [Finish]) -> List<Size> {
  claim result.size == finishes.size

  var successors = List.filled(finishes.size, List<Int>())
  for production in productions {
    if extra_nodes(production, smallest) > 0 { continue }
    for hole in production.holes { successors[production.placeholder].push(hole) }
  }

  loops = graph.Graph.of_lists(successors).strongly_connected_components()
  List.filled_by(
    finishes.size,
    at => Size(Int(loops.labels[at]) * finishes.size + finishes[at].depth),
  )
}

fn cost_of(production: Production, smallest: [Size], levels: [Size]) -> Cost {
  nodes = extra_nodes(production, smallest)
  is_downhill = production.holes.all(hole => levels[hole] < levels[production.placeholder])
  Cost { nodes, idle_steps: if nodes > 0 or is_downhill { 0 } else { 1 } }
}

fn extra_nodes(production: Production, smallest: [Size]) -> Size {
  claim is_within(production, smallest.size)
  claim reserved(smallest, production.placeholder) + result == least_size(production, smallest)

  size = production.nodes + production.holes.sum(hole => smallest[hole])
  Size.of(size - smallest[production.placeholder]) else panic("no finish is below the smallest")
}
