// Turns the steps of a derivation into a graph and its history.
import ../rules { Placeholder }
import ./derivation { Step }
import ./template { Template }
import ./wiring { Wire }

// Where something was written. `step` is the position in the history of the replacement that made
// it, or none for the starting graph. `part` is its position in that fragment.
pub data Origin { step: Size?, part: Size }

pub data Node { label: Text, origin: Origin }

// `from` and `to` are positions in the graph's nodes. An inherited edge keeps its origin.
pub data Edge { from: Size, label: Text, to: Size, origin: Origin }

// One use of a rule. `origin` is where the placeholder that it replaced came from.
pub data Replacement { rule: Text, replaced: Placeholder, origin: Origin }

// A finished graph. Its history is in the order that the rules were chosen.
pub type Graph {
  pub readonly nodes: List<Node>,
  pub readonly edges: List<Edge>,
  pub readonly history: List<Replacement>,
}
  // No edge dangles.
  claim every edge in @edges { edge.from < @nodes.size and edge.to < @nodes.size }

// Returns the positions in the history of the replacements that led to something, earliest first.
pub fn Graph.lineage(self, origin: Origin) -> List<Size> {
  require if origin.step is some(last) { last < @history.size }

  var steps = List<Size>(), next = origin.step
  while next is some(step) {
    steps.push(step)
    next = @history[step].origin.step
  }

  steps.reversed()
}

pub fn assemble(templates: [Template], steps: [Step]) -> Graph {
  proved require wiring.fit(templates, steps)

  claim never panics
  claim result.nodes.size == steps.sum(step => templates.get(step.production)?.nodes.size else 0)

  var nodes = List<Node>(), nodes_of = List.filled(steps.size, List<Size>())
  for at, step in steps {
    invariant nodes_of.size == steps.size and every index, made in nodes_of {
      made.size == if index < at { templates[steps[index].production].nodes.size } else { 0 }
    }

    for count, node in templates[step.production].nodes {
      invariant nodes_of.size == steps.size and every index, made in nodes_of {
        made.size
          == if index < at {
            templates[steps[index].production].nodes.size
          } else if index == at {
            count
          } else {
            0
          }
      }

      nodes_of[at].push(nodes.size)
      nodes.push(Node { label: node.label, origin: origin_in(at, node.part) })
    }
  }

  edges = edges_of(wiring.connect(templates, steps, nodes_of, proof_only(nodes.size)))
  Graph { nodes, edges, history: history_of(templates, steps) }
}

fn edges_of(wires: [Wire]) -> List<Edge> {
  claim every edge in result {
    any wire in wires { wire.sources.has(edge.from) and wire.targets.has(edge.to) }
  }

  var edges = List<Edge>()
  for wire in wires {
    origin = origin_in(wire.step, wire.part)
    for from in wire.sources {
      for to in wire.targets { edges.push(Edge { from, label: wire.label, to, origin }) }
    }
  }

  edges
}

fn history_of(templates: [Template], steps: [Step]) -> List<Replacement> {
  proved require wiring.fit(templates, steps)

  claim never panics

  var history = List<Replacement>()
  for step in steps[1..] {
    slot = step.fills else panic("each step after the start fills a slot")
    rule = templates[step.production].rule else panic("the start is only used once")
    hole = templates[steps[slot.step].production].holes[slot.hole]
    origin = origin_in(slot.step, hole.part)
    history.push(Replacement { rule, replaced: hole.placeholder, origin })
  }

  history
}

// A derivation's first step is the starting graph, which the history leaves out.
fn origin_in(step: Size, part: Size) -> Origin {
  Origin { step: if step == 0 { none } else { step - 1 }, part }
}
