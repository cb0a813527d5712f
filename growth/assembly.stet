// Turns the steps of a derivation into a graph and its history.
import ../rules { Placeholder }
import ./derivation { Step }
import ./template { Template }
import ./wiring { Wire }

// Where something was written. `step` is the position in the history of the replacement that made
// it, or none for the starting graph. `part` is its position in that fragment.
pub data Origin { step: Size?, part: Size }

pub data Node { label: Text, origin: Origin }

// `from` and `to` are positions in the graph's nodes. An inherited edge keeps its origin.
pub data Edge { from: Size, label: Text, to: Size, origin: Origin }

// One use of a rule. `origin` is where the placeholder that it replaced came from.
pub data Replacement { rule: Text, replaced: Placeholder, origin: Origin }

// A finished graph. Its history is in the order that the rules were chosen.
pub type Graph {
  pub readonly nodes: List<Node>,
  pub readonly edges: List<Edge>,
  pub readonly history: List<Replacement>,
}
  // No edge dangles.
  claim every edge in @edges { edge.from < @nodes.size and edge.to < @nodes.size }
  // Every origin is in the history, and a placeholder is made before it's replaced.
  claim every node in @nodes { node.origin.is_before(@history.size) }
  claim every edge in @edges { edge.origin.is_before(@history.size) }
  claim every at, entry in @history { entry.origin.is_before(at) }

// Returns the positions in the history of the replacements that led to something, earliest first.
pub fn Graph.lineage(self, origin: Origin) -> List<Size> {
  require if origin.step is some(last) { last < @history.size }

  claim terminates
  claim never panics
  claim result.last() == origin.step
  claim every at, step in result {
    step < @history.size and @history[step].origin.step == result.get(at - 1)
  }

  var steps = List<Size>(), next = origin.step
  while next is some(step) {
    invariant (steps.first() else next) == origin.step and (next else -1) < @history.size
    invariant every at, each in steps {
      each < @history.size and @history[each].origin.step == (steps.get(at + 1) else next)
    }

    decreases (next else -1) + 1

    steps.push(step)
    next = @history[step].origin.step
  }

  steps.reversed()
}

pub fn assemble(templates: [Template], routed_labels: Set<Text>, steps: [Step]) -> Graph {
  proved require wiring.fit(templates, steps)

  claim never panics
  claim result.nodes.size == steps.sum(step => templates.get(step.production)?.nodes.size else 0)
  claim every node in result.nodes { is_made_by(node, templates, steps) }
  claim result.history.size == steps.size - 1 and records(result.history, templates, steps)

  (nodes, nodes_of) = place_nodes(templates, steps)
  wires = wiring.connect(templates, routed_labels, steps, nodes_of, proof_only(nodes.size))
  Graph { nodes, edges: edges_of(wires), history: history_of(templates, steps) }
}

// Returns the graph's nodes, and the positions among them of each step's.
fn place_nodes(templates: [Template], steps: [Step]) -> (List<Node>, List<List<Size>>) {
  proved require every step in steps { step.production < templates.size }

  claim never panics
  claim result.0.size == steps.sum(step => templates.get(step.production)?.nodes.size else 0)
  claim every node in result.0 { is_made_by(node, templates, steps) }
  claim wiring.has_nodes_for(templates, steps, result.1)
  claim every made in result.1 { wiring.are_below(made, result.0.size) }

  var nodes = List<Node>(), nodes_of = List.filled(steps.size, List<Size>())
  for at, step in steps {
    invariant nodes_of.size == steps.size and every index, made in nodes_of {
      made.size == if index < at { templates[steps[index].production].nodes.size } else { 0 }
    }

    for count, node in templates[step.production].nodes {
      invariant nodes_of.size == steps.size and every index, made in nodes_of {
        made.size
          == if index < at {
            templates[steps[index].production].nodes.size
          } else if index == at {
            count
          } else {
            0
          }
      }

      nodes_of[at].push(nodes.size)
      nodes.push(Node { label: node.label, origin: origin_in(at, node.part) })
    }
  }

  (nodes, nodes_of)
}

fn edges_of(wires: [Wire]) -> List<Edge> {
  claim every edge in result {
    any wire in wires {
      wire.sources.has(edge.from)
        and wire.targets.has(edge.to)
        and edge.origin.is_at(wire.step, wire.part)
    }
  }

  var edges = List<Edge>()
  for wire in wires {
    origin = origin_in(wire.step, wire.part)
    for from in wire.sources {
      for to in wire.targets { edges.push(Edge { from, label: wire.label, to, origin }) }
    }
  }

  edges
}

fn history_of(templates: [Template], steps: [Step]) -> List<Replacement> {
  proved require wiring.fit(templates, steps)

  claim never panics
  claim result.size == steps.size - 1 and records(result, templates, steps)

  var history = List<Replacement>()
  for at, step in steps[1..] {
    invariant history.size == at and records(history, templates, steps)

    slot = step.fills else panic("each step after the start fills a slot")
    rule = templates[step.production].rule else panic("the start is only used once")
    hole = templates[steps[slot.step].production].holes[slot.hole]
    origin = origin_in(slot.step, hole.part)
    history.push(Replacement { rule, replaced: hole.placeholder, origin })
  }

  history
}

// A derivation's first step is the starting graph, which the history leaves out.
fn origin_in(step: Size, part: Size) -> Origin {
  Origin { step: if step == 0 { none } else { step - 1 }, part }
}

// The position among a derivation's steps of the one that made something.
pub spec fn Origin.maker(self) -> Int {
  if @step is some(step) { step + 1 } else { 0 }
}

pub spec fn Origin.is_at(self, maker: Int, part: Int) -> Bool {
  @maker() == maker and @part == part
}

pub spec fn Origin.is_before(self, end: Int) -> Bool {
  if @step is some(step) { step < end }
}

pub spec fn is_made_by(node: Node, templates: [Template], steps: [Step]) -> Bool {
  steps.get(node.origin.maker()) is some(step)
    and templates.get(step.production) is some(used)
    and any written in used.nodes {
      written.part == node.origin.part and written.label == node.label
    }
}

// Whether each entry has the rule of its step, and the hole that the step fills.
pub spec fn records(history: [Replacement], templates: [Template], steps: [Step]) -> Bool {
  every at, entry in history {
    steps.get(at + 1) is some(step)
      and templates.get(step.production) is some(used)
      and step.fills is some(slot)
      and steps.get(slot.step) is some(parent)
      and templates.get(parent.production) is some(source)
      and source.holes.get(slot.hole) is some(hole)
      and used.rule == entry.rule
      and entry.replaced == hole.placeholder
      and entry.origin.is_at(slot.step, hole.part)
  }
}
