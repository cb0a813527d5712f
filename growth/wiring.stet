// Works out which finished nodes each finished edge ends up joining.
//
// Placeholder edges are never inherited, since they count as being replaced before the nodes at
// their ends. So the wiring doesn't depend on the order of the steps, and can wait until all of
// them are known. Each end of an edge is then handed down from heir to heir, until it reaches
// finished nodes.
import ./derivation { Step }
import ./template { FinishedEdge, Member, Template }

// One of a step's finished edges. The graph has a copy of it from each source to each target.
pub data Wire {
  step: Size,
  part: Size,
  label: Str,
  sources: List<Size> = [],
  targets: List<Size> = [],
}

// A finished node of the graph, or a placeholder node, which goes by the step that replaced it.
type Vertex = node(Size) | replaced_by(Size)

// What a step's members stand for. `ends` is only there for a step that replaced an edge.
type Frame { nodes: [Size], fillers: List<Size?>, ends: (Vertex, Vertex)? }

type Direction = incoming | outgoing
type Kind { direction: Direction, label: Str }

// `attached` has the wires that end at the placeholder that each step replaced. Those of one kind
// are handed on together, so that a long line of heirs doesn't take quadratic time.
type Board { wires: List<Wire>, attached: List<Map<Kind, List<Size>>> }

// `nodes_of` has the positions in the graph of each step's finished nodes.
pub fn connect(
  templates: [Template],
  steps: [Step],
  nodes_of: [List<Size>],
  node_count: ProofOnly<Int>,
) -> List<Wire> {
  proved require every made in nodes_of { are_below(made, node_count) }
  claim stay_below(result, node_count)

  frames = frames_of(templates, steps, nodes_of)
  prove every frame in frames { frame.is_below(node_count) }
  var board = Board { wires: [], attached: List.filled(steps.size, Map()) }
  for at, step in steps {
    for edge in templates[step.production].edges { board.add(at, edge, frames[at]) }
  }

  // An heir is replaced after its parent, so all its wires have arrived when its turn comes.
  for at, step in steps { board.hand_down(at, templates[step.production], frames[at]) }
  take board.wires
}

fn frames_of(templates: [Template], steps: [Step], nodes_of: [List<Size>]) -> List<Frame> {
  claim every count: Int {
    if every made in nodes_of { are_below(made, count) } {
      every frame in result { frame.is_below(count) }
    }
  }

  var frames = List<Frame>()
  for at, step in steps {
    fillers = List<Size?>.filled(templates[step.production].holes.size, none)
    frames.push(Frame { nodes: nodes_of[at], fillers, ends: none })
    if step.fills is some(slot) { frames[slot.step].fillers[slot.hole] = at }
  }

  for at, step in steps {
    slot = step.fills else continue
    (source, target) = templates[steps[slot.step].production].holes[slot.hole].ends else continue
    frames[at].ends = (frames[slot.step].vertex(source), frames[slot.step].vertex(target))
  }

  frames
}

fn Frame.vertex(self, member: Member) -> Vertex {
  match member {
    :node(index) => :node(@nodes[index])
    :hole(index) => :replaced_by(@fillers[index] else panic("a derivation fills every hole"))
    :from => (@ends else panic("only an edge rule has ends")).0
    :to => (@ends else panic("only an edge rule has ends")).1
  }
}

fn Board.add(edit self, step: Size, edge: FinishedEdge, frame: Frame) {
  from edge

  wire = @wires.size
  @wires.push(Wire { step, part: edge.part, label: edge.label })
  @attach(frame.vertex(edge.from), Kind { direction: :outgoing, label: edge.label }, [wire])
  @attach(frame.vertex(edge.to), Kind { direction: :incoming, label: edge.label }, [wire])
}

fn Board.hand_down(edit self, step: Size, source: Template, frame: Frame) {
  for kind, wires in take replace(edit @attached[step], Map()) {
    heirs = match kind.direction {
      :incoming => source.incoming.of(kind.label)
      :outgoing => source.outgoing.of(kind.label)
    }

    // The last heir gets the list itself, and only the others need copies.
    last = heirs.last() else continue
    for heir in heirs[..heirs.size - 1] { @attach(frame.vertex(heir), kind, wires) }
    @attach(frame.vertex(last), kind, take wires)
  }
}

fn Board.attach(edit self, vertex: Vertex, kind: Kind, take wires: List<Size>) {
  from kind

  match vertex {
    :node(node) => for wire in wires {
      match kind.direction {
        :incoming => @wires[wire].targets.push(node)
        :outgoing => @wires[wire].sources.push(node)
      }
    }
    :replaced_by(step) => {
      edit held = @attached[step].get_or_insert(kind, [])
      var fewer = wires
      if fewer.size > held.size { swap(edit fewer, edit held) }
      held.append(fewer)
    }
  }
}

pub spec fn are_below(nodes: [Size], count: Int) -> Bool {
  every node in nodes { node < count }
}

pub spec fn stay_below(wires: [Wire], count: Int) -> Bool {
  every wire in wires {
    are_below(wire.sources, count) and are_below(wire.targets, count)
  }
}

spec fn Vertex.is_below(self, count: Int) -> Bool {
  if self is :node(node) { node < count }
}

spec fn Frame.is_below(self, count: Int) -> Bool {
  are_below(@nodes, count)
    and if @ends is some(ends) { ends.0.is_below(count) and ends.1.is_below(count) }
}
