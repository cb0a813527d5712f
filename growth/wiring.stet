// Works out which finished nodes each finished edge ends up joining.
//
// Placeholder edges are never inherited, since they count as being replaced before the nodes at
// their ends. So the wiring doesn't depend on the order of the steps, and can wait until all of
// them are known. Each end of an edge is then handed down from heir to heir, until it reaches
// finished nodes.

part proofs/wiring

import ./derivation { Step, times_filled }
import ./template { FinishedEdge, Member, Template }

// One of a step's finished edges. The graph has a copy of it from each source to each target.
pub data Wire {
  step: Size,
  part: Size,
  label: Str,
  sources: List<Size> = [],
  targets: List<Size> = [],
}

// A finished node of the graph, or a placeholder node, which goes by the step that replaced it.
type Vertex = node(Size) | replaced_by(Size)

// What a step's members stand for. `ends` is only there for a step that replaced an edge.
type Frame { nodes: [Size], fillers: List<Size?>, ends: (Vertex, Vertex)? }

type Direction = incoming | outgoing
type Kind { direction: Direction, label: Str }

// `attached` has the wires that end at the placeholder that each step replaced. Those of one kind
// are handed on together, so that a long line of heirs doesn't take quadratic time.
type Board { wires: List<Wire>, attached: List<Map<Kind, List<Size>>> }

// `nodes_of` has the positions in the graph of each step's finished nodes.
pub fn connect(
  templates: [Template],
  steps: [Step],
  nodes_of: [List<Size>],
  node_count: ProofOnly<Int>,
) -> List<Wire> {
  proved require every made in nodes_of { are_below(made, node_count) }
  proved require fit(templates, steps) and has_nodes_for(templates, steps, nodes_of)

  claim never panics
  claim stay_below(result, node_count)
  claim every wire in result { wire.step < steps.size }

  frames = frames_of(templates, steps, nodes_of)
  prove every frame in frames { frame.is_below(node_count) }
  var board = Board { wires: [], attached: List.filled(steps.size, Map()) }
  for at, step in steps {
    invariant board.is_sound(steps.size) and stay_below(board.wires, node_count)

    for edge in templates[step.production].edges {
      invariant board.is_sound(steps.size) and stay_below(board.wires, node_count)

      board.add(at, edge, frames[at])
    }
  }

  // An heir is replaced after its parent, so all its wires have arrived when its turn comes.
  for at, step in steps {
    invariant board.is_sound(steps.size) and stay_below(board.wires, node_count)

    board.hand_down(at, templates[step.production], frames[at])
  }

  take board.wires
}

fn frames_of(templates: [Template], steps: [Step], nodes_of: [List<Size>]) -> List<Frame> {
  proved require fit(templates, steps) and has_nodes_for(templates, steps, nodes_of)

  claim never panics
  claim result.size == steps.size
    and every at, frame in result { frame.suits(templates[steps[at].production], steps.size) }
  claim every count: Int {
    if every made in nodes_of { are_below(made, count) } {
      every frame in result { frame.is_below(count) }
    }
  }

  var frames = frames_without_ends(templates, steps, nodes_of)
  for at, step in steps {
    invariant frames.size == steps.size and every index, frame in frames {
      frame.nodes == nodes_of[index] and frame.has_fillers(templates, steps, index)
    }

    invariant every index in 0..at {
      frames[index].suits(templates[steps[index].production], steps.size)
    }

    slot = step.fills else continue
    (source, target) = templates[steps[slot.step].production].holes[slot.hole].ends else continue
    frames[at].ends = (frames[slot.step].vertex(source), frames[slot.step].vertex(target))
  }

  frames
}

fn frames_without_ends(
  templates: [Template],
  steps: [Step],
  nodes_of: [List<Size>],
) -> List<Frame> {
  proved require fit(templates, steps) and has_nodes_for(templates, steps, nodes_of)

  claim never panics
  claim result.size == steps.size and every at, frame in result {
    frame.nodes == nodes_of[at] and frame.has_fillers(templates, steps, at) and frame.ends is none
  }

  var frames = List<Frame>()
  for at, step in steps {
    invariant frames.size == at and every index, frame in frames {
      frame.nodes == nodes_of[index]
        and frame.ends is none
        and frame.fillers.size == templates[steps[index].production].holes.size
    }

    invariant every index, frame in frames {
      every hole, filler in frame.fillers {
        if filler is some(found) {
          fills(steps, found, index, hole)
        } else {
          times_filled(steps[..at], index, hole) == 0
        }
      }
    }

    fillers = List<Size?>.filled(templates[step.production].holes.size, none)
    frames.push(Frame { nodes: nodes_of[at], fillers, ends: none })
    if step.fills is some(slot) { frames[slot.step].fillers[slot.hole] = at }
  }

  frames
}

fn Frame.vertex(self, member: Member) -> Vertex {
  match member {
    :node(index) => :node(@nodes[index])
    :hole(index) => :replaced_by(@fillers[index] else panic("a derivation fills every hole"))
    :from => (@ends else panic("only an edge rule has ends")).0
    :to => (@ends else panic("only an edge rule has ends")).1
  }
}

fn Board.add(edit self, step: Size, edge: FinishedEdge, frame: Frame) {
  from edge
  proved require @is_sound(@attached.size) and step < @attached.size
  proved require frame.has(edge.from, @attached.size) and frame.has(edge.to, @attached.size)

  claim never panics
  claim @is_sound(old @attached.size)
  claim every count: Int {
    if frame.is_below(count) and stay_below(old @wires, count) { stay_below(@wires, count) }
  }

  wire = @wires.size
  @wires.push(Wire { step, part: edge.part, label: edge.label })
  @attach(frame.vertex(edge.from), Kind { direction: :outgoing, label: edge.label }, [wire])
  @attach(frame.vertex(edge.to), Kind { direction: :incoming, label: edge.label }, [wire])
}

fn Board.hand_down(edit self, step: Size, source: Template, frame: Frame) {
  proved require @is_sound(@attached.size) and step < @attached.size
  proved require source.has_all_heirs() and frame.suits(source, @attached.size)

  claim never panics
  claim @is_sound(old @attached.size)
  claim every count: Int {
    if frame.is_below(count) and stay_below(old @wires, count) { stay_below(@wires, count) }
  }

  for kind, wires in take replace(edit @attached[step], Map()) {
    heirs = match kind.direction {
      :incoming => source.incoming.of(kind.label)
      :outgoing => source.outgoing.of(kind.label)
    }

    // The last heir gets the list itself, and only the others need copies.
    last = heirs.last() else continue
    for heir in heirs[..heirs.size - 1] { @attach(frame.vertex(heir), kind, wires) }
    @attach(frame.vertex(last), kind, take wires)
  }
}

fn Board.attach(edit self, vertex: Vertex, kind: Kind, take wires: List<Size>) {
  from kind
  proved require @is_sound(@attached.size)
    and vertex.is_among(@attached.size)
    and are_below(wires, @wires.size)

  claim never panics
  claim @is_sound(old @attached.size) and @wires.size == old @wires.size
  claim every count: Int {
    if vertex.is_below(count) and stay_below(old @wires, count) { stay_below(@wires, count) }
  }

  match vertex {
    :node(node) => for wire in wires {
      match kind.direction {
        :incoming => @wires[wire].targets.push(node)
        :outgoing => @wires[wire].sources.push(node)
      }
    }
    :replaced_by(step) => {
      edit held = @attached[step].get_or_insert(kind, [])
      var fewer = wires
      if fewer.size > held.size { swap(edit fewer, edit held) }
      held.append(fewer)
    }
  }
}

// Whether the steps leave no placeholder: each hole is filled exactly once, by a later step, with a
// rule for that hole's own placeholder.
pub spec fn fit(templates: [Template], steps: [Step]) -> Bool {
  template.are_sound(templates)
    and steps.size > 0
    and (every step in steps { step.production < templates.size })
    and (every at, step in steps {
      used = templates[step.production]
      if step.fills is some(slot) {
        slot.step < at
          and used.rule is not none
          and templates[steps[slot.step].production].holes.get(slot.hole) is some(hole)
          and used.replaces == hole.placeholder
      } else {
        at == 0 and used.replaces is none
      }
    })
    and every at, step in steps {
      every hole in 0..templates[step.production].holes.size { times_filled(steps, at, hole) == 1 }
    }
}

pub spec fn has_nodes_for(templates: [Template], steps: [Step], nodes_of: [List<Size>]) -> Bool {
  nodes_of.size == steps.size and every at, step in steps {
    templates.get(step.production)?.nodes.size == nodes_of[at].size
  }
}

pub spec fn fills(steps: [Step], filler: Int, step: Int, hole: Int) -> Bool {
  steps.get(filler) is some(found)
    and found.fills is some(slot)
    and slot.step == step
    and slot.hole == hole
}

pub spec fn are_below(nodes: [Size], count: Int) -> Bool {
  every node in nodes { node < count }
}

pub spec fn stay_below(wires: [Wire], count: Int) -> Bool {
  every wire in wires {
    are_below(wire.sources, count) and are_below(wire.targets, count)
  }
}
