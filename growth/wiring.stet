// Works out which finished nodes each finished edge ends up joining.
//
// Placeholder edges are never inherited, since they count as being replaced before the nodes at
// their ends. So the wiring doesn't depend on the order of the steps, and can wait until all of
// them are known. Each end of an edge is then handed down from heir to heir, until it reaches
// finished nodes.

part proofs/wiring

import ./derivation { Step, times_filled }
import ./template { Heirs, Member, Template }

// One of a step's finished edges. The graph has a copy of it from each source to each target.
pub type Wire {
  pub step: Size,
  pub part: Size,
  pub label: Str,
  route: Route,
  from: Vertex,
  to: Vertex,
  pub sources: List<Size> = [],
  pub targets: List<Size> = [],
}

// A finished node of the graph, or a placeholder node, which goes by the step that replaced it.
type Vertex = node(Size) | replaced_by(Size)

// What a step's members stand for. `ends` is only there for a step that replaced an edge.
type Frame { nodes: [Size], fillers: List<Size?>, ends: (Vertex, Vertex)? }

type Direction = incoming | outgoing

// A label that some rule gives heirs of its own, or none for all the others, which go the same way.
type Route = Str?

// Which end of each wire is followed, and whether to find all of its nodes or just one.
data Pass { direction: Direction, finds_all: Bool }

// The wires with one route that end at a placeholder. Its heirs share the bundle and don't copy it,
// since they may only drop it later. `rest` is the position of an earlier bundle with more of them.
data Bundle { wire: Size, rest: Size? }

// For the placeholder that each step replaced, `attached` has the wires that were written as ending
// there, and `inherited` has the bundle of each route that its parent handed to it.
type Board {
  wires: List<Wire>,
  attached: List<List<Size>>,
  inherited: List<Map<Route, Size>>,
  bundles: List<Bundle> = [],
  node_count: ProofOnly<Int>,
}

// `nodes_of` has the positions in the graph of each step's finished nodes.
pub fn connect(
  templates: [Template],
  routed_labels: Set<Text>,
  steps: [Step],
  nodes_of: [List<Size>],
  node_count: ProofOnly<Int>,
) -> List<Wire> {
  proved require every made in nodes_of { are_below(made, node_count) }
  proved require fit(templates, steps) and has_nodes_for(templates, steps, nodes_of)

  claim never panics
  claim stay_below(result, node_count)
  claim every wire in result { wire.step < steps.size }

  frames = frames_of(templates, steps, nodes_of)
  var board = Board {
    wires: wires_of(templates, routed_labels, steps, frames, node_count),
    attached: List.filled(steps.size, List<Size>()),
    inherited: List.filled(steps.size, Map()),
    node_count,
  }

  // If one end of a wire is dropped, listing the heirs of its other end would be work for nothing.
  for finds_all in [false, true] {
    board.follow(Pass { direction: :outgoing, finds_all }, templates, steps, frames)
    board.follow(Pass { direction: :incoming, finds_all }, templates, steps, frames)
    board.wires.retain(wire => not wire.sources.is_empty() and not wire.targets.is_empty())
  }

  take board.wires
}

fn frames_of(templates: [Template], steps: [Step], nodes_of: [List<Size>]) -> List<Frame> {
  proved require fit(templates, steps) and has_nodes_for(templates, steps, nodes_of)

  claim never panics
  claim result.size == steps.size
    and every at, frame in result { frame.suits(templates[steps[at].production], steps.size) }
  claim every at, frame in result { frame.is_filled_after(at) }
  claim every count: Int {
    if every made in nodes_of { are_below(made, count) } {
      every frame in result { frame.is_below(count) }
    }
  }

  var frames = frames_without_ends(templates, steps, nodes_of)
  for at, step in steps {
    invariant frames.size == steps.size and every index, frame in frames {
      frame.nodes == nodes_of[index] and frame.has_fillers(templates, steps, index)
    }

    invariant every index in 0..at {
      frames[index].suits(templates[steps[index].production], steps.size)
    }

    slot = step.fills else continue
    (source, target) = templates[steps[slot.step].production].holes[slot.hole].ends else continue
    frames[at].ends = (frames[slot.step].vertex(source), frames[slot.step].vertex(target))
  }

  frames
}

fn frames_without_ends(
  templates: [Template],
  steps: [Step],
  nodes_of: [List<Size>],
) -> List<Frame> {
  proved require fit(templates, steps) and has_nodes_for(templates, steps, nodes_of)

  claim never panics
  claim result.size == steps.size and every at, frame in result {
    frame.nodes == nodes_of[at] and frame.has_fillers(templates, steps, at) and frame.ends is none
  }

  var frames = List<Frame>()
  for at, step in steps {
    invariant frames.size == at and every index, frame in frames {
      frame.nodes == nodes_of[index]
        and frame.ends is none
        and frame.fillers.size == templates[steps[index].production].holes.size
    }

    invariant every index, frame in frames {
      every hole, filler in frame.fillers {
        if filler is some(found) {
          fills(steps, found, index, hole)
        } else {
          times_filled(steps[..at], index, hole) == 0
        }
      }
    }

    fillers = List<Size?>.filled(templates[step.production].holes.size, none)
    frames.push(Frame { nodes: nodes_of[at], fillers, ends: none })
    if step.fills is some(slot) { frames[slot.step].fillers[slot.hole] = at }
  }

  frames
}

fn Frame.vertex(self, member: Member) -> Vertex {
  match member {
    :node(index) => :node(@nodes[index])
    :hole(index) => :replaced_by(@fillers[index] else panic("a derivation fills every hole"))
    :from => (@ends else panic("only an edge rule has ends")).0
    :to => (@ends else panic("only an edge rule has ends")).1
  }
}

fn wires_of(
  templates: [Template],
  routed_labels: Set<Text>,
  steps: [Step],
  frames: [Frame],
  node_count: ProofOnly<Int>,
) -> List<Wire> {
  from templates
  proved require suit(frames, templates, steps, node_count)

  claim never panics
  claim are_sound(result, steps.size, node_count)

  var wires = List<Wire>()
  for at, step in steps {
    invariant are_sound(wires, steps.size, node_count)

    for edge in templates[step.production].edges {
      (from, to) = (frames[at].vertex(edge.from), frames[at].vertex(edge.to))
      route: Route = if routed_labels.has(edge.label) { edge.label } else { none }
      wires.push(Wire { step: at, part: edge.part, label: edge.label, route, from, to })
    }
  }

  wires
}

fn Wire.nodes(self, direction: Direction) -> edit List<Size> {
  if direction == :incoming { @targets } else { @sources }
}

// Lists the finished nodes at one end of each wire, in place of those that it had.
fn Board.follow(edit self, pass: Pass, templates: [Template], steps: [Step], frames: [Frame]) {
  proved require @is_between_passes(steps.size) and suit(frames, templates, steps, @node_count)

  claim terminates
  claim never panics
  claim @is_between_passes(steps.size) and @node_count == old @node_count

  for at, edit wire in @wires {
    invariant @is_sound(steps.size, 0)

    wire.nodes(pass.direction).clear()
    match if pass.direction == :incoming { wire.to } else { wire.from } {
      :node(node) => wire.nodes(pass.direction).push(node)
      :replaced_by(step) => @attached[step].push(at)
    }
  }

  // An heir is replaced after its parent, so all its bundles have arrived when its turn comes.
  for at, step in steps {
    // Nothing is left behind at an earlier step.
    invariant @is_sound(steps.size, at)

    if @attached[at].is_empty() and @inherited[at].is_empty() { continue }
    source = templates[step.production]
    heirs = if pass.direction == :incoming { source.incoming } else { source.outgoing }
    @hand_down(pass, at, heirs, frames[at])
  }

  @bundles.clear()
}

// Takes all the wires that end at the placeholder that a step replaced, as a bundle for each route.
fn Board.gather(edit self, step: Size) -> Map<Route, Size> {
  proved require @is_sound(@attached.size, step) and step < @attached.size

  claim never panics
  claim @is_sound(old @attached.size, step + 1) and @node_count == old @node_count
  claim are_held(result, @bundles.size)

  var held = replace(edit @inherited[step], Map())
  for wire in @attached[step] {
    invariant are_chained(@bundles, @wires.size) and are_held(held, @bundles.size)

    route = @wires[wire].route
    @bundles.push(Bundle { wire, rest: held.get(route) })
    held[route] = @bundles.size - 1
  }

  @attached[step].clear()
  held
}

fn Board.hand_down(edit self, pass: Pass, step: Size, heirs: Heirs, frame: Frame) {
  proved require @is_sound(@attached.size, step) and step < @attached.size
  proved require frame.has_heirs(heirs, @attached.size)
    and frame.is_below(@node_count)
    and frame.is_filled_after(step)

  claim terminates
  claim never panics
  claim @is_sound(old @attached.size, step + 1) and @node_count == old @node_count

  held = @gather(step)

  // A sole heir gets everything in one move, however many routes there are.
  if heirs.by_label.is_empty()
      and heirs.usual is [sole]
      and frame.vertex(sole) is :replaced_by(later) {
    @inherited[later] = held
    return
  }

  for route, bundle in held {
    invariant @is_sound(old @attached.size, step + 1) and are_held(held, @bundles.size)

    for heir in heirs.of(route) {
      match frame.vertex(heir) {
        :node(node) => @deliver(pass, bundle, node)
        :replaced_by(later) => @inherited[later][route] = bundle
      }
    }
  }
}

fn Board.deliver(edit self, pass: Pass, bundle: Size, node: Size) {
  proved require are_sound(@wires, @attached.size, @node_count) and node < @node_count
  proved require are_chained(@bundles, @wires.size) and bundle < @bundles.size

  claim terminates
  claim never panics
  claim are_sound(@wires, @attached.size, @node_count) and @wires.size == old @wires.size

  var next: Size? = bundle
  while next is some(at) {
    decreases (next else -1) + 1

    edit nodes = @wires[@bundles[at].wire].nodes(pass.direction)

    // If this wire has a node, so has the rest of the bundle.
    if not pass.finds_all and not nodes.is_empty() { return }
    nodes.push(node)
    next = @bundles[at].rest
  }
}

// Whether the steps leave no placeholder: each hole is filled exactly once, by a later step, with a
// rule for that hole's own placeholder.
pub spec fn fit(templates: [Template], steps: [Step]) -> Bool {
  template.are_sound(templates)
    and steps.size > 0
    and (every step in steps { step.production < templates.size })
    and (every at, step in steps {
      used = templates[step.production]
      if step.fills is some(slot) {
        slot.step < at
          and used.rule is not none
          and templates[steps[slot.step].production].holes.get(slot.hole) is some(hole)
          and used.replaces == hole.placeholder
      } else {
        at == 0 and used.replaces is none
      }
    })
    and every at, step in steps {
      every hole in 0..templates[step.production].holes.size { times_filled(steps, at, hole) == 1 }
    }
}

pub spec fn has_nodes_for(templates: [Template], steps: [Step], nodes_of: [List<Size>]) -> Bool {
  nodes_of.size == steps.size and every at, step in steps {
    templates.get(step.production)?.nodes.size == nodes_of[at].size
  }
}

pub spec fn fills(steps: [Step], filler: Int, step: Int, hole: Int) -> Bool {
  steps.get(filler) is some(found)
    and found.fills is some(slot)
    and slot.step == step
    and slot.hole == hole
}

pub spec fn are_below(nodes: [Size], count: Int) -> Bool {
  every node in nodes { node < count }
}

pub spec fn stay_below(wires: [Wire], count: Int) -> Bool {
  every wire in wires {
    are_below(wire.sources, count) and are_below(wire.targets, count)
  }
}
