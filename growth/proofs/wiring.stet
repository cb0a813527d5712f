// What the wiring relies on as it goes.

part of wiring

spec fn Vertex.is_below(self, count: Int) -> Bool {
  if self is :node(node) { node < count }
}

spec fn Frame.is_below(self, count: Int) -> Bool {
  are_below(@nodes, count)
    and if @ends is some(ends) { ends.0.is_below(count) and ends.1.is_below(count) }
}

spec fn Vertex.is_among(self, step_count: Int) -> Bool {
  if self is :replaced_by(step) { step < step_count }
}

// Whether the frame knows what a member stands for.
spec fn Frame.has(self, member: Member, step_count: Int) -> Bool {
  match member {
    :node(index) => index < @nodes.size
    :hole(index) =>
      index < @fillers.size and @fillers[index] is some(filler) and filler < step_count
    :from | :to =>
      @ends is some(ends) and ends.0.is_among(step_count) and ends.1.is_among(step_count)
  }
}

spec fn Frame.suits(self, source: Template, step_count: Int) -> Bool {
  @nodes.size == source.nodes.size
    and @fillers.size == source.holes.size
    and (every filler in @fillers { filler is some(step) and step < step_count })
    and if source.has_ends() { @has(:from, step_count) }
}

spec fn Frame.has_fillers(self, templates: [Template], steps: [Step], at: Int) -> Bool {
  steps.get(at) is some(step)
    and templates.get(step.production)?.holes.size == @fillers.size
    and every hole, filler in @fillers { filler is some(found) and fills(steps, found, at, hole) }
}

spec fn Frame.has_heirs(self, heirs: Heirs, step_count: Int) -> Bool {
  @has_all(heirs.usual, step_count)
    and every _, members in heirs.by_label { @has_all(members, step_count) }
}

// An heir is never an end of the edge that was replaced.
spec fn Frame.has_all(self, heirs: [Member], step_count: Int) -> Bool {
  every heir in heirs { heir is :node(_) | :hole(_) and @has(heir, step_count) }
}

spec fn Frame.is_filled_after(self, at: Int) -> Bool {
  every filler in @fillers { filler is some(step) and step > at }
}

spec fn suit(frames: [Frame], templates: [Template], steps: [Step], node_count: Int) -> Bool {
  template.are_sound(templates) and frames.size == steps.size and every at, frame in frames {
    steps[at].production < templates.size
      and frame.suits(templates[steps[at].production], steps.size)
      and frame.is_below(node_count)
      and frame.is_filled_after(at)
  }
}

spec fn are_sound(wires: [Wire], step_count: Int, node_count: Int) -> Bool {
  every wire in wires {
    wire.step < step_count
      and wire.from.is_among(step_count)
      and wire.to.is_among(step_count)
      and wire.from.is_below(node_count)
      and wire.to.is_below(node_count)
      and are_below(wire.sources, node_count)
      and are_below(wire.targets, node_count)
  }
}

// Whether all that the board refers to is there, and the first `done` steps hold nothing.
spec fn Board.is_sound(self, step_count: Int, done: Int) -> Bool {
  @attached.size == step_count
    and @inherited.size == step_count
    and are_sound(@wires, step_count, @node_count)
    and (every at, wires in @attached {
      are_below(wires, @wires.size) and (at >= done or wires.size == 0)
    })
    and (every at, held in @inherited {
      are_held(held, @bundles.size) and (at >= done or held.size == 0)
    })
    and are_chained(@bundles, @wires.size)
}

spec fn Board.is_between_passes(self, step_count: Int) -> Bool {
  @is_sound(step_count, step_count) and @bundles.size == 0
}

spec fn are_held(held: Map<Route, Size>, bundle_count: Int) -> Bool {
  every _, bundle in held { bundle < bundle_count }
}

spec fn are_chained(bundles: [Bundle], wire_count: Int) -> Bool {
  every at, bundle in bundles { bundle.wire < wire_count and (bundle.rest else -1) < at }
}
