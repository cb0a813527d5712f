// What the wiring relies on as it goes.

part of wiring

spec fn Vertex.is_below(self, count: Int) -> Bool {
  if self is :node(node) { node < count }
}

spec fn Frame.is_below(self, count: Int) -> Bool {
  are_below(@nodes, count)
    and if @ends is some(ends) { ends.0.is_below(count) and ends.1.is_below(count) }
}

spec fn Vertex.is_among(self, step_count: Int) -> Bool {
  if self is :replaced_by(step) { step < step_count }
}

// Whether the frame knows what a member stands for.
spec fn Frame.has(self, member: Member, step_count: Int) -> Bool {
  match member {
    :node(index) => index < @nodes.size
    :hole(index) =>
      index < @fillers.size and @fillers[index] is some(filler) and filler < step_count
    :from | :to =>
      @ends is some(ends) and ends.0.is_among(step_count) and ends.1.is_among(step_count)
  }
}

spec fn Frame.suits(self, source: Template, step_count: Int) -> Bool {
  @nodes.size == source.nodes.size
    and @fillers.size == source.holes.size
    and (every filler in @fillers { filler is some(step) and step < step_count })
    and if source.has_ends() { @has(:from, step_count) }
}

spec fn Frame.has_fillers(self, templates: [Template], steps: [Step], at: Int) -> Bool {
  steps.get(at) is some(step)
    and templates.get(step.production)?.holes.size == @fillers.size
    and every hole, filler in @fillers { filler is some(found) and fills(steps, found, at, hole) }
}
