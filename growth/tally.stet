// Keeps the sum of a list of sets up to date as the list changes.
import ./extras { Extras, Scale, just }

// A binary tree, in which node n is the sum of nodes 2n and 2n + 1. The list is at the start of its
// second half, and the leaves after that add nothing.
pub type Tally { scale: Scale, nodes: List<Extras>, pub readonly size: Size }

pub fn Tally.new(scale: Scale, items: [Extras]) -> Tally {
  var leaves = 2
  while leaves <= items.size { leaves *= 2 }

  var nodes = List.filled(leaves, Extras()) + items + List.filled(leaves - items.size, just(0))
  for at in reverse 1..leaves { nodes[at] = scale.sum(nodes[2 * at], nodes[2 * at + 1]) }
  Tally { scale, nodes, size: items.size }
}

pub fn Tally.total(self) -> read Extras { @nodes[1] }

pub fn Tally.push(edit self, item: Extras) {
  if @size == @leaf(0) { self = Tally.new(@scale, @nodes[@size..]) }
  @size += 1
  @set(@size - 1, item)
}

// Moves the last item into the gap, as a List does.
pub fn Tally.swap_remove(edit self, index: Size) {
  @set(index, @nodes[@leaf(@size - 1)])
  @set(@size - 1, just(0))
  @size -= 1
}

pub fn Tally.set(edit self, index: Size, item: Extras) {
  require index < @size

  // Adding more of the same often changes nothing, and then the sums above are still right.
  var at = @leaf(index), next = item
  while next != @nodes[at] {
    @nodes[at] = next
    if at == 1 { return }
    at /= 2
    next = @scale.sum(@nodes[2 * at], @nodes[2 * at + 1])
  }
}

fn Tally.leaf(self, index: Size) -> Size { @nodes.size / 2 + index }
