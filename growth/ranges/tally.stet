// Keeps the sum of a list of sets up to date as the list changes.
import ./sets/extras { Extras, Scale, zero }

// A binary tree, in which node n is the sum of nodes 2n and 2n + 1. The list is at the start of its
// second half, and the leaves after that add nothing.
pub type Tally { adder: Adder, nodes: List<Extras>, pub readonly size: Size }

pub fn Tally.new(scale: Scale, items: [Extras]) -> Tally {
  var adder = Adder { scale }, leaves = 2
  while leaves <= items.size { leaves *= 2 }

  var nodes = List.filled(leaves, Extras()) + items + List.filled(leaves - items.size, zero)
  for at in reverse 1..leaves { nodes[at] = adder.sum(nodes[2 * at], nodes[2 * at + 1]) }
  Tally { adder, nodes, size: items.size }
}

pub fn Tally.total(self) -> read Extras { @nodes[1] }

pub fn Tally.push(edit self, item: Extras) {
  if @size == @leaf(0) { self = Tally.new(@adder.scale, @nodes[@size..]) }
  @size += 1
  @set(@size - 1, item)
}

// Moves the last item into the gap, as a List does.
pub fn Tally.swap_remove(edit self, index: Size) {
  @set(index, @nodes[@leaf(@size - 1)])
  @set(@size - 1, zero)
  @size -= 1
}

pub fn Tally.set(edit self, index: Size, take item: Extras) {
  require index < @size

  // Adding more of the same often changes nothing, and then the sums above are still right.
  var at = @leaf(index), next = item
  while next != @nodes[at] {
    @nodes[at] = next
    if at == 1 { return }
    at /= 2
    next = @adder.sum(@nodes[2 * at], @nodes[2 * at + 1])
  }
}

fn Tally.leaf(self, index: Size) -> Size { @nodes.size / 2 + index }

// Remembers the costly sums, since the same few placeholders are opened again and again.
type Adder { scale: Scale, known: Map<(Extras, Extras), Extras> = Map(), runs_held: Int = 0 }

// That's about 16 MB. Beyond it, the sums are forgotten.
const max_runs_held = 1 << 18

fn Adder.sum(edit self, a: Extras, b: Extras) -> Extras {
  is_cheap = a is [x] and b is [y] and (x.stride == y.stride or x.is_single() or y.is_single())
  if is_cheap { return @scale.sum(a, b) }
  if @runs_held > max_runs_held { self = Adder { scale: @scale } }

  @known.get_or_insert_by((a, b), () => {
    total = @scale.sum(a, b)
    @runs_held += a.size + b.size + total.size
    total
  })
}
