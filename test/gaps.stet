// Asks for narrow ranges from grammars whose sizes have gaps that repeat. Each answer should take
// little time and memory, however the spacings of a grammar's parts relate to each other.
import graphgrammar { NodeRule }
import random { Rng }
import tasks
import ../tests/support/building { grammar_of, unnamed }
import ./support/trial { Answer, Request, check, exactly, is_grown, million, report }

// A graph of a million nodes takes about a second, and 200 MB.
const limits = tasks.Limits { cpu: :total(8s), memory: 400 << 20 }

// Part of a grammar, which grows from the placeholder `label`. Its sizes are each of its `bases`
// plus any multiple of its `step`.
data Shape { label: Text, rules: List<NodeRule>, bases: List<Size> = [0], step: Size = 0 }

fn Shape.optional(label: Str, nodes: Size) -> Shape {
  Shape { label, rules: [unnamed(label, 0, []), unnamed(label, nodes, [])], bases: [0, nodes] }
}

fn Shape.chain(label: Str, nodes: Size) -> Shape {
  Shape { label, rules: [unnamed(label, 0, []), unnamed(label, nodes, [label])], step: nodes }
}

fn Shape.tree(label: Str, nodes: Size) -> Shape {
  Shape {
    label,
    rules: [unnamed(label, 0, []), unnamed(label, nodes, [label, label])],
    step: nodes,
  }
}

// Each of `count` placeholders leads to the next, or ends with the next of the `endings` in turn.
fn Shape.ring(label: Str, count: Size, nodes: Size, endings: [Size]) -> Shape {
  var rules = List<NodeRule>()
  for at in 0..count {
    rules.push(unnamed("{label}{at}", nodes, ["{label}{(at + 1) % count}"]))
    rules.push(unnamed("{label}{at}", endings[at % endings.size], []))
  }

  bases = List.filled_by(count, at => Size(at * nodes + endings[at % endings.size]))
  Shape { label: "{label}0", rules, bases, step: count * nodes }
}

fn has_steps(answer: Answer, nodes: Size, replacements: Size) -> Bool {
  answer is :grown(counts) and counts.nodes == nodes and counts.replacements == replacements
}

fn is_refused(answer: Answer, below: Int, above: Int) -> Bool { answer == :refused(below, above) }

fn check_shapes(
  name: Str,
  shapes: [Shape],
  request: Request,
  take is_right: fn(Answer) -> Bool,
) -> Bool {
  (start, rules) = (shapes.map(shape => shape.label), shapes.flat_map(shape => shape.rules))
  check(name, limits, () => grammar_of(start, rules), request, is_right)
}

fn check_tree_with_parts() -> List<Bool> {
  name = "a tree with parts"
  shapes = [
    Shape.tree("T", 12),
    Shape.optional("A", 5),
    Shape.optional("B", 7),
    Shape.optional("C", 11),
  ]
  [1, 2, 3].map(seed => check_shapes(name, shapes, exactly(12_000, seed), is_grown))
    + [check_shapes(name, shapes, exactly(12_001), is_refused(_, 12_000, 12_004))]
}

fn check_chain_with_parts() -> List<Bool> {
  name = "a chain with parts"
  shapes = [
    Shape.chain("B", 20),
    Shape.optional("A", 3),
    Shape.optional("C", 7),
    Shape.optional("D", 11),
    Shape.optional("E", 13),
  ]
  [
    check_shapes(name, shapes, exactly(million), is_grown),
    check_shapes(name, shapes, exactly(million + 5), is_refused(_, million + 4, million + 7)),
  ]
}

fn check_tree_beside_chain() -> List<Bool> {
  name = "a tree beside a chain"
  shapes = [Shape.tree("T", 1), Shape.chain("B", 100)]
  [1, 2, 3].flat_map(seed => {
    request = Request { least_size: 100_000, budget: 100_050, seed }
    (nodes, replacements) = if seed == 3 { (100_000, 1002) } else { (100_050, 200_102) }
    [
      check_shapes(name, shapes, request, has_steps(_, nodes, replacements)),
      check_shapes(name, shapes, exactly(100_000, seed), is_grown),
    ]
  })
}

fn check_ring() -> List<Bool> {
  name = "a ring"
  shapes = [Shape.ring("P", 10_000, 2, [1, 2])]
  gap = Request { least_size: 20_002, budget: 20_003 }
  [
    check_shapes(name, shapes, exactly(20_001), has_steps(_, 20_001, 10_001)),
    check_shapes(name, shapes, exactly(100_001), has_steps(_, 100_001, 50_001)),
    check_shapes(name, shapes, gap, is_refused(_, 20_001, 20_004)),
  ]
}

// Their sizes have hundreds of gaps with no pattern, and thousands of them are open at once.
fn check_bushy_trees() -> Bool {
  shapes = [("T", 30), ("U", 41)].map(((label, nodes)) => {
    Shape { label, rules: [unnamed(label, 0, []), unnamed(label, nodes, [label, label], 3)] }
  })

  check_shapes("bushy trees", shapes, exactly(million), is_grown)
}

// Their sizes have half a million gaps, but only one run for each remainder of the smaller step.
fn check_large_steps() -> List<Bool> {
  both = Shape { label: "A", rules: Shape.chain("A", 779).rules + [unnamed("A", 1224, ["A"])] }
  beside = [Shape.tree("A", 779), Shape.chain("B", 1224)]
  [
    check_shapes("two large steps", [both], exactly(million), is_grown),
    check_shapes("two large loops", beside, exactly(million), is_grown),
  ]
}

// One or two loops, one of which may be a long ring, beside some optional parts. The sizes of all
// of them are unrelated.
fn random_shapes(edit rng: Rng) -> List<Shape> {
  var shapes = List<Shape>()
  for at in 0..1 + rng.below(2) {
    nodes = 1 + rng.below(if rng.chance(0.7) { 30 } else { 200 })
    if at == 0 and rng.chance(0.3) {
      endings = List.filled_by(1 + rng.below(4), _ => Size(rng.below(4)))
      shapes.push(Shape.ring("ring ", 12 * (1 + rng.below(500)), 1 + rng.below(5), endings))
    } else {
      shapes.push(
        if rng.chance(0.5) {
          Shape.tree("tree {at}", nodes)
        } else {
          Shape.chain("chain {at}", nodes)
        }
      )
    }
  }

  shapes + List.filled_by(rng.below(6), at => Shape.optional("part {at}", 1 + rng.below(20)))
}

// The sizes below `end` that these shapes can add up to, if only the first has many bases.
fn plain_shape_sizes(shapes: [Shape], end: Size) -> List<Size> {
  var is_made = List.filled_by(end, size => size == 0)
  for shape in shapes {
    var next = List.filled(end, false)
    for size in 0..end {
      if not is_made[size] { continue }
      for base in shape.bases {
        if size + base < end { next[size + base] = true }
      }
    }

    for size in shape.step..end {
      if next[size - shape.step] { next[size] = true }
    }

    is_made = next
  }

  List.filled_by(end, size => Size(size)).filter(size => is_made[size])
}

fn check_random(seed: Int) -> Bool {
  var rng = random.new(seed)
  shapes = random_shapes(edit rng)
  least_size = 10_000 + rng.below(90_000)
  request = Request { least_size, budget: least_size + rng.below(2) * rng.below(20), seed }

  // Each loop has a size in every 200.
  sizes = plain_shape_sizes(shapes, request.budget + 201)
  next = sizes.partition_point(size => size < least_size)
  name = "random shapes"
  if sizes[next] > request.budget {
    return check_shapes(name, shapes, request, is_refused(_, sizes[next - 1], sizes[next]))
  }

  check_shapes(name, shapes, request, is_grown)
}

fn main() -> u8 {
  passed = check_tree_with_parts()
    + check_chain_with_parts()
    + check_tree_beside_chain()
    + check_ring()
    + [check_bushy_trees()]
    + check_large_steps()
    + List.filled_by(100, seed => check_random(seed))
  report(passed)
}
