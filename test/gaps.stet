// Asks for narrow ranges from grammars whose sizes have gaps that repeat. Each answer should take
// little time and memory, however the spacings of a grammar's parts relate to each other.
import graphgrammar { NoSizeInRange, NodeRule }
import random { Rng }
import tasks
import ../tests/support/building { grammar_of, unnamed }

const million = 1_000_000

// A graph of a million nodes takes about a second, and 200 MB.
const limits = tasks.Limits { cpu: :total(8s), memory: 400 << 20 }

// Part of a grammar, which grows from the placeholder `label`. Its sizes are each of its `bases`
// plus any multiple of its `step`.
data Shape { label: Text, rules: List<NodeRule>, bases: List<Size> = [0], step: Size = 0 }

fn optional(label: Str, nodes: Size) -> Shape {
  Shape { label, rules: [unnamed(label, 0, []), unnamed(label, nodes, [])], bases: [0, nodes] }
}

fn chain(label: Str, nodes: Size) -> Shape {
  Shape { label, rules: [unnamed(label, 0, []), unnamed(label, nodes, [label])], step: nodes }
}

fn tree(label: Str, nodes: Size) -> Shape {
  Shape {
    label,
    rules: [unnamed(label, 0, []), unnamed(label, nodes, [label, label])],
    step: nodes,
  }
}

// Each of `count` placeholders leads to the next, or ends with the next of the `endings` in turn.
fn ring(label: Str, count: Size, nodes: Size, endings: [Size]) -> Shape {
  var rules = List<NodeRule>()
  for at in 0..count {
    rules.push(unnamed("{label}{at}", nodes, ["{label}{(at + 1) % count}"]))
    rules.push(unnamed("{label}{at}", endings[at % endings.size], []))
  }

  bases = List.filled_by(count, at => Size(at * nodes + endings[at % endings.size]))
  Shape { label: "{label}0", rules, bases, step: count * nodes }
}

data Request { least_size: Int, budget: Int, seed: Int = 1 }

fn exactly(size: Int, seed: Int = 1) -> Request { Request { least_size: size, budget: size, seed } }

// A graph has its numbers of nodes and replacements. A refusal has the sizes below and above.
type Answer = grown(Size, Size) | refused(Int, Int?)

// Returns none if there's no answer within the limits.
fn answer(name: Str, shapes: [Shape], request: Request) -> Answer? {
  tasks.isolated(limits, () => {
    grammar = grammar_of(shapes.map(shape => shape.label), shapes.flat_map(shape => shape.rules))
    var rng = random.new(request.seed), has_drawn = false
    grown = grammar.grow_between(request.least_size, request.budget, () => {
      has_drawn = true
      rng.next()
    }) catch NoSizeInRange(gap) {
      if has_drawn { panic("a number was drawn before the refusal") }
      return Answer.refused(gap.below, if gap.above is some(:exactly(size)) { size } else { none })
    }

    Answer.grown(grown.nodes.size, grown.history.size)
  }) catch e {
    Log.line("{name}, {request}: {e}")
    return none
  }
}

fn check(name: Str, shapes: [Shape], request: Request, expected: Answer) -> Bool {
  got = answer(name, shapes, request) else return false
  if got != expected { Log.line("{name}, {request}: {got}, and not {expected}") }
  got == expected
}

fn check_tree_with_parts() -> List<Bool> {
  name = "a tree with parts"
  shapes = [tree("T", 12), optional("A", 5), optional("B", 7), optional("C", 11)]
  [1, 2, 3].map(seed => answer(name, shapes, exactly(12_000, seed)) is some(:grown(12_000, _)))
    + [check(name, shapes, exactly(12_001), :refused(12_000, 12_004))]
}

fn check_chain_with_parts() -> List<Bool> {
  name = "a chain with parts"
  shapes = [
    chain("B", 20),
    optional("A", 3),
    optional("C", 7),
    optional("D", 11),
    optional("E", 13),
  ]
  [
    answer(name, shapes, exactly(million)) is some(:grown(1_000_000, _)),
    check(name, shapes, exactly(million + 5), :refused(million + 4, million + 7)),
  ]
}

fn check_tree_beside_chain() -> List<Bool> {
  name = "a tree beside a chain"
  shapes = [tree("T", 1), chain("B", 100)]
  [1, 2, 3].flat_map(seed => {
    expected: Answer = if seed == 3 { :grown(100_000, 1002) } else { :grown(100_050, 200_102) }
    [
      check(name, shapes, Request { least_size: 100_000, budget: 100_050, seed }, expected),
      answer(name, shapes, exactly(100_000, seed)) is some(:grown(100_000, _)),
    ]
  })
}

fn check_ring() -> List<Bool> {
  name = "a ring"
  shapes = [ring("P", 10_000, 2, [1, 2])]
  [
    check(name, shapes, exactly(20_001), :grown(20_001, 10_001)),
    check(name, shapes, exactly(100_001), :grown(100_001, 50_001)),
    check(name, shapes, Request { least_size: 20_002, budget: 20_003 }, :refused(20_001, 20_004)),
  ]
}

// Their sizes have hundreds of gaps with no pattern, and thousands of them are open at once.
fn check_bushy_trees() -> Bool {
  shapes = [("T", 30), ("U", 41)].map(((label, nodes)) => {
    Shape { label, rules: [unnamed(label, 0, []), unnamed(label, nodes, [label, label], 3)] }
  })

  answer("bushy trees", shapes, exactly(million)) is some(:grown(1_000_000, _))
}

// Their sizes have half a million gaps, but only one run for each remainder of the smaller step.
fn check_large_steps() -> List<Bool> {
  both = Shape { label: "A", rules: chain("A", 779).rules + [unnamed("A", 1224, ["A"])] }
  beside = [tree("A", 779), chain("B", 1224)]
  [
    answer("two large steps", [both], exactly(million)) is some(:grown(1_000_000, _)),
    answer("two large loops", beside, exactly(million)) is some(:grown(1_000_000, _)),
  ]
}

// One or two loops, one of which may be a long ring, beside some optional parts. The sizes of all
// of them are unrelated.
fn random_shapes(edit rng: Rng) -> List<Shape> {
  var shapes = List<Shape>()
  for at in 0..1 + rng.below(2) {
    nodes = 1 + rng.below(if rng.chance(0.7) { 30 } else { 200 })
    if at == 0 and rng.chance(0.3) {
      endings = List.filled_by(1 + rng.below(4), _ => Size(rng.below(4)))
      shapes.push(ring("ring ", 12 * (1 + rng.below(500)), 1 + rng.below(5), endings))
    } else {
      shapes.push(
        if rng.chance(0.5) { tree("tree {at}", nodes) } else { chain("chain {at}", nodes) }
      )
    }
  }

  shapes + List.filled_by(rng.below(6), at => optional("part {at}", 1 + rng.below(20)))
}

// The sizes below `end` that these shapes can add up to, if only the first has many bases.
fn plain_sizes(shapes: [Shape], end: Size) -> List<Size> {
  var is_made = List.filled_by(end, size => size == 0)
  for shape in shapes {
    var next = List.filled(end, false)
    for size in 0..end {
      if not is_made[size] { continue }
      for base in shape.bases {
        if size + base < end { next[size + base] = true }
      }
    }

    for size in shape.step..end {
      if next[size - shape.step] { next[size] = true }
    }

    is_made = next
  }

  List.filled_by(end, size => Size(size)).filter(size => is_made[size])
}

fn check_random(seed: Int) -> Bool {
  var rng = random.new(seed)
  shapes = random_shapes(edit rng)
  least_size = 10_000 + rng.below(90_000)
  request = Request { least_size, budget: least_size + rng.below(2) * rng.below(20), seed }

  // Each loop has a size in every 200.
  sizes = plain_sizes(shapes, request.budget + 201)
  next = sizes.partition_point(size => size < least_size)
  name = "random shapes"
  if sizes[next] > request.budget {
    return check(name, shapes, request, :refused(sizes[next - 1], sizes[next]))
  }

  answer(name, shapes, request) is some(:grown(nodes, _)) and least_size <= nodes <= request.budget
}

fn main() -> u8 {
  passed = check_tree_with_parts()
    + check_chain_with_parts()
    + check_tree_beside_chain()
    + check_ring()
    + [check_bushy_trees()]
    + check_large_steps()
    + List.filled_by(100, seed => check_random(seed))
  Console.print("{passed.count(each => each)} of {passed.size} ranges passed")
  if passed.has(false) { 1 } else { 0 }
}
