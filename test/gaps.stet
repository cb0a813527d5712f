// Asks for narrow ranges from grammars whose sizes have gaps that repeat. Each answer should take
// little time and memory, however the spacings of a grammar's parts relate to each other.
import graphgrammar { NoSizeInRange, NodeRule }
import random
import tasks
import ./ranges { grammar_of, rule }

const million = 1_000_000

// A graph of a million nodes takes about a second, and 200 MB.
const limits = tasks.Limits { cpu: :total(8s), memory: 400 << 20 }

// Part of a grammar, which grows from the placeholder `label`.
data Shape { label: Text, rules: List<NodeRule> }

fn optional(label: Str, nodes: Size) -> Shape {
  Shape { label, rules: [rule(label, 0, []), rule(label, nodes, [])] }
}

fn chain(label: Str, nodes: Size) -> Shape {
  Shape { label, rules: [rule(label, 0, []), rule(label, nodes, [label])] }
}

fn tree(label: Str, nodes: Size) -> Shape {
  Shape { label, rules: [rule(label, 0, []), rule(label, nodes, [label, label])] }
}

// Each of `count` placeholders leads to the next, or ends with the next of the `endings` in turn.
fn ring(label: Str, count: Size, nodes: Size, endings: [Size]) -> Shape {
  var rules = List<NodeRule>()
  for at in 0..count {
    rules.push(rule("{label}{at}", nodes, ["{label}{(at + 1) % count}"]))
    rules.push(rule("{label}{at}", endings[at % endings.size], []))
  }

  Shape { label: "{label}0", rules }
}

data Request { least_size: Int, budget: Int, seed: Int = 1 }

fn exactly(size: Int, seed: Int = 1) -> Request { Request { least_size: size, budget: size, seed } }

// A graph has its numbers of nodes and replacements. A refusal has the sizes below and above.
type Answer = grown(Size, Size) | refused(Int, Int?)

// Returns none if there's no answer within the limits.
fn answer(name: Str, shapes: [Shape], request: Request) -> Answer? {
  tasks.isolated(limits, () => {
    grammar = grammar_of(shapes.map(shape => shape.label), shapes.flat_map(shape => shape.rules))
    var rng = random.new(request.seed), drawn = 0
    grown = grammar.grow_between(request.least_size, request.budget, () => {
      drawn += 1
      rng.next()
    }) catch NoSizeInRange(gap) {
      if drawn > 0 { panic("a number was drawn before the refusal") }
      return Answer.refused(gap.below, if gap.above is some(:exactly(size)) { size } else { none })
    }

    Answer.grown(grown.nodes.size, grown.history.size)
  }) catch e {
    Log.line("{name}, {request}: {e}")
    return none
  }
}

fn check(name: Str, shapes: [Shape], request: Request, expected: Answer) -> Bool {
  got = answer(name, shapes, request) else return false
  if got != expected { Log.line("{name}, {request}: {got}, and not {expected}") }
  got == expected
}

fn check_tree_with_parts() -> List<Bool> {
  name = "a tree with parts"
  shapes = [tree("T", 12), optional("A", 5), optional("B", 7), optional("C", 11)]
  [1, 2, 3].map(seed => answer(name, shapes, exactly(12_000, seed)) is some(:grown(12_000, _)))
    + [check(name, shapes, exactly(12_001), :refused(12_000, 12_004))]
}

fn check_chain_with_parts() -> List<Bool> {
  name = "a chain with parts"
  shapes = [
    chain("B", 20),
    optional("A", 3),
    optional("C", 7),
    optional("D", 11),
    optional("E", 13),
  ]
  [
    answer(name, shapes, exactly(million)) is some(:grown(1_000_000, _)),
    check(name, shapes, exactly(million + 5), :refused(million + 4, million + 7)),
  ]
}

fn check_tree_beside_chain() -> List<Bool> {
  name = "a tree beside a chain"
  shapes = [tree("T", 1), chain("B", 100)]
  [1, 2, 3].flat_map(seed => {
    expected: Answer = if seed == 3 { :grown(100_000, 1002) } else { :grown(100_050, 200_102) }
    [
      check(name, shapes, Request { least_size: 100_000, budget: 100_050, seed }, expected),
      answer(name, shapes, exactly(100_000, seed)) is some(:grown(100_000, _)),
    ]
  })
}

fn check_ring() -> List<Bool> {
  name = "a ring"
  shapes = [ring("P", 10_000, 2, [1, 2])]
  [
    check(name, shapes, exactly(20_001), :grown(20_001, 10_001)),
    check(name, shapes, exactly(100_001), :grown(100_001, 50_001)),
    check(name, shapes, Request { least_size: 20_002, budget: 20_003 }, :refused(20_001, 20_004)),
  ]
}

fn main() -> u8 {
  passed =
    check_tree_with_parts() + check_chain_with_parts() + check_tree_beside_chain() + check_ring()
  Console.print("{passed.count(each => each)} of {passed.size} ranges passed")
  if passed.has(false) { 1 } else { 0 }
}
