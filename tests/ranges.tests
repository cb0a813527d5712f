// Grows small grammars within a range, and checks the refusals.
import graphgrammar { BudgetTooSmall, EmptyRange, Grammar, Graph, NoSizeInRange }
import random
import ./support/building { parts, rule, tower }
import ./support/examples { chain, odd_sizes, village }
import ./support/growing { NumberDrawn, rules_in }

const huge = 1_000_000_000_000_000

fn seeded(grammar: Grammar, least_size: Int, budget: Int, seed: Int) -> Graph {
  var rng = random.new(seed)
  grammar.grow_between(least_size, budget, () => rng.next())
}

test "a chain of exactly five has no choice, and still draws ten numbers" (numbers: [u64; 10]) {
  var drawn = 0
  grown = chain().grow_between(5, 5, () => {
    drawn += 1
    numbers[drawn - 1]
  })

  expect grown.nodes.size == 5 and rules_in(grown) == "more more more more stop" and drawn == 10
}

test "the numbers can reach both ends of a range" {
  expect chain().grow_between(3, 6, () => 0).nodes.size == 3
  expect chain().grow_between(3, 6, () => 1).nodes.size == 6
  expect chain().grow_between(3, Int.max_value(), () => 0).nodes.size == 3
}

test "a grammar of odd sizes finds the one in its range" (seed: Int) {
  expect seeded(odd_sizes(), 4, 6, seed).nodes.size == 5
  expect seeded(odd_sizes(), 999, 1000, seed).nodes.size == 999
}

test "a village of six is two houses" (seed: Int) {
  expect rules_in(seeded(village(), 6, 6, seed)) == "house house"
}

test "the rules that can make a village of five share the numbers by weight" (others: [u64; 3]) {
  for second, expected in ["hut hall", "hall hut", "hall hut", "hut hall"] {
    var drawn = 0
    numbers = [others[0], u64(second), others[1], others[2]]
    grown = village().grow_between(5, 5, () => {
      drawn += 1
      numbers[drawn - 1]
    })

    expect rules_in(grown) == expected
  }
}

fn attempt(grammar: Grammar, least_size: Int, budget: Int) -> Graph {
  grammar.grow_between(least_size, budget, () => fail NumberDrawn {})
}

test "a range in a gap is refused with the sizes on each side" {
  expect attempt(odd_sizes(), 4, 4) fails NoSizeInRange { below: 3, above: some(:exactly(5)), .. }
  expect attempt(village(), 3, 3) fails NoSizeInRange { below: 2, above: some(:exactly(4)), .. }
  expect attempt(odd_sizes(), huge, huge) fails NoSizeInRange {
    below: 999_999_999_999_999,
    above: some(:exactly(1_000_000_000_000_001)),
    ..,
  }

  expect attempt(odd_sizes(), huge, huge + 1) fails NumberDrawn {}
}

test "a draw that fails ends the growth, and the grammar can grow again" (seed: Int) {
  grammar = chain()
  var rng = random.new(seed), drawn = 0
  expect grammar.grow_between(5, 5, () => {
    drawn += 1
    if drawn == 4 { fail NumberDrawn {} }
    rng.next()
  }) fails NumberDrawn {}

  expect drawn == 4 and seeded(grammar, 5, 5, seed).nodes.size == 5
}

test "steps of 6, 9 and 20 have their last gap at 43" (seed: Int) {
  steps = [6, 9, 20].map(nodes => rule("add {nodes}", "S", nodes, ["S"]))
  grammar = Grammar.new(parts(0, ["S"]), [rule("stop", "S", 0, [])] + steps)
  expect attempt(grammar, 43, 43) fails NoSizeInRange { below: 42, above: some(:exactly(44)), .. }
  expect attempt(grammar, 22, 23) fails NoSizeInRange { below: 21, above: some(:exactly(24)), .. }
  for size in 44..=100 { expect seeded(grammar, size, size, seed).nodes.size == size }
}

test "a short line that leads both ways has only odd sizes" (seed: Int) {
  rules = [
    rule("stop", "A", 1, []),
    rule("A to B", "A", 1, ["B"]),
    rule("B to A", "B", 1, ["A"]),
    rule("B to C", "B", 1, ["C"]),
    rule("C to B", "C", 1, ["B"]),
  ]

  grammar = Grammar.new(parts(0, ["A"]), rules)
  expect attempt(grammar, 80, 80) fails NoSizeInRange { below: 79, above: some(:exactly(81)), .. }
  grown = seeded(grammar, 80, 81, seed)
  expect grown.nodes.size == 81 and grown.history.size == 81
}

test "a range above the largest size is refused with none above" {
  (least_size, budget) = each((9, 20), (huge, huge), (9, Int.max_value()))
  expect attempt(village(), least_size, budget) fails NoSizeInRange { below: 8, above: none, .. }
}

test "a small budget is refused first, and then an empty range" {
  expect attempt(village(), 5, 1) fails BudgetTooSmall { budget: 1, needed: 2 }
  expect attempt(village(), Int.max_value(), Int.min_value()) fails BudgetTooSmall { needed: 2, .. }
  expect attempt(village(), 7, 6) fails EmptyRange { least_size: 7, budget: 6 }
  expect attempt(village(), 30, 20) fails EmptyRange { least_size: 30, budget: 20 }
}

// Its sizes are the multiples of 2^56.
fn chain_of_towers() -> Grammar {
  line = [rule("stop", "S", 0, []), rule("more", "S", 0, ["D56", "S"])]
  Grammar.new(parts(0, ["S"]), line + tower(56))
}

test "the nearest size above may be far away, or too large to count" {
  expect attempt(chain_of_towers(), 1, 1000) fails NoSizeInRange {
    below: 0,
    above: some(:exactly(0x100_0000_0000_0000)),
    ..,
  }

  expect attempt(
    chain_of_towers(),
    Int.max_value() - each(0, 99),
    Int.max_value(),
  ) fails NoSizeInRange { below: 0x7f00_0000_0000_0000, above: some(:too_large), .. }
}

test "a refusal says what's wrong" {
  expect "{EmptyRange { least_size: 7, budget: 6 }}"
    == "the least size is 7, which is above the budget of 6"

  refusal = NoSizeInRange { least_size: 9, budget: 20, below: 8, above: none }
  start = "no graph has a size from 9 to 20: the nearest below is 8, and"
  expect "{refusal}" == "{start} there's none above"
  expect "{NoSizeInRange { ..refusal, above: :exactly(21) }}" == "{start} the nearest above is 21"
  expect "{NoSizeInRange { ..refusal, above: :too_large }}"
    == "{start} the nearest above is too large to count"
}
