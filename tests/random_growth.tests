// Grows random grammars within a budget, and repeats each history on the plain model.
import graphgrammar { Graph, NeverFinishes, Origin }
import random
import ./support/examples { odd_sizes }
import ./support/random_rules { Spare, random_rules }
import ./support/replay { check_replay, replayed }

fn check_growth(seed: Int, spare: Size) -> Graph {
  var rng = random.new(seed)
  rules = random_rules(edit rng)
  grammar = rules.grammar()
  budget = grammar.smallest_size() + spare
  grown = grammar.grow(budget, () => rng.next())
  expect grammar.smallest_size() <= grown.nodes.size <= budget
  check_replay(rules, grown)
  grown
}

test "repeating the history by hand gives the same finished graph" (seed: Int, spare: Spare) {
  _ = check_growth(seed, spare)
}

test "the random grammars grow graphs that are worth comparing" {
  graphs = List.filled_by(200, seed => check_growth(seed, 30))
  expect graphs.count(grown => grown.history.size >= 10 and grown.edges.size >= 10) >= 100
}

// Drops some rules from a random grammar, and returns whether it's still accepted.
fn check_thinned(seed: Int) -> Bool {
  var rng = random.new(seed), rules = random_rules(edit rng)
  rules.nodes.retain(_ => rng.chance(0.7))
  rules.edges.retain(_ => rng.chance(0.7))
  grammar = rules.grammar() catch NeverFinishes(report) {
    expect Set.of(report.placeholders).size == report.placeholders.size
    return false
  }

  grown = grammar.grow(grammar.smallest_size(), () => rng.next(), max_idle_steps: 0)
  sketch = replayed(rules, grown)
  expect sketch.dots.size == grammar.smallest_size()
  expect not sketch.dots.any(dot => dot.is_open) and not sketch.lines.any(line => line.is_open)
  true
}

test "a grammar without easy endings is refused, or else finishes with no room to spare" {
  expect 100
    <= List.filled_by(500, seed => check_thinned(seed)).count(is_accepted => is_accepted)
    <= 400
}

// Writes a binary tree as the rules that made it, from left to right.
fn shape(grown: Graph, origin: Origin) -> Text {
  step = grown.history.find_where(each => each.origin == origin) else panic("one is left open")
  if grown.history[step].rule == "leaf" { return "." }
  "({shape(grown, Origin { step, part: 1 })}{shape(grown, Origin { step, part: 2 })})"
}

test "every graph that fits the budget can be grown" {
  grammar = odd_sizes()
  var rng = random.new(1), shapes = Set<Text>()
  budget = each(9, 10)
  for _ in 0..5000 {
    shapes.add(shape(grammar.grow(budget, () => rng.next()), Origin { step: none, part: 0 }))
  }

  expect shapes.size == 1 + 1 + 2 + 5 + 14  // These are the numbers of trees with 0 to 4 forks.
}
