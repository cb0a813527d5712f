// Grows random grammars within a range. growth/steering.tests checks each choice that's made.
import random
import ./support/random_rules { Spare, random_rules }
import ./support/replay { check_replay }

test "a size that can be grown can be asked for, and its history is true" (
  seed: Int,
  spare: Spare,
) {
  var rng = random.new(seed)
  rules = random_rules(edit rng)
  grammar = rules.grammar()
  var again = copy rng
  size = grammar.grow(grammar.smallest_size() + spare, () => again.next()).nodes.size
  grown = grammar.grow_between(size, size, () => rng.next(), max_idle_steps: spare % 3)
  expect grown.nodes.size == size
  check_replay(rules, grown)
}

test "a least size up to the smallest gives the same graph as none" (seed: Int, spare: Spare) {
  var rng = random.new(seed)
  rules = random_rules(edit rng)
  grammar = rules.grammar()
  smallest = grammar.smallest_size()
  idle_steps = each(none, Size.of(0))
  var again = copy rng
  expect grammar.grow_between(smallest - each(0, 1), smallest + spare, () => rng.next(), idle_steps)
    == grammar.grow(smallest + spare, () => again.next(), idle_steps)
}
