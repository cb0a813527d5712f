// This file is only here for its proofs, and the package's users can't import it.
import ./graphgrammar { BudgetTooSmall, EmptyRange, Grammar, Graph, NoSizeInRange }

pub data OutOfNumbers {}

// `grow` is proved for the closures that it's given, and this one may return any numbers, or fail.
pub fn grow_from(grammar: Grammar, budget: Int, numbers: [u64], max_idle_steps: Size?) -> Graph {
  claim terminates
  claim never panics
  claim if budget >= grammar.smallest_size() { succeeds or fails OutOfNumbers }
  claim if succeeds { result.nodes.size <= budget }

  var used = 0
  grammar.grow(budget, () => {
    number = numbers.get(used) else fail OutOfNumbers {}
    used += 1
    number
  }, max_idle_steps)
}

// The same for `grow_between`.
pub fn grow_between_from(
  grammar: Grammar,
  least_size: Int,
  budget: Int,
  numbers: [u64],
  max_idle_steps: Size?,
) -> Graph {
  claim if succeeds { least_size <= result.nodes.size <= budget }
  claim if least_size <= grammar.smallest_size() <= budget { succeeds or fails OutOfNumbers }

  var used = 0
  grammar.grow_between(least_size, budget, () => {
    number = numbers.get(used) else fail OutOfNumbers {}
    used += 1
    number
  }, max_idle_steps)
}

// No rule that's left out appears in the history, with or without a least size, and a second list
// doesn't bring one back. This covers a single list too, since an empty one changes nothing.
pub fn grow_without_both_from(
  grammar: Grammar,
  lists: (List<Text>, List<Text>),
  least_size: Int?,
  budget: Int,
  numbers: [u64],
  max_idle_steps: Size?,
) -> Graph {
  claim if succeeds {
    every step in result.history { not lists.0.has(step.rule) and not lists.1.has(step.rule) }
  }

  rest = grammar.without(lists.0).without(lists.1)
  match least_size {
    some(least) => grow_between_from(rest, least, budget, numbers, max_idle_steps)
    none => grow_from(rest, budget, numbers, max_idle_steps)
  }
}
