// Grows labeled, directed graphs by replacing placeholder nodes and edges with small fragments,
// within a budget of nodes.

pub module

import ./growth/assembly
import ./growth/derivation { Room }
import ./growth/largest
import ./growth/sizes
import ./growth/steering
import ./growth/template { start_position }
import ./meaning
import ./rulebook { Rulebook }
import ./rules

pub type Part = rules.Part
pub type NodeRule = rules.NodeRule
pub type EdgeRule = rules.EdgeRule
pub type Inheritance = rules.Inheritance
pub type Weight = sizes.Weight
pub type Placeholder = rules.Placeholder
pub type BadRule = rules.BadRule
pub type Mistake = rules.Mistake
pub type NeverFinishes = rules.NeverFinishes
pub type UnknownRule = rules.UnknownRule
pub type BudgetTooSmall = derivation.BudgetTooSmall
pub type EmptyRange = steering.EmptyRange
pub type NoSizeInRange = steering.NoSizeInRange
pub type Count = steering.Count
pub type Largest = largest.Largest

pub type Graph = assembly.Graph
pub type Node = assembly.Node
pub type Edge = assembly.Edge
pub type Origin = assembly.Origin
pub type Replacement = assembly.Replacement

// A starting graph and its rules, of which some may be left out.
//
// Each list is applied to the whole grammar, along with all the earlier lists, so it makes no
// difference how the names were divided among them.
pub type Grammar {
  whole: Frozen<Rulebook>,
  listed: Set<Text>,
  remaining: Frozen<Rulebook>,  // The rules that aren't listed, and can still be finished.
}
  claim every rule in @remaining.written {
    @whole.written.has(rule) and not meaning.is_listed(rule.name, @listed)
  }

// Checks the rules, and works out the smallest way to finish each placeholder.
pub fn Grammar.new(
  start: [Part],
  node_rules: [NodeRule] = [],
  edge_rules: [EdgeRule] = [],
) -> Grammar fails BadRule | NeverFinishes {
  spec written = meaning.rules_of(start, node_rules, edge_rules)
  claim if succeeds {
    result.whole.written == written and result.remaining.written == written
  }

  claim if succeeds {
    every each: Placeholder { not meaning.never_finishes(written, each) }
  }

  claim if fails NeverFinishes(report) { meaning.is_true_report(written, report.placeholders) }

  whole = Frozen.of(Rulebook.checked(start, node_rules, edge_rules))
  Grammar { whole, listed: Set(), remaining: whole }
}

// Grows a finished graph of at most `budget` nodes. `draw` supplies the random numbers, two for
// each replacement, and the same numbers always give the same graph.
//
// An idle step is one that adds no nodes and could be repeated forever, such as splitting a link
// into two links. There are at most `max_idle_steps` of those, or else at most `budget`.
pub fn Grammar.grow<E>(
  self,
  budget: Int,
  draw: fn() -> u64 fails E,
  max_idle_steps: Size? = none,
) -> Graph fails BudgetTooSmall | E {
  claim terminates
  claim never panics
  claim (fails BudgetTooSmall) == (budget < @smallest_size())
  claim if succeeds { @smallest_size() <= result.nodes.size <= budget }
  claim if succeeds { meaning.leaves_no_placeholder(@remaining.written, result) }
  claim if succeeds { meaning.replaces_nothing_twice(result) }
  claim if succeeds {
    meaning.replacements_are_as_written(@remaining.written, result)
  }

  claim if succeeds { meaning.nodes_are_as_written(@remaining.written, result) }

  // None of the caller's room is held back.
  claim before derivation.derive(_, _, offered, _) {
    offered.nodes == budget and offered.idle_steps == (max_idle_steps else budget)
  }

  limits = limits_of(budget, max_idle_steps)
  steps = derivation.derive(@remaining.plan, start_position, limits, draw)
  @remaining.graph_of(steps)
}

// Like `grow`, but the graph also has at least `least_size` nodes. Equal numbers ask for an exact
// size. A range that can't be met is refused before any number is drawn.
pub fn Grammar.grow_between<E>(
  self,
  least_size: Int,
  budget: Int,
  draw: fn() -> u64 fails E,
  max_idle_steps: Size? = none,
) -> Graph fails BudgetTooSmall | EmptyRange | NoSizeInRange | E {
  claim (fails BudgetTooSmall) == (budget < @smallest_size())
  claim (fails EmptyRange) == (@smallest_size() <= budget < least_size)
  claim if fails NoSizeInRange(_) { @smallest_size() < least_size <= budget }
  claim if succeeds { least_size <= result.nodes.size <= budget }
  claim if succeeds { meaning.leaves_no_placeholder(@remaining.written, result) }
  claim if succeeds { meaning.replaces_nothing_twice(result) }
  claim if succeeds {
    meaning.replacements_are_as_written(@remaining.written, result)
  }

  claim if succeeds { meaning.nodes_are_as_written(@remaining.written, result) }

  limits = limits_of(budget, max_idle_steps)
  steps = steering.derive_between(
    @remaining.plan,
    start_position,
    @largest_size(),
    least_size,
    limits,
    draw,
  )
  @remaining.graph_of(steps)
}

// Returns a grammar that never uses the rules with these names, to grow from as in
// `grammar.without(["ferry"]).grow(30, draw)`. This one keeps all of its rules. Rules that it
// already leaves out stay out, and can be named again.
//
// A rule that can't be finished without the named ones is left out too. If the starting graph can't
// be, or if some rule now needs more than 2^56 nodes, this fails as `Grammar.new` would for the
// rules that weren't named.
pub fn Grammar.without(self, names: [Text]) -> Grammar fails UnknownRule | BadRule | NeverFinishes {
  claim if names.is_empty() { succeeds and identical(result, self) }
  claim (fails UnknownRule) == (meaning.first_unknown(@whole.written, names) is not none)
  claim if fails UnknownRule(slip) { slip.name == meaning.first_unknown(@whole.written, names) }
  claim if succeeds { result.whole.written == @whole.written }
  claim if succeeds {
    every name: Text {
      result.listed.has(name) == (@listed.has(name) or names.has(name))
    }
  }

  if names.is_empty() { return self }
  if @whole.first_unknown(names) is some(name) { fail UnknownRule { name } }

  listed = @listed.union(Set.of(names))
  remaining = Frozen.of(@whole.without(listed))
  Grammar { whole: @whole, listed, remaining }
}

// The number of nodes in the smallest finished graph, which is the least budget that will do.
pub fn Grammar.smallest_size(self) -> Int {
  claim meaning.is_smallest(@remaining.written, none, result)

  @remaining.smallest_size()
}

// The fewest nodes that a placeholder can turn into, or none if the grammar doesn't mention it. For
// an edge, that doesn't count its two ends.
pub fn Grammar.smallest_size_of(self, placeholder: Placeholder) -> Size? {
  claim never panics
  claim (result is not none) == meaning.mentions(@remaining.written, placeholder)
  claim if result is some(size) { meaning.is_smallest(@remaining.written, placeholder, size) }

  @remaining.smallest_size_of(placeholder)
}

// The number of nodes in the largest finished graph, if there is a largest.
pub fn Grammar.largest_size(self) -> Largest {
  claim never panics

  @remaining.largest_size()
}

// The most nodes that a placeholder can turn into, or none if the grammar doesn't mention it. For
// an edge, that doesn't count its two ends.
pub fn Grammar.largest_size_of(self, placeholder: Placeholder) -> Largest? {
  claim never panics
  claim (result is not none) == meaning.mentions(@remaining.written, placeholder)

  @remaining.largest_size_of(placeholder)
}

fn limits_of(budget: Int, max_idle_steps: Size?) -> Room {
  Room { nodes: budget, idle_steps: max_idle_steps else budget }
}
