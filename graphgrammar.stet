// Grows labeled, directed graphs by replacing placeholder nodes and edges with small fragments,
// within a budget of nodes.

pub module

part proofs/finishing, proofs/history

import ./growth/assembly
import ./growth/derivation { Room, Step }
import ./growth/largest
import ./growth/numbering { Numbers }
import ./growth/plan { Plan, Unfinishable }
import ./growth/pruning
import ./growth/sizes { Finish, Production, TooLarge }
import ./growth/steering
import ./growth/template { Template }
import ./growth/wiring
import ./meaning { Rule }
import ./rules

pub type Part = rules.Part
pub type NodeRule = rules.NodeRule
pub type EdgeRule = rules.EdgeRule
pub type Inheritance = rules.Inheritance
pub type Weight = sizes.Weight
pub type Placeholder = rules.Placeholder
pub type BadRule = rules.BadRule
pub type Mistake = rules.Mistake
pub type NeverFinishes = rules.NeverFinishes
pub type UnknownRule = rules.UnknownRule
pub type BudgetTooSmall = derivation.BudgetTooSmall
pub type EmptyRange = steering.EmptyRange
pub type NoSizeInRange = steering.NoSizeInRange
pub type Count = steering.Count
pub type Largest = largest.Largest

pub type Graph = assembly.Graph
pub type Node = assembly.Node
pub type Edge = assembly.Edge
pub type Origin = assembly.Origin
pub type Replacement = assembly.Replacement

// A starting graph and its rules, of which some may be left out.
//
// Each list is applied to the whole grammar, along with all the earlier lists, so it makes no
// difference how the names were divided among them.
pub type Grammar {
  whole: Frozen<Rulebook>,
  listed: Set<Text>,
  remaining: Frozen<Rulebook>,  // The rules that aren't listed, and can still be finished.
}
  claim every rule in @remaining.written {
    @whole.written.has(rule) and not meaning.is_listed(rule.name, @listed)
  }

// A starting graph and some rules, in which every placeholder is known to be able to finish.
//
// The templates and the plan's productions are in the same order, with the starting graph first.
// That's treated as the only rule for one more placeholder, which has the last number.
type Rulebook {
  written: ProofOnly<List<Rule>>,
  templates: List<Template>,
  routed_labels: Set<Text>,
  numbers: Numbers,
  plan: Plan,
  largest_sizes: List<Largest>,
}
  claim 0 < @templates.size == @plan.productions.size and @plan.smallest.size == @numbers.size + 1
  claim @largest_sizes.size == @plan.smallest.size
  claim template.are_of(@templates, @written) and template.are_sound(@templates)
  claim meaning.have_distinct_names(@written)
  claim numbering.is_of(@written, @numbers, @plan.productions)

// Checks the rules, and works out the smallest way to finish each placeholder.
pub fn Grammar.new(
  start: [Part],
  node_rules: [NodeRule] = [],
  edge_rules: [EdgeRule] = [],
) -> Grammar fails BadRule | NeverFinishes {
  spec written = meaning.rules_of(start, node_rules, edge_rules)
  claim if succeeds {
    result.whole.written == written and result.remaining.written == written
  }

  claim if succeeds {
    every each: Placeholder { not meaning.never_finishes(written, each) }
  }

  claim if fails NeverFinishes(report) { meaning.is_true_report(written, report.placeholders) }

  templates = template.of_all(start, node_rules, edge_rules)
  check_rule_names(templates)
  routed_labels = routed_labels_of(templates)
  whole = Frozen.of(Rulebook.new(templates, routed_labels, proof_only(written)))
  Grammar { whole, listed: Set(), remaining: whole }
}

// Works out the sizes for rules whose names and fragments have been checked.
fn Rulebook.new(
  take templates: List<Template>,
  take routed_labels: Set<Text>,
  written: ProofOnly<List<Rule>>,
) -> Rulebook fails BadRule | NeverFinishes {
  proved require templates.size > 0 and meaning.have_distinct_names(written)
  proved require template.are_of(templates, written) and template.are_sound(templates)

  claim if succeeds { result.written == written }
  claim if succeeds {
    every each: Placeholder { not meaning.never_finishes(written, each) }
  }

  claim if fails NeverFinishes(report) { meaning.is_true_report(written, report.placeholders) }

  (numbers, productions) = numbering.number(templates, written)
  spec numbered = productions
  plan = Plan.new(numbers.size + 1, productions) catch e {
    match e {
      TooLarge(large) => fail too_large(templates, large)
      Unfinishable(stuck) => {
        report = never_finishes(stuck.placeholders, numbers.keys())
        proof report_is_true(written, numbers, numbered, stuck, report.placeholders)
        fail report
      }
    }
  }

  proof all_can_finish(written, numbers, plan)
  largest_sizes = largest.largest_sizes(plan)
  Rulebook { written, templates, routed_labels, numbers, plan, largest_sizes }
}

// Returns a grammar that never uses the rules with these names, to grow from as in
// `grammar.without(["ferry"]).grow(30, draw)`. This one keeps all of its rules. Rules that it
// already leaves out stay out, and can be named again.
//
// A rule that can't be finished without the named ones is left out too. If the starting graph can't
// be, or if some rule now needs more than 2^56 nodes, this fails as `Grammar.new` would for the
// rules that weren't named.
pub fn Grammar.without(self, names: [Text]) -> Grammar fails UnknownRule | BadRule | NeverFinishes {
  claim if names.is_empty() { succeeds and identical(result, self) }
  claim (fails UnknownRule) == (meaning.first_unknown(@whole.written, names) is not none)
  claim if fails UnknownRule(slip) { slip.name == meaning.first_unknown(@whole.written, names) }
  claim if succeeds { result.whole.written == @whole.written }
  claim if succeeds {
    every name: Text {
      result.listed.has(name) == (@listed.has(name) or names.has(name))
    }
  }

  if names.is_empty() { return self }

  known = Set.of(@whole.templates.map(each => each.rule))
  if names.first_where(each => not known.has(each)) is some(name) { fail UnknownRule { name } }

  listed = @listed.union(Set.of(names))
  allowed = unlisted(@whole.templates, listed)
  finishable = pruning.finishable(@whole.plan, allowed) catch TooLarge(large) {
    fail too_large(@whole.templates, large)
  }

  // If the start can't finish, the rules that are stuck stay in, so that the refusal tells of them.
  remaining = @whole.with_only(if finishable.first() == 0 { finishable } else { allowed })
  Grammar { whole: @whole, listed, remaining: Frozen.of(remaining) }
}

// The positions of the templates whose names aren't among these.
fn unlisted(templates: [Template], listed: Set<Text>) -> List<Size> {
  claim pruning.are_positions(result, templates.size)
  claim every at, each in templates { result.has(at) != meaning.is_listed(each.rule, listed) }

  var positions = List<Size>()
  for at, each in templates {
    if each.rule is some(name) and listed.has(name) { continue }
    positions.push(at)
  }

  positions
}

// The routed labels aren't checked again, since a label's only edges may have been left out.
fn Rulebook.with_only(self, kept: [Size]) -> Rulebook fails BadRule | NeverFinishes {
  proved require kept.first() == 0 and pruning.are_positions(kept, @templates.size)

  spec written = kept.map(at => @written[at])
  claim if succeeds { result.written == written }

  Rulebook.new(kept.map(at => @templates[at]), @routed_labels, proof_only(written))
}

// The number of nodes in the smallest finished graph, which is the least budget that will do.
pub fn Grammar.smallest_size(self) -> Int {
  claim meaning.is_smallest(@remaining.written, none, result)

  proof start_is_one_rule(
    @remaining.written, @remaining.numbers, @remaining.plan.productions, @remaining.plan.finishes,
  )
  proof finish_is_true(
    @remaining.written, @remaining.numbers, @remaining.plan.productions, @remaining.plan.finishes,
    none,
  )
  @remaining.plan.smallest_with(0)
}

// The fewest nodes that a placeholder can turn into, or none if the grammar doesn't mention it. For
// an edge, that doesn't count its two ends.
pub fn Grammar.smallest_size_of(self, placeholder: Placeholder) -> Size? {
  claim never panics
  claim (result is not none) == meaning.mentions(@remaining.written, placeholder)
  claim if result is some(size) { meaning.is_smallest(@remaining.written, placeholder, size) }

  proof finish_is_true(
    @remaining.written, @remaining.numbers, @remaining.plan.productions, @remaining.plan.finishes,
    placeholder,
  )
  @remaining.plan.smallest[try @remaining.numbers.get(placeholder)]
}

// The number of nodes in the largest finished graph, if there is a largest.
pub fn Grammar.largest_size(self) -> Largest {
  claim never panics

  @remaining.largest_sizes[@remaining.numbers.size]
}

// The most nodes that a placeholder can turn into, or none if the grammar doesn't mention it. For
// an edge, that doesn't count its two ends.
pub fn Grammar.largest_size_of(self, placeholder: Placeholder) -> Largest? {
  claim never panics
  claim (result is not none) == meaning.mentions(@remaining.written, placeholder)

  @remaining.largest_sizes[try @remaining.numbers.get(placeholder)]
}

// Grows a finished graph of at most `budget` nodes. `draw` supplies the random numbers, two for
// each replacement, and the same numbers always give the same graph.
//
// An idle step is one that adds no nodes and could be repeated forever, such as splitting a link
// into two links. There are at most `max_idle_steps` of those, or else at most `budget`.
pub fn Grammar.grow<E>(
  self,
  budget: Int,
  draw: fn() -> u64 fails E,
  max_idle_steps: Size? = none,
) -> Graph fails BudgetTooSmall | E {
  claim terminates
  claim never panics
  claim (fails BudgetTooSmall) == (budget < @smallest_size())
  claim if succeeds { @smallest_size() <= result.nodes.size <= budget }
  claim if succeeds { meaning.leaves_no_placeholder(@remaining.written, result) }
  claim if succeeds { meaning.replaces_nothing_twice(result) }
  claim if succeeds {
    meaning.replacements_are_as_written(@remaining.written, result)
  }

  claim if succeeds { meaning.nodes_are_as_written(@remaining.written, result) }

  // None of the caller's room is held back.
  claim before derivation.derive(_, _, offered, _) {
    offered.nodes == budget and offered.idle_steps == (max_idle_steps else budget)
  }

  limits = Room { nodes: budget, idle_steps: max_idle_steps else budget }
  steps = derivation.derive(@remaining.plan, 0, limits, draw)
  proof steps_fit_templates(@remaining.value, steps)
  graph = assembly.assemble(@remaining.templates, @remaining.routed_labels, steps)
  proof history_is_true(@remaining.written, @remaining.templates, steps, graph)
  graph
}

// Like `grow`, but the graph also has at least `least_size` nodes. Equal numbers ask for an exact
// size. A range that can't be met is refused before any number is drawn.
pub fn Grammar.grow_between<E>(
  self,
  least_size: Int,
  budget: Int,
  draw: fn() -> u64 fails E,
  max_idle_steps: Size? = none,
) -> Graph fails BudgetTooSmall | EmptyRange | NoSizeInRange | E {
  claim (fails BudgetTooSmall) == (budget < @smallest_size())
  claim (fails EmptyRange) == (@smallest_size() <= budget < least_size)
  claim if fails NoSizeInRange(_) { @smallest_size() < least_size <= budget }
  claim if succeeds { least_size <= result.nodes.size <= budget }
  claim if succeeds { meaning.leaves_no_placeholder(@remaining.written, result) }
  claim if succeeds { meaning.replaces_nothing_twice(result) }
  claim if succeeds {
    meaning.replacements_are_as_written(@remaining.written, result)
  }

  claim if succeeds { meaning.nodes_are_as_written(@remaining.written, result) }

  limits = Room { nodes: budget, idle_steps: max_idle_steps else budget }
  steps = steering.derive_between(@remaining.plan, 0, @largest_size(), least_size, limits, draw)
  proof steps_fit_templates(@remaining.value, steps)
  graph = assembly.assemble(@remaining.templates, @remaining.routed_labels, steps)
  proof history_is_true(@remaining.written, @remaining.templates, steps, graph)
  graph
}

// The history refers to rules by name.
fn check_rule_names(templates: [Template]) {
  claim succeeds == every at, each in templates {
    every earlier in 0..at { templates[earlier].rule != each.rule }
  }

  var names = Set<Text?>()
  for each in templates {
    if not names.add(each.rule) {
      fail BadRule { rule: each.rule, mistake: :repeated_rule_name }
    }
  }
}

// Returns the labels that some rule gives heirs of their own. One that no edge has is refused,
// since the edges that a misspelled label was meant for would silently go to the usual heirs.
fn routed_labels_of(templates: [Template]) -> Set<Text> {
  labels = Set.of(templates.flat_map(each => each.edges.map(edge => edge.label)))
  var routed = Set<Text>()
  for each in templates {
    for label in each.incoming.by_label.keys() + each.outgoing.by_label.keys() {
      if not labels.has(label) {
        fail BadRule { rule: each.rule, mistake: :unknown_label(label) }
      }

      routed.add(label)
    }
  }

  routed
}

fn too_large(templates: [Template], large: TooLarge) -> BadRule {
  BadRule { rule: templates[large.production].rule, mistake: :too_large }
}

// The starting graph's own number is left out, since it isn't a placeholder to the user.
fn never_finishes(stuck: [Size], placeholders: [Placeholder]) -> NeverFinishes {
  claim are_named(stuck, placeholders, result.placeholders)

  named = stuck.filter(number => number < placeholders.size)
  NeverFinishes { placeholders: named.map(number => placeholders[number]) }
}
