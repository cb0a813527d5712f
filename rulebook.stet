// Checks a grammar's rules, and keeps all that's worked out from them before anything grows.

part proofs/finishing, proofs/history

import ./growth/assembly { Graph }
import ./growth/derivation { Step }
import ./growth/largest { Largest }
import ./growth/numbering { Numbers, start_number }
import ./growth/plan { Plan, Unfinishable }
import ./growth/pruning
import ./growth/sizes { Finish, Production, TooLarge }
import ./growth/template { Template, start_position }
import ./growth/wiring
import ./meaning { Rule }
import ./rules { BadRule, EdgeRule, NeverFinishes, NodeRule, Part, Placeholder }

// A starting graph and some rules, in which every placeholder is known to be able to finish.
//
// The written rules, the templates and the plan's productions are in the same order. The starting
// graph is among them at `start_position`, as the only rule for a placeholder of its own.
pub type Rulebook {
  pub readonly written: ProofOnly<List<Rule>>,
  templates: List<Template>,
  routed_labels: Set<Text>,
  numbers: Numbers,
  pub readonly plan: Plan,
  largest_sizes: List<Largest>,
}
  claim 0 < @templates.size == @plan.productions.size and @plan.smallest.size == @numbers.size + 1
  claim @largest_sizes.size == @plan.smallest.size
  claim template.are_of(@templates, @written) and template.are_sound(@templates)
  claim meaning.have_distinct_names(@written)
  claim numbering.is_of(@written, @numbers, @plan.productions)

// Refuses the first mistake in the rules, or else every placeholder that can never finish.
pub fn Rulebook.checked(start: [Part], node_rules: [NodeRule], edge_rules: [EdgeRule]) -> Rulebook
    fails BadRule | NeverFinishes {
  spec written = meaning.rules_of(start, node_rules, edge_rules)
  claim if succeeds { result.written == written }
  claim if succeeds {
    every each: Placeholder { not meaning.never_finishes(written, each) }
  }

  claim if fails NeverFinishes(report) { meaning.is_true_report(written, report.placeholders) }

  templates = template.of_all(start, node_rules, edge_rules)
  check_rule_names(templates)
  routed_labels = routed_labels_of(templates)
  Rulebook.new(templates, routed_labels, proof_only(written))
}

// Works out the sizes for rules whose names and fragments have been checked.
fn Rulebook.new(
  take templates: List<Template>,
  take routed_labels: Set<Text>,
  written: ProofOnly<List<Rule>>,
) -> Rulebook fails BadRule | NeverFinishes {
  proved require templates.size > 0 and meaning.have_distinct_names(written)
  proved require template.are_of(templates, written) and template.are_sound(templates)

  claim if succeeds { result.written == written }
  claim if succeeds {
    every each: Placeholder { not meaning.never_finishes(written, each) }
  }

  claim if fails NeverFinishes(report) { meaning.is_true_report(written, report.placeholders) }

  (numbers, productions) = numbering.number(templates, written)
  spec numbered = productions
  plan = Plan.new(start_number(numbers) + 1, productions) catch e {
    match e {
      TooLarge(large) => fail too_large(templates, large)
      Unfinishable(stuck) => {
        report = never_finishes(stuck.placeholders, numbers.keys())
        proof report_is_true(written, numbers, numbered, stuck, report.placeholders)
        fail report
      }
    }
  }

  proof all_can_finish(written, numbers, plan)
  largest_sizes = largest.largest_sizes(plan)
  Rulebook { written, templates, routed_labels, numbers, plan, largest_sizes }
}

// The first of these names that no rule has.
pub fn Rulebook.first_unknown(self, names: [Text]) -> Text? {
  claim result == meaning.first_unknown(@written, names)

  known = Set.of(@templates.map(each => each.rule))
  names.first_where(each => not known.has(each))
}

// Leaves out the rules with these names, and those that can't be finished without them.
pub fn Rulebook.without(self, listed: Set<Text>) -> Rulebook fails BadRule | NeverFinishes {
  claim if succeeds {
    every rule in result.written {
      @written.has(rule) and not meaning.is_listed(rule.name, listed)
    }
  }

  allowed = unlisted(@templates, listed)
  finishable = pruning.finishable(@plan, allowed) catch TooLarge(large) {
    fail too_large(@templates, large)
  }

  // If the start can't finish, the rules that are stuck stay in, so that the refusal tells of them.
  can_start_finish = finishable.first() == start_position
  @with_only(if can_start_finish { finishable } else { allowed })
}

// The routed labels aren't checked again, since a label's only edges may have been left out.
fn Rulebook.with_only(self, kept: [Size]) -> Rulebook fails BadRule | NeverFinishes {
  proved require kept.first() == start_position and pruning.are_positions(kept, @templates.size)

  spec written = kept.map(at => @written[at])
  claim if succeeds { result.written == written }

  Rulebook.new(kept.map(at => @templates[at]), @routed_labels, proof_only(written))
}

pub fn Rulebook.smallest_size(self) -> Int {
  claim meaning.is_smallest(@written, none, result)

  proof start_is_one_rule(@written, @numbers, @plan.productions, @plan.finishes)
  proof finish_is_true(@written, @numbers, @plan.productions, @plan.finishes, none)
  @plan.smallest_with(start_position)
}

pub fn Rulebook.smallest_size_of(self, placeholder: Placeholder) -> Size? {
  claim (result is not none) == meaning.mentions(@written, placeholder)
  claim if result is some(size) { meaning.is_smallest(@written, placeholder, size) }

  proof finish_is_true(@written, @numbers, @plan.productions, @plan.finishes, placeholder)
  @plan.smallest[try @numbers.get(placeholder)]
}

pub fn Rulebook.largest_size(self) -> Largest { @largest_sizes[start_number(@numbers)] }

pub fn Rulebook.largest_size_of(self, placeholder: Placeholder) -> Largest? {
  claim (result is not none) == meaning.mentions(@written, placeholder)

  @largest_sizes[try @numbers.get(placeholder)]
}

// The graph that a finished derivation makes.
pub fn Rulebook.graph_of(self, steps: [Step]) -> Graph {
  proved require derivation.is_complete(@plan, steps)
    and steps.first()?.production == start_position

  claim never panics
  claim result.nodes.size == derivation.nodes_made(@plan, steps)
  claim meaning.leaves_no_placeholder(@written, result) and meaning.replaces_nothing_twice(result)
  claim meaning.replacements_are_as_written(@written, result)
  claim meaning.nodes_are_as_written(@written, result)

  proof steps_fit_templates(self, steps)
  graph = assembly.assemble(@templates, @routed_labels, steps)
  proof history_is_true(@written, @templates, steps, graph)
  graph
}

// The positions of the templates whose names aren't among these.
fn unlisted(templates: [Template], listed: Set<Text>) -> List<Size> {
  claim pruning.are_positions(result, templates.size)
  claim every at, each in templates { result.has(at) != meaning.is_listed(each.rule, listed) }

  var positions = List<Size>()
  for at, each in templates {
    if each.rule is some(name) and listed.has(name) { continue }
    positions.push(at)
  }

  positions
}

// The history refers to rules by name.
fn check_rule_names(templates: [Template]) {
  claim succeeds == every at, each in templates {
    every earlier in 0..at { templates[earlier].rule != each.rule }
  }

  var names = Set<Text?>()
  for each in templates {
    if not names.add(each.rule) {
      fail BadRule { rule: each.rule, mistake: :repeated_rule_name }
    }
  }
}

// Returns the labels that some rule gives heirs of their own. One that no edge has is refused,
// since the edges that a misspelled label was meant for would silently go to the usual heirs.
fn routed_labels_of(templates: [Template]) -> Set<Text> {
  labels = Set.of(templates.flat_map(each => each.edges.map(edge => edge.label)))
  var routed = Set<Text>()
  for each in templates {
    for label in each.incoming.by_label.keys() + each.outgoing.by_label.keys() {
      if not labels.has(label) {
        fail BadRule { rule: each.rule, mistake: :unknown_label(label) }
      }

      routed.add(label)
    }
  }

  routed
}

fn too_large(templates: [Template], large: TooLarge) -> BadRule {
  BadRule { rule: templates[large.production].rule, mistake: :too_large }
}

// The starting graph's own number is left out, since it isn't a placeholder to the user.
fn never_finishes(stuck: [Size], placeholders: [Placeholder]) -> NeverFinishes {
  claim are_named(stuck, placeholders, result.placeholders)

  named = stuck.filter(number => number < placeholders.size)
  NeverFinishes { placeholders: named.map(number => placeholders[number]) }
}
