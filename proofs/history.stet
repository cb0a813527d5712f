// Why a derivation's steps can be assembled, and why the history is true of the author's rules.

part of rulebook

proof fn steps_fit_templates(rulebook: Rulebook, steps: [Step]) {
  require derivation.is_complete(rulebook.plan, steps)
    and steps.first()?.production == start_position

  claim wiring.fit(rulebook.templates, steps)

  unfold derivation.is_complete(rulebook.plan, steps)
  numbering.numbers_are_distinct(rulebook.numbers)
  prove every at, each in rulebook.templates {
    production = rulebook.plan.productions[at]
    production.placeholder == numbering.number_of(rulebook.numbers, each.replaces)
      and production.holes.size == each.holes.size
      and every index, hole in each.holes {
        rulebook.numbers.get(hole.placeholder) == production.holes[index]
      }
  }
}

// What `assemble` is given, and what it claims of its graph.
spec fn is_assembled(rules: [Rule], templates: [Template], steps: [Step], graph: Graph) -> Bool {
  template.are_of(templates, rules)
    and meaning.have_distinct_names(rules)
    and wiring.fit(templates, steps)
    and graph.history.size == steps.size - 1
    and assembly.records(graph.history, templates, steps)
    and every node in graph.nodes { assembly.is_made_by(node, templates, steps) }
}

proof fn history_is_true(rules: [Rule], templates: [Template], steps: [Step], graph: Graph) {
  require is_assembled(rules, templates, steps, graph)

  claim meaning.nodes_are_as_written(rules, graph)
  claim meaning.replacements_are_as_written(rules, graph)
  claim meaning.leaves_no_placeholder(rules, graph)
  claim meaning.replaces_nothing_twice(graph)

  // No two rules share a name, so the one that the history names is the one that was used.
  prove every at, step in steps {
    meaning.rule_used(rules, graph, at) == rules[step.production]
  }

  prove every at, step in steps {
    every position, part in rules[step.production].fragment {
      if meaning.placeholder_of(part) is not none { meaning.is_replaced(graph, at, position) }
    }
  } by {
    placeholder_is_replaced(rules, templates, steps, graph, at)
  }

  prove every at, entry in graph.history {
    every earlier in 0..at { graph.history[earlier].origin != entry.origin }
  } by {
    origins_differ(rules, templates, steps, graph, earlier, at)
  }
}

proof fn placeholder_is_replaced(
  rules: [Rule],
  templates: [Template],
  steps: [Step],
  graph: Graph,
  at: Int,
) {
  require is_assembled(rules, templates, steps, graph) and 0 <= at < steps.size

  claim every hole in templates[steps[at].production].holes {
    meaning.is_replaced(graph, at, hole.part)
  }
}

proof fn origins_differ(
  rules: [Rule],
  templates: [Template],
  steps: [Step],
  graph: Graph,
  first: Int,
  second: Int,
) {
  require is_assembled(rules, templates, steps, graph) and 0 <= first < second < graph.history.size

  claim graph.history[first].origin != graph.history[second].origin

  if steps[first + 1].fills is some(slot) {
    prove derivation.times_filled(steps, slot.step, slot.hole) == 1
  }
}
