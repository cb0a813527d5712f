// What a grammar means, in terms of just the rules that its author wrote. Only claims use this.
import ./growth/assembly { Graph, Origin }
import ./growth/sizes { Weight }
import ./rules { EdgeRule, NodeRule, Part, Placeholder }

// How claims see a rule of either kind. The starting graph is one with no name, which replaces
// nothing.
pub data Rule { name: Text?, replaces: Placeholder?, fragment: List<Part>, weight: Weight }

pub spec fn rules_of(start: [Part], node_rules: [NodeRule], edge_rules: [EdgeRule]) -> [Rule] {
  [start_rule(start)]
    + node_rules.map(rule => node_rule(rule))
    + edge_rules.map(rule => edge_rule(rule))
}

pub spec fn start_rule(start: [Part]) -> Rule {
  Rule { name: none, replaces: none, fragment: start, weight: 1 }
}

pub spec fn node_rule(rule: NodeRule) -> Rule {
  Rule {
    name: rule.name,
    replaces: :node(rule.replaces),
    fragment: rule.fragment,
    weight: rule.weight,
  }
}

pub spec fn edge_rule(rule: EdgeRule) -> Rule {
  Rule {
    name: rule.name,
    replaces: :edge(rule.replaces),
    fragment: rule.fragment,
    weight: rule.weight,
  }
}

pub spec fn placeholder_of(part: Part) -> Placeholder? {
  match part {
    :placeholder_node(_, label) => :node(label)
    :placeholder_edge(_, label, _) => :edge(label)
    :node(_, _) | :edge(_, _, _) => none
  }
}

pub spec fn has_node_at(fragment: [Part], at: Int, label: Text) -> Bool {
  fragment.get(at) is some(:node(_, written)) and written == label
}

pub spec fn has_placeholder_at(fragment: [Part], at: Int, placeholder: Placeholder) -> Bool {
  fragment.get(at) is some(part) and placeholder_of(part) == placeholder
}

pub spec fn finished_nodes_in(fragment: [Part]) -> Int {
  fragment.count(part => part is :node(_, _))
}

// A fragment's placeholders, with the nodes before the edges.
pub spec fn placeholders_in(fragment: [Part]) -> [Placeholder] {
  placeholder_nodes_in(fragment) + placeholder_edges_in(fragment)
}

pub spec fn placeholder_nodes_in(fragment: [Part]) -> [Placeholder] {
  fragment.flat_map(part => if part is :placeholder_node(_, label) {
    [Placeholder.node(label)]
  } else {
    []
  })
}

pub spec fn placeholder_edges_in(fragment: [Part]) -> [Placeholder] {
  fragment.flat_map(part => if part is :placeholder_edge(_, label, _) {
    [Placeholder.edge(label)]
  } else {
    []
  })
}

pub spec fn mentions(rules: [Rule], placeholder: Placeholder) -> Bool {
  any rule in rules {
    rule.replaces == placeholder or placeholders_in(rule.fragment).has(placeholder)
  }
}

// Any way at all to finish a placeholder: the position of a rule, and a way to finish each of the
// placeholders in its fragment.
pub spec data Way { rule: Int, inner: List<Way> }

// In these three, a `goal` of none stands for the whole graph.
pub spec fn finishes(rules: [Rule], way: Way, goal: Placeholder?) -> Bool {
  rules.get(way.rule) is some(rule)
    and rule.replaces == goal
    and way.inner.size == placeholders_in(rule.fragment).size
    and every at, inner in way.inner { finishes(rules, inner, placeholders_in(rule.fragment)[at]) }
}

pub spec fn can_finish(rules: [Rule], goal: Placeholder?) -> Bool {
  any way: Way { finishes(rules, way, goal) }
}

// Whether some way to finish has this many nodes, and none has fewer.
pub spec fn is_smallest(rules: [Rule], goal: Placeholder?, size: Int) -> Bool {
  (any way: Way {
    finishes(rules, way, goal) and node_count(rules, way) == size
  })
    and every way: Way {
      if finishes(rules, way, goal) { node_count(rules, way) >= size }
    }
}

pub spec fn node_count(rules: [Rule], way: Way) -> Int {
  rule = rules.get(way.rule) else return 0
  finished_nodes_in(rule.fragment) + way.inner.sum(inner => node_count(rules, inner))
}

pub spec fn never_finishes(rules: [Rule], placeholder: Placeholder) -> Bool {
  mentions(rules, placeholder) and not can_finish(rules, placeholder)
}

// Whether some placeholders can never finish, and these are just those.
pub spec fn is_true_report(rules: [Rule], reported: [Placeholder]) -> Bool {
  reported.size > 0
    and every each: Placeholder { reported.has(each) == never_finishes(rules, each) }
}

pub spec fn have_distinct_names(rules: [Rule]) -> Bool {
  every at, rule in rules {
    every earlier in 0..at { rules[earlier].name != rule.name }
  }
}

// The starting graph has no name, so it's never listed.
pub spec fn is_listed(rule_name: Text?, names: Set<Text>) -> Bool {
  rule_name is some(name) and names.has(name)
}

// The first of these names that no rule has.
pub spec fn first_unknown(rules: [Rule], names: [Text]) -> Text? {
  names.first_where(name => not rules.any(rule => rule.name == name))
}

// The rule that a graph's history names for a step. The starting graph is step 0, and the history
// follows it.
pub spec fn rule_used(rules: [Rule], graph: Graph, step: Int) -> Rule? {
  rules.first_where(rule => rule.name == graph.history.get(step - 1)?.rule)
}

// Whether each node was written, with its label, where its origin says.
pub spec fn nodes_are_as_written(rules: [Rule], graph: Graph) -> Bool {
  every node in graph.nodes {
    rule_used(rules, graph, node.origin.maker()) is some(maker)
      and has_node_at(maker.fragment, node.origin.part, node.label)
  }
}

// Whether each replacement is of a placeholder that was written where its origin says, and by a
// rule for that placeholder.
pub spec fn replacements_are_as_written(rules: [Rule], graph: Graph) -> Bool {
  every at, entry in graph.history {
    rule_used(rules, graph, entry.origin.maker()) is some(maker)
      and has_placeholder_at(maker.fragment, entry.origin.part, entry.replaced)
      and rule_used(rules, graph, at + 1) is some(rule)
      and rule.replaces == entry.replaced
  }
}

// Whether the history replaces each placeholder in the start, and in each fragment that it uses.
pub spec fn leaves_no_placeholder(rules: [Rule], graph: Graph) -> Bool {
  every step in 0..=graph.history.size {
    rule_used(rules, graph, step) is some(rule) and every at, part in rule.fragment {
      placeholder_of(part) is none or is_replaced(graph, step, at)
    }
  }
}

pub spec fn is_replaced(graph: Graph, step: Int, part: Int) -> Bool {
  any entry in graph.history { entry.origin.is_at(step, part) }
}

pub spec fn replaces_nothing_twice(graph: Graph) -> Bool {
  every at, entry in graph.history {
    every earlier in 0..at { graph.history[earlier].origin != entry.origin }
  }
}
