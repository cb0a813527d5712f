// What a grammar means, in terms of just the rules that its author wrote. Only claims use this.
import ./growth/sizes { Weight }
import ./rules { EdgeRule, NodeRule, Part, Placeholder }

// How claims see a rule of either kind. The starting graph is one with no name, which replaces
// nothing.
pub data Rule { name: Text?, replaces: Placeholder?, fragment: List<Part>, weight: Weight }

pub spec fn rules_of(start: [Part], node_rules: [NodeRule], edge_rules: [EdgeRule]) -> [Rule] {
  [start_rule(start)]
    + node_rules.map(rule => node_rule(rule))
    + edge_rules.map(rule => edge_rule(rule))
}

pub spec fn start_rule(start: [Part]) -> Rule {
  Rule { name: none, replaces: none, fragment: start, weight: 1 }
}

pub spec fn node_rule(rule: NodeRule) -> Rule {
  Rule {
    name: rule.name,
    replaces: :node(rule.replaces),
    fragment: rule.fragment,
    weight: rule.weight,
  }
}

pub spec fn edge_rule(rule: EdgeRule) -> Rule {
  Rule {
    name: rule.name,
    replaces: :edge(rule.replaces),
    fragment: rule.fragment,
    weight: rule.weight,
  }
}

pub spec fn placeholder_of(part: Part) -> Placeholder? {
  match part {
    :placeholder_node(_, label) => :node(label)
    :placeholder_edge(_, label, _) => :edge(label)
    :node(_, _) | :edge(_, _, _) => none
  }
}

pub spec fn has_node_at(fragment: [Part], at: Int, label: Text) -> Bool {
  fragment.get(at) is some(:node(_, written)) and written == label
}

pub spec fn has_placeholder_at(fragment: [Part], at: Int, placeholder: Placeholder) -> Bool {
  fragment.get(at) is some(part) and placeholder_of(part) == placeholder
}

pub spec fn finished_nodes_in(fragment: [Part]) -> Int {
  fragment.count(part => part is :node(_, _))
}

// A fragment's placeholders, with the nodes before the edges.
pub spec fn placeholders_in(fragment: [Part]) -> [Placeholder] {
  placeholder_nodes_in(fragment) + placeholder_edges_in(fragment)
}

pub spec fn placeholder_nodes_in(fragment: [Part]) -> [Placeholder] {
  fragment.flat_map(part => if part is :placeholder_node(_, label) {
    [Placeholder.node(label)]
  } else {
    []
  })
}

pub spec fn placeholder_edges_in(fragment: [Part]) -> [Placeholder] {
  fragment.flat_map(part => if part is :placeholder_edge(_, label, _) {
    [Placeholder.edge(label)]
  } else {
    []
  })
}

pub spec fn mentions(rules: [Rule], placeholder: Placeholder) -> Bool {
  any rule in rules {
    rule.replaces == placeholder or placeholders_in(rule.fragment).has(placeholder)
  }
}
