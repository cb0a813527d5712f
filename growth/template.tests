import ../rules { Inheritance }

fn gate() -> NodeRule {
  NodeRule {
    name: "gate",
    replaces: "Quest",
    fragment: [
      :edge("door", "then", "rest"),
      :node("door", "Door"),
      :placeholder_node("rest", "Quest"),
    ],
    incoming: ["door"],
    outgoing: ["rest"],
  }
}

test "an edge may be written above its nodes" {
  template = of_node_rule(gate())
  expect template.nodes == [FinishedNode { part: 1, label: "Door" }]
  expect template.holes == [Hole { part: 2, placeholder: :node("Quest"), ends: none }]
  expect template.edges == [FinishedEdge { part: 0, label: "then", from: :node(0), to: :hole(0) }]
}

test "a label's own heirs only apply in their direction" {
  template = of_node_rule(NodeRule { ..gate(), by_label: [:incoming("key", ["rest", "door"])] })
  expect template.incoming.of("key") == [:hole(0), :node(0)]
  expect template.incoming.of("then") == [:node(0)]
  expect template.outgoing.of("key") == [:hole(0)]
}

test "only an edge rule can name the ends of an edge" {
  fragment: List<Part> = [:placeholder_edge("to", "Road", "from")]
  template = of_edge_rule(EdgeRule { name: "back", replaces: "Road", fragment })
  expect template.holes == [Hole { part: 0, placeholder: :edge("Road"), ends: (:to, :from) }]
  expect of_node_rule(NodeRule { ..gate(), fragment }) fails BadRule {
    mistake: :unknown_node("to"),
    ..,
  }

  expect of_start(fragment) fails BadRule { rule: none, mistake: :unknown_node("to") }
}

test "a name stands for one node" {
  expect of_start([:node("a", "A"), :placeholder_node("a", "B")]) fails BadRule {
    rule: none,
    mistake: :repeated_node("a"),
  }

  rule = EdgeRule { name: "inn", replaces: "Road", fragment: [:node("from", "Inn")] }
  expect of_edge_rule(rule) fails BadRule { rule: "inn", mistake: :repeated_node("from") }
}

fn mistake_in(rule: NodeRule) -> Mistake? {
  _ = of_node_rule(rule) catch e { return e.mistake }
  none
}

test "heirs have to be in the fragment, and are only given once" {
  expect mistake_in(NodeRule { ..gate(), outgoing: ["rst"] }) == :unknown_node("rst")
  expect mistake_in(NodeRule { ..gate(), by_label: [:outgoing("key", ["x"])] })
    == :unknown_node("x")
  expect mistake_in(NodeRule { ..gate(), incoming: ["door", "door"] }) == :repeated_heir("door")

  twice: List<Inheritance> = [:incoming("key", []), :incoming("key", ["door"])]
  expect mistake_in(NodeRule { ..gate(), by_label: twice }) == :repeated_label("key")
  both_ways: List<Inheritance> = [:incoming("key", []), :outgoing("key", ["door"])]
  expect mistake_in(NodeRule { ..gate(), by_label: both_ways }) is none
}
