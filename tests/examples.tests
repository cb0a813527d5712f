// Small grammars whose sizes are easy to work out by hand.
import graphgrammar { EdgeRule, Grammar, NodeRule, Part, Weight }

pub fn parts(nodes: Size, holes: [Text]) -> List<Part> {
  List.filled_by(nodes, n => Part.node("node {n}", "Node"))
    + List.filled_by(holes.size, n => Part.placeholder_node("hole {n}", holes[n]))
}

pub fn rule(name: Str, replaces: Str, nodes: Size, holes: [Text], weight: Weight = 1) -> NodeRule {
  NodeRule { name, replaces, fragment: parts(nodes, holes), incoming: [], outgoing: [], weight }
}

pub fn chain() -> Grammar {
  Grammar.new(parts(0, ["S"]), [rule("stop", "S", 1, []), rule("more", "S", 1, ["S"])])
}

pub fn odd_sizes() -> Grammar {
  Grammar.new(parts(0, ["T"]), [rule("leaf", "T", 1, []), rule("fork", "T", 1, ["T", "T"])])
}

pub fn village() -> Grammar {
  rules = [rule("hut", "P", 1, []), rule("house", "P", 3, [], 5), rule("hall", "P", 4, [], 2)]
  Grammar.new(parts(0, ["P", "P"]), rules)
}

// Only the idle rule "split" makes room for a second inn.
pub fn inns() -> Grammar {
  link = Part.placeholder_edge("from", "L", "to")
  inn: List<Part> = [:node("inn", "Inn"), :edge("from", "road", "inn"), :edge("inn", "road", "to")]
  Grammar.new(
    [:node("a", "Town"), :node("b", "Town"), :placeholder_edge("a", "L", "b")],
    [],
    [
      EdgeRule { name: "plain", replaces: "L", fragment: [:edge("from", "road", "to")] },
      EdgeRule { name: "inn", replaces: "L", fragment: inn },
      EdgeRule { name: "split", replaces: "L", fragment: [link, link] },
    ],
  )
}

// The placeholder "n" turns into two of the one before, for each n up to `most`.
pub fn doublings(most: Size) -> List<NodeRule> {
  List.filled_by(most, n => rule("double {n}", "{n + 1}", 0, ["{n}", "{n}"]))
}
