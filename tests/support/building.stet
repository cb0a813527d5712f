// Short ways to write rules. The scripts in test/ use these too, so this isn't a .tests file.
import graphgrammar { Grammar, NodeRule, Part, Weight }

// A rule with no heirs, which drops the placeholder's edges.
pub fn heirless_rule(name: Str, replaces: Str, fragment: [Part], weight: Weight = 1) -> NodeRule {
  NodeRule { name, replaces, fragment, incoming: [], outgoing: [], weight }
}

// So many finished nodes, and a placeholder node for each of these labels.
pub fn parts(nodes: Size, holes: [Text]) -> List<Part> {
  List.filled_by(nodes, n => Part.node("node {n}", "Node"))
    + List.filled_by(holes.size, n => Part.placeholder_node("hole {n}", holes[n]))
}

// A rule for where only sizes matter.
pub fn rule(name: Str, replaces: Str, nodes: Size, holes: [Text], weight: Weight = 1) -> NodeRule {
  heirless_rule(name, replaces, parts(nodes, holes), weight)
}

// The same, for `grammar_of` to name.
pub fn unnamed(replaces: Str, nodes: Size, holes: [Text], weight: Weight = 1) -> NodeRule {
  rule("", replaces, nodes, holes, weight)
}

// Starts from these placeholders, and names each rule after its position.
pub fn grammar_of(start: [Text], rules: [NodeRule]) -> Grammar {
  named = List.filled_by(rules.size, at => NodeRule { ..rules[at], name: "{at}" })
  Grammar.new(parts(0, start), named)
}

// The rule "one" makes D0 a node, and "double n" makes Dn two of the one before, up to `height`. So
// by these rules alone, Dn has 2^n nodes, and "double 57" is the first that's too large.
pub fn tower(height: Size) -> List<NodeRule> {
  doubles = List.filled_by(height, n => rule("double {n + 1}", "D{n + 1}", 0, ["D{n}", "D{n}"]))
  [rule("one", "D0", 1, [])] + doubles
}
