// Checks which nodes inherit each edge.
import graphgrammar { EdgeRule, Grammar, NodeRule, Origin, Part }
import ./support/building { heirless_rule }

// The edges of a graph, by the labels of their ends. The number 0 takes the first rule that fits.
fn edges_of(grammar: Grammar, budget: Int = 99, number: u64 = 0) -> Text {
  grown = grammar.grow(budget, () => number)
  labels = grown.nodes.map(node => node.label)
  grown.edges.map(edge => "{labels[edge.from]} {edge.label} {labels[edge.to]}").sorted().join(", ")
}

fn pair(incoming: [Text], outgoing: [Text]) -> NodeRule {
  fragment: List<Part> = [:node("a", "A"), :node("b", "B")]
  NodeRule { name: "pair", replaces: "Pair", fragment, incoming, outgoing }
}

fn around_pair(edges: [Part]) -> List<Part> {
  nodes: List<Part> = [:node("s", "S"), :placeholder_node("p", "Pair"), :node("t", "T")]
  nodes + edges
}

test "an edge goes to each heir for its direction, and is dropped if there are none" {
  start = around_pair([:edge("s", "in", "p"), :edge("p", "out", "t")])
  expect edges_of(Grammar.new(start, [pair(["a"], ["b"])])) == "B out T, S in A"
  expect edges_of(Grammar.new(start, [pair(["a", "b"], [])])) == "S in A, S in B"
}

test "a label can have heirs of its own" {
  start = around_pair([:edge("s", "ore", "p"), :edge("s", "gas", "p"), :edge("p", "ore", "t")])
  rule = NodeRule { ..pair(["a"], ["a"]), by_label: [:incoming("ore", ["b"])] }
  expect edges_of(Grammar.new(start, [rule])) == "A ore T, S gas A, S ore B"
}

test "a loop goes from each outgoing heir to each incoming one" {
  start = around_pair([:edge("p", "again", "p")])
  expect edges_of(Grammar.new(start, [pair(["a"], ["a", "b"])])) == "A again A, B again A"
}

test "edges that were written separately stay separate" {
  start = around_pair([:edge("s", "in", "p"), :edge("s", "in", "p")])
  expect edges_of(Grammar.new(start, [pair(["a"], [])])) == "S in A, S in A"
}

test "an inherited edge is handed on when its heir is replaced, and keeps its origin" {
  fragment: List<Part> = [:node("x", "X"), :edge("x", "then", "p"), :placeholder_node("p", "Pair")]
  longer = NodeRule { name: "longer", replaces: "Pair", fragment, incoming: ["x"], outgoing: ["p"] }
  grammar = Grammar.new(around_pair([:edge("p", "out", "t")]), [longer, pair(["a"], ["b"])])
  expect edges_of(grammar, 6) == "B out T, X then A, X then X"
  expect grammar.grow(6, () => 0).edges[0].origin == Origin { step: none, part: 3 }
}

test "heirs share what a placeholder edge grows into, whichever is chosen first" {
  fragment: List<Part> = [:edge("from", "rail", "d"), :node("d", "Depot"), :edge("d", "van", "to")]
  depot = EdgeRule { name: "depot", replaces: "Route", fragment }
  start = around_pair([:placeholder_edge("p", "Route", "t")])
  grammar = Grammar.new(start, [pair([], ["a", "b"])], [depot])
  expect edges_of(grammar, 5, each(0, 1)) == "A rail Depot, B rail Depot, Depot van T"
}

test "each of many heirs gets one copy, and so does each of theirs" {
  count = each(3, 7)
  names = List.filled_by(count, n => "n{n}")
  leaves = NodeRule {
    ..pair(names, names),
    replaces: "Twig",
    fragment: names.map(name => Part.node(name, "Leaf")),
  }

  twigs = NodeRule {
    ..pair(names, names),
    name: "twigs",
    fragment: names.map(name => Part.placeholder_node(name, "Twig")),
  }

  start = around_pair([:edge("s", "in", "p"), :edge("p", "out", "t")])
  grown = Grammar.new(start, [twigs, leaves]).grow(99, () => 0)

  // S and T are the first two nodes.
  incoming = List.filled_by(count * count, n => "0 in {2 + n}")
  outgoing = List.filled_by(count * count, n => "{2 + n} out 1")
  edges = grown.edges.map(edge => "{edge.from} {edge.label} {edge.to}")
  expect edges.sorted() == (incoming + outgoing).sorted()
}

test "a node that vanishes leaves a dead end, where its placeholder edge grew" (numbers: [u64; 4]) {
  start: List<Part> = [
    :node("mine", "Mine"),
    :placeholder_node("shop", "Shop"),
    :placeholder_edge("mine", "Route", "shop"),
  ]

  closed = heirless_rule("closed", "Shop", [])
  sea: List<Part> = [:edge("from", "ship", "p"), :node("p", "Port"), :edge("p", "truck", "to")]
  grammar =
    Grammar.new(start, [closed], [EdgeRule { name: "sea", replaces: "Route", fragment: sea }])
  var drawn = 0
  grown = grammar.grow(5, () => {
    drawn += 1
    numbers[drawn - 1]
  })

  expect grown.nodes.map(node => node.label) == ["Mine", "Port"]
  expect grown.edges.map(edge => "{edge.from} {edge.label} {edge.to}") == ["0 ship 1"]
}
