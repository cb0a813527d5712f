// Follows the supplied numbers, and the weights that an author wrote, to the choices that they
// make.
import graphgrammar { EdgeRule, Grammar, Graph, NodeRule, Part, Weight }
import ./support/building { heirless_rule }

type Kind = node | edge

// One placeholder, with a rule for each weight. A rule is named after its position, and makes that
// many nodes.
fn one_choice(kind: Kind, weights: [Weight]) -> Grammar {
  var node_rules = List<NodeRule>(), edge_rules = List<EdgeRule>()
  for at, weight in weights {
    name = "{at}"
    fragment = List.filled_by(at, n => Part.node("n{n}", "N"))
    match kind {
      :node => node_rules.push(heirless_rule(name, "P", fragment, weight))
      :edge => edge_rules.push(EdgeRule { name, replaces: "P", fragment, weight })
    }
  }

  placeholder: Part = match kind {
    :node => :placeholder_node("p", "P")
    :edge => :placeholder_edge("a", "P", "a")
  }

  Grammar.new([:node("a", "A"), placeholder], node_rules, edge_rules)
}

// Grows a graph from these numbers, and then from zeros.
fn grown_from(grammar: Grammar, numbers: [u64], budget: Int = 99) -> Graph {
  var drawn = 0
  grammar.grow(budget, () => {
    drawn += 1
    numbers.get(drawn - 1) else 0
  })
}

fn rule_for(grammar: Grammar, number: u64, budget: Int = 99) -> Text {
  grown_from(grammar, [0, number], budget).history[0].rule
}

// The rules that the numbers below `count` choose.
fn rules_for(grammar: Grammar, count: Size, budget: Int = 99) -> Text {
  List.filled_by(count, number => rule_for(grammar, u64(number), budget)).join("")
}

test "each rule gets its weight's share of the numbers" {
  expect rules_for(one_choice(each(Kind.all), [2, 1, 3]), 12) == "001222001222"
}

test "a rule that doesn't fit gets no share, and one that just fits keeps its own" {
  expect rules_for(one_choice(each(Kind.all), [2, 3, 50]), 10, budget: 2) == "0011100111"
}

test "a weight is 1 unless it's given" {
  node = NodeRule { name: "a", replaces: "P", fragment: [], incoming: [], outgoing: [] }
  node_rules = [node, NodeRule { ..node, name: "b", weight: 2 }]
  expect rules_for(Grammar.new([:placeholder_node("p", "P")], node_rules), 6) == "abbabb"

  edge = EdgeRule { name: "a", replaces: "P", fragment: [] }
  edge_rules = [edge, EdgeRule { ..edge, name: "b", weight: 2 }]
  start: List<Part> = [:node("a", "A"), :placeholder_edge("a", "P", "a")]
  expect rules_for(Grammar.new(start, [], edge_rules), 6) == "abbabb"
}

test "every bit of the second number counts in choosing a rule" {
  bit = each(0..64)

  // Modulo 3, the powers of two go 1, 2, 1, 2, so a bit that was lost would choose rule 0.
  expect rule_for(one_choice(each(Kind.all), [1, 1, 1]), u64(1) << bit) == "{1 + bit % 2}"
}

test "the largest weights share the numbers exactly" {
  most = u32.max_value()
  grammar = one_choice(each(Kind.all), [most, most, most])
  turn = each(0..4)
  first = u64(turn) * u64(most)
  expect rule_for(grammar, each(first, first + u64(most) - 1)) == "{turn % 3}"
}

test "any weights share the numbers in the order of their rules" (
  kind: Kind,
  weights: [Weight; 4],
  rounds: u16,
) {
  grammar = one_choice(kind, weights)
  var first = u64(rounds) * weights.sum(weight => u64(weight))
  for at, weight in weights {
    expect rule_for(grammar, first) == "{at}"
    first += u64(weight)
    expect rule_for(grammar, first - 1) == "{at}"
  }
}

// Which of `count` open placeholders a number picks.
fn picked(count: Size, number: u64) -> Size {
  gone = heirless_rule("gone", "P", [])
  grammar = Grammar.new(List.filled_by(count, n => Part.placeholder_node("p{n}", "P")), [gone])
  grown_from(grammar, [number]).history[0].origin.part
}

test "every bit of the first number counts in picking an open placeholder" {
  bit = each(0..64)
  expect picked(3, u64(1) << bit) == 1 + bit % 2
}

test "any of many open placeholders can be picked" {
  for number in 0..600 { expect picked(300, u64(number)) == number % 300 }
}
