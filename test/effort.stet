// The work of growing a graph should follow its size, however many rules there are, and however
// they hand on or drop its edges. This draws grammars that grow one long line, since quadratic work
// shows soonest there.
import graphgrammar { Grammar, Inheritance, NodeRule, Part }
import random { Rng }
import tasks
import ../tests/support/building { heirless_rule }
import ./support/trial { Answer, Request, check, nearly_always, report }

const budget = 100_000
const labels: List<Text> = ["x", "y"]

// Each graph takes about 0.2 s and 150 MB.
const limits = tasks.Limits { cpu: :total(3s), memory: 1 << 30 }

fn some_of(edit rng: Rng, names: [Text]) -> List<Text> {
  rng.sample(names, rng.below(names.size + 1))
}

// Gives each kind of edge any of these heirs, in any order.
fn random_rule(
  edit rng: Rng,
  name: Str,
  replaces: Str,
  fragment: [Part],
  heirs: [Text],
) -> NodeRule {
  var by_label = List<Inheritance>()
  for label in labels {
    if rng.chance(0.3) { by_label.push(:incoming(label, some_of(edit rng, heirs))) }
    if rng.chance(0.3) { by_label.push(:outgoing(label, some_of(edit rng, heirs))) }
  }

  incoming = some_of(edit rng, heirs)
  NodeRule { name, replaces, fragment, incoming, outgoing: some_of(edit rng, heirs), by_label }
}

// Finishes a placeholder with one node, or with none.
fn random_ending(edit rng: Rng, name: Str, replaces: Str) -> NodeRule {
  if rng.chance(0.3) { return random_rule(edit rng, name, replaces, [], []) }
  random_rule(edit rng, name, replaces, [:node("a", "End")], ["a"])
}

// Each step adds a node, a placeholder at the side, the rest of the line, and edges among those.
// The start has `variety` more edges on the line, each with a label of its own.
fn random_wiring(edit rng: Rng, variety: Size) -> Grammar {
  names: List<Text> = ["node", "side", "rest"]
  var fragment: List<Part> = [
    :node("node", "Node"),
    :placeholder_node("side", "Side"),
    :placeholder_node("rest", "Line"),
  ]

  for label in labels {
    edge = Part.edge(names[rng.below(3)], label, names[rng.below(3)])
    fragment.extend([edge, edge])
  }

  more = NodeRule {
    ..random_rule(edit rng, "more", "Line", fragment, names),
    weight: nearly_always,
  }

  rules = [more, random_ending(edit rng, "end", "Line"), random_ending(edit rng, "side", "Side")]
  var start: List<Part> = [:placeholder_node("line", "Line"), :placeholder_node("side", "Side")]
  for n in 0..variety {
    start.push(if n % 2 == 0 { :edge("side", "{n}", "line") } else { :edge("line", "{n}", "side") })
  }

  Grammar.new(start, rules)
}

// The placeholders at the side have many rules, of mixed sizes and weights, and some are idle. Many
// may still be open when the room for nodes or for idle steps runs out.
fn random_choices(edit rng: Rng) -> Grammar {
  largest = 1 + rng.below(4)
  recursive_share = rng.float()
  var rules = List.filled_by(50_000, at => {
    var fragment = List.filled_by(rng.below(largest + 1), n => Part.node("{n}", "Node"))
    if rng.chance(recursive_share) { fragment.push(:placeholder_node("side", "Side")) }
    heirless_rule("{at}", "Side", fragment, u32(1 + rng.below(99)))
  })

  more: List<Part> = [
    :node("node", "Node"),
    :placeholder_node("side", "Side"),
    :placeholder_node("rest", "Line"),
  ]

  rules.push(heirless_rule("more", "Line", more, nearly_always))
  rules.extend([heirless_rule("end", "Line", []), heirless_rule("no side", "Side", [])])
  sides = List.filled_by(rng.below(2) * budget, n => Part.placeholder_node("{n}", "Side"))
  Grammar.new(sides + [Part.placeholder_node("line", "Line")], rules)
}

// Some grammars join each node to all the later ones, and then quadratic work is only fair.
fn has_few_edges(grammar: Grammar, variety: Size) -> Bool {
  var rng = random.new(1)
  grown = grammar.grow(100, () => rng.next())
  from_start = grown.edges.count(edge => edge.origin.step is none)
  from_start <= 10 * variety and grown.edges.size - from_start <= 10 * grown.history.size
}

fn fills_budget(answer: Answer) -> Bool { answer is :grown(counts) and counts.nodes >= budget - 1 }

fn main() -> u8 {
  var passed = List<Bool>()
  for seed in 0..100 {
    for variety in [0, 4000] {
      var rng = random.new(seed)
      grammar = random_wiring(edit rng, variety)
      if not has_few_edges(grammar, variety) { continue }
      name = "wiring with {variety} labels"
      passed.push(check(name, limits, () => grammar, Request { budget, seed }, fills_budget))
    }
  }

  for seed in 100..112 {
    var rng = random.new(seed)
    grammar = random_choices(edit rng)
    passed.push(check("choices", limits, () => grammar, Request { budget, seed }, fills_budget))
  }

  if passed.size < 120 { panic("too few of the grammars have few edges") }
  report(passed)
}
