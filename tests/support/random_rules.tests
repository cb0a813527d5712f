// Draws grammars with node rules, edge rules and heirs of every kind.
import graphgrammar { EdgeRule, Grammar, Inheritance, NodeRule, Part }
import random { Rng }

// A node and an edge placeholder share the label P, and a finished edge and a placeholder share x.
pub const node_placeholders: List<Text> = ["P", "Q", "R"]
pub const edge_placeholders: List<Text> = ["P", "x"]
const edge_labels: List<Text> = ["x", "y", "plain", "simple"]
const routed_labels: List<Text> = ["x", "y"]  // The others never have heirs of their own.

pub data Rules { start: List<Part>, nodes: List<NodeRule> = [], edges: List<EdgeRule> = [] }

// How many nodes a budget has beyond the smallest size.
pub type Spare = Int where 0 <= it <= 40

pub fn Rules.grammar(self) -> Grammar { Grammar.new(@start, @nodes, @edges) }

pub fn pick(edit rng: Rng, texts: [Text]) -> Text { texts[rng.below(texts.size)] }

fn some_of(edit rng: Rng, names: [Text]) -> List<Text> {
  rng.sample(names, rng.choice([0, 1, 1, 1, 1, 2, 2, 3]) else panic("the list isn't empty"))
}

fn random_names(edit rng: Rng) -> List<Text> { List.filled_by(rng.below(4), n => "n{n}") }

fn random_fragment(edit rng: Rng, names: [Text], ends: [Text], open_share: F64) -> List<Part> {
  var parts = List<Part>()
  for name in names {
    is_open = rng.chance(open_share)
    parts.push(
      if is_open {
        :placeholder_node(name, pick(edit rng, node_placeholders))
      } else {
        :node(name, "N{rng.below(9)}")
      }
    )
  }

  all = names + ends
  for _ in 0..if all.is_empty() { 0 } else { rng.below(6) } {
    (source, target) = (pick(edit rng, all), pick(edit rng, all))
    if rng.chance(open_share / 2.0) {
      parts.push(:placeholder_edge(source, pick(edit rng, edge_placeholders), target))
    } else {
      parts.push(:edge(source, pick(edit rng, edge_labels), target))
    }
  }

  rng.shuffle(edit parts)
  parts
}

// Each placeholder's last rule has no placeholders in it, so the grammar is always accepted.
pub fn random_rules(edit rng: Rng) -> Rules {
  var rules = Rules { start: random_fragment(edit rng, ["a", "b", "c"], [], 0.8) }
  rules.start.extend([:edge("a", "x", "b"), :edge("b", "y", "c")])
  for turn, open_share in [0.7, 0.5, 0.0] {
    for replaces in node_placeholders {
      names = random_names(edit rng)
      var by_label = List<Inheritance>()
      for label in routed_labels {
        if rng.chance(0.3) { by_label.push(:incoming(label, some_of(edit rng, names))) }
        if rng.chance(0.3) { by_label.push(:outgoing(label, some_of(edit rng, names))) }
      }

      rules.nodes.push(NodeRule {
        name: "node {replaces} {turn}",
        replaces,
        fragment: random_fragment(edit rng, names, [], open_share),
        incoming: some_of(edit rng, names),
        outgoing: some_of(edit rng, names),
        by_label,
        weight: u32(5 - 2 * turn),
      })
    }

    for replaces in edge_placeholders {
      fragment = random_fragment(edit rng, random_names(edit rng), ["from", "to"], open_share)
      rules.edges.push(EdgeRule { name: "edge {replaces} {turn}", replaces, fragment })
    }
  }

  rules
}
