// Grows a quest, and prints its outline and its history. The arguments are a seed, a budget and,
// if you like, a least size.
import graph
import graphgrammar { Edge, EdgeRule, Grammar, Graph, NodeRule, Part }
import random

const task_rules: List<NodeRule> = [
  // The player may take either branch, so both inherit the way in.
  NodeRule {
    name: "two ways",
    replaces: "Task",
    weight: 3,
    fragment: [
      :node("bold", "Storm the gate"),
      :node("sly", "Bribe the porter"),
      :placeholder_node("inside", "Task"),
      :edge("bold", "then", "inside"),
      :edge("sly", "then", "inside"),
    ],
    incoming: ["bold", "sly"],
    outgoing: ["inside"],
  },
  NodeRule {
    name: "lock and key",
    replaces: "Task",
    weight: 4,
    fragment: [
      :placeholder_node("search", "Task"),
      :node("key", "Take the key"),
      :placeholder_node("vault", "Vault"),
      :edge("search", "then", "key"),
      :placeholder_edge("key", "Journey", "vault"),
      :edge("key", "unlocks", "vault"),
    ],
    incoming: ["search"],
    outgoing: ["vault"],
  },
  // The player meets the warden first, but the key still fits the door.
  NodeRule {
    name: "ambush",
    replaces: "Vault",
    fragment: [
      :node("guard", "Defeat the warden"),
      :node("door", "Open the vault"),
      :edge("guard", "then", "door"),
    ],
    incoming: ["guard"],
    outgoing: ["door"],
    by_label: [:incoming("unlocks", ["door"])],
  },
  scene("Vault", "Open the crypt"),
  scene("Task", "Answer the sphinx"),
  scene("Task", "Free the prisoner"),
  scene("Task", "Track the wolves"),
]

const journey_rules: List<EdgeRule> = [
  EdgeRule {
    name: "direct",
    replaces: "Journey",
    weight: 2,
    fragment: [:edge("from", "then", "to")],
  },
  EdgeRule {
    name: "ferry",
    replaces: "Journey",
    fragment: [
      :edge("from", "then", "ferry"),
      :node("ferry", "Cross the river"),
      :edge("ferry", "then", "to"),
    ],
  },
  EdgeRule {
    name: "detour",
    replaces: "Journey",
    fragment: [
      :edge("from", "then", "task"),
      :placeholder_node("task", "Task"),
      :placeholder_edge("task", "Journey", "to"),
    ],
  },
]

// A rule that finishes a placeholder with a single node.
fn scene(replaces: Str, label: Str) -> NodeRule {
  fragment: List<Part> = [:node("scene", label)]
  NodeRule {
    name: label.lower_ascii(),
    replaces,
    fragment,
    incoming: ["scene"],
    outgoing: ["scene"],
  }
}

pub fn quests() -> Grammar {
  start: List<Part> = [
    :node("call", "Hear the rumor"),
    :placeholder_node("task", "Task"),
    :node("end", "Claim the crown"),
    :placeholder_edge("call", "Journey", "task"),
    :placeholder_edge("task", "Journey", "end"),
  ]

  Grammar.new(start, task_rules, journey_rules)
}

// Numbers the scenes so that each comes after those that lead to it.
fn print_outline(quest: Graph) {
  var earlier = List.filled(quest.nodes.size, List<Int>())
  var leaving = List.filled(quest.nodes.size, List<Edge>())
  for edge in quest.edges {
    earlier[edge.to].push(edge.from)
    leaving[edge.from].push(edge)
  }

  order = graph.Graph.of_lists(earlier).reverse_toposort()
  var numbers = List.filled(order.size, 0)
  for at, node in order { numbers[node] = at + 1 }
  for node in order {
    exits = leaving[node].map(edge => "{edge.label} {numbers[edge.to]}").sorted().join(", ")
    number = "{numbers[node]}".pad_start(3)
    Console.print("{number}. {quest.nodes[node].label.pad_end(20)}{exits}".trim_end())
  }
}

// A large quest is many thousands of levels deep, so levels beyond this one are numbered instead.
const deepest_indent = 100

fn print_history(quest: Graph) {
  var children = List.filled(quest.history.size, List<Size>()), waiting = List<(Size, Int)>()
  for at, step in reverse quest.history {
    if step.origin.step is some(parent) { children[parent].push(at) } else { waiting.push((at, 1)) }
  }

  while waiting.pop() is some((at, level)) {
    indent = if level <= deepest_indent { "  ".repeat(level) } else { "level {level}: " }
    Console.print("{indent}{quest.history[at].replaced}: {quest.history[at].rule}")
    for child in children[at] { waiting.push((child, level + 1)) }
  }
}

fn main() -> u8 {
  numbers = Env.args().map(arg => arg.to_int())
  (seed, budget, least_size) = match numbers {
    [] => (7, 12, 0)
    [some(first), some(second)] => (first, second, 0)
    [some(first), some(second), some(third)] => (first, second, third)
    else => {
      Log.line("usage: demo [SEED BUDGET [LEAST_SIZE]]")
      return 2
    }
  }

  var rng = random.new(seed)
  quest = quests().grow_between(least_size, budget, () => rng.next())
  Console.print("Outline")
  print_outline(quest)
  Console.print("\nHistory")
  print_history(quest)
  0
}
