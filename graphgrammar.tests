import random

// A rule that drops the placeholder's edges.
fn rule(name: Str, replaces: Str, fragment: [Part]) -> NodeRule {
  NodeRule { name, replaces, fragment, incoming: [], outgoing: [] }
}

fn trip() -> Grammar {
  Grammar.new(
    [
      :node("home", "Home"),
      :placeholder_node("goal", "Town"),
      :placeholder_edge("home", "Way", "goal"),
    ],
    [rule("town", "Town", [:node("gate", "Gate"), :node("inn", "Inn")])],
    [EdgeRule { name: "ferry", replaces: "Way", fragment: [:node("ferry", "Ferry")] }],
  )
}

test "the smallest size counts what nodes and edges turn into" {
  expect trip().smallest_size() == 4
  expect trip().smallest_size_of(:node("Town")) == 2 and trip().smallest_size_of(:edge("Way")) == 1
  expect trip().smallest_size_of(:edge("Town")) is none
}

test "each placeholder that can never finish is reported, even if the start doesn't lead to it" {
  node_rules = [
    rule("end", "Quest", [:node("a", "Win")]),
    rule("maze", "Quest", [:placeholder_node("a", "Maze")]),
    rule("deeper", "Maze", [:node("a", "Room"), :placeholder_node("b", "Maze")]),
    rule("unused", "Camp", [:node("a", "Tent"), :placeholder_edge("a", "Quest", "a")]),
  ]

  _ = Grammar.new(
    [:placeholder_node("a", each("Quest", "Maze"))],
    node_rules,
  ) catch NeverFinishes(e) {
    expect "{e}" == `these placeholders can never finish: node "Maze", node "Camp", edge "Quest"`
    return
  }

  expect false
}

test "a mistake in a rule is reported before a placeholder that can never finish" {
  start: List<Part> = [:placeholder_node("a", "Maze")]
  town = rule("town", "Town", [])
  expect Grammar.new(start, [town, town]) fails BadRule { .. }
  expect Grammar.new(start, [town]) fails NeverFinishes { placeholders: [:node("Maze")] }
}

test "two rules can't share a name" {
  edge_rules = [EdgeRule { name: "a", replaces: "Way", fragment: [] }]
  expect Grammar.new([], [rule("a", "Town", [])], edge_rules) fails BadRule {
    rule: "a",
    mistake: :repeated_rule_name,
  }
}

test "heirs can't be given for a label that no finished edge has" {
  start: List<Part> = [:node("a", "A"), :edge("a", "road", "a"), :placeholder_edge("a", "Way", "a")]
  edge_rules = [EdgeRule { name: "nothing", replaces: "Way", fragment: [] }]
  label = each("raod", "Way")
  inheritance = each(Inheritance.incoming(label, []), Inheritance.outgoing(label, []))
  town = NodeRule { ..rule("town", "Town", []), by_label: [inheritance] }
  expect Grammar.new(start, [town], edge_rules) fails BadRule {
    rule: "town",
    mistake: :unknown_label(_),
  }
}

test "a rule that no budget could finish is refused" {
  var node_rules: List<NodeRule> = [rule("r0", "0", [:node("a", "A")])]
  for n in 1..80 {
    half = "{n - 1}"
    node_rules.push(rule("r{n}", "{n}", [
      :placeholder_node("a", half),
      :placeholder_node("b", half),
    ]))
  }

  expect Grammar.new([], node_rules) fails BadRule { rule: "r57", mistake: :too_large }
}

fn tower() -> Grammar {
  Grammar.new(
    [:node("door", "Door"), :placeholder_node("rest", "Tower")],
    [
      rule("floor", "Tower", [:node("a", "Floor"), :placeholder_node("b", "Tower")]),
      rule("again", "Tower", [:placeholder_node("a", "Tower")]),
      rule("roof", "Tower", [:node("a", "Roof")]),
    ],
  )
}

test "the history says what grew from what" {
  grown = tower().grow(3, () => 0)
  expect grown.nodes.map(node => node.label) == ["Door", "Floor", "Roof"]
  expect grown.history[0] == Replacement {
    rule: "floor",
    replaced: :node("Tower"),
    origin: Origin { step: none, part: 1 },
  }

  expect grown.history[1].origin == Origin { step: 0, part: 1 }
  expect grown.lineage(grown.nodes[0].origin).is_empty()
  rules_used = grown.lineage(grown.nodes[2].origin).map(step => grown.history[step].rule)
  expect rules_used == ["floor", "again", "again", "again", "roof"]
}

test "the caller can set the number of idle steps" {
  count: Size = each(0, 1, 50)
  grown = tower().grow(2, () => 0, max_idle_steps: count)
  expect grown.history.count(step => step.rule == "again") == count
}

test "the number of idle steps is the budget unless the caller sets it" {
  budget = each(2, 3, 40)

  // With every rule on offer, 1 takes "again". With no room for a floor, 0 does.
  grown = tower().grow(budget, () => if budget > 2 { 1 } else { 0 })
  expect grown.history.count(step => step.rule == "again") == budget
}

test "a finished node is never replaced, even if a placeholder has its label" {
  start: List<Part> = [:node("a", "Town"), :placeholder_node("b", "Town")]
  grown = Grammar.new(start, [rule("town", "Town", [:node("a", "Inn")])]).grow(9, () => 0)
  expect grown.nodes.map(node => node.label) == ["Town", "Inn"]
}

data OutOfNumbers {}

test "a budget that's too small is refused before any number is drawn" {
  expect tower()
    .grow(each(Int.min_value(), -1, 0, 1), () => fail OutOfNumbers {}) fails BudgetTooSmall {
      needed: 2,
      ..,
    }

  expect tower().grow(2, () => fail OutOfNumbers {}) fails OutOfNumbers {}
}

expect "{BudgetTooSmall { budget: 1, needed: 2 }}"
  == "the budget is 1, and the smallest graph's size is 2"

test "the extreme budgets and numbers work" {
  expect Grammar.new([]).grow(0, () => 0).nodes.is_empty()
  expect tower().grow(Int.max_value(), () => u64.max_value() - 1).nodes.size == 2
}

test "the same numbers give the same graph, and each replacement draws two" (seed: Int) {
  grammar = tower()
  var first = random.new(seed), second = random.new(seed), drawn = 0
  grown = grammar.grow(9, () => first.next())
  again = grammar.grow(9, () => {
    drawn += 1
    second.next()
  })

  expect again == grown and drawn == 2 * grown.history.size
}
