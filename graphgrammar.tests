import random
import ./tests/support/building { heirless_rule, tower }
import ./tests/support/growing { NumberDrawn }

fn trip() -> Grammar {
  Grammar.new(
    [
      :node("home", "Home"),
      :placeholder_node("goal", "Town"),
      :placeholder_edge("home", "Way", "goal"),
    ],
    [heirless_rule("town", "Town", [:node("gate", "Gate"), :node("inn", "Inn")])],
    [EdgeRule { name: "ferry", replaces: "Way", fragment: [:node("ferry", "Ferry")] }],
  )
}

test "the smallest size counts what nodes and edges turn into" {
  expect trip().smallest_size() == 4
  expect trip().smallest_size_of(:node("Town")) == 2 and trip().smallest_size_of(:edge("Way")) == 1
  expect trip().smallest_size_of(:edge("Town")) is none
}

test "each placeholder that can never finish is reported, even if the start doesn't lead to it" {
  node_rules = [
    heirless_rule("end", "Quest", [:node("a", "Win")]),
    heirless_rule("maze", "Quest", [:placeholder_node("a", "Maze")]),
    heirless_rule("deeper", "Maze", [:node("a", "Room"), :placeholder_node("b", "Maze")]),
    heirless_rule("unused", "Camp", [:node("a", "Tent"), :placeholder_edge("a", "Quest", "a")]),
  ]

  _ = Grammar.new(
    [:placeholder_node("a", each("Quest", "Maze"))],
    node_rules,
  ) catch NeverFinishes(e) {
    expect "{e}" == `these placeholders can never finish: node "Maze", node "Camp", edge "Quest"`
    return
  }

  expect false
}

test "a mistake in a rule is reported before a placeholder that can never finish" {
  start: List<Part> = [:placeholder_node("a", "Maze")]
  town = heirless_rule("town", "Town", [])
  expect Grammar.new(start, [town, town]) fails BadRule { .. }
  expect Grammar.new(start, [town]) fails NeverFinishes { placeholders: [:node("Maze")] }
}

test "two rules can't share a name" {
  edge_rules = [EdgeRule { name: "a", replaces: "Way", fragment: [] }]
  expect Grammar.new([], [heirless_rule("a", "Town", [])], edge_rules) fails BadRule {
    rule: "a",
    mistake: :repeated_rule_name,
  }
}

test "heirs can't be given for a label that no finished edge has" {
  start: List<Part> = [:node("a", "A"), :edge("a", "road", "a"), :placeholder_edge("a", "Way", "a")]
  edge_rules = [EdgeRule { name: "nothing", replaces: "Way", fragment: [] }]
  label = each("raod", "Way")
  inheritance = each(Inheritance.incoming(label, []), Inheritance.outgoing(label, []))
  town = NodeRule { ..heirless_rule("town", "Town", []), by_label: [inheritance] }
  expect Grammar.new(start, [town], edge_rules) fails BadRule {
    rule: "town",
    mistake: :unknown_label(_),
  }
}

test "a rule that no budget could finish is refused" {
  expect Grammar.new([], tower(79)) fails BadRule { rule: "double 57", mistake: :too_large }
}

fn lighthouse() -> Grammar {
  Grammar.new(
    [:node("door", "Door"), :placeholder_node("rest", "Upper")],
    [
      heirless_rule("floor", "Upper", [:node("a", "Floor"), :placeholder_node("b", "Upper")]),
      heirless_rule("again", "Upper", [:placeholder_node("a", "Upper")]),
      heirless_rule("roof", "Upper", [:node("a", "Roof")]),
    ],
  )
}

test "the history says what grew from what" {
  grown = lighthouse().grow(3, () => 0)
  expect grown.nodes.map(node => node.label) == ["Door", "Floor", "Roof"]
  expect grown.history[0] == Replacement {
    rule: "floor",
    replaced: :node("Upper"),
    origin: Origin { step: none, part: 1 },
  }

  expect grown.history[1].origin == Origin { step: 0, part: 1 }
  expect grown.lineage(grown.nodes[0].origin).is_empty()
  rules_used = grown.lineage(grown.nodes[2].origin).map(step => grown.history[step].rule)
  expect rules_used == ["floor", "again", "again", "again", "roof"]
}

test "the caller can set the number of idle steps" {
  count: Size = each(0, 1, 50)
  grown = lighthouse().grow(2, () => 0, max_idle_steps: count)
  expect grown.history.count(step => step.rule == "again") == count
}

test "the number of idle steps is the budget unless the caller sets it" {
  budget = each(2, 3, 40)

  // With every rule on offer, 1 takes "again". With no room for a floor, 0 does.
  grown = lighthouse().grow(budget, () => if budget > 2 { 1 } else { 0 })
  expect grown.history.count(step => step.rule == "again") == budget
}

test "a finished node is never replaced, even if a placeholder has its label" {
  start: List<Part> = [:node("a", "Town"), :placeholder_node("b", "Town")]
  grown = Grammar.new(start, [heirless_rule("town", "Town", [:node("a", "Inn")])]).grow(9, () => 0)
  expect grown.nodes.map(node => node.label) == ["Town", "Inn"]
}

test "a budget that's too small is refused before any number is drawn" {
  expect lighthouse()
    .grow(each(Int.min_value(), -1, 0, 1), () => fail NumberDrawn {}) fails BudgetTooSmall {
      needed: 2,
      ..,
    }

  expect lighthouse().grow(2, () => fail NumberDrawn {}) fails NumberDrawn {}
}

expect "{BudgetTooSmall { budget: 1, needed: 2 }}"
  == "the budget is 1, and the smallest graph's size is 2"

test "the extreme budgets and numbers work" {
  expect Grammar.new([]).grow(0, () => 0).nodes.is_empty()
  expect lighthouse().grow(Int.max_value(), () => u64.max_value() - 1).nodes.size == 2
}

test "the same numbers give the same graph, and each replacement draws two" (seed: Int) {
  grammar = lighthouse()
  var first = random.new(seed), second = random.new(seed), drawn = 0
  grown = grammar.grow(9, () => first.next())
  again = grammar.grow(9, () => {
    drawn += 1
    second.next()
  })

  expect again == grown and drawn == 2 * grown.history.size
}
