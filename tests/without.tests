// Leaves some rules out of a growth.
import graphgrammar { BudgetTooSmall, Grammar, Graph, NoSizeInRange, UnknownRule }
import ./examples { chain, inns, parts, rule, village }

data NumberDrawn {}

fn rules_in(grown: Graph) -> Text { grown.history.map(step => step.rule).join(" ") }

fn beasts() -> Grammar {
  rules = [rule("wolf", "B", 1, []), rule("spider", "B", 1, [], 5), rule("bear", "B", 1, [], 2)]
  Grammar.new(parts(0, ["B"]), rules)
}

// Grows a beast, and checks that it takes just these two numbers.
fn beast(grammar: Grammar, first: u64, second: u64) -> Text {
  var numbers: List<u64> = [second, first]
  grown = grammar.grow(1, () => numbers.pop() else panic("a third number was drawn"))
  expect numbers.is_empty()
  rules_in(grown)
}

test "the other rules share the numbers by weight, and a repeated name counts once" (first: u64) {
  grammar = beasts().without(List<Text>.filled(each(1, 2), "spider"))
  for second, expected in ["wolf", "bear", "bear", "wolf"] {
    expect beast(grammar, first, u64(second)) == expected
  }
}

test "the next growth has all the rules again" {
  grammar = beasts()
  expect beast(grammar.without(["spider"]), 0, 1) == "bear"
  expect beast(grammar, 0, 1) == "spider"
}

test "several rules can be left out, in any order" (first: u64, second: u64) {
  expect beast(beasts().without(["spider", "wolf"]), first, second) == "bear"
  expect beast(beasts().without(["wolf", "spider"]), first, second) == "bear"
}

fn attempt(grammar: Grammar, names: [Text], budget: Int) -> Graph {
  grammar.without(names).grow(budget, () => fail NumberDrawn {})
}

fn attempt_between(grammar: Grammar, names: [Text], least_size: Int, budget: Int) -> Graph {
  grammar.without(names).grow_between(least_size, budget, () => fail NumberDrawn {})
}

test "the first name that no rule has is refused, before anything else is" {
  slip: List<Text> = ["spider", "Wolf", "bat"]
  expect attempt(beasts(), slip, each(1, 0)) fails UnknownRule { name: "Wolf" }
  expect attempt_between(beasts(), slip, 7, 6) fails UnknownRule { name: "Wolf" }
  expect attempt(beasts(), ["wolf", "spider", "bear", "bat"], 1) fails UnknownRule { name: "bat" }
}

test "neither a placeholder nor the starting graph is a rule" {
  expect attempt(beasts(), ["B"], 1) fails UnknownRule { name: "B" }
  expect attempt(beasts(), [""], 1) fails UnknownRule { name: "" }
}

test "a budget or a range is refused by the sizes that the other rules can make" {
  expect attempt(village(), ["hut"], 5) fails BudgetTooSmall { budget: 5, needed: 6 }
  expect attempt_between(village(), ["hut"], 7, 5) fails BudgetTooSmall { budget: 5, needed: 6 }
  expect attempt_between(village(), ["house"], 6, 7) fails NoSizeInRange {
    below: 5,
    above: some(:exactly(8)),
    ..,
  }

  expect attempt_between(chain(), ["more"], 2, 9) fails NoSizeInRange { below: 1, above: none, .. }
  expect attempt_between(inns(), ["split"], 4, 9) fails NoSizeInRange { below: 3, above: none, .. }
}

test "room is kept for the smallest rule that remains" {
  // 6 takes a hall whenever one fits, and a first hall would leave room for nothing but a hut.
  expect rules_in(village().without(["hut"]).grow(6, () => 6)) == "house house"
  expect rules_in(village().without(["hut"]).grow(7, () => 6)) == "hall house"
}

test "an idle rule stops being idle when it's the only way to finish" {
  rules = [
    rule("end here", "A", 1, []),
    rule("over", "A", 0, ["B"]),
    rule("back", "B", 0, ["A"]),
    rule("end there", "B", 1, []),
  ]

  grammar = Grammar.new(parts(0, ["A"]), rules).without(["end here"])
  expect rules_in(grammar.grow(1, () => 0, max_idle_steps: 0)) == "over end there"
}
