// Leaves some rules out of a growth.
import graphgrammar {
  BadRule, BudgetTooSmall, Grammar, Graph, NeverFinishes, NoSizeInRange, UnknownRule,
}
import ./support/building { parts, rule, tower }
import ./support/examples { chain, inns, village }
import ./support/growing { NumberDrawn, rules_in }

fn beasts() -> Grammar {
  rules = [rule("wolf", "B", 1, []), rule("spider", "B", 1, [], 5), rule("bear", "B", 1, [], 2)]
  Grammar.new(parts(0, ["B"]), rules)
}

// Grows a beast, and checks that it takes just these two numbers.
fn beast(grammar: Grammar, first: u64, second: u64) -> Text {
  var numbers: List<u64> = [second, first]
  grown = grammar.grow(1, () => numbers.pop() else panic("a third number was drawn"))
  expect numbers.is_empty()
  rules_in(grown)
}

test "the other rules share the numbers by weight, and a repeated name counts once" (first: u64) {
  grammar = beasts().without(List<Text>.filled(each(1, 2), "spider"))
  for second, expected in ["wolf", "bear", "bear", "wolf"] {
    expect beast(grammar, first, u64(second)) == expected
  }
}

test "the next growth has all the rules again" {
  grammar = beasts()
  expect beast(grammar.without(["spider"]), 0, 1) == "bear"
  expect beast(grammar, 0, 1) == "spider"
}

test "several rules can be left out, in any order" (first: u64, second: u64) {
  expect beast(beasts().without(["spider", "wolf"]), first, second) == "bear"
  expect beast(beasts().without(["wolf", "spider"]), first, second) == "bear"
}

fn attempt(grammar: Grammar, names: [Text], budget: Int) -> Graph {
  grammar.without(names).grow(budget, () => fail NumberDrawn {})
}

fn attempt_between(grammar: Grammar, names: [Text], least_size: Int, budget: Int) -> Graph {
  grammar.without(names).grow_between(least_size, budget, () => fail NumberDrawn {})
}

test "the first name that no rule has is refused, before anything else is" {
  slip: List<Text> = ["spider", "Wolf", "bat"]
  expect attempt(beasts(), slip, each(1, 0)) fails UnknownRule { name: "Wolf" }
  expect attempt_between(beasts(), slip, 7, 6) fails UnknownRule { name: "Wolf" }
  expect attempt(beasts(), ["wolf", "spider", "bear", "bat"], 1) fails UnknownRule { name: "bat" }
}

test "neither a placeholder nor the starting graph is a rule" {
  expect attempt(beasts(), ["B"], 1) fails UnknownRule { name: "B" }
  expect attempt(beasts(), [""], 1) fails UnknownRule { name: "" }
}

test "a budget or a range is refused by the sizes that the other rules can make" {
  expect attempt(village(), ["hut"], 5) fails BudgetTooSmall { budget: 5, needed: 6 }
  expect attempt_between(village(), ["hut"], 7, 5) fails BudgetTooSmall { budget: 5, needed: 6 }
  expect attempt_between(village(), ["house"], 6, 7) fails NoSizeInRange {
    below: 5,
    above: some(:exactly(8)),
    ..,
  }

  expect attempt_between(chain(), ["more"], 2, 9) fails NoSizeInRange { below: 1, above: none, .. }
  expect attempt_between(inns(), ["split"], 4, 9) fails NoSizeInRange { below: 3, above: none, .. }
}

test "room is kept for the smallest rule that remains" {
  // 6 takes a hall whenever one fits, and a first hall would leave room for nothing but a hut.
  expect rules_in(village().without(["hut"]).grow(6, () => 6)) == "house house"
  expect rules_in(village().without(["hut"]).grow(7, () => 6)) == "hall house"
}

test "an idle rule stops being idle when it's the only way to finish" {
  rules = [
    rule("end here", "A", 1, []),
    rule("over", "A", 0, ["B"]),
    rule("back", "B", 0, ["A"]),
    rule("end there", "B", 1, []),
  ]

  grammar = Grammar.new(parts(0, ["A"]), rules).without(["end here"])
  expect rules_in(grammar.grow(1, () => 0, max_idle_steps: 0)) == "over end there"
}

fn cave() -> Grammar {
  rules = [
    rule("lair", "Cave", 1, ["Beast"]),
    rule("maze", "Cave", 1, ["Maze"]),
    rule("empty", "Cave", 1, []),
    rule("wolf", "Beast", 1, []),
    rule("deeper", "Maze", 1, ["Maze"]),
    rule("center", "Maze", 1, ["Beast"]),
    rule("tent", "Camp", 1, []),
    rule("kennel", "Farm", 1, ["Beast"]),
  ]

  Grammar.new(parts(0, ["Cave"]), rules)
}

test "a rule that can't be finished without a listed one is never chosen" (number: u64) {
  expect rules_in(cave().without(["wolf"]).grow(99, () => number)) == "empty"
  expect rules_in(cave().without(["center", "empty"]).grow(99, () => number)) == "lair wolf"
  expect rules_in(cave().without(["center"]).grow_between(2, 99, () => number)) == "lair wolf"
}

test "a loop with no way out adds nothing to the sizes" {
  grammar = cave().without(["center"])
  expect grammar.largest_size() == :exactly(2) and grammar.smallest_size_of(:node("Maze")) is none
  expect attempt_between(cave(), ["center"], 3, 9) fails NoSizeInRange { below: 2, above: none, .. }
}

test "a placeholder that the start never leads to may lose all its rules" (number: u64) {
  expect cave().without(["tent"]).grow(9, () => number) == cave().grow(9, () => number)
}

test "if the start can't finish, each placeholder that can't is reported" {
  expect attempt(beasts(), ["wolf", "spider", "bear"], each(0, 9)) fails NeverFinishes {
    placeholders: [:node("B")],
  }

  expect attempt_between(cave(), ["wolf", "empty"], 7, each(6, 9)) fails NeverFinishes {
    placeholders: [:node("Cave"), :node("Beast"), :node("Maze"), :node("Farm")],
  }
}

// Leaving out "vault" takes "lock" along.
fn region() -> Grammar {
  rules = [
    rule("errand", "Task", 1, []),
    rule("lock", "Task", 1, ["Vault"]),
    rule("vault", "Vault", 1, []),
  ]

  Grammar.new(parts(0, ["Task"]), rules).without(["vault"])
}

test "a later list can name a rule that's already out" (numbers: [u64; 2]) {
  lists: List<List<Text>> = [["lock"], ["vault"], ["lock", "vault"]]
  chapter = region().without(each(lists))
  for grammar in [chapter, chapter.without(["vault"])] {
    var drawn = 0
    grown = grammar.grow(5, () => {
      drawn += 1
      numbers[drawn - 1]
    })

    expect grown.nodes.size == 1 and rules_in(grown) == "errand"
  }
}

test "a second list is refused as the two joined would be" {
  expect region().without(["lock", "Lock"]) fails UnknownRule { name: "Lock" }
  expect region().without(["errand"]) fails NeverFinishes {
    placeholders: [:node("Task"), :node("Vault")],
  }
}

// P is one node or a tower, of which just the lowest `vanishing` levels may vanish.
fn tower_or_node(height: Size, vanishing: Size) -> Grammar {
  choices = [rule("small", "P", 1, []), rule("big", "P", 0, ["D{height}"])]
  empties = List.filled_by(vanishing, n => rule("empty {n}", "D{n}", 0, []))
  Grammar.new(parts(0, ["P"]), choices[..] + tower(height) + empties)
}

fn vanishing_tower(height: Size) -> Grammar { tower_or_node(height, vanishing: height + 1) }

fn empty_rules(height: Size) -> List<Text> { List.filled_by(height + 1, n => "empty {n}") }

test "a rule that becomes too large is refused, whether or not the start needs it" {
  lists: List<List<Text>> = [["empty 0"], ["empty 0", "small"], ["empty 0", "big"]]
  grammar = tower_or_node(80, vanishing: 1)
  expect attempt(grammar, each(lists), 99) fails BadRule { rule: "double 57", mistake: :too_large }
}

test "a list that leaves a rule too large is refused, unless it names that rule" (number: u64) {
  expect vanishing_tower(60).without(empty_rules(60)) fails BadRule {
    rule: "double 57",
    mistake: :too_large,
  }

  grammar = vanishing_tower(60).without(empty_rules(60) + ["double 57"])
  expect grammar.largest_size() == :exactly(1)
  expect rules_in(grammar.grow(5, () => number)) == "small"
}

test "a list can leave a rule that needs exactly 2^56 nodes" {
  expect vanishing_tower(56).without(empty_rules(56)).largest_size() == :exactly(1 << 56)
  expect attempt_between(vanishing_tower(56), empty_rules(56), 5, 5) fails NoSizeInRange {
    below: 1,
    above: some(:exactly(0x100_0000_0000_0000)),
    ..,
  }
}

test "a rule can become too large only with a second list" {
  (lower, upper) = (empty_rules(60)[..=30], empty_rules(60)[31..])
  grammar = vanishing_tower(60).without(lower)
  expect grammar.largest_size() == :exactly(1 << 60)
  expect grammar.without(upper) fails BadRule { rule: "double 57", mistake: :too_large }
  expect grammar.without(upper + ["double 57"]).largest_size() == :exactly(1)
}

test "an unknown name is refused first, then a rule that's too large, then a stuck start" {
  names = empty_rules(60) + ["small", "big"]
  expect vanishing_tower(60).without(names + ["tiny"]) fails UnknownRule { name: "tiny" }
  expect vanishing_tower(60).without(names) fails BadRule { rule: "double 57", mistake: :too_large }
  expect vanishing_tower(60).without(names + ["double 57"]) fails NeverFinishes {
    placeholders: [:node("P"), :node("D58"), :node("D57"), :node("D59"), :node("D60")],
  }
}
