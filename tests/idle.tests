// Grows within a range when the allowance for idle steps runs out.
import graphgrammar { Grammar, Graph }
import ./support/building { parts, rule }
import ./support/examples { inns }
import ./support/growing { rules_in }

data GoesOnTooLong {}

// Draws the same few numbers over and over.
fn cycled(grammar: Grammar, least_size: Int, budget: Int, idle_steps: Size, cycle: [u64]) -> Graph {
  var drawn = 0
  grammar.grow_between(least_size, budget, () => {
    drawn += 1
    if drawn > 10_000 { fail GoesOnTooLong {} }
    cycle[drawn % cycle.size]
  }, idle_steps)
}

fn uses(grown: Graph, name: Str) -> Int { grown.history.count(step => step.rule == name) }

test "no idle step is taken beyond the allowance if the range can do without" (numbers: [u64; 2]) {
  grown = cycled(inns(), 3, 6, 0, numbers)
  expect grown.nodes.size == 3 and grown.history.map(step => step.rule) == ["inn"]
}

test "a range that needs idle steps gets them, whatever the numbers are" {
  for code in 0..6 * 6 * 6 * 6 {
    digits = List.filled_by(4, at => u64(code / 6.pow(at) % 6))
    for size in 1..=4 {
      grown = cycled(inns(), 6, 6, 0, digits[..size])
      expect grown.nodes.size == 6 and uses(grown, "inn") == 4 and uses(grown, "split") == 3
    }
  }
}

test "a large graph can use up its allowance and go on" (numbers: [u64; 3], idle_steps: u8) {
  expect uses(cycled(inns(), 300, 300, idle_steps, numbers), "inn") == 298
}

test "an idle rule keeps its share while the allowance lasts" {
  // Only "inn" and "split" fit at first, and 5 takes the last of either two or three rules.
  count: Size = each(1, 2, 7)
  expect uses(cycled(inns(), 3, 3, count, [5]), "split") == count
}

// Each room takes three idle steps to reach, and the numbers could keep sprouting unused halls.
test "growth ends when the nodes are several idle steps away" (numbers: [u64; 5]) {
  rules = [
    rule("no hall", "Hall", 0, []),
    rule("sprout", "Hall", 0, ["Hall", "Door"]),
    rule("no door", "Door", 0, []),
    rule("back", "Door", 0, ["Hall"]),
    rule("unlock", "Door", 0, ["Hall", "Stair"]),
    rule("no stair", "Stair", 0, []),
    rule("climb", "Stair", 0, ["Landing"]),
    rule("no landing", "Landing", 0, []),
    rule("descend", "Landing", 0, ["Hall"]),
    rule("room", "Landing", 2, []),
  ]

  expect uses(cycled(Grammar.new(parts(0, ["Hall"]), rules), 19, 20, 0, numbers), "room") == 10
}

test "the allowance within a range is the budget, unless the caller sets it" {
  rules = [rule("again", "A", 0, ["A"]), rule("one", "A", 1, []), rule("two", "A", 2, [])]
  grammar = Grammar.new(parts(0, ["A"]), rules)
  (allowance, expected) =
    each((none, "again again again two"), (Size.of(1), "again two"), (Size.of(0), "two"))
  grown = grammar.grow_between(2, 3, () => 0, allowance)
  expect rules_in(grown) == expected
}
