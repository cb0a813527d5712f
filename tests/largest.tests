// Checks the largest sizes of small grammars, and of some whose sizes are too large to count.
import graphgrammar { Grammar }
import ./support/building { parts, rule, tower }
import ./support/examples { chain, inns, odd_sizes, village }

test "a village has a largest size, and so has each of its plots" {
  expect village().largest_size() == :exactly(8)
  expect village().largest_size_of(:node("P")) == :exactly(4)
  expect village().largest_size_of(:edge("P")) is none
}

test "a loop that adds nodes has no limit, even if it takes idle steps" {
  expect each(chain(), odd_sizes(), inns()).largest_size() == :unlimited
  expect inns().largest_size_of(:edge("L")) == :unlimited
}

test "a loop that can't add nodes has a limit" {
  rules = [
    rule("again", "A", 0, ["B", "Nothing"]),
    rule("back", "B", 0, ["A"]),
    rule("small", "A", 1, []),
    rule("large", "B", 5, []),
    rule("split", "Nothing", 0, ["Nothing", "Nothing"]),
    rule("vanish", "Nothing", 0, []),
  ]

  expect Grammar.new(parts(1, ["A"]), rules).largest_size() == :exactly(6)
}

test "a loop that the start never leads to doesn't count for it" {
  grammar = Grammar.new(parts(2, []), [rule("stop", "S", 1, []), rule("more", "S", 1, ["S"])])
  expect grammar.largest_size() == :exactly(2)
  expect grammar.largest_size_of(:node("S")) == :unlimited
}

// The placeholder Dn has up to 2^n nodes, so the start has up to 2^63 - 1 besides its own.
fn optional_towers(nodes: Size, holes: [Text]) -> Grammar {
  rules = [rule("none", "D0", 0, [])] + tower(200)
  chain_rules = [rule("stop", "S", 1, []), rule("more", "S", 1, ["S"])]
  Grammar.new(parts(nodes, List.filled_by(63, n => "D{n}") + holes), rules + chain_rules)
}

test "a size is exact while it fits in an Int, and is too large after that" {
  expect optional_towers(0, []).largest_size() == :exactly(Int.max_value())
  expect optional_towers(1, []).largest_size() == :too_large
  expect optional_towers(0, []).largest_size_of(:node("D62")) == :exactly(1 << 62)
  expect optional_towers(0, []).largest_size_of(:node(each("D63", "D64", "D128", "D200")))
    == :too_large
  expect optional_towers(0, ["D200", "S"]).largest_size() == :unlimited
}
