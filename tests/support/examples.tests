// Small grammars whose sizes are easy to work out by hand.
import graphgrammar { EdgeRule, Grammar, Part }
import ./building { parts, rule }

pub fn chain() -> Grammar {
  Grammar.new(parts(0, ["S"]), [rule("stop", "S", 1, []), rule("more", "S", 1, ["S"])])
}

pub fn odd_sizes() -> Grammar {
  Grammar.new(parts(0, ["T"]), [rule("leaf", "T", 1, []), rule("fork", "T", 1, ["T", "T"])])
}

pub fn village() -> Grammar {
  rules = [rule("hut", "P", 1, []), rule("house", "P", 3, [], 5), rule("hall", "P", 4, [], 2)]
  Grammar.new(parts(0, ["P", "P"]), rules)
}

// Only the idle rule "split" makes room for a second inn.
pub fn inns() -> Grammar {
  link = Part.placeholder_edge("from", "L", "to")
  inn: List<Part> = [:node("inn", "Inn"), :edge("from", "road", "inn"), :edge("inn", "road", "to")]
  Grammar.new(
    [:node("a", "Town"), :node("b", "Town"), :placeholder_edge("a", "L", "b")],
    [],
    [
      EdgeRule { name: "plain", replaces: "L", fragment: [:edge("from", "road", "to")] },
      EdgeRule { name: "inn", replaces: "L", fragment: inn },
      EdgeRule { name: "split", replaces: "L", fragment: [link, link] },
    ],
  )
}
