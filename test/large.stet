// Grows large graphs in the shapes that would show deep recursion or quadratic time.
import graphgrammar { EdgeRule, Grammar, Inheritance, NodeRule, Part }
import tasks
import ../tests/support/building { heirless_rule }
import ./support/trial { Answer, Request, check, million, nearly_always, report }

// Each shape takes a second or two, and up to 800 MB.
const limits = tasks.Limits { cpu: :total(15s), memory: 2 << 30 }

fn node_rule(name: Str, replaces: Str, fragment: [Part], weight: u32 = 1) -> NodeRule {
  NodeRule { name, replaces, fragment, incoming: ["a"], outgoing: ["a"], weight }
}

// The hub is replaced a million times, and each time hands on all the spokes so far.
fn star() -> Grammar {
  spoke: List<Part> = [:placeholder_node("a", "Hub"), :node("b", "Rim"), :edge("b", "to", "a")]
  Grammar.new(
    [:placeholder_node("a", "Hub")],
    [node_rule("spoke", "Hub", spoke, nearly_always), node_rule("hub", "Hub", [:node("a", "Hub")])],
  )
}

// The same hub also hands on an edge for each product, and at last gives half of them to its dock.
fn many_labels(count: Size) -> Grammar {
  ends: List<Part> = [:node("mine", "Mine"), :placeholder_node("a", "Hub")]
  products = List.filled_by(count, n => Part.edge("mine", "product {n}", "a"))
  spoke: List<Part> = [:placeholder_node("a", "Hub"), :node("b", "Rim"), :edge("b", "to", "a")]
  hub = NodeRule {
    ..node_rule("hub", "Hub", [:node("a", "Hub"), :node("dock", "Dock")]),
    by_label: List.filled_by(count / 2, n => Inheritance.incoming("product {n}", ["dock"])),
  }

  Grammar.new(ends + products, [node_rule("spoke", "Hub", spoke, nearly_always), hub])
}

// Half a million placeholders are open at once.
fn path() -> Grammar {
  halves: List<Part> = [
    :placeholder_edge("from", "Link", "a"),
    :node("a", "Joint"),
    :placeholder_edge("a", "Link", "to"),
  ]

  Grammar.new(
    [:node("a", "End"), :node("b", "End"), :placeholder_edge("a", "Link", "b")],
    [],
    [
      EdgeRule { name: "split", replaces: "Link", fragment: halves, weight: nearly_always },
      EdgeRule { name: "wire", replaces: "Link", fragment: [:edge("from", "wire", "to")] },
    ],
  )
}

// No step adds a node, so only the limit on idle steps ends this.
fn bundle() -> Grammar {
  twice: List<Part> = [
    :placeholder_edge("from", "Link", "to"),
    :placeholder_edge("from", "Link", "to"),
  ]
  Grammar.new(
    [:node("a", "End"), :node("b", "End"), :placeholder_edge("a", "Link", "b")],
    [],
    [
      EdgeRule { name: "double", replaces: "Link", fragment: twice, weight: nearly_always },
      EdgeRule { name: "wire", replaces: "Link", fragment: [:edge("from", "wire", "to")] },
    ],
  )
}

// Each placeholder needs the next, which is the worst order for working out their sizes.
fn many_rules(count: Size) -> Grammar {
  rules = List.filled_by(count, n => {
    fragment: List<Part> = [
      :node("a", "A"),
      :placeholder_node("b", "{n + 1}"),
      :edge("a", "to", "b"),
    ]
    node_rule("{n}", "{n}", fragment)
  })

  Grammar.new(
    [:placeholder_node("a", "0")],
    rules + [node_rule("end", "{count}", [:node("a", "A")])],
  )
}

// Each town gets its name from a list, which takes a rule for each name.
fn named_towns(count: Size) -> Grammar {
  more: List<Part> = [
    :placeholder_node("a", "Town"),
    :placeholder_node("b", "Road"),
    :edge("a", "to", "b"),
  ]

  names = List.filled_by(count, n => node_rule("town {n}", "Town", [:node("a", "Town {n}")]))
  end = heirless_rule("end", "Road", [])
  Grammar.new(
    [:placeholder_node("a", "Road")],
    names + [node_rule("more", "Road", more, nearly_always), end],
  )
}

// A key opens all the later rooms, but no key is ever placed, so each edge loses its source.
fn missing_keys() -> Grammar {
  more: List<Part> = [
    :node("room", "Room"),
    :placeholder_node("key", "Key"),
    :placeholder_node("a", "Rest"),
    :edge("key", "opens", "a"),
  ]

  Grammar.new(
    [:placeholder_node("a", "Rest")],
    [
      NodeRule { ..node_rule("more", "Rest", more, nearly_always), incoming: ["room", "a"] },
      heirless_rule("end", "Rest", []),
      heirless_rule("no key", "Key", []),
    ],
  )
}

// Each room inherits the edges from all the earlier keys, and drops them. Only the vault keeps its.
fn plain_rooms() -> Grammar {
  more: List<Part> = [
    :node("key", "Key"),
    :placeholder_node("room", "Room"),
    :placeholder_node("a", "Rest"),
    :edge("key", "opens", "a"),
  ]

  Grammar.new(
    [:node("door", "Door"), :placeholder_node("a", "Rest")],
    [
      NodeRule { ..node_rule("more", "Rest", more, nearly_always), incoming: ["a", "room"] },
      node_rule("vault", "Rest", [:node("a", "Vault")]),
      NodeRule { ..node_rule("plain", "Room", [:node("a", "Room")]), incoming: [] },
    ],
  )
}

fn has_size(answer: Answer, nodes: Size, edges: Size) -> Bool {
  answer is :grown(counts) and counts.nodes == nodes and counts.edges == edges
}

fn main() -> u8 {
  request = Request { budget: million }
  report([
    check("star", limits, star, request, has_size(_, million, million - 1)),
    check(
      "many labels",
      limits,
      () => many_labels(2000),
      request,
      has_size(_, million, million - 3 + 2000),
    ),
    check("path", limits, path, request, has_size(_, million, million - 1)),
    check("bundle", limits, bundle, request, has_size(_, 2, million + 1)),
    check("many rules", limits, () => many_rules(100_000), request, has_size(_, 100_001, 100_000)),
    check(
      "named towns",
      limits,
      () => named_towns(20_000),
      request,
      has_size(_, million, million - 1),
    ),
    check("missing keys", limits, missing_keys, request, has_size(_, million, 0)),
    check("plain rooms", limits, plain_rooms, request, has_size(_, million, million / 2 - 1)),
  ])
}
