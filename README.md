# graphgrammar

Grows labeled, directed graphs in a style of your own, such as quest outlines, workflows or supply chains. You write rules that replace a placeholder node or edge with a small fragment. The package applies them with your random numbers, always leaving room to finish within your node budget, and returns the finished graph with the history of what grew from what.

Add it to a project with `stet add PATH_TO_THIS_FOLDER local/graphgrammar`.

```stet
import local/graphgrammar { EdgeRule, Grammar, NodeRule }
import random

fn main() {
  grammar = Grammar.new(
    [
      :placeholder_node("source", "Supplier"),
      :node("shop", "Shop"),
      :placeholder_edge("source", "Route", "shop"),
    ],
    [
      NodeRule {
        name: "mine",
        replaces: "Supplier",
        fragment: [:node("mine", "Mine")],
        incoming: [],
        outgoing: ["mine"],
      },
      NodeRule {
        name: "factory",
        replaces: "Supplier",
        weight: 3,
        fragment: [
          :placeholder_node("parts", "Supplier"),
          :node("plant", "Factory"),
          :placeholder_edge("parts", "Route", "plant"),
        ],
        incoming: [],
        outgoing: ["plant"],  // The factory takes over the supplier's deliveries.
      },
    ],
    [
      EdgeRule { name: "road", replaces: "Route", fragment: [:edge("from", "truck", "to")] },
      EdgeRule {
        name: "sea",
        replaces: "Route",
        fragment: [:edge("from", "ship", "port"), :node("port", "Port"), :edge("port", "truck", "to")],
      },
    ],
  )

  var rng = random.new(1)
  chain = grammar.grow(6, () => rng.next())
  for edge in chain.edges {
    (source, target) = (chain.nodes[edge.from], chain.nodes[edge.to])
    Console.print("{source.label} {edge.from} -{edge.label}-> {target.label} {edge.to}")
  }
}
```

That prints:

```
Factory 1 -truck-> Shop 0
Factory 2 -truck-> Factory 1
Factory 3 -truck-> Factory 2
Mine 5 -ship-> Port 4
Port 4 -truck-> Factory 3
```

demo/main.stet grows a quest with branches, locks and keys, and prints its outline and history. Build it with `stet build demo/main.stet -o tmp/demo`, and run `tmp/demo 7 12` for seed 7 and a budget of 12, or `tmp/demo 7 100 80` for a least size of 80 too.

## Writing rules
A fragment, like the starting graph, is a list of parts: `:node(name, label)`, `:edge(source, label, target)`, and `:placeholder_node` and `:placeholder_edge` with the same fields. Names are local to the fragment. A placeholder's label says which rules can replace it.

- **A `NodeRule`** says which of its nodes inherit the placeholder's `incoming` and `outgoing` edges. Each of those heirs gets a copy, and an empty list drops the edge. To treat one label differently, add `by_label: [:incoming("unlocks", ["door"])]`.
- **An `EdgeRule`** calls the two ends of the placeholder `"from"` and `"to"`. An edge counts as replaced before the nodes at its ends, even if the history lists it later, so their heirs inherit the finished edges that it grew into.
- **A `weight`** is 1 unless you give one. Of the rules that leave room to finish, each is chosen in proportion to its weight. The budget is a ceiling and not a target, so for larger graphs give more weight to the rules that have placeholders.

## The calls
| Call | What it does |
|-|-|
| `Grammar.new(start, node_rules, edge_rules)` | Checks the rules. It fails with `BadRule` for a mistake such as a misspelled name, or with `NeverFinishes`, which lists every placeholder that can never finish. |
| `grammar.smallest_size()` | The least budget that will do. |
| `grammar.smallest_size_of(:node("Supplier"))` | The fewest nodes that a placeholder can turn into. |
| `grammar.largest_size()`, `grammar.largest_size_of(:node("Supplier"))` | The most nodes: `:exactly(n)`, `:unlimited`, or `:too_large` if there's a limit that doesn't fit in an Int. |
| `grammar.grow(budget, draw)` | Grows a `Graph`, or fails with `BudgetTooSmall`. `draw` returns any u64, and its failures pass through. Its low bits have to be random, as those of `random` are. The same numbers give the same graph. |
| `graph.nodes`, `graph.edges` | The finished graph. An edge's `from` and `to` are positions in `nodes`. |
| `graph.history` | Each replacement, in the order chosen: the `rule`, what it `replaced`, and that placeholder's `origin`. |
| `graph.lineage(node.origin)` | The positions in the history of the replacements that led to a node or an edge. |

An `origin` has the `step` of the history that made something (none for the starting graph), and its position in that fragment as `part`.

Some rules add no nodes and could be used forever, such as one that splits a link into two links. Such *idle steps* are limited separately, to the same number as the budget, unless you pass `max_idle_steps` to `grow`.

Edges have no budget, and several heirs multiply them, so 300 nodes can have millions. A graph of a million nodes and edges takes a second or two and up to 800 MB. Each label that has heirs of its own in `by_label` can add work at each replacement that hands it on, so hundreds of those on one long line of heirs are slow.

## What's proved, and what's tested
The claims on `Grammar` are about the rules as you wrote them, and meaning.stet defines their terms.

**Proved of `Grammar.new`,** for any rules:
- A grammar is only accepted if every placeholder in it can finish. `NeverFinishes` lists all the placeholders that can't, and no others, and is never empty.
- `smallest_size()` and `smallest_size_of` are exact: some way to finish has that many nodes, and none has fewer.

**Proved of `grow`,** for any grammar that's accepted, any budget and any list of random numbers:
- It always ends and never panics, as long as the same is true of your `draw` and memory doesn't run out. It refuses a budget exactly when that's below `smallest_size()`.
- A graph never has more nodes than its budget, and every edge joins two of its nodes.
- No placeholder is left. The history replaces each one in the starting graph, and in every fragment that it uses, exactly once, after it was made, and by a rule for that placeholder. It replaces nothing else.
- Each node of the graph was written as a finished node, with that label, where its `origin` says.
- Every origin in a graph is the starting graph or a step of its history. For any such origin, `lineage` returns just the chain of replacements that led to it.

**Proved of each choice of a rule:**
- It's offered all that the earlier choices left of your budget and your idle steps, and takes no more than that. The rule that it chooses is the one that's used.
- The rules that fit share the numbers exactly by their weights, modulo the total weight, so each has a number that chooses it (with up to 2^32 rules). That the number is the one you supplied is only tested.

**Checked each time a grammar is built,** with a panic if it fails: every placeholder has a rule that leads toward its smallest size and isn't counted as idle. The proof that growth never gets stuck rests on this check.

**Only tested:**
- The edges, with their labels and the heirs that get them, and that each written node appears just once. The histories of random grammars are repeated on a plain model.
- The order of nodes and edges, and which open placeholder a number picks.
- That a rule is only counted as idle if it could be repeated forever.
- That `Grammar.new` ends without a panic, and gives `BadRule` for just the rules that have a mistake.
- The wording of failures.
- Time and memory, on graphs of a million nodes and on random grammars.
