# graphgrammar

This package grows labeled, directed graphs in a style of your own, such as quest outlines, workflows or supply chains. You write a starting graph that has *placeholders* in it, and rules that each replace a placeholder node or edge with a small fragment. The package applies those rules with your random numbers until no placeholder is left, and always leaves room to finish within your *budget* of nodes. It returns the finished graph with the history of what grew from what.

## Growing a graph
Add the package to your project with `stet add PATH_TO_THIS_FOLDER local/graphgrammar`.

This program starts with a shop, a supplier and a route between them. A supplier becomes a mine, or a factory with a supplier of its own, and a route goes by road or by sea. The program grows a supply chain of at most 6 nodes.

```stet
import local/graphgrammar { EdgeRule, Grammar, NodeRule }
import random

fn main() {
  grammar = Grammar.new(
    [
      :placeholder_node("source", "Supplier"),
      :node("shop", "Shop"),
      :placeholder_edge("source", "Route", "shop"),
    ],
    [
      NodeRule {
        name: "mine",
        replaces: "Supplier",
        fragment: [:node("mine", "Mine")],
        incoming: [],
        outgoing: ["mine"],
      },
      NodeRule {
        name: "factory",
        replaces: "Supplier",
        weight: 3,
        fragment: [
          :placeholder_node("parts", "Supplier"),
          :node("plant", "Factory"),
          :placeholder_edge("parts", "Route", "plant"),
        ],
        incoming: [],
        outgoing: ["plant"],  // The factory takes over the supplier's deliveries.
      },
    ],
    [
      EdgeRule { name: "road", replaces: "Route", fragment: [:edge("from", "truck", "to")] },
      EdgeRule {
        name: "sea",
        replaces: "Route",
        fragment: [:edge("from", "ship", "port"), :node("port", "Port"), :edge("port", "truck", "to")],
      },
    ],
  )

  var rng = random.new(1)
  chain = grammar.grow(6, () => rng.next())
  for edge in chain.edges {
    (source, target) = (chain.nodes[edge.from], chain.nodes[edge.to])
    Console.print("{source.label} {edge.from} -{edge.label}-> {target.label} {edge.to}")
  }
}
```

That prints:

```
Factory 1 -truck-> Shop 0
Factory 2 -truck-> Factory 1
Factory 3 -truck-> Factory 2
Mine 5 -ship-> Port 4
Port 4 -truck-> Factory 3
```

demo/main.stet is a larger example, which grows a quest with branches, locks and keys, and prints its outline and history. Build it with `stet build demo/main.stet -o tmp/demo`. Then run `tmp/demo 7 12` for seed 7 and a budget of 12, or `tmp/demo 7 100 80` for 80 to 100 nodes.

## Writing rules
A fragment, like the starting graph, is a list of parts. `:node(name, label)` and `:edge(source, label, target)` are finished parts, and `:placeholder_node` and `:placeholder_edge` have the same fields. Names are local to their fragment, and a placeholder's label says which rules can replace it. A rule with an empty fragment just removes its placeholder.

- **A `NodeRule`** says which of its nodes inherit the placeholder's `incoming` and `outgoing` edges. Each of those *heirs* gets a copy, and an empty list drops the edge. To treat one label differently, add `by_label: [:incoming("unlocks", ["door"])]`.
- **An `EdgeRule`** calls the two ends of the placeholder `"from"` and `"to"`. An edge counts as replaced before the nodes at its ends, even if the history lists it later, so their heirs inherit the finished edges that it grew into.
- **A `weight`** is 1 unless you give one. A rule *fits* if it leaves room to finish, and the rules that fit are chosen in proportion to their weights.

## The calls
| Call | What it does |
|-|-|
| `Grammar.new(start, node_rules, edge_rules)` | It checks the rules. It fails with `BadRule` for a mistake such as a misspelled name, or with `NeverFinishes`, which lists every placeholder that can never finish. |
| `grammar.grow(budget, draw)` | It grows a `Graph` of at most `budget` nodes, or fails with `BudgetTooSmall`. |
| `grammar.grow_between(least_size, budget, draw)` | It does the same, with at least `least_size` nodes. Equal numbers ask for an exact size. |
| `grammar.without(names)` | It returns a grammar that leaves out the rules with those names. |
| `grammar.smallest_size()` | It returns the least budget that will do. |
| `grammar.smallest_size_of(:node("Supplier"))` | It returns the fewest nodes that a placeholder can turn into. |
| `grammar.largest_size()`, `grammar.largest_size_of(:node("Supplier"))` | They return the most nodes, as `:exactly(n)`, `:unlimited`, or `:too_large` if there's a limit that doesn't fit in an Int. |
| `graph.nodes`, `graph.edges` | These are the finished graph. An edge's `from` and `to` are positions in `nodes`. |
| `graph.history` | This lists each replacement in the order chosen, with its `rule`, what it `replaced`, and that placeholder's `origin`. |
| `graph.lineage(node.origin)` | It returns the positions in the history of the replacements that led to a node or an edge. |

`draw` supplies the random numbers, and the same numbers give the same graph. It may return any u64, but the low bits have to be random, as those of `random` are. If it fails, its failure reaches you.

An `origin` says where something was written. Its `step` is the position in the history of the replacement that made it, or none for the starting graph, and its `part` is its position in that fragment.

## Choosing a budget
The budget counts finished nodes only. It's a ceiling and not a target, so for larger graphs give a least size, or give more weight to the rules that have placeholders.

**Don't pass a huge budget to mean "no limit".** Some rules add no nodes and could be used forever, such as one that splits a link into two links. Each use of one is an *idle step*. The allowance of idle steps is the same number as the budget, unless you pass `max_idle_steps` to `grow` or `grow_between`. So with rules that usually split a link, a budget of ten million can take 10 s and 4 GB to grow a graph with no nodes.

**A small budget can still fill the memory,** because edges and replacements have no limit. Several heirs multiply the edges, so 300 nodes can have millions.

## Growing within a range
`grow_between(80, 100, draw)` gives a graph of 80 to 100 nodes whenever your rules can make one. Here a rule fits only if everything remaining can still be finished inside that range. With a least size no greater than `smallest_size()`, you get the same graph as from `grow`.

**Sizes can crowd at either end of the range.** Rules that tend to stop early will end near the least size, and rules that tend to branch will end near the budget. For example, a binary tree of 1,000 to 2,000 nodes usually has just over 1,000 if a leaf weighs twice as much as a fork, and 1,999 if a fork weighs twice as much as a leaf.

**A narrow range can take minutes or gigabytes** for some kinds of grammar, which [What growth costs](#what-growth-costs) lists.

`grow_between` refuses before it draws a number, with the first of these that applies:
1. It gives `BudgetTooSmall` if the budget is below the smallest size, as `grow` does.
2. It gives `EmptyRange` if the least size is above the budget.
3. It gives `NoSizeInRange` if no graph has such a size. Its `below` is the nearest possible size below. Its `above` is the nearest above, as `:exactly(n)`, or `:too_large` if that doesn't fit in an Int, or none if there isn't one.

## Leaving rules out
To leave some rules out of one growth, put `without` and their names before `grow` or `grow_between`. You can add these lines to the end of the program above:

```stet
inland = grammar.without(["sea"]).grow_between(5, 6, () => rng.next())
anywhere = grammar.grow(6, () => rng.next())  // This one has all the rules again.
Console.print("{inland.nodes.size} nodes inland, and {anywhere.nodes.size} by any route")
```

The list can name node rules and edge rules alike. Its order and its repeats don't matter to the graph, and an empty list changes nothing.

You get the graph that you would if you'd never written those rules, nor the rules that can't be finished without them. So leaving out both of the demo's vaults also leaves out "lock and key". The rules that remain decide the sizes and which steps are idle, and a budget that did for the whole grammar may now be too small. `grammar.without(names).smallest_size()` says what will do, and `smallest_size_of` is none for a placeholder that can no longer finish.

`without` refuses before the budget is looked at or a number is drawn, with the first of these that applies:
1. It gives `UnknownRule` with the first `name` in your list that none of the rules you wrote has. Names have to match exactly.
2. It gives `BadRule` for a rule that can still be finished, but only in more than 2^56 nodes, even if the starting graph could do without it. To go on without that rule, add it to your list.
3. It gives `NeverFinishes` if the starting graph can't be finished. That lists each placeholder that can't finish in the rules that you didn't name.

`without` returns a `Grammar` of its own, so you can keep it for many growths, or leave more out of it. Lists applied in turn give the graphs, sizes and refusals of those lists joined, so a later one can name a rule that's already out.

## What's proved, and what's tested
In short, it's proved that a graph stays within its budget or range, has no placeholder left and has no dangling edge. It's proved that `grow` always ends, but for `grow_between` that's only tested. The proofs don't cover which edges a graph has, so it's only tested that each edge is there, has its label and goes to the heirs that you named.

The proofs are about your rules' nodes, placeholders and weights as you wrote them, in terms that meaning.stet defines.

**Proved of `Grammar.new`,** for any rules, if the call returns:
- A grammar is only accepted if every placeholder in it can finish. `NeverFinishes` lists all the placeholders that can't, and no others, and is never empty.
- `smallest_size()` and `smallest_size_of` are exact: some way to finish has that many nodes, and none has fewer.

**Proved of `grow`,** for any grammar that's accepted, any budget and any list of random numbers:
- It always ends and never panics, as long as the same is true of your `draw` and memory doesn't run out. It refuses a budget exactly when that's below `smallest_size()`.
- A graph never has more nodes than its budget, and every edge joins two of its nodes.
- No placeholder is left. The history replaces each one in the starting graph, and in every fragment that it uses, exactly once, after it was made, and by a rule for that placeholder. It replaces nothing else.
- Each node of the graph was written as a finished node, with that label, where its `origin` says.
- Every origin in a graph is the starting graph or a step of its history. For any such origin, `lineage` returns just the chain of replacements that led to it.

**Proved of how `grow` chooses a rule:**
- A rule fits exactly when what's left of your budget and your idle steps allows it. The rule that's used is always one that fits.
- The rules that fit share the numbers exactly by their weights, so each can be chosen (with up to 2^32 rules). It's only tested that the choice uses the number that you supplied.

The proof that `grow` never gets stuck rests on a check that's made each time a grammar is built, with a panic if it fails: every placeholder has a rule that leads toward its smallest size and isn't idle.

**Proved of `grow_between`,** if the call returns:
- You never get a graph outside your range. That rests on a check at each step until the least size is certain, which panics if the step would overspend the budget or nothing is left to grow.
- As for `grow`, no edge dangles, each placeholder is replaced exactly once, and each node was written where its `origin` says.
- It gives `BudgetTooSmall` and `EmptyRange` in just the cases described, and never gives `NoSizeInRange` unless the least size is above the smallest.

**Proved of `without`,** if the call returns:
- No rule that you left out, by this list or an earlier one, appears in the history, from `grow` or `grow_between`. All that's proved of those two calls holds for the rules that remain.
- Each rule that remains is one of yours, with the same name, placeholder, fragment and weight. That it keeps its heirs is only tested.
- With an empty list, it returns an identical grammar.
- It gives `UnknownRule` exactly when you wrote no rule with one of the names, and with the first such name.

**The rest is only tested:**
- `grow_between` ends without a panic, gives a graph whenever your range holds a possible size, and otherwise gives the right nearest sizes.
- `grow_between` chooses the same rules and idle steps as a plain model does, on random grammars. Where a range needs more idle steps than are allowed, the model only checks that the chosen rule fits.
- A refusal comes before any number is drawn, and each replacement draws two.
- A least size up to the smallest gives the same graph as `grow`.
- `without` ends without a panic, and keeps in order all the other rules that can be finished. It only refuses a list of known names if a rule becomes too large or the starting graph can't be finished, and it gives the right report. Random lists are compared with grammars that never had those rules, and sizes near the limits are compared with plain arithmetic.
- Lists in turn give the same graphs, sizes and refusals as those lists joined.
- The largest sizes agree with a plain search.
- The edges are right, and each written node appears just once. The histories of random grammars are repeated on a plain model.
- Nodes and edges are listed in order, and each number picks the right open placeholder.
- A rule is only counted as idle if it could be repeated forever.
- `Grammar.new` ends without a panic, and gives `BadRule` for just the rules that have a mistake.
- Failures are worded correctly.
- Time and memory stay within limits on graphs of a million nodes, on random grammars, and on random mixes of trees, chains, rings and optional parts.

## Idle steps within a range
Idle steps count toward which sizes are possible, so their allowance never causes a refusal or a short graph. While any remain, no rule that fits is passed over. Once they're used up, growth goes on in one of two ways:
- If the range can be reached without another, a rule only fits if it isn't idle and that stays true.
- If it can't, a placeholder still takes a rule that isn't idle, when one fits. When none does, it takes a shortest line of replacements to a rule that adds a node beyond the smallest size, and the other placeholders leave room for that. If several rules would do, they share the numbers by weight. Each such line brings the least size nearer, so growth ends. This stops as soon as the range can be reached without idle steps, but it can take far more than the fewest possible.

## What growth costs
A graph of a million nodes and edges takes a second or two and up to 800 MB. Each label that has heirs of its own in `by_label` can add work at each replacement that hands it on, so hundreds of those on one long line of heirs are slow. Each call of `without` copies the rules and works out their sizes again, which takes about 0.15 s for 100,000 rules.

What a range costs depends on the gaps among each placeholder's possible sizes that are wide enough to hold the range. There are at most `least_size / (budget - least_size + 1)` of those, so a wide range is usually cheap. Gaps that repeat count about once, whatever their spacing, so a mix of trees, chains, rings and a few optional parts is quick, apart from the kinds in the second table. A range above the largest size is refused at once, and working out the sizes for any other is usually instant, even at 10^15.

| Rules | Range | Time |
|-|-|-|
| The demo's quest | exactly 1,000 | 2 ms |
| The demo's quest | 900,000 to 1,000,000, or exactly 1,000,000 | 1 to 2 s |
| A tree that adds 12 nodes at each fork, with optional parts of 5, 7 and 11 | exactly 1,200,000 | 0.2 s |
| A tree that adds 1 node at each fork, beside a chain that adds 100 | exactly 1,000,000 | 1 s |
| A ring of 10,000 placeholders, which end with 1 or 2 nodes in turn | exactly 100,001 | 0.1 s |

**These grammars are still costly.** For the first five, a range that's wider than their gaps is quick.

| Kind | Example | Range | Cost |
|-|-|-|-|
| Many optional parts of unrelated sizes. This is the subset sum problem, and larger parts can take more time and memory than you have | 40 parts of up to 5,000 nodes | exactly 50,000 | 5 s |
| Branching or nested loops whose steps are large and unrelated | Two trees that add 779 and 1,224 nodes at each fork | exactly 1,000,000 | 20 s |
| Thousands of open placeholders, each with a few sizes that are far apart | 10,000 plots of 0, 7 or 100 nodes | exactly 500,000 | 20 s |
| A long ring or line whose endings have no short pattern, or break it | 3,000 placeholders, which end with 1 or 2 nodes at random | exactly 100,001 | 20 s, 3 GB |
| A loop with both huge and small steps. It can take a pass over its rules for each node of the huge one | A chain whose step has 2^30 nodes, and one more that's optional | exactly 10^15 | over a minute |
| A long line of placeholders that lead both ways | 20,000 of them | 80 to 100 | 40 s |
| A long line of idle steps that the range needs, once the allowance is used up | A ring of 6,000, where only the last can make a node | 1 to 10 | 5 s, 2 GB |

## Finding your way in the code
| Where | What's there |
|-|-|
| graphgrammar.stet, rules.stet | These have the public calls with their claims, and the types that you write rules in. |
| rulebook.stet | This checks the rules, and keeps what's worked out from them. |
| growth/ | This finds the sizes, chooses the rules and assembles the graph. Most of it is proved. |
| growth/ranges/ | This keeps a range within reach, for `grow_between` alone. It's only tested, and guide.stet introduces it. |
| meaning.stet, proved.stet, proofs/ | These have the terms that claims use, the claims that span several calls, and the proofs' steps. |
| A .tests file beside a module | This tests that module, and can see its private names. |
| tests/ | These test the public calls, by examples and on random grammars. `stet test` runs them. |
| test/ | These are scripts that grow large graphs under limits on time and memory. Only `stet test --scripts` runs them. |
| tests/support/, test/support/ | These have the shared helpers: rule builders, random grammars, a plain model of growth, and the scripts' runner. |

NOTES.md has the rules that must always hold, and the finer rules that this page leaves out.
