# Notes

## Open questions
None.

## Rules that must always hold
1. My graph never has more nodes than my budget.
2. My graph has no placeholders left in it, and every edge joins two of its nodes.
3. If any finished graph has a size in my range, I get one in my range, whatever the random numbers are. Otherwise I'm refused before anything grows. With no least size, the range is all sizes up to my budget. The limit of 2^56 nodes for a rule comes before this promise. Growth never gets stuck, and never goes on forever.
4. The smallest size really is the smallest, so no budget is refused when it could have been met. While idle steps remain, no rule is passed over that could have been finished inside my range.
5. I'm told of every placeholder that can never finish, before anything grows. A list may strand one that the starting graph can do without.
6. Each connection goes to just the nodes that my rule names.
7. The history is true: making its replacements by hand, each edge before the nodes at its ends, gives the same graph.
8. With a least size no greater than the smallest size, the same numbers give the same graph and history as with none.
9. A size too large to count is reported as that, never as a wrong number or as unlimited. No size that I'm told is wrong, whatever I leave out.
10. No rule that I left out appears in the history.
11. With an empty list of rules to leave out, the same numbers give the same graph and history as with no list.
12. Two lists in turn, if the first is accepted, act as those lists joined.

## Other rules
- Each replacement draws two numbers, even if there's no choice. One picks among the open placeholders, so that none is favored for the spare room, and the other picks its rule. Each is taken modulo the number of choices or the total weight, and the rules that fit take their shares in the order that they were given.
- The budget counts finished nodes only. A fragment may be empty, which removes the placeholder.
- Loops and parallel edges are allowed, and equal edges aren't merged. A loop on a placeholder goes from each outgoing heir to each incoming one.
- Nodes and edges are listed in the order of the replacements that made them, with the starting graph's first.
- A node and an edge with the same label are different placeholders, and a finished label is never replaced, even if a placeholder shares it.
- A rule that the start never leads to is allowed.
- These are refused, and only the first that's found is reported: two rules with one name, two nodes with one name in a fragment (in an edge rule, that includes "from" and "to"), a name that isn't in the fragment, an heir or a label that's listed twice, heirs for a label that no finished edge has, and a rule that needs more than 2^56 nodes to finish.
- A placeholder that can never finish gets the grammar refused, even if the start never leads to it. If a rule also has a mistake, only the mistake is reported.
- A placeholder edge is replaced before a node at its end, whose fragment inherits the finished edges that it grew into. If that node drops its edges or vanishes, the nodes that grew along the edge stay, cut off at that end.
- The history is in the order chosen, so it can list a node before a placeholder edge that ends there.
- Edges and replacements have no limit, so a small budget can still fill the memory.
- The supplied numbers are used as they are, without scrambling, so that a caller can steer each choice.
- With a least size, a rule fits only if everything remaining can still be finished inside the range. Nothing is grown and thrown away, and no node is added except by a rule.
- A range is refused before any number is drawn, for the first of these that applies: the budget is below the smallest size, the least size is above the budget, or the range holds no possible size. The last gives the nearest possible size below, and the nearest above if there is one.
- The largest size, of the starting graph or of any placeholder, is a number, too large to count, or unlimited. Sizes are counted up to the largest Int, 2^63 - 1.
- Idle steps have an allowance, which is the budget's number unless the caller gives another. They count toward which sizes are possible, and the allowance never causes a refusal or a short graph.
- Once the allowance is used up, an idle step is only taken if the range can't be reached without one. From then until the least size is certain, rules may be passed over so that growth ends.
- A list of rules to leave out names node rules and edge rules alike, exactly. Its order and its repeats don't matter to the graph, and the grammar keeps all of its rules for the next growth.
- A name is unknown only if the grammar as it was written has no such rule, whatever earlier lists left out. It's refused before any other refusal, and before any number is drawn. The refusal gives the first such name in the list.
- A rule that can't be finished without the listed ones is left out with them. Sizes, refusals of a budget or a range, which rules fit and which are idle all go by the rules that remain.
- A list is refused if it leaves a rule able to finish, but only in more than 2^56 nodes, even if the starting graph could do without that rule. Otherwise, if the starting graph can't be finished, it's refused with every placeholder in the unlisted rules that can't finish.
- Heirs for a label are no mistake if the only edges with that label are in rules that were left out.
