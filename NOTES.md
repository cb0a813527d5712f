# Notes

## Open questions
- **Should a placeholder that can never finish stop all growth?** SPEC.md only says that it's reported. Here the grammar is refused, even if the start never leads to that placeholder, since a warning would be missed.
- **Should a grammar with a mistake in a rule also report its placeholders that can never finish?** Here only the mistake is reported, and they're listed once it's mended.
- **What happens to a placeholder edge when a node at its end is replaced?** SPEC.md doesn't say. Here the edge is replaced first, and the node's fragment inherits the finished edges that it grew into. If two heirs each got a copy of the placeholder, a node would have no smallest size of its own. So if that node drops its edges or vanishes, the nodes that grew along the edge stay, cut off at that end.
- **Should the history be in an order that can be replayed from top to bottom?** Here it's in the order chosen, so it can list a node before a placeholder edge that ends there. A replay has to take that edge first.
- **What ends growth that adds no nodes,** such as a link that splits into two links? The node budget can't. Here such steps have an allowance of their own, which is the budget's number unless the caller gives another.
- **Should edges and replacements have a limit too?** SPEC.md only gives a budget for nodes, so here they have none, and a small budget can still fill the memory. A loop that's handed to two heirs at each step gives 300 nodes 9 million edges. Twenty kinds of link that each split into two of the next take 2 million replacements for one node, and none of those is idle.
- **Should the supplied numbers be scrambled before they're used?** Here they're taken as they are, so that a caller can steer each choice. But a generator whose lowest bit alternates, such as a bare linear congruential one, then always picks the same one of two equal rules.

## Rules that must always hold
1. My graph never has more nodes than my budget.
2. My graph has no placeholders left in it, and every edge joins two of its nodes.
3. If my budget has room for the smallest graph, I get a graph, whatever the random numbers are. Growth never gets stuck, and never goes on forever.
4. The smallest size really is the smallest, so no budget is refused and no rule is passed over when it could have been finished.
5. I'm told of every placeholder that can never finish, before anything grows.
6. Each connection goes to just the nodes that my rule names.
7. The history is true: making its replacements by hand, each edge before the nodes at its ends, gives the same graph.

## Other rules
- Each replacement draws two numbers, even if there's no choice. One picks among the open placeholders, so that none is favored for the spare room, and the other picks its rule. Each is taken modulo the number of choices or the total weight, and the rules that fit take their shares in the order that they were given.
- The budget counts finished nodes only. A fragment may be empty, which removes the placeholder.
- Loops and parallel edges are allowed, and equal edges aren't merged. A loop on a placeholder goes from each outgoing heir to each incoming one.
- Nodes and edges are listed in the order of the replacements that made them, with the starting graph's first.
- A node and an edge with the same label are different placeholders, and a finished label is never replaced, even if a placeholder shares it.
- A rule that the start never leads to is allowed.
- These are refused, and only the first that's found is reported: two rules with one name, two nodes with one name in a fragment (in an edge rule, that includes "from" and "to"), a name that isn't in the fragment, an heir or a label that's listed twice, heirs for a label that no finished edge has, and a rule that needs more than 2^56 nodes to finish.
