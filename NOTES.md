# Notes

## Open questions
- **Should a placeholder that can never finish stop all growth?** SPEC.md only says that it's reported. Here the grammar is refused, even if the start never leads to that placeholder, since a warning would be missed.
- **What happens to a placeholder edge when a node at its end is replaced?** SPEC.md doesn't say. Here the edge is replaced first, and the node's fragment inherits the finished edges that it grew into. If two heirs each got a copy of the placeholder, a node would have no smallest size of its own.
- **What ends growth that adds no nodes,** such as a link that splits into two links? The node budget can't. Here such steps have an allowance of their own, which is the budget's number unless the caller gives another.

## Rules that must always hold
1. My graph never has more nodes than my budget.
2. My graph has no placeholders left in it, and every edge joins two of its nodes.
3. If my budget has room for the smallest graph, I get a graph, whatever the random numbers are. Growth never gets stuck, and never goes on forever.
4. The smallest size really is the smallest, so no budget is refused and no rule is passed over when it could have been finished.
5. I'm told of every placeholder that can never finish, before anything grows.
6. Each connection goes to just the nodes that my rule names.
7. The history is true: making its replacements by hand gives the same graph.
