# Notes

## Rules that must always hold
1. If my rules can make a graph with a size in my range, I get one, whatever the random numbers are. Otherwise I'm refused before anything grows. With no least size, the range is all sizes up to my budget, and no graph ever exceeds that. While idle steps remain, no rule is passed over that could have been finished inside my range. The limit of 2^56 nodes for a rule comes before these promises.
2. Growth never gets stuck, and never goes on forever.
3. My graph has no placeholders left in it, and every edge joins two of its nodes.
4. The history is true: making its replacements by hand, each edge before the nodes at its ends, gives the same graph. So each connection goes to just the nodes that my rule names.
5. I'm told of every placeholder that can never finish, before anything grows. A list of rules to leave out may strand one that the starting graph can do without.
6. No size that I'm told is wrong, whatever I leave out. The smallest size really is the smallest, and a size too large to count is reported as that, never as a wrong number or as unlimited.
7. No rule that I left out appears in the history. Two lists in turn, if the first is accepted, act as those lists joined.

## Other rules
- Each replacement draws two numbers, even if there's no choice. The first picks among the open placeholders, so that none is favored for the spare room, and the second picks its rule. Each is taken modulo the number of choices or the total weight, and the rules that fit take their shares in the order that they were given.
- The supplied numbers are used as they are, without scrambling, so that a caller can steer each choice.
- Nothing is grown and thrown away to reach a least size, and no node is added except by a rule.
- Loops and parallel edges are allowed, and equal edges aren't merged. A loop on a placeholder goes from each outgoing heir to each incoming one.
- If a node drops its edges or vanishes, the nodes that grew along a placeholder edge that ended there stay, cut off at that end.
- Nodes and edges are listed in the order of the replacements that made them, with the starting graph's first.
- A node and an edge with the same label are different placeholders, and a finished label is never replaced, even if a placeholder shares it.
- These mistakes are refused, and only the first that's found is reported: two rules with one name, two nodes with one name in a fragment (in an edge rule, that includes "from" and "to"), a name that isn't in the fragment, an heir or a label that's listed twice, heirs for a label that no finished edge has, and a rule that needs more than 2^56 nodes to finish.
- Heirs for a label are no mistake if the only edges with that label are in rules that were left out.
- A rule that the start never leads to is allowed, but a placeholder that can never finish gets the grammar refused even there. If a rule also has a mistake, only the mistake is reported.
