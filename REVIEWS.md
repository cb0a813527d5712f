# Reviews

## 2027-01-06, of commit 272b8fd
I found no wrong graph, wrong refusal or panic, but `grow_between` takes minutes on three kinds of grammar where a second or two should do.

### Bugs, worst first
Here `T -> 12 T T` is a node rule for T whose fragment has 12 finished nodes and two placeholder nodes T, and `T -> 0` has an empty fragment. Rules are in the order given, with weight 1 and no edges or heirs. The numbers are from `random.new(1)`, and the caller was built by `stet build`. Each call did return a graph in its range in the end. Times are rough, since several ran at once.

**1. A tree beside a chain takes minutes, though every size is possible.**
- Input: the start is `T B`, and the rules are `T -> 0`, `T -> 1 T T`, `B -> 0` and `B -> 100 B`. Call `grow_between(100_000, 100_050, draw)`.
- Right answer: a graph in about a second. README.md says that the cost depends on the gaps among the possible sizes, and this grammar has none. For exactly 100,000 nodes, T alone takes 0.16 s and B alone 0.01 s.
- What it did: took 148 s, and 98 s for exactly 100,000. The range 100,000 to 100,099 takes 0.15 s.

**2. Three small optional parts make a tree thousands of times slower.**
- Input: the start is `T A B C`, and the rules are `T -> 0`, `T -> 12 T T`, `A -> 0`, `A -> 5`, `B -> 0`, `B -> 7`, `C -> 0` and `C -> 11`. Call `grow_between(12_000, 12_000, draw)`.
- Right answer: a graph in under a second. It needs about 2,000 replacements, and the gaps repeat every 12 sizes, which README.md says usually count as at most 12. T alone takes 0.01 s.
- What it did: took 85 s, and 99 s and 77 s for seeds 2 and 3. With `C -> 13` in place of `C -> 11`, it takes about 0.2 s. The size needn't be exact: `T -> 20 T T` with parts of 7, 9 and 11 takes 42 s for 20,000 to 20,010.

**3. A long two-way line of placeholders makes even a small, wide range slow.**
- Input: the start is `P0`. The rules are `P0 -> 1`, then `Pi -> 1 P(i+1)` for each i from 0 to n - 1, and then `P(i+1) -> 1 Pi` for the same, as for walks along a generated map. With n = 20,000, call `grow_between(80, 100, draw)`.
- Right answer: a graph at once. README.md says that a wide range is cheap, and that working out the sizes is usually instant unless a loop has huge rules. Every rule here has one node. Building the grammar and calling `grow(100, draw)` takes 0.06 s.
- What it did: took 82 s for 99 nodes. It takes 2 s for n = 3,000 and 19 s for n = 10,000.

### For the owner to decide
README.md or NOTES.md names each of these, and each behaves as written, but could hurt a user.
- **Leaving one rule out can silently take others.** With `Task -> 1`, `Task -> 1 Vault` and `Vault -> 1`, leaving out the last also loses the second, with no report. This is the open question in NOTES.md, and SPEC.md says that placeholders that can never finish are reported.
- **A generous budget is also a generous allowance of idle steps.** With `L -> 0` and `L -> 0 L L` (weight 3), `grow(10_000_000, draw)` with seed 2 takes 10 s and 4 GB for a graph of no nodes. Both grow with the budget, so it's unsafe to pass a huge one to mean "no limit".
- **Edges and replacements have no limit.** 3,000 nodes had 9 million edges. With a budget of 0, 22 nested rules that each split in two made 8 million replacements, in 1.8 GB.
- **Going beyond the allowance can be costly.** In a ring of 6,000 placeholders, where each can vanish or become the next and only the last can make a node, the range 1 to 10 takes 7 s and 2 GB for one node. README.md doesn't give that cost.
- **An exact size from unrelated parts is slow.** 40 optional parts of up to 5,000 nodes took 19 s for exactly 50,000. With sizes ten times as large, I stopped it after a minute.
- **Many labels with their own heirs are slow.** 1,000 of them on a line of 100,000 nodes take 4 s.
- **A node that vanishes leaves a dead end.** The port that grew along its placeholder edge stays, leading nowhere.
- **Numbers aren't scrambled.** Even numbers always choose the first of two equal rules.

### What I tried
- A caller in a project of its own, checked against a separate model in Python, on 152,000 calls to 19,000 random grammars. Half of the calls left rules out. They had exact and wide ranges, small allowances, weights up to 2^32 - 1, and random or constant numbers. I compared the smallest and largest sizes, refusals and nearest sizes, nodes, inherited edges, histories, and each choice of a rule while idle steps surely remained. Nothing differed.
- README.md's examples, the demo at a million nodes, an empty start, ranges at the ends of Int, misspelled names, and rules that need more than 2^56 nodes once another is left out. All were right.
- Timing 39,000 more small random grammars at exactly 1,000 nodes or at 8,000 to 10,000. None took 3 s. The bugs came from joining simple shapes by hand, and changing one number at a time.

## 2027-01-07, of commit 1d9978d
I looked where the review above didn't, and found no wrong graph, wrong refusal or panic. Two more kinds of grammar cost `grow_between` minutes or gigabytes. The notation and the seed are as above, and times are again rough.

### Bugs, worst first
**1. A plain chain with four small optional parts takes minutes, even to refuse.**
- Input: the start is `B A C D E`, and the rules are `B -> 0`, `B -> 20 B`, `A -> 0`, `A -> 3`, `C -> 0`, `C -> 7`, `D -> 0`, `D -> 11`, `E -> 0` and `E -> 13`. Call `grow_between(1_000_005, 1_000_005, draw)`.
- Right answer: `NoSizeInRange`, with 1,000,004 below and 1,000,007 above, at once. README.md says that working out the sizes is usually instant even at 10^15, unless a loop has both small and huge rules. The only loop here has one rule, and the gaps repeat every 20 sizes. With one placeholder that has a rule for each of the 16 sums of the four parts, the same refusal takes 0.2 ms.
- What it did: gave that refusal after 207 s. A graph of exactly 1,000,000 took 223 s. Without A, refusing 1,000,001 took 57 s. This resembles bug 2 above, but needs no tree and comes before any number is drawn, so check a cure against both.

**2. A long ring of placeholders takes gigabytes for a graph of 20,000 nodes.**
- Input: the start is `P0`. For each i from 0 to n - 1, the rules are `Pi -> 2 Pj`, where j is (i + 1) mod n, and then `Pi -> 1` if i is even or `Pi -> 2` if it's odd. With n = 10,000, call `grow_between(20_001, 20_001, draw)`.
- Right answer: a graph in under a second, and in megabytes. The sizes are 1, 4, 5, 8, 9 and so on, and README.md says that gaps which repeat every 4 sizes usually count as at most 4. With `Pi -> 1` for every i, it takes 0.04 s and 33 MB. With n = 2, which has the same sizes, exactly 100,001 takes 0.05 s.
- What it did: took 33 s and 4.7 GB. For exactly 40,001, exactly 100,001, and 100,001 to 100,002, it ran into the 5 GB limit that I'd set, and gave no graph. The range 100,001 to 100,003 takes 0.08 s. With n = 3,000, exactly 20,001 takes 14 s and 1.4 GB.

### For the owner to decide
README.md names each of these, and each behaves as written.
- **A second `without` calls a real rule unknown.** Take `Task -> 1`, `Task -> 1 Vault` named "lock", and `Vault -> 1` named "vault". Then `grammar.without(["vault"]).without(["lock"])` is refused with `there's no rule named "lock" to leave out`, though "lock" is spelled right and was never listed before. A designer who applies a region's list and then a chapter's would look for a slip that isn't there. A name that's in both lists is refused too.
- **The allowance of idle steps can be passed by far more than the range needs.** Take the start `A L`, with `A -> 0`, `A -> 1000`, `L -> 0`, `L -> 1` and `L -> 0 L L`. For exactly 1,002 nodes with `max_idle_steps: 0`, one idle step will do, but seed 3 takes 1,001.
- **Sizes crowd at an end of the range.** With `T -> 1` and `T -> 1 T T`, and the range 1,000 to 2,000, four seeds gave 1,001 to 1,023 nodes if the first rule weighs 2. If the second does, all four gave 1,999, and README.md only warns of the lower end.

### What I tried
- 207,000 calls to 34,000 random grammars, with rules of up to 75 nodes, sizes in the hundreds and narrow ranges, against a model in Python that keeps exact sets of sizes. It checked every refusal and 4.8 million choices of a rule. Of those, 1.5 million came after the idle steps had run out, and 139,000 more where the range needed further ones. Nothing differed.
- 70,000 ranges between a million and 2^63, with a `draw` that fails at once, against the repeating pattern of each grammar's sizes. No refusal or nearest size was wrong. 13 calls, on three grammars, hadn't answered after 1.5 s, and those led to bug 1.
- 40,000 carelessly written grammars, with empty, accented and clashing names, and nodes named "from" and "to". `Grammar.new` accepted just the good ones, named a real mistake in each bad one, and listed just the placeholders that can't finish.
- Sizes at 2^56 and one more, largest sizes from 2^62 to 2^200, a `draw` that fails at each position in turn, 200 tasks growing from one grammar with different lists, and odd arguments to the demo. All were right.
- A start with 600,000 placeholders, 200,000 heirs, 500,000 nested placeholder edges, 100,000 open placeholders with no idle steps, and trees of limited depth. None took more than about 3 s.
- A search for the slowest grammars of about ten small rules. Wide ranges stayed under a second at 20,000 nodes, but some exact sizes take 4 s or more at 2,000. `T -> 0`, `T -> 30 T T` (weight 3) and `T -> 7` take 7 s for exactly 10,000.
