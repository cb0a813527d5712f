// Leaves random lists of rules out of random grammars.
import graphgrammar { Grammar, Graph, Largest, NeverFinishes, Part, Placeholder }
import random
import ./support/random_rules { Rules, edge_placeholders, node_placeholders, pick, random_rules }
import ./support/replay { check_replay }

fn Rules.keeping(self, is_kept: fn(Text, [Part]) -> Bool) -> Rules {
  Rules {
    start: @start,
    nodes: @nodes.filter(rule => is_kept(rule.name, rule.fragment)),
    edges: @edges.filter(rule => is_kept(rule.name, rule.fragment)),
  }
}

fn placeholders_in(fragment: [Part]) -> Set<Placeholder> {
  var found = Set<Placeholder>()
  for part in fragment {
    if part is :placeholder_node(_, label) { found.add(:node(label)) }
    if part is :placeholder_edge(_, label, _) { found.add(:edge(label)) }
  }

  found
}

fn Rules.finishing(self) -> Set<Placeholder> {
  var found = Set<Placeholder>()
  for _ in node_placeholders + edge_placeholders {
    ready = @keeping((_, fragment) => found.has_all(placeholders_in(fragment)))
    for rule in ready.nodes { found.add(:node(rule.replaces)) }
    for rule in ready.edges { found.add(:edge(rule.replaces)) }
  }

  found
}

// What a list of rules to leave out took away.
type Loss = listed_rules | more_rules | start

// Compares leaving out some rules with never writing them, nor the rules that need them.
fn check_leaving_out(seed: Int) -> Loss {
  var rng = random.new(seed)
  rules = random_rules(edit rng)
  all_names = rules.nodes.map(rule => rule.name) + rules.edges.map(rule => rule.name)
  names = List.filled_by(rng.below(12), _ => pick(edit rng, all_names))
  unlisted = rules.keeping((name, _) => not names.has(name))
  finishing = unlisted.finishing()
  stuck_in_start = placeholders_in(rules.start).difference(finishing)

  whole = rules.grammar()
  grammar = whole.without(names) catch NeverFinishes(report) {
    reported = Set.of(report.placeholders)
    expect not stuck_in_start.is_empty()
    expect reported.has_all(stuck_in_start) and not reported.has_any(finishing)
    return :start
  }

  remaining = unlisted.keeping((_, fragment) => finishing.has_all(placeholders_in(fragment)))
  plain = remaining.grammar()
  expect grammar.smallest_size() == plain.smallest_size()
  expect grammar.largest_size() == plain.largest_size()

  (budget, idle_steps) = (plain.smallest_size() + rng.below(30), rng.below(4))
  var again = copy rng
  grown = grammar.grow(budget, () => rng.next())
  expect grown == plain.grow(budget, () => again.next())

  size = grown.nodes.size
  exact = grammar.grow_between(size, size, () => rng.next(), idle_steps)
  expect exact == plain.grow_between(size, size, () => again.next(), idle_steps)
  check_replay(unlisted, grown)
  check_replay(unlisted, exact)
  if remaining == unlisted { :listed_rules } else { :more_rules }
}

test "leaving rules out is like never writing them" (seed: Int) { _ = check_leaving_out(seed) }

test "the random lists come to every kind of loss" {
  losses = List.filled_by(500, seed => check_leaving_out(seed))
  for loss in Loss.all { expect losses.count(each => each == loss) >= 30 }
}

// All that a caller can learn from a grammar.
data Answers {
  sizes: List<(Size?, Largest?)> = [],
  graphs: List<Graph> = [],
  refusal: Text? = none,
}

fn answers_after(whole: Grammar, lists: [List<Text>], seed: Int) -> Answers {
  var grammar = whole, rng = random.new(seed)
  for names in lists {
    grammar = grammar.without(names) catch e { return Answers { refusal: "{e}" } }
  }

  placeholders = node_placeholders.map(label => Placeholder.node(label))
    + edge_placeholders.map(label => Placeholder.edge(label))
  var sizes =
    placeholders.map(each => (grammar.smallest_size_of(each), grammar.largest_size_of(each)))
  sizes.push((Size(grammar.smallest_size()), grammar.largest_size()))

  size = grammar.smallest_size() + rng.below(20)
  grown = grammar.grow(size, () => rng.next())
  exact = grammar.grow_between(size, size, () => rng.next()) catch e {
    return Answers { sizes, graphs: [grown], refusal: "{e}" }
  }

  Answers { sizes, graphs: [grown, exact] }
}

test "lists in turn act as those lists joined" (seed: Int) {
  var rng = random.new(seed)
  rules = random_rules(edit rng)
  whole = rules.grammar()
  names = rules.nodes.map(rule => rule.name) + rules.edges.map(rule => rule.name) + ["slip"]
  var lists = List<List<Text>>()
  for _ in 0..4 {
    lists.push(List.filled_by(rng.below(6), _ => pick(edit rng, names)))
    joined = lists.flat_map(list => list)
    expect answers_after(whole, lists, seed) == answers_after(whole, [joined], seed)
    _ = whole.without(joined) catch _ { return }
  }
}
