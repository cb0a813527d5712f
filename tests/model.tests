// Grows random grammars, and repeats each history by rewriting a graph in the plainest way.
import graphgrammar {
  EdgeRule, Grammar, Graph, Inheritance, Largest, NeverFinishes, NodeRule, Origin, Part,
  Placeholder,
}
import random { Rng }

// A node and an edge placeholder share the label P, and a finished edge and a placeholder share x.
const node_placeholders: List<Text> = ["P", "Q", "R"]
const edge_placeholders: List<Text> = ["P", "x"]
const edge_labels: List<Text> = ["x", "y", "plain", "simple"]
const routed_labels: List<Text> = ["x", "y"]  // The others never have heirs of their own.

data Rules { start: List<Part>, nodes: List<NodeRule> = [], edges: List<EdgeRule> = [] }

fn pick(edit rng: Rng, texts: [Text]) -> Text { texts[rng.below(texts.size)] }

fn some_of(edit rng: Rng, names: [Text]) -> List<Text> {
  rng.sample(names, rng.choice([0, 1, 1, 1, 1, 2, 2, 3]) else panic("the list isn't empty"))
}

fn random_names(edit rng: Rng) -> List<Text> { List.filled_by(rng.below(4), n => "n{n}") }

fn random_fragment(edit rng: Rng, names: [Text], ends: [Text], open_share: F64) -> List<Part> {
  var parts = List<Part>()
  for name in names {
    is_open = rng.chance(open_share)
    parts.push(
      if is_open {
        :placeholder_node(name, pick(edit rng, node_placeholders))
      } else {
        :node(name, "N{rng.below(9)}")
      }
    )
  }

  all = names + ends
  for _ in 0..if all.is_empty() { 0 } else { rng.below(6) } {
    (source, target) = (pick(edit rng, all), pick(edit rng, all))
    if rng.chance(open_share / 2.0) {
      parts.push(:placeholder_edge(source, pick(edit rng, edge_placeholders), target))
    } else {
      parts.push(:edge(source, pick(edit rng, edge_labels), target))
    }
  }

  rng.shuffle(edit parts)
  parts
}

// Each placeholder's last rule has no placeholders in it, so the grammar is always accepted.
fn random_rules(edit rng: Rng) -> Rules {
  var rules = Rules { start: random_fragment(edit rng, ["a", "b", "c"], [], 0.8) }
  rules.start.extend([:edge("a", "x", "b"), :edge("b", "y", "c")])
  for turn, open_share in [0.7, 0.5, 0.0] {
    for replaces in node_placeholders {
      names = random_names(edit rng)
      var by_label = List<Inheritance>()
      for label in routed_labels {
        if rng.chance(0.3) { by_label.push(:incoming(label, some_of(edit rng, names))) }
        if rng.chance(0.3) { by_label.push(:outgoing(label, some_of(edit rng, names))) }
      }

      rules.nodes.push(NodeRule {
        name: "node {replaces} {turn}",
        replaces,
        fragment: random_fragment(edit rng, names, [], open_share),
        incoming: some_of(edit rng, names),
        outgoing: some_of(edit rng, names),
        by_label,
        weight: u32(5 - 2 * turn),
      })
    }

    for replaces in edge_placeholders {
      fragment = random_fragment(edit rng, random_names(edit rng), ["from", "to"], open_share)
      rules.edges.push(EdgeRule { name: "edge {replaces} {turn}", replaces, fragment })
    }
  }

  rules
}

// A graph that may still have placeholders. A node is known by its origin.
data Dot { origin: Origin, label: Text, is_open: Bool }
data Line { origin: Origin, label: Text, is_open: Bool, from: Origin, to: Origin }
data Sketch { dots: List<Dot> = [], lines: List<Line> = [] }

// Adds a fragment, and returns the node that each name stands for.
fn Sketch.paste(
  edit self,
  step: Size?,
  parts: [Part],
  take ends: Map<Text, Origin>,
) -> Map<Text, Origin> {
  var named = ends
  for at, part in parts {
    if part is :node(name, label) | :placeholder_node(name, label) {
      named[name] = Origin { step, part: at }
      @dots.push(Dot { origin: named[name], label, is_open: part is :placeholder_node(_, _) })
    }
  }

  for at, part in parts {
    if part is :edge(source, label, target) | :placeholder_edge(source, label, target) {
      is_open = part is :placeholder_edge(_, _, _)
      origin = Origin { step, part: at }
      @lines.push(Line { origin, label, is_open, from: named[source], to: named[target] })
    }
  }

  named
}

fn Sketch.replace_edge(edit self, line: Line, step: Size, rule: EdgeRule) {
  @lines.retain(other => other != line)
  _ = @paste(step, rule.fragment, Map.of_pairs([("from", line.from), ("to", line.to)]))
}

fn Sketch.replace_node(edit self, dot: Dot, step: Size, rule: NodeRule) {
  @dots.retain(other => other != dot)
  named = @paste(step, rule.fragment, Map())
  var lines = List<Line>()
  for line in @lines {
    var incoming = rule.incoming, outgoing = rule.outgoing
    for inheritance in rule.by_label {
      if inheritance is :incoming(label, names) and label == line.label { incoming = names }
      if inheritance is :outgoing(label, names) and label == line.label { outgoing = names }
    }

    for from in if line.from == dot.origin {
      outgoing.map(name => named[name])
    } else {
      [line.from]
    } {
      for to in if line.to == dot.origin { incoming.map(name => named[name]) } else { [line.to] } {
        lines.push(Line { ..line, from, to })
      }
    }
  }

  @lines = lines
}

// Replaces placeholders as the history says, edges first, until there are none.
fn replayed(rules: Rules, grown: Graph) -> Sketch {
  var sketch = Sketch {}
  _ = sketch.paste(none, rules.start, Map())
  for _ in grown.history {
    open_line = sketch.lines.first_where(line => line.is_open)
    open_dot = sketch.dots.first_where(dot => dot.is_open)
    origin = open_line?.origin else open_dot?.origin else panic("the history has too many steps")
    step = grown.history.find_where(each => each.origin == origin) else panic("one is left open")
    entry = grown.history[step]
    expect (origin.step else -1) < step
    if open_line is some(line) {
      rule = rules.edges.first_where(each => each.name == entry.rule) else panic("no edge rule")
      expect rule.replaces == line.label and entry.replaced == :edge(line.label)
      sketch.replace_edge(line, step, rule)
    } else if open_dot is some(dot) {
      rule = rules.nodes.first_where(each => each.name == entry.rule) else panic("no node rule")
      expect rule.replaces == dot.label and entry.replaced == :node(dot.label)
      sketch.replace_node(dot, step, rule)
    }
  }

  sketch
}

fn check_growth(seed: Int, spare: Size) -> Graph {
  var rng = random.new(seed)
  rules = random_rules(edit rng)
  grammar = Grammar.new(rules.start, rules.nodes, rules.edges)
  budget = grammar.smallest_size() + spare
  grown = grammar.grow(budget, () => rng.next())
  expect grammar.smallest_size() <= grown.nodes.size <= budget
  check_replay(rules, grown)
  grown
}

fn check_replay(rules: Rules, grown: Graph) {
  sketch = replayed(rules, grown)
  dots = grown.nodes.map(node => Dot { origin: node.origin, label: node.label, is_open: false })
  lines = grown.edges.map(edge => {
    (source, target) = (grown.nodes[edge.from].origin, grown.nodes[edge.to].origin)
    Line { origin: edge.origin, label: edge.label, is_open: false, from: source, to: target }
  })

  expect dots.size == sketch.dots.size and Set.of(dots) == Set.of(sketch.dots)
  expect lines.size == sketch.lines.size and Set.of(lines) == Set.of(sketch.lines)
  expect grown.nodes.map(node => rank(node.origin)).is_sorted()
  expect grown.edges.map(edge => rank(edge.origin)).is_sorted()
}

// Things are listed in the order that they were made, with the starting graph's first.
fn rank(origin: Origin) -> (Int, Int) { (origin.step else -1, origin.part) }

type Spare = Int where 0 <= it <= 40

test "repeating the history by hand gives the same finished graph" (seed: Int, spare: Spare) {
  _ = check_growth(seed, spare)
}

test "a size that can be grown can be asked for, and its history is true" (
  seed: Int,
  spare: Spare,
) {
  size = check_growth(seed, spare).nodes.size
  var rng = random.new(seed)
  rules = random_rules(edit rng)
  grammar = Grammar.new(rules.start, rules.nodes, rules.edges)
  grown = grammar.grow_between(size, size, () => rng.next(), max_idle_steps: spare % 3)
  expect grown.nodes.size == size
  check_replay(rules, grown)
}

test "a least size up to the smallest gives the same graph as none" (seed: Int, spare: Spare) {
  var rng = random.new(seed)
  rules = random_rules(edit rng)
  grammar = Grammar.new(rules.start, rules.nodes, rules.edges)
  smallest = grammar.smallest_size()
  idle_steps = each(none, Size.of(0))
  var again = copy rng
  expect grammar.grow_between(smallest - each(0, 1), smallest + spare, () => rng.next(), idle_steps)
    == grammar.grow(smallest + spare, () => again.next(), idle_steps)
}

test "the random grammars grow graphs that are worth comparing" {
  graphs = List.filled_by(200, seed => check_growth(seed, 30))
  expect graphs.count(grown => grown.history.size >= 10 and grown.edges.size >= 10) >= 100
}

// Drops some rules from a random grammar, and returns whether it's still accepted.
fn check_thinned(seed: Int) -> Bool {
  var rng = random.new(seed), rules = random_rules(edit rng)
  rules.nodes.retain(_ => rng.chance(0.7))
  rules.edges.retain(_ => rng.chance(0.7))
  grammar = Grammar.new(rules.start, rules.nodes, rules.edges) catch NeverFinishes(report) {
    expect Set.of(report.placeholders).size == report.placeholders.size
    return false
  }

  grown = grammar.grow(grammar.smallest_size(), () => rng.next(), max_idle_steps: 0)
  sketch = replayed(rules, grown)
  expect sketch.dots.size == grammar.smallest_size()
  expect not sketch.dots.any(dot => dot.is_open) and not sketch.lines.any(line => line.is_open)
  true
}

test "a grammar without easy endings is refused, or else finishes with no room to spare" {
  expect 100
    <= List.filled_by(500, seed => check_thinned(seed)).count(is_accepted => is_accepted)
    <= 400
}

// Writes a binary tree as the rules that made it, from left to right.
fn shape(grown: Graph, origin: Origin) -> Text {
  step = grown.history.find_where(each => each.origin == origin) else panic("one is left open")
  if grown.history[step].rule == "leaf" { return "." }
  "({shape(grown, Origin { step, part: 1 })}{shape(grown, Origin { step, part: 2 })})"
}

test "every graph that fits the budget can be grown" {
  leaf = NodeRule {
    name: "leaf",
    replaces: "T",
    fragment: [:node("a", "A")],
    incoming: [],
    outgoing: [],
  }

  fragment: List<Part> = [:node("a", "A"), :placeholder_node("b", "T"), :placeholder_node("c", "T")]
  grammar =
    Grammar.new([:placeholder_node("a", "T")], [leaf, NodeRule { ..leaf, name: "fork", fragment }])
  var rng = random.new(1), shapes = Set<Text>()
  budget = each(9, 10)
  for _ in 0..5000 {
    shapes.add(shape(grammar.grow(budget, () => rng.next()), Origin { step: none, part: 0 }))
  }

  expect shapes.size == 1 + 1 + 2 + 5 + 14  // These are the numbers of trees with 0 to 4 forks.
}

fn Rules.keeping(self, is_kept: fn(Text, [Part]) -> Bool) -> Rules {
  Rules {
    start: @start,
    nodes: @nodes.filter(rule => is_kept(rule.name, rule.fragment)),
    edges: @edges.filter(rule => is_kept(rule.name, rule.fragment)),
  }
}

fn placeholders_in(fragment: [Part]) -> Set<Placeholder> {
  var found = Set<Placeholder>()
  for part in fragment {
    if part is :placeholder_node(_, label) { found.add(:node(label)) }
    if part is :placeholder_edge(_, label, _) { found.add(:edge(label)) }
  }

  found
}

fn Rules.finishing(self) -> Set<Placeholder> {
  var found = Set<Placeholder>()
  for _ in node_placeholders + edge_placeholders {
    ready = @keeping((_, fragment) => found.has_all(placeholders_in(fragment)))
    for rule in ready.nodes { found.add(:node(rule.replaces)) }
    for rule in ready.edges { found.add(:edge(rule.replaces)) }
  }

  found
}

// What a list of rules to leave out took away.
type Loss = listed_rules | more_rules | start

// Compares leaving out some rules with never writing them, nor the rules that need them.
fn check_leaving_out(seed: Int) -> Loss {
  var rng = random.new(seed)
  rules = random_rules(edit rng)
  all_names = rules.nodes.map(rule => rule.name) + rules.edges.map(rule => rule.name)
  names = List.filled_by(rng.below(12), _ => pick(edit rng, all_names))
  unlisted = rules.keeping((name, _) => not names.has(name))
  finishing = unlisted.finishing()
  stuck_in_start = placeholders_in(rules.start).difference(finishing)

  whole = Grammar.new(rules.start, rules.nodes, rules.edges)
  grammar = whole.without(names) catch NeverFinishes(report) {
    reported = Set.of(report.placeholders)
    expect not stuck_in_start.is_empty()
    expect reported.has_all(stuck_in_start) and not reported.has_any(finishing)
    return :start
  }

  remaining = unlisted.keeping((_, fragment) => finishing.has_all(placeholders_in(fragment)))
  plain = Grammar.new(remaining.start, remaining.nodes, remaining.edges)
  expect grammar.smallest_size() == plain.smallest_size()
  expect grammar.largest_size() == plain.largest_size()

  (budget, idle_steps) = (plain.smallest_size() + rng.below(30), rng.below(4))
  var again = copy rng
  grown = grammar.grow(budget, () => rng.next())
  expect grown == plain.grow(budget, () => again.next())

  size = grown.nodes.size
  exact = grammar.grow_between(size, size, () => rng.next(), idle_steps)
  expect exact == plain.grow_between(size, size, () => again.next(), idle_steps)
  check_replay(unlisted, grown)
  check_replay(unlisted, exact)
  if remaining == unlisted { :listed_rules } else { :more_rules }
}

test "leaving rules out is like never writing them" (seed: Int) { _ = check_leaving_out(seed) }

test "the random lists come to every kind of loss" {
  losses = List.filled_by(500, seed => check_leaving_out(seed))
  for loss in Loss.all { expect losses.count(each => each == loss) >= 30 }
}

// All that a caller can learn from a grammar.
data Answers {
  sizes: List<(Size?, Largest?)> = [],
  graphs: List<Graph> = [],
  refusal: Text? = none,
}

fn answers_after(whole: Grammar, lists: [List<Text>], seed: Int) -> Answers {
  var grammar = whole, rng = random.new(seed)
  for names in lists {
    grammar = grammar.without(names) catch e { return Answers { refusal: "{e}" } }
  }

  placeholders = node_placeholders.map(label => Placeholder.node(label))
    + edge_placeholders.map(label => Placeholder.edge(label))
  var sizes =
    placeholders.map(each => (grammar.smallest_size_of(each), grammar.largest_size_of(each)))
  sizes.push((Size(grammar.smallest_size()), grammar.largest_size()))

  size = grammar.smallest_size() + rng.below(20)
  grown = grammar.grow(size, () => rng.next())
  exact = grammar.grow_between(size, size, () => rng.next()) catch e {
    return Answers { sizes, graphs: [grown], refusal: "{e}" }
  }

  Answers { sizes, graphs: [grown, exact] }
}

test "lists in turn act as those lists joined" (seed: Int) {
  var rng = random.new(seed)
  rules = random_rules(edit rng)
  whole = Grammar.new(rules.start, rules.nodes, rules.edges)
  names = rules.nodes.map(rule => rule.name) + rules.edges.map(rule => rule.name) + ["slip"]
  var lists = List<List<Text>>()
  for _ in 0..4 {
    lists.push(List.filled_by(rng.below(6), _ => pick(edit rng, names)))
    joined = lists.flat_map(list => list)
    expect answers_after(whole, lists, seed) == answers_after(whole, [joined], seed)
    _ = whole.without(joined) catch _ { return }
  }
}
