// A plain model of growth, which repeats a history by rewriting a graph one step at a time.
import graphgrammar { EdgeRule, Graph, NodeRule, Origin, Part }
import ./random_rules { Rules }

// A graph that may still have placeholders. A node is known by its origin.
pub data Dot { origin: Origin, label: Text, is_open: Bool }
pub data Line { origin: Origin, label: Text, is_open: Bool, from: Origin, to: Origin }
pub data Sketch { dots: List<Dot> = [], lines: List<Line> = [] }

// Adds a fragment, and returns the node that each name stands for.
fn Sketch.paste(
  edit self,
  step: Size?,
  parts: [Part],
  take ends: Map<Text, Origin>,
) -> Map<Text, Origin> {
  var named = ends
  for at, part in parts {
    if part is :node(name, label) | :placeholder_node(name, label) {
      named[name] = Origin { step, part: at }
      @dots.push(Dot { origin: named[name], label, is_open: part is :placeholder_node(_, _) })
    }
  }

  for at, part in parts {
    if part is :edge(source, label, target) | :placeholder_edge(source, label, target) {
      is_open = part is :placeholder_edge(_, _, _)
      origin = Origin { step, part: at }
      @lines.push(Line { origin, label, is_open, from: named[source], to: named[target] })
    }
  }

  named
}

fn Sketch.replace_edge(edit self, line: Line, step: Size, rule: EdgeRule) {
  @lines.retain(other => other != line)
  _ = @paste(step, rule.fragment, Map.of_pairs([("from", line.from), ("to", line.to)]))
}

fn Sketch.replace_node(edit self, dot: Dot, step: Size, rule: NodeRule) {
  @dots.retain(other => other != dot)
  named = @paste(step, rule.fragment, Map())
  var lines = List<Line>()
  for line in @lines {
    var incoming = rule.incoming, outgoing = rule.outgoing
    for inheritance in rule.by_label {
      if inheritance is :incoming(label, names) and label == line.label { incoming = names }
      if inheritance is :outgoing(label, names) and label == line.label { outgoing = names }
    }

    for from in if line.from == dot.origin {
      outgoing.map(name => named[name])
    } else {
      [line.from]
    } {
      for to in if line.to == dot.origin { incoming.map(name => named[name]) } else { [line.to] } {
        lines.push(Line { ..line, from, to })
      }
    }
  }

  @lines = lines
}

// Replaces placeholders as the history says, edges first, until there are none.
pub fn replayed(rules: Rules, grown: Graph) -> Sketch {
  var sketch = Sketch {}
  _ = sketch.paste(none, rules.start, Map())
  for _ in grown.history {
    open_line = sketch.lines.first_where(line => line.is_open)
    open_dot = sketch.dots.first_where(dot => dot.is_open)
    origin = open_line?.origin else open_dot?.origin else panic("the history has too many steps")
    step = grown.history.find_where(each => each.origin == origin) else panic("one is left open")
    entry = grown.history[step]
    expect (origin.step else -1) < step
    if open_line is some(line) {
      rule = rules.edges.first_where(each => each.name == entry.rule) else panic("no edge rule")
      expect rule.replaces == line.label and entry.replaced == :edge(line.label)
      sketch.replace_edge(line, step, rule)
    } else if open_dot is some(dot) {
      rule = rules.nodes.first_where(each => each.name == entry.rule) else panic("no node rule")
      expect rule.replaces == dot.label and entry.replaced == :node(dot.label)
      sketch.replace_node(dot, step, rule)
    }
  }

  sketch
}

// Expects a graph to be just what its history gives, with its nodes and edges in order.
pub fn check_replay(rules: Rules, grown: Graph) {
  sketch = replayed(rules, grown)
  dots = grown.nodes.map(node => Dot { origin: node.origin, label: node.label, is_open: false })
  lines = grown.edges.map(edge => {
    (source, target) = (grown.nodes[edge.from].origin, grown.nodes[edge.to].origin)
    Line { origin: edge.origin, label: edge.label, is_open: false, from: source, to: target }
  })

  expect dots.size == sketch.dots.size and Set.of(dots) == Set.of(sketch.dots)
  expect lines.size == sketch.lines.size and Set.of(lines) == Set.of(sketch.lines)
  expect grown.nodes.map(node => rank(node.origin)).is_sorted()
  expect grown.edges.map(edge => rank(edge.origin)).is_sorted()
}

// Things are listed in the order that they were made, with the starting graph's first.
fn rank(origin: Origin) -> (Int, Int) { (origin.step else -1, origin.part) }
