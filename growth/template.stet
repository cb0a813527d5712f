// Checks a rule's fragment, and turns its names into numbers.
import ../rules { BadRule, EdgeRule, Mistake, NodeRule, Part, Placeholder }
import ./sizes { Weight }

// A node that a fragment can name: one of its finished nodes, one of its holes, or an end of the
// edge that it replaces.
pub type Member = node(Size) | hole(Size) | from | to

// In these three, `part` is the position in the fragment as it was written.
pub data FinishedNode { part: Size, label: Text }
pub data FinishedEdge { part: Size, label: Text, from: Member, to: Member }
pub data Hole { part: Size, placeholder: Placeholder, ends: (Member, Member)? }

pub data Heirs { usual: List<Member> = [], by_label: Map<Text, List<Member>> = Map() }

pub data Template {
  // The starting graph has no name, and replaces nothing.
  rule: Text?,
  replaces: Placeholder? = none,
  weight: Weight = 1,
  nodes: List<FinishedNode> = [],
  edges: List<FinishedEdge> = [],
  holes: List<Hole> = [],
  incoming: Heirs = Heirs {},
  outgoing: Heirs = Heirs {},
}

pub fn Heirs.of(self, label: Str) -> [Member] { @by_label.get(label) else @usual }

pub fn of_start(parts: [Part]) -> Template { Draft.new(none, parts, Map()).template }

pub fn of_edge_rule(rule: EdgeRule) -> Template {
  ends = Map<Text, Member>.of_pairs([("from", :from), ("to", :to)])
  draft = Draft.new(rule.name, rule.fragment, ends)
  Template { ..draft.template, replaces: :edge(rule.replaces), weight: rule.weight }
}

pub fn of_node_rule(rule: NodeRule) -> Template {
  draft = Draft.new(rule.name, rule.fragment, Map())
  var incoming = Heirs { usual: draft.heirs(rule.incoming) }
  var outgoing = Heirs { usual: draft.heirs(rule.outgoing) }
  for inheritance in rule.by_label {
    :incoming(label, names) | :outgoing(label, names) = inheritance
    edit heirs = if inheritance is :incoming(_, _) { incoming } else { outgoing }
    if heirs.by_label.has(label) { fail draft.refusal(:repeated_label(label)) }
    heirs.by_label[label] = draft.heirs(names)
  }

  Template {
    ..draft.template,
    replaces: :node(rule.replaces),
    weight: rule.weight,
    incoming,
    outgoing,
  }
}

// A template, and what each name in its fragment stands for.
type Draft { template: Template, members: Map<Text, Member> }

fn Draft.new(take rule: Text?, parts: [Part], take members: Map<Text, Member>) -> Draft {
  var draft = Draft { template: Template { rule }, members }

  // The nodes come first, so that an edge may be written above the nodes that it joins.
  for at, part in parts { draft.add_if_node(at, part) }
  for at, part in parts { draft.add_if_edge(at, part) }
  draft
}

fn Draft.add_if_node(edit self, at: Size, part: Part) {
  match part {
    :node(name, label) => {
      @declare(name, :node(@template.nodes.size))
      @template.nodes.push(FinishedNode { part: at, label })
    }
    :placeholder_node(name, label) => {
      @declare(name, :hole(@template.holes.size))
      @template.holes.push(Hole { part: at, placeholder: :node(label), ends: none })
    }
    :edge(_, _, _) | :placeholder_edge(_, _, _) => {}
  }
}

fn Draft.add_if_edge(edit self, at: Size, part: Part) {
  match part {
    :edge(from, label, to) => {
      @template.edges.push(FinishedEdge { part: at, label, from: @member(from), to: @member(to) })
    }
    :placeholder_edge(from, label, to) => {
      ends = (@member(from), @member(to))
      @template.holes.push(Hole { part: at, placeholder: :edge(label), ends })
    }
    :node(_, _) | :placeholder_node(_, _) => {}
  }
}

fn Draft.declare(edit self, name: Str, member: Member) {
  if @members.has(name) { fail @refusal(:repeated_node(name)) }
  @members[name] = member
}

fn Draft.member(self, name: Str) -> Member {
  @members.get(name) else fail @refusal(:unknown_node(name))
}

// A repeated heir is refused because it would double the same edges at each step.
fn Draft.heirs(self, names: [Text]) -> List<Member> {
  var seen = Set<Text>()
  for name in names {
    if not seen.add(name) { fail @refusal(:repeated_heir(name)) }
  }

  names.map(name => @member(name))
}

fn Draft.refusal(self, take mistake: Mistake) -> BadRule {
  BadRule { rule: @template.rule, mistake }
}
