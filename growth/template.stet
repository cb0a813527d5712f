// Checks a rule's fragment, and turns its names into numbers.
import ../meaning {
  Rule, finished_nodes_in, placeholder_edges_in, placeholder_nodes_in, placeholders_in,
}
import ../rules { BadRule, EdgeRule, Mistake, NodeRule, Part, Placeholder }
import ./sizes { Weight }

// A node that a fragment can name: one of its finished nodes, one of its holes, or an end of the
// edge that it replaces.
pub type Member = node(Size) | hole(Size) | from | to

// In these three, `part` is the position in the fragment as it was written.
pub data FinishedNode { part: Size, label: Text }
pub data FinishedEdge { part: Size, label: Text, from: Member, to: Member }
pub data Hole { part: Size, placeholder: Placeholder, ends: (Member, Member)? }

pub data Heirs { usual: List<Member> = [], by_label: Map<Text, List<Member>> = Map() }

pub data Template {
  // The starting graph has no name, and replaces nothing.
  rule: Text?,
  replaces: Placeholder? = none,
  weight: Weight = 1,
  nodes: List<FinishedNode> = [],
  edges: List<FinishedEdge> = [],
  holes: List<Hole> = [],
  incoming: Heirs = Heirs {},
  outgoing: Heirs = Heirs {},
}

pub fn Heirs.of(self, label: Str?) -> [Member] {
  @by_label.get(label else return @usual) else @usual
}

// Where the starting graph is among a grammar's templates, and so among its productions.
pub const start_position: Size = 0

// The starting graph comes first.
pub fn of_all(start: [Part], node_rules: [NodeRule], edge_rules: [EdgeRule]) -> List<Template> {
  spec written = meaning.rules_of(start, node_rules, edge_rules)
  claim if succeeds { are_of(result, written) and are_sound(result) }

  var templates: List<Template> = [of_start(start)]
  for at, rule in node_rules {
    invariant templates.size == 1 + at
      and every index, each in templates { each.is_of(written[index]) }

    templates.push(of_node_rule(rule))
  }

  for at, rule in edge_rules {
    invariant templates.size == 1 + node_rules.size + at
      and every index, each in templates { each.is_of(written[index]) }

    templates.push(of_edge_rule(rule))
  }

  templates
}

pub fn of_start(parts: [Part]) -> Template {
  claim if succeeds {
    result.is_of(meaning.start_rule(parts)) and result.is_sound()
  }

  Draft.new(none, parts, has_ends: false).template
}

pub fn of_edge_rule(rule: EdgeRule) -> Template {
  claim if succeeds { result.is_of(meaning.edge_rule(rule)) and result.is_sound() }

  draft = Draft.new(rule.name, rule.fragment, has_ends: true)
  Template { ..draft.template, replaces: :edge(rule.replaces), weight: rule.weight }
}

pub fn of_node_rule(rule: NodeRule) -> Template {
  claim if succeeds { result.is_of(meaning.node_rule(rule)) and result.is_sound() }

  draft = Draft.new(rule.name, rule.fragment, has_ends: false)
  var incoming = Heirs { usual: draft.heirs(rule.incoming) }
  var outgoing = Heirs { usual: draft.heirs(rule.outgoing) }
  for inheritance in rule.by_label {
    invariant draft.template.has_heirs(incoming) and draft.template.has_heirs(outgoing)

    :incoming(label, names) | :outgoing(label, names) = inheritance
    edit heirs = if inheritance is :incoming(_, _) { incoming } else { outgoing }
    if heirs.by_label.has(label) { fail draft.refusal(:repeated_label(label)) }
    heirs.by_label[label] = draft.heirs(names)
  }

  Template {
    ..draft.template,
    replaces: :node(rule.replaces),
    weight: rule.weight,
    incoming,
    outgoing,
  }
}

// A template, and what each name in its fragment stands for.
type Draft { template: Template, members: Map<Text, Member> }

fn Draft.new(take rule: Text?, parts: [Part], has_ends: Bool) -> Draft {
  claim if succeeds {
    result.template.rule == rule and result.template.has_parts(parts)
  }

  claim if succeeds {
    result.template.replaces is none and result.template.weight == 1
  }

  claim if succeeds {
    result.is_sound(has_ends) and result.template.has_all_heirs()
  }

  var draft = Draft { template: Template { rule }, members: Map() }
  if has_ends {
    draft.members["from"] = :from
    draft.members["to"] = :to
  }

  // The nodes come first, so that an edge may be written above the nodes that it joins.
  for at, part in parts {
    invariant draft.template.nodes.size == finished_nodes_in(parts[..at])
    invariant draft.template.placeholders() == placeholder_nodes_in(parts[..at])
    invariant draft.template.points_into(parts)
    invariant draft.is_sound(has_ends)
    invariant draft.template.has_distinct_holes()
    invariant every hole in draft.template.holes { hole.part < at and hole.placeholder is :node(_) }
    invariant every done in 0..at {
      if parts[done] is :placeholder_node(_, _) { draft.template.has_hole_for(done) }
    }

    draft.add_if_node(at, part)
  }

  for at, part in parts {
    invariant draft.template.placeholders()
      == placeholder_nodes_in(parts) + placeholder_edges_in(parts[..at])
    invariant draft.template.points_into(parts)
    invariant draft.is_sound(has_ends)
    invariant draft.template.has_distinct_holes()
    invariant every hole in draft.template.holes { hole.part < at or hole.placeholder is :node(_) }
    invariant every done, each in parts {
      if each is :placeholder_node(_, _) or (done < at and each is :placeholder_edge(_, _, _)) {
        draft.template.has_hole_for(done)
      }
    }

    draft.add_if_edge(at, part)
  }

  draft
}

fn Draft.add_if_node(edit self, at: Size, part: Part) {
  match part {
    :node(name, label) => {
      @declare(name, :node(@template.nodes.size))
      @template.nodes.push(FinishedNode { part: at, label })
    }
    :placeholder_node(name, label) => {
      @declare(name, :hole(@template.holes.size))
      @template.holes.push(Hole { part: at, placeholder: :node(label), ends: none })
    }
    :edge(_, _, _) | :placeholder_edge(_, _, _) => {}
  }
}

fn Draft.add_if_edge(edit self, at: Size, part: Part) {
  match part {
    :edge(from, label, to) => {
      @template.edges.push(FinishedEdge { part: at, label, from: @member(from), to: @member(to) })
    }
    :placeholder_edge(from, label, to) => {
      ends = (@member(from), @member(to))
      @template.holes.push(Hole { part: at, placeholder: :edge(label), ends })
    }
    :node(_, _) | :placeholder_node(_, _) => {}
  }
}

fn Draft.declare(edit self, name: Str, member: Member) {
  if @members.has(name) { fail @refusal(:repeated_node(name)) }
  @members[name] = member
}

fn Draft.member(self, name: Str) -> Member {
  @members.get(name) else fail @refusal(:unknown_node(name))
}

// A repeated heir is refused because it would double the same edges at each step.
fn Draft.heirs(self, names: [Text]) -> List<Member> {
  claim if succeeds and @is_sound(false) { @template.has_all(result) }

  var seen = Set<Text>()
  for name in names {
    if not seen.add(name) { fail @refusal(:repeated_heir(name)) }
  }

  names.map(name => @member(name))
}

fn Draft.refusal(self, take mistake: Mistake) -> BadRule {
  BadRule { rule: @template.rule, mistake }
}

pub spec fn are_of(templates: [Template], rules: [Rule]) -> Bool {
  templates.size == rules.size and every at, each in templates {
    each.is_of(rules[at])
      and (each.rule is none) == (at == start_position)
      and (each.replaces is none) == (at == start_position)
  }
}

// Whether this template says what a rule does.
pub spec fn Template.is_of(self, rule: Rule) -> Bool {
  @rule == rule.name
    and @replaces == rule.replaces
    and @weight == rule.weight
    and @has_parts(rule.fragment)
}

pub spec fn Template.has_parts(self, parts: [Part]) -> Bool {
  @nodes.size == finished_nodes_in(parts)
    and @placeholders() == placeholders_in(parts)
    and @points_into(parts)
    and @has_distinct_holes()
    and every at, part in parts { meaning.placeholder_of(part) is none or @has_hole_for(at) }
}

pub spec fn Template.has_hole_for(self, part: Int) -> Bool {
  any hole in @holes { hole.part == part }
}

pub spec fn Template.has_distinct_holes(self) -> Bool {
  every at, hole in @holes {
    every earlier in 0..at { @holes[earlier].part != hole.part }
  }
}

// Whether each node and hole has the position of a part that says the same.
pub spec fn Template.points_into(self, parts: [Part]) -> Bool {
  (every node in @nodes { meaning.has_node_at(parts, node.part, node.label) })
    and every hole in @holes {
      meaning.has_placeholder_at(parts, hole.part, hole.placeholder)
    }
}

pub spec fn Template.placeholders(self) -> [Placeholder] { @holes.map(hole => hole.placeholder) }

pub spec fn are_sound(templates: [Template]) -> Bool {
  every each in templates { each.is_sound() }
}

// Whether everything that a template refers to is there.
pub spec fn Template.is_sound(self) -> Bool { @joins_members(@has_ends()) and @has_all_heirs() }

pub spec fn Template.has_ends(self) -> Bool { @replaces is some(:edge(_)) }

pub spec fn Template.has(self, member: Member, has_ends: Bool) -> Bool {
  match member {
    :node(index) => index < @nodes.size
    :hole(index) => @holes.get(index) is some(hole) and hole.placeholder is :node(_)
    :from | :to => has_ends
  }
}

pub spec fn Template.joins_members(self, has_ends: Bool) -> Bool {
  (every edge in @edges { @has(edge.from, has_ends) and @has(edge.to, has_ends) })
    and every hole in @holes {
      (hole.ends is none) == (hole.placeholder is :node(_))
        and if hole.ends is some(ends) { @has(ends.0, has_ends) and @has(ends.1, has_ends) }
    }
}

pub spec fn Template.has_all_heirs(self) -> Bool { @has_heirs(@incoming) and @has_heirs(@outgoing) }

pub spec fn Template.has_heirs(self, heirs: Heirs) -> Bool {
  @has_all(heirs.usual) and every _, members in heirs.by_label { @has_all(members) }
}

pub spec fn Template.has_all(self, heirs: [Member]) -> Bool {
  every heir in heirs { @has(heir, false) }
}

spec fn Draft.is_sound(self, has_ends: Bool) -> Bool {
  @template.joins_members(has_ends)
    and every _, member in @members { @template.has(member, has_ends) }
}
