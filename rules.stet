// What a grammar's author writes, and the mistakes that it can have.
import ./growth/sizes { Weight }

// One node or edge of a fragment, or of the starting graph. A node has a name and then a label. An
// edge has its source's name, its label and its target's name. Names are local to their fragment.
pub type Part =
  | node(Text, Text)
  | edge(Text, Text, Text)
  | placeholder_node(Text, Text)
  | placeholder_edge(Text, Text, Text)

// Replaces a placeholder node with a fragment.
//
// Each edge that came into the placeholder is copied to every node that `incoming` names, and each
// that left it is copied to every node in `outgoing`. Those nodes are its heirs. With no heirs, the
// edge is dropped.
pub data NodeRule {
  name: Text,
  replaces: Text,
  fragment: List<Part>,
  incoming: List<Text>,
  outgoing: List<Text>,
  by_label: List<Inheritance> = [],
  weight: Weight = 1,
}

// Gives the edges with one label and direction their own heirs, in place of the usual ones.
pub type Inheritance = incoming(Text, List<Text>) | outgoing(Text, List<Text>)

// Replaces a placeholder edge with a fragment, in which the names "from" and "to" stand for the
// edge's two ends.
pub data EdgeRule { name: Text, replaces: Text, fragment: List<Part>, weight: Weight = 1 }

// A kind of placeholder, by its label. A node and an edge with the same label are unrelated.
pub type Placeholder = node(Text) | edge(Text)

Placeholder is Shown {
  fn text(self) -> Text {
    match self {
      :node(label) => "node \"{label}\""
      :edge(label) => "edge \"{label}\""
    }
  }
}

// `rule` is the rule's name, or none if the mistake is in the starting graph.
pub data BadRule { rule: Text?, mistake: Mistake }

pub type Mistake =
  | repeated_rule_name
  | repeated_node(Text)
  | unknown_node(Text)
  | repeated_heir(Text)
  | repeated_label(Text)
  | unknown_label(Text)
  | too_large

BadRule is Shown {
  fn text(self) -> Text {
    place = if @rule is some(name) { "rule \"{name}\"" } else { "the starting graph" }
    match @mistake {
      :repeated_rule_name => "{place} has the same name as another rule"
      :repeated_node(name) => "{place} has two nodes named \"{name}\""
      :unknown_node(name) => "{place} has no node named \"{name}\""
      :repeated_heir(name) => "{place} lists \"{name}\" twice as an heir of the same edges"
      :repeated_label(label) => "{place} says twice which nodes inherit \"{label}\""
      :unknown_label(label) => "{place} hands on \"{label}\", but no finished edge has that label"
      :too_large => "{place} can't be finished in 2^56 nodes"
    }
  }
}

// Every placeholder that has no rule, or whose rules all lead to one that can never finish.
pub data NeverFinishes { placeholders: List<Placeholder> }

NeverFinishes is Shown {
  fn text(self) -> Text {
    "these placeholders can never finish: {@placeholders.map(each => "{each}").join(", ")}"
  }
}

// A name in a list of rules to leave out, which no rule has.
pub data UnknownRule { name: Text }

UnknownRule is Shown {
  fn text(self) -> Text { "there's no rule named \"{@name}\" to leave out" }
}
