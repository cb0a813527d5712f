// Helps to grow graphs and to read them.
import graphgrammar { Graph }

// A `draw` fails with this, to show whether it was called.
pub data NumberDrawn {}

pub fn rules_in(grown: Graph) -> Text { grown.history.map(step => step.rule).join(" ") }
