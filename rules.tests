fn message(rule: Text?, mistake: Mistake) -> Text { "{BadRule { rule, mistake }}" }

test message {
  "gate", :repeated_rule_name  => `rule "gate" has the same name as another rule`
  "gate", :repeated_node("x")  => `rule "gate" has two nodes named "x"`
  "gate", :unknown_node("x")   => `rule "gate" has no node named "x"`
  "gate", :repeated_heir("x")  => `rule "gate" lists "x" twice as an heir of the same edges`
  "gate", :repeated_label("x") => `rule "gate" says twice which nodes inherit "x"`
  "gate", :unknown_label("x")  => `rule "gate" hands on "x", but no finished edge has that label`
  none, :too_large             => "the starting graph can't be finished in 2^56 nodes"
}

expect "{UnknownRule { name: "Wolf" }}" == `there's no rule named "Wolf" to leave out`
