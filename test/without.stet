// Leaves rules out of large grammars and large graphs, in the shapes that would show quadratic
// time.
import graphgrammar { Grammar }
import tasks
import ../demo/main as demo
import ../tests/support/building { heirless_rule }
import ./support/trial { check, exactly, is_grown, million, report }

const rule_count = 100_000
const limits = tasks.Limits { cpu: :total(15s), memory: 2 << 30 }

fn desert() -> Grammar { demo.quests().without(["ferry", "ambush"]) }

// All the towns but the last are left out.
fn long_list() -> Grammar {
  towns = List.filled_by(rule_count, n => heirless_rule("{n}", "Town", [:node("a", "Town {n}")]))
  names = List.filled_by(rule_count - 1, n => "{n}")
  Grammar.new([:placeholder_node("a", "Town")], towns).without(names)
}

// Each placeholder needs the next, so leaving out the end takes the whole line with it.
fn broken_line() -> Grammar {
  line = List.filled_by(rule_count, n => heirless_rule("{n}", "{n}", [
    :placeholder_node("a", "{n + 1}"),
  ]))
  ends = [
    heirless_rule("end", "{rule_count}", []),
    heirless_rule("shortcut", "0", [:node("a", "A")]),
  ]
  Grammar.new([:placeholder_node("a", "0")], line + ends).without(["end"])
}

fn main() -> u8 {
  report([
    check("desert", limits, desert, exactly(million), is_grown),
    check("long list", limits, long_list, exactly(1), is_grown),
    check("broken line", limits, broken_line, exactly(1), is_grown),
  ])
}
