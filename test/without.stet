// Leaves rules out of large grammars and large graphs, in the shapes that would show quadratic
// time.
import graphgrammar { BadRule, Grammar, NeverFinishes, UnknownRule }
import random
import tasks
import ../demo/main as demo
import ../tests/support/building { heirless_rule }

const million = 1_000_000
const rule_count = 100_000

fn desert() -> Grammar { demo.quests().without(["ferry", "ambush"]) }

// All the towns but the last are left out.
fn long_list() -> Grammar {
  towns = List.filled_by(rule_count, n => heirless_rule("{n}", "Town", [:node("a", "Town {n}")]))
  names = List.filled_by(rule_count - 1, n => "{n}")
  Grammar.new([:placeholder_node("a", "Town")], towns).without(names)
}

// Each placeholder needs the next, so leaving out the end takes the whole line with it.
fn broken_line() -> Grammar {
  line = List.filled_by(rule_count, n => heirless_rule("{n}", "{n}", [
    :placeholder_node("a", "{n + 1}"),
  ]))
  ends = [
    heirless_rule("end", "{rule_count}", []),
    heirless_rule("shortcut", "0", [:node("a", "A")]),
  ]
  Grammar.new([:placeholder_node("a", "0")], line + ends).without(["end"])
}

// Returns whether a graph of this size was grown in time.
fn check(
  shape: Str,
  make: concurrent fn() -> Grammar fails BadRule | NeverFinishes | UnknownRule,
  size: Size,
) -> Bool {
  began = Clock.monotonic()
  nodes = tasks.isolated(tasks.Limits { cpu: :total(15s), memory: 2 << 30 }, () => {
    var rng = random.new(1)
    make().grow_between(size, size, () => rng.next()).nodes.size
  }) catch e {
    Log.line("{shape}: {e}")
    return false
  }

  Console.print("{shape}: {nodes.with_noun("node", "nodes")} in {Clock.monotonic() - began}")
  nodes == size
}

fn main() -> u8 {
  passed = [
    check("desert", desert, million),
    check("long list", long_list, 1),
    check("broken line", broken_line, 1),
  ]

  if passed.has(false) { 1 } else { 0 }
}
