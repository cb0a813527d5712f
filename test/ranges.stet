// Grows large graphs within a range, in the shapes that would show quadratic time.
import graphgrammar { Grammar }
import random
import tasks
import ../demo/main as demo
import ../tests/support/building { grammar_of, unnamed }

const million = 1_000_000

data WrongSize { nodes: Size }

// The tree's sizes are all odd, and the gate's extra node makes up the even ones.
fn gated_tree() -> Grammar {
  tree = [unnamed("Tree", 1, []), unnamed("Tree", 1, ["Tree", "Tree"], 9)]
  grammar_of(["Tree", "Gate"], tree + [unnamed("Gate", 0, []), unnamed("Gate", 1, [])])
}

// Nearly every node takes an idle step.
fn inns() -> Grammar {
  grammar_of(
    ["Link"],
    [unnamed("Link", 0, []), unnamed("Link", 1, []), unnamed("Link", 0, ["Link", "Link"])],
  )
}

fn many_names(count: Size) -> Grammar {
  road = [unnamed("Road", 0, []), unnamed("Road", 0, ["Town", "Road"])]
  grammar_of(["Road"], List.filled(count, unnamed("Town", 1, [])) + road)
}

// Each placeholder leads to the next, and the last leads back to the first.
fn ring(count: Size) -> Grammar {
  links = List.filled_by(count, n => unnamed("{n}", 1, ["{(n + 1) % count}"]))
  grammar_of(["0"], links + [unnamed("0", 0, [])])
}

// All the plots are open at once, and each has one of these sizes.
fn town(plots: Size, sizes: [Size]) -> Grammar {
  grammar_of(
    List.filled(plots, "Plot") + ["Gate"],
    sizes.map(size => unnamed("Plot", size, [])) + [unnamed("Gate", 0, []), unnamed("Gate", 1, [])],
  )
}

// A few small rules, whose sizes often have gaps, and many of which are idle.
fn random_grammar(seed: Int) -> Grammar {
  var rng = random.new(seed)
  (unit, empty_share) = (1 + rng.below(5), rng.float())
  var rules = List.filled_by(5, n => unnamed("{n}", rng.below(2) * unit, []))
  for _ in 0..rng.below(12) {
    nodes = if rng.chance(empty_share) { 0 } else if rng.chance(0.8) { unit } else { rng.below(20) }
    holes = List.filled_by(rng.below(4), _ => "{rng.below(5)}")
    rules.push(unnamed("{rng.below(5)}", nodes, holes, u32(1 + rng.below(9))))
  }

  grammar_of(["0", "1"], rules)
}

// Returns the number of seeds whose grammar has a graph in the range, or none if one was slow.
fn count_grown(least_size: Int, budget: Int, max_idle_steps: Size?) -> Int? {
  var grown = 0
  for seed in 0..100 {
    size = tasks.isolated(tasks.Limits { cpu: :total(15s), memory: 1 << 30 }, () => {
      var rng = random.new(seed)
      grammar = random_grammar(seed)
      grammar.grow_between(least_size, budget, () => rng.next(), max_idle_steps).nodes.size
    }) catch e {
      if e is graphgrammar.NoSizeInRange(_) { continue }
      Log.line("seed {seed}, from {least_size} to {budget}: {e}")
      return none
    }

    if least_size <= size <= budget { grown += 1 } else { return none }
  }

  Console.print("{grown} random grammars from {least_size} to {budget}")
  grown
}

// Returns whether the graph's size is in its range, and it was grown in time.
fn check(
  shape: Str,
  make: concurrent fn() -> Grammar fails graphgrammar.BadRule | graphgrammar.NeverFinishes,
  least_size: Int,
  budget: Int,
  time: Duration = 15s,
  max_idle_steps: Size? = none,
) -> Bool {
  began = Clock.monotonic()
  tasks.isolated(tasks.Limits { cpu: :total(time), memory: 2 << 30 }, () => {
    var rng = random.new(1)
    nodes = make().grow_between(least_size, budget, () => rng.next(), max_idle_steps).nodes.size
    if nodes < least_size or nodes > budget { fail WrongSize { nodes } }
  }) catch e {
    Log.line("{shape}: {e}")
    return false
  }

  Console.print("{shape}: {Clock.monotonic() - began}")
  true
}

fn main() -> u8 {
  passed = [
    check("exact quest", demo.quests, 1000, 1000, time: 1s),
    check("large quest", demo.quests, 900_000, million, time: 10s),
    check("gated tree", gated_tree, million, million),
    check("inns", inns, million, million),
    check("inns with no allowance", inns, 900_000, million, max_idle_steps: 0),
    check("many names", () => many_names(20_000), million, million),
    check("ring", () => ring(100_000), million, million),
    check("town", () => town(300_000, [1, 3, 4]), million, million),
    check("town with gaps", () => town(100_000, [1, 4]), 200_000, 200_000),
    check("town with wide gaps", () => town(10_000, [1, 31, 51]), 200_000, 200_000),
    (count_grown(10_000, 10_000, none) else 0) >= 30,
    (count_grown(10_000, 10_000, 0) else 0) >= 30,
    (count_grown(18_000, 20_000, 0) else 0) >= 30,
  ]

  if passed.has(false) { 1 } else { 0 }
}
