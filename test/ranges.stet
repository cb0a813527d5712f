// Grows large graphs within a range, in the shapes that would show quadratic time.
import graphgrammar { Grammar }
import random
import tasks
import ../demo/main as demo
import ../tests/support/building { grammar_of, unnamed }
import ./support/trial { Request, answer_within, check, exactly, is_grown, million, report }

const limits = tasks.Limits { cpu: :total(15s), memory: 2 << 30 }

// The tree's sizes are all odd, and the gate's extra node makes up the even ones.
fn gated_tree() -> Grammar {
  tree = [unnamed("Tree", 1, []), unnamed("Tree", 1, ["Tree", "Tree"], 9)]
  grammar_of(["Tree", "Gate"], tree + [unnamed("Gate", 0, []), unnamed("Gate", 1, [])])
}

// Nearly every node takes an idle step.
fn splitting_links() -> Grammar {
  grammar_of(
    ["Link"],
    [unnamed("Link", 0, []), unnamed("Link", 1, []), unnamed("Link", 0, ["Link", "Link"])],
  )
}

// Each town takes an idle step, and has this many rules to choose from.
fn idle_road(count: Size) -> Grammar {
  road = [unnamed("Road", 0, []), unnamed("Road", 0, ["Town", "Road"])]
  grammar_of(["Road"], List.filled(count, unnamed("Town", 1, [])) + road)
}

// Each placeholder leads to the next, and the last leads back to the first.
fn one_exit_ring(count: Size) -> Grammar {
  links = List.filled_by(count, n => unnamed("{n}", 1, ["{(n + 1) % count}"]))
  grammar_of(["0"], links + [unnamed("0", 0, [])])
}

// All the plots are open at once, and each has one of these sizes.
fn town(plots: Size, sizes: [Size]) -> Grammar {
  grammar_of(
    List.filled(plots, "Plot") + ["Gate"],
    sizes.map(size => unnamed("Plot", size, [])) + [unnamed("Gate", 0, []), unnamed("Gate", 1, [])],
  )
}

// A few small rules, whose sizes often have gaps, and many of which are idle.
fn random_grammar(seed: Int) -> Grammar {
  var rng = random.new(seed)
  (unit, empty_share) = (1 + rng.below(5), rng.float())
  var rules = List.filled_by(5, n => unnamed("{n}", rng.below(2) * unit, []))
  for _ in 0..rng.below(12) {
    nodes = if rng.chance(empty_share) { 0 } else if rng.chance(0.8) { unit } else { rng.below(20) }
    holes = List.filled_by(rng.below(4), _ => "{rng.below(5)}")
    rules.push(unnamed("{rng.below(5)}", nodes, holes, u32(1 + rng.below(9))))
  }

  grammar_of(["0", "1"], rules)
}

// Returns whether all the random grammars answer in time, and enough of them give a graph.
fn check_random(request: Request) -> Bool {
  var grown = 0
  tighter = tasks.Limits { ..limits, memory: 1 << 30 }
  for seed in 0..100 {
    seeded = Request { ..request, seed }
    answer = answer_within("random", tighter, () => random_grammar(seed), seeded) else return false
    if is_grown(answer) { grown += 1 }
  }

  Console.print("{request}: {grown} random grammars gave a graph")
  grown >= 30
}

fn main() -> u8 {
  wide = Request { least_size: 900_000, budget: million }
  no_allowance = Request { ..wide, max_idle_steps: 0 }
  report([
    check(
      "exact quest",
      tasks.Limits { ..limits, cpu: :total(1s) },
      demo.quests,
      exactly(1000),
      is_grown,
    ),
    check("large quest", tasks.Limits { ..limits, cpu: :total(10s) }, demo.quests, wide, is_grown),
    check("gated tree", limits, gated_tree, exactly(million), is_grown),
    check("splitting links", limits, splitting_links, exactly(million), is_grown),
    check("links with no allowance", limits, splitting_links, no_allowance, is_grown),
    check("idle road", limits, () => idle_road(20_000), exactly(million), is_grown),
    check("one-exit ring", limits, () => one_exit_ring(100_000), exactly(million), is_grown),
    check("town", limits, () => town(300_000, [1, 3, 4]), exactly(million), is_grown),
    check("town with gaps", limits, () => town(100_000, [1, 4]), exactly(200_000), is_grown),
    check(
      "town with wide gaps",
      limits,
      () => town(10_000, [1, 31, 51]),
      exactly(200_000),
      is_grown,
    ),
    check_random(exactly(10_000)),
    check_random(Request { ..exactly(10_000), max_idle_steps: 0 }),
    check_random(Request { least_size: 18_000, budget: 20_000, max_idle_steps: 0 }),
  ])
}
