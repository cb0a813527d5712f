// Runs one growth under limits on its time and memory, and checks its answer.
import graphgrammar { Grammar, NoSizeInRange }
import random
import tasks

pub const million = 1_000_000

// A weight that's hardly ever passed over.
pub const nearly_always = 4_000_000_000

// With no least size, this is for `grow`. Otherwise it's for `grow_between`.
pub data Request {
  least_size: Int? = none,
  budget: Int,
  max_idle_steps: Size? = none,
  seed: Int = 1,
}

pub fn exactly(size: Int, seed: Int = 1) -> Request {
  Request { least_size: size, budget: size, seed }
}

pub data Counts { nodes: Size, edges: Size, replacements: Size }

// A refusal has the nearest sizes below and above.
pub type Answer = grown(Counts) | refused(Int, Int?)

pub fn is_grown(answer: Answer) -> Bool { answer is :grown(_) }

// Makes a grammar and asks it for a graph, or returns none if that goes beyond the limits. It's
// also none for a graph outside the range, and for a refusal that comes after a number was drawn.
pub fn answer_within<E: Copy + Shown>(
  name: Str,
  limits: tasks.Limits,
  make: concurrent fn() -> Grammar fails E,
  request: Request,
) -> Answer? {
  tasks.isolated(limits, () => answer_of(make(), request)) catch e {
    Log.line("{name}, {request}: {e}")
    return none
  }
}

// Returns whether there's an answer, and it's right. That prints how long it took.
pub fn check<E: Copy + Shown>(
  name: Str,
  limits: tasks.Limits,
  make: concurrent fn() -> Grammar fails E,
  request: Request,
  take is_right: fn(Answer) -> Bool,
) -> Bool {
  began = Clock.monotonic()
  answer = answer_within(name, limits, make, request) else return false
  if not is_right(answer) {
    Log.line("{name}, {request}: {answer} is wrong")
    return false
  }

  Console.print("{name}: {Clock.monotonic() - began}")
  true
}

fn answer_of(grammar: Grammar, request: Request) -> Answer {
  Request { least_size, budget, max_idle_steps, seed } = request
  var rng = random.new(seed), has_drawn = false
  grown = match least_size {
    none => grammar.grow(budget, () => rng.next(), max_idle_steps)
    some(least) => grammar.grow_between(least, budget, () => {
      has_drawn = true
      rng.next()
    }, max_idle_steps) catch NoSizeInRange(gap) {
      if has_drawn { panic("a number was drawn before the refusal") }
      return :refused(gap.below, if gap.above is some(:exactly(size)) { size } else { none })
    }
  }

  nodes = grown.nodes.size
  if nodes < (least_size else 0) or nodes > budget { panic("the graph is outside its range") }
  :grown(Counts { nodes, edges: grown.edges.size, replacements: grown.history.size })
}

// Says how many checks passed, and returns a script's exit code.
pub fn report(passed: [Bool]) -> u8 {
  Console.print("{passed.count(each => each)} of {passed.size} checks passed")
  if passed.has(false) { 1 } else { 0 }
}
