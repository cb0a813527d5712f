// This file is only here for its proofs, and the package's users can't import it.
import ./graphgrammar { Grammar, Graph }
import ./growth/plan { Plan, reserved }

pub data OutOfNumbers {}

// `grow` is proved for the closures that it's given, and this one may return any numbers, or fail.
pub fn grow_from(grammar: Grammar, budget: Int, numbers: [u64], max_idle_steps: Size?) -> Graph {
  claim terminates
  claim never panics
  claim if budget >= grammar.smallest_size() { succeeds or fails OutOfNumbers }
  claim if succeeds { result.nodes.size <= budget }

  var used = 0
  grammar.grow(budget, () => {
    number = numbers.get(used) else fail OutOfNumbers {}
    used += 1
    number
  }, max_idle_steps)
}

// Any way at all to finish a placeholder: a production, and a way to finish each of its holes.
pub data Way { production: Size, holes: List<Way> }

pub spec fn finishes(plan: Plan, way: Way, placeholder: Size) -> Bool {
  plan.productions.get(way.production) is some(production)
    and production.placeholder == placeholder
    and production.holes.size == way.holes.size
    and every at, inner in way.holes { finishes(plan, inner, production.holes[at]) }
}

pub spec fn node_count(plan: Plan, way: Way) -> Int {
  (plan.productions.get(way.production)?.nodes else 0)
    + way.holes.sum(inner => node_count(plan, inner))
}

// No way to finish a placeholder has fewer nodes than are reserved for it.
pub proof fn nothing_is_below_the_smallest(plan: Plan, way: Way, placeholder: Size) {
  require finishes(plan, way, placeholder)

  claim node_count(plan, way) >= reserved(plan.smallest, placeholder)

  holes = plan.productions[way.production].holes
  prove every at, inner in way.holes {
    node_count(plan, inner) >= reserved(plan.smallest, holes[at])
  } by {
    nothing_is_below_the_smallest(plan, inner, holes[at])
  }
}
