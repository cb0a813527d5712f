// Works out the smallest way to finish each placeholder.

pub type Weight = u32 where it >= 1

// A rule without its labels and connections. Placeholders are numbered from 0.
pub data Production {
  placeholder: Size,  // The one that it replaces.
  nodes: Size,        // How many finished nodes its fragment has.
  holes: List<Size>,  // The placeholders in its fragment, whether they're nodes or edges.
  weight: Weight = 1,
}

// The fewest nodes that a placeholder can turn into. `depth` is how many levels of replacement that
// takes, counting from 0.
pub data Finish { size: Size, depth: Size }

// The smallest graph that this production leads to has more nodes than any budget could allow.
pub data TooLarge { production: Size }

type Offer { placeholder: Size, finish: Finish }

// Returns each placeholder's smallest finish, or none for one that can never finish.
//
// This is Knuth's extension of Dijkstra's algorithm to grammars. A production makes its offer once
// all of its holes are settled. No offer is smaller than any of those holes, so the smallest offer
// that's waiting can't be beaten later.
pub fn smallest_finishes(placeholder_count: Size, productions: [Production]) -> List<Finish?> {
  claim if succeeds { result.size == placeholder_count }

  var finishes = List<Finish?>.filled(placeholder_count, none)
  var unsettled_holes = productions.map(production => production.holes.size)
  var users = List.filled(placeholder_count, List<Size>()), offers = Heap<Offer>()
  for index, production in productions {
    for hole in production.holes { users[hole].push(index) }
    if production.holes.is_empty() { offers.push(offer(productions, index, finishes), is_better) }
  }

  while offers.pop(is_better) is some(best) {
    if finishes[best.placeholder] is not none { continue }
    finishes[best.placeholder] = best.finish
    for user in users[best.placeholder] {
      unsettled_holes[user] -= 1
      if unsettled_holes[user] == 0 { offers.push(offer(productions, user, finishes), is_better) }
    }
  }

  finishes
}

fn offer(productions: [Production], index: Size, finishes: [Finish?]) -> Offer {
  production = productions[index]
  var size = production.nodes, depth: Size = 0
  for hole in production.holes {
    finish = finishes[hole] else panic("a production waits until its holes are settled")
    size = Size.of(size + finish.size) else fail TooLarge { production: index }
    depth = max(depth, finish.depth + 1)
  }

  Offer { placeholder: production.placeholder, finish: Finish { size, depth } }
}

fn is_better(a: Offer, b: Offer) -> Bool {
  (a.finish.size, a.finish.depth) < (b.finish.size, b.finish.depth)
}
