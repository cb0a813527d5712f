// Works out the smallest way to finish each placeholder.

part proofs/sizes

pub type Weight = u32 where it >= 1

// A rule without its labels and connections. Placeholders are numbered from 0.
pub data Production {
  placeholder: Size,  // The one that it replaces.
  nodes: Size,        // How many finished nodes its fragment has.
  holes: List<Size>,  // The placeholders in its fragment, whether they're nodes or edges.
  weight: Weight = 1,
}

// The fewest nodes that a placeholder can turn into. `depth` is how many levels of replacement that
// takes, counting from 0.
pub data Finish { size: Size, depth: Size }

// The smallest graph that this production leads to has more nodes than any budget could allow.
pub data TooLarge { production: Size }

type Offer { placeholder: Size, finish: Finish }

// Returns each placeholder's smallest finish, or none for one that can never finish.
//
// This is Knuth's extension of Dijkstra's algorithm to grammars. A production makes its offer once
// all of its holes are settled. No offer is smaller than any of those holes, so the smallest offer
// that's waiting can't be beaten later.
pub fn smallest_finishes(placeholder_count: Size, productions: [Production]) -> List<Finish?> {
  proved require are_within(productions, placeholder_count)

  claim terminates
  claim never panics
  claim if succeeds { are_smallest(productions, result, placeholder_count) }

  users = users_of(placeholder_count, productions)
  var finishes = List<Finish?>.filled(placeholder_count, none)
  var unsettled_holes = productions.map(production => production.holes.size)
  var offers = first_offers(productions, finishes)
  loop {
    invariant finishes.size == placeholder_count and is_heap(offers.items(), is_better)
    invariant is_sound(productions, finishes, unsettled_holes, offers.items())
    invariant are_counted(productions, finishes, unsettled_holes, [])
    decreases (placeholder_count - settled_count(finishes), offers.size)

    spec waiting = offers.items()
    spec before = finishes
    best = offers.pop(is_better) else return finishes
    spec rest = offers.items()
    prove has_one_more(waiting, rest, best)
    if finishes[best.placeholder] is not none {
      proof late_offer_is_no_loss(productions, finishes, unsettled_holes, waiting, best, rest)
      continue
    }

    finishes[best.placeholder] = best.finish
    proof settling_is_sound(productions, before, unsettled_holes, waiting, best, rest, finishes)
    proof settling_leaves_users(productions, before, unsettled_holes, users, best, finishes)
    for at, user in users[best.placeholder] {
      invariant is_heap(offers.items(), is_better)
      invariant is_sound(productions, finishes, unsettled_holes, offers.items())
      invariant are_counted(productions, finishes, unsettled_holes, users[best.placeholder][at..])

      unsettled_holes[user] -= 1
      if unsettled_holes[user] == 0 {
        prove is_ready(productions[user], finishes)
        prove size_with(productions[user], finishes) >= size_of(finishes, best.placeholder)
        add_offer(edit offers, offer(productions, user, finishes))
      }
    }
  }
}

// For each placeholder, the productions that have it as a hole, once for each such hole.
fn users_of(placeholder_count: Size, productions: [Production]) -> List<List<Size>> {
  proved require are_within(productions, placeholder_count)

  claim never panics
  claim result.size == placeholder_count and are_users(result, productions)

  var users = List.filled(placeholder_count, List<Size>())
  for index, production in productions {
    invariant users.size == placeholder_count and are_users_so_far(users, productions, index, 0)

    for at, hole in production.holes {
      invariant users.size == placeholder_count and are_users_so_far(users, productions, index, at)

      users[hole].push(index)
    }
  }

  users
}

fn first_offers(productions: [Production], finishes: [Finish?]) -> Heap<Offer> {
  proved require every found in finishes { found is none }

  claim never panics
  claim if succeeds {
    is_heap(result.items(), is_better)
      and is_sound(
        productions,
        finishes,
        productions.map(production => production.holes.size),
        result.items(),
      )
  }

  var offers = Heap<Offer>()
  for index, production in productions {
    invariant every each in offers.items() { each.is_true(productions, finishes) }
    invariant every done in 0..index {
      if productions[done].holes.size == 0 {
        is_covered(productions[done], finishes, offers.items())
      }
    }

    if production.holes.is_empty() { add_offer(edit offers, offer(productions, index, finishes)) }
  }

  offers
}

fn add_offer(edit offers: Heap<Offer>, next: Offer) {
  proved require is_heap(offers.items(), is_better)

  claim never panics
  claim is_heap(offers.items(), is_better)
    and has_one_more(offers.items(), (old offers).items(), next)

  offers.push(next, is_better)
}

fn offer(productions: [Production], index: Size, finishes: [Finish?]) -> Offer {
  proved require index < productions.size and is_ready(productions[index], finishes)
  proved require are_shallow(finishes)

  claim never panics
  claim if succeeds {
    gives(productions[index], finishes, result.placeholder, result.finish)
  }

  claim if succeeds { result.is_true(productions, finishes) }

  production = productions[index]
  var size = production.nodes, depth: Size = 0
  for hole in production.holes {
    finish = finishes[hole] else panic("a production waits until its holes are settled")
    size = Size.of(size + finish.size) else fail TooLarge { production: index }
    depth = max(depth, finish.depth + 1)
  }

  Offer { placeholder: production.placeholder, finish: Finish { size, depth } }
}

fn is_better(a: Offer, b: Offer) -> Bool {
  (a.finish.size, a.finish.depth) < (b.finish.size, b.finish.depth)
}

pub spec fn is_within(production: Production, count: Int) -> Bool {
  production.placeholder < count and every hole in production.holes { hole < count }
}

pub spec fn are_within(productions: [Production], count: Int) -> Bool {
  every production in productions { is_within(production, count) }
}

pub spec fn are_smallest(productions: [Production], finishes: [Finish?], count: Int) -> Bool {
  opaque

  finishes.size == count and are_reached(productions, finishes) and are_least(productions, finishes)
}

// Whether each finish is given by a production whose holes finish at a lower depth.
pub spec fn are_reached(productions: [Production], finishes: [Finish?]) -> Bool {
  every placeholder, found in finishes {
    if found is some(finish) {
      any production in productions { gives(production, finishes, placeholder, finish) }
    }
  }
}

// Whether no production could finish another placeholder, or finish one with fewer nodes.
pub spec fn are_least(productions: [Production], finishes: [Finish?]) -> Bool {
  every production in productions {
    if is_ready(production, finishes) { is_matched(production, finishes) }
  }
}

pub spec fn gives(
  production: Production,
  finishes: [Finish?],
  placeholder: Int,
  finish: Finish,
) -> Bool {
  production.placeholder == placeholder
    and finish.size == size_with(production, finishes)
    and every hole in production.holes { is_settled_below(finishes, hole, finish.depth) }
}

pub spec fn is_matched(production: Production, finishes: [Finish?]) -> Bool {
  finish_of(finishes, production.placeholder) is some(finish)
    and finish.size <= size_with(production, finishes)
}

pub spec fn is_ready(production: Production, finishes: [Finish?]) -> Bool {
  every hole in production.holes { finish_of(finishes, hole) is not none }
}

pub spec fn is_settled_below(finishes: [Finish?], placeholder: Int, depth: Int) -> Bool {
  finish_of(finishes, placeholder) is some(finish) and finish.depth < depth
}

pub spec fn size_with(production: Production, finishes: [Finish?]) -> Int {
  production.nodes + production.holes.sum(hole => size_of(finishes, hole))
}

pub spec fn size_of(finishes: [Finish?], placeholder: Int) -> Int {
  finish_of(finishes, placeholder)?.size else 0
}

pub spec fn finish_of(finishes: [Finish?], placeholder: Int) -> Finish? {
  if 0 <= placeholder < finishes.size { finishes[placeholder] } else { none }
}
