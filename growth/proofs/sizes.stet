// Why the search finds each placeholder that can finish, and its smallest size.

part of sizes

spec fn are_users(users: [List<Size>], productions: [Production]) -> Bool {
  every placeholder, listed in users {
    (every user in listed { user < productions.size }) and every index, production in productions {
      listed.count(user => user == index) == production.holes.count(hole => hole == placeholder)
    }
  }
}

// The same, for the productions before `next`, and the first `hole_count` holes of that one.
spec fn are_users_so_far(
  users: [List<Size>],
  productions: [Production],
  next: Int,
  hole_count: Int,
) -> Bool {
  every placeholder, listed in users {
    (every user in listed { user < productions.size }) and every index, production in productions {
      found = listed.count(user => user == index)
      if index < next {
        found == production.holes.count(hole => hole == placeholder)
      } else if index == next {
        0 <= hole_count <= production.holes.size
          and found == production.holes[..hole_count].count(hole => hole == placeholder)
      } else {
        found == 0
      }
    }
  }
}

spec fn settled_count(finishes: [Finish?]) -> Int { finishes.count(found => found is not none) }

// This keeps a depth from overflowing.
spec fn are_shallow(finishes: [Finish?]) -> Bool {
  every found in finishes {
    if found is some(finish) { finish.depth < settled_count(finishes) }
  }
}

spec fn are_at_most(finishes: [Finish?], size: Int) -> Bool {
  every found in finishes {
    if found is some(finish) { finish.size <= size }
  }
}

spec fn is_largest(finishes: [Finish?], placeholder: Int) -> Bool {
  are_at_most(finishes, size_of(finishes, placeholder))
}

spec fn Offer.is_true(self, productions: [Production], finishes: [Finish?]) -> Bool {
  @finish.depth <= settled_count(finishes)
    and any production in productions { gives(production, finishes, @placeholder, @finish) }
}

// Whether a finish as small as this production's has been settled, or else is on offer.
spec fn is_covered(production: Production, finishes: [Finish?], offers: [Offer]) -> Bool {
  is_matched(production, finishes) or any each in offers {
    each.placeholder == production.placeholder
      and each.finish.size <= size_with(production, finishes)
  }
}

spec fn is_sound(
  productions: [Production],
  finishes: [Finish?],
  counts: [Int],
  offers: [Offer],
) -> Bool {
  are_reached(productions, finishes)
    and are_shallow(finishes)
    and (every each in offers {
      each.is_true(productions, finishes) and are_at_most(finishes, each.finish.size)
    })
    and counts.size == productions.size
    and every index, production in productions {
      if counts[index] == 0 {
        is_ready(production, finishes) and is_covered(production, finishes, offers)
      }
    }
}

// Each count is of a production's unsettled holes, and of those that it has yet to be told about.
spec fn are_counted(
  productions: [Production],
  finishes: [Finish?],
  counts: [Int],
  untold: [Size],
) -> Bool {
  counts.size == productions.size and every index, production in productions {
    counts[index] == unsettled_in(production.holes, finishes) + untold.count(user => user == index)
  }
}

spec fn unsettled_in(holes: [Size], finishes: [Finish?]) -> Int {
  holes.count(hole => finish_of(finishes, hole) is none)
}

spec fn has_one_more(more: [Offer], fewer: [Offer], extra: Offer) -> Bool {
  more.size == fewer.size + 1
    and more.has(extra)
    and (every each in fewer { more.has(each) })
    and every each in more { each == extra or fewer.has(each) }
}

spec fn settles(before: [Finish?], best: Offer, after: [Finish?]) -> Bool {
  best.placeholder < before.size
    and before[best.placeholder] is none
    and after == before.with_item_at(best.placeholder, best.finish)
}

proof fn late_offer_is_no_loss(
  productions: [Production],
  finishes: [Finish?],
  counts: [Int],
  offers: [Offer],
  best: Offer,
  rest: [Offer],
) {
  require is_sound(productions, finishes, counts, offers) and has_one_more(offers, rest, best)
  require finish_of(finishes, best.placeholder) is not none

  claim is_sound(productions, finishes, counts, rest)
}

proof fn settling_is_sound(
  productions: [Production],
  before: [Finish?],
  counts: [Int],
  offers: [Offer],
  best: Offer,
  rest: [Offer],
  after: [Finish?],
) {
  require is_sound(productions, before, counts, offers) and has_one_more(offers, rest, best)
  require every each in rest { each.finish.size >= best.finish.size }
  require settles(before, best, after)

  claim is_sound(productions, after, counts, rest) and is_largest(after, best.placeholder)
  claim settled_count(after) == settled_count(before) + 1

  prove settled_count(after) == settled_count(before) + 1
  prove every production in productions {
    if is_ready(production, before) {
      is_ready(production, after) and size_with(production, after) == size_with(production, before)
    }
  }

  prove every each in offers { each.is_true(productions, after) }
  prove are_reached(productions, after)
}

proof fn settling_leaves_users(
  productions: [Production],
  before: [Finish?],
  counts: [Int],
  users: [List<Size>],
  best: Offer,
  after: [Finish?],
) {
  require are_counted(productions, before, counts, []) and are_users(users, productions)
  require settles(before, best, after) and users.size == before.size

  claim are_counted(productions, after, counts, users[best.placeholder])
  claim every user in users[best.placeholder] {
    user < productions.size and productions[user].holes.has(best.placeholder)
  }
}
