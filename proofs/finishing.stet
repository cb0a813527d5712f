// Why the finishes that the search found are true of the author's rules.

part of rulebook

spec fn is_solved(
  rules: [Rule],
  numbers: Numbers,
  productions: [Production],
  finishes: [Finish?],
) -> Bool {
  numbering.is_of(rules, numbers, productions)
    and finishes.size == numbers.size + 1
    and sizes.are_smallest(productions, finishes, numbers.size + 1)
}

proof fn finish_is_true(
  rules: [Rule],
  numbers: Numbers,
  productions: [Production],
  finishes: [Finish?],
  goal: Placeholder?,
) {
  require is_solved(rules, numbers, productions, finishes)

  claim if numbering.number_of(numbers, goal) is some(number) {
    if sizes.finish_of(finishes, number) is some(finish) {
      meaning.is_smallest(rules, goal, finish.size)
    } else {
      not meaning.can_finish(rules, goal)
    }
  }

  if numbering.number_of(numbers, goal) is some(number) {
    prove every way: meaning.Way {
      if meaning.finishes(rules, way, goal) {
        sizes.finish_of(finishes, number) is some(finish)
          and finish.size <= meaning.node_count(rules, way)
      }
    } by {
      no_way_is_smaller(rules, numbers, productions, finishes, way, goal, number)
    }

    if sizes.finish_of(finishes, number) is some(finish) {
      best_way_finishes(rules, numbers, productions, finishes, goal, number, finish.depth + 1)
    }
  }
}

proof fn no_way_is_smaller(
  rules: [Rule],
  numbers: Numbers,
  productions: [Production],
  finishes: [Finish?],
  way: meaning.Way,
  goal: Placeholder?,
  number: Size,
) {
  require is_solved(rules, numbers, productions, finishes)
  require meaning.finishes(rules, way, goal) and numbering.number_of(numbers, goal) == number

  claim sizes.finish_of(finishes, number) is some(finish)
    and finish.size <= meaning.node_count(rules, way)

  production = productions[way.rule]
  placeholders = meaning.placeholders_in(rules[way.rule].fragment)
  prove every at, inner in way.inner {
    sizes.finish_of(finishes, production.holes[at]) is some(finish)
      and finish.size <= meaning.node_count(rules, inner)
  } by {
    no_way_is_smaller(
      rules,
      numbers,
      productions,
      finishes,
      inner,
      placeholders[at],
      production.holes[at],
    )
  }

  prove sizes.size_with(production, finishes) <= meaning.node_count(rules, way)
}

// The way that gives a placeholder's finish, if that's less than `depth` levels deep.
spec fn best_way(
  productions: [Production],
  finishes: [Finish?],
  number: Int,
  depth: Int,
) -> meaning.Way {
  decreases max(depth, 0)

  index = best_production(productions, finishes, number)
  if depth <= 0 or index < 0 { return meaning.Way { rule: index, inner: [] } }
  meaning.Way {
    rule: index,
    inner: productions[index].holes.map(hole => best_way(productions, finishes, hole, depth - 1)),
  }
}

spec fn best_production(productions: [Production], finishes: [Finish?], number: Int) -> Int {
  finish = sizes.finish_of(finishes, number) else return -1
  productions.find_where(production => sizes.gives(production, finishes, number, finish)) else -1
}

proof fn best_way_finishes(
  rules: [Rule],
  numbers: Numbers,
  productions: [Production],
  finishes: [Finish?],
  goal: Placeholder?,
  number: Size,
  depth: Int,
) {
  require is_solved(rules, numbers, productions, finishes)
  require numbering.number_of(numbers, goal) == number
    and sizes.is_settled_below(finishes, number, depth)
  decreases depth

  spec way = best_way(productions, finishes, number, depth)
  claim meaning.finishes(rules, way, goal)
    and meaning.node_count(rules, way) == sizes.size_of(finishes, number)

  index = best_production(productions, finishes, number)
  production = productions[index]
  placeholders = meaning.placeholders_in(rules[index].fragment)
  prove numbering.stands_for(production, rules[index], numbers)
  prove every at, inner in way.inner {
    meaning.finishes(rules, inner, placeholders[at])
      and meaning.node_count(rules, inner) == sizes.size_of(finishes, production.holes[at])
  } by {
    best_way_finishes(
      rules,
      numbers,
      productions,
      finishes,
      placeholders[at],
      production.holes[at],
      depth - 1,
    )
  }
}

proof fn start_is_one_rule(
  rules: [Rule],
  numbers: Numbers,
  productions: [Production],
  finishes: [Finish?],
) {
  require is_solved(rules, numbers, productions, finishes)
  require rules.size > 0
    and every at, rule in rules { (rule.replaces is none) == (at == start_position) }

  claim if finishes[start_number(numbers)] is some(finish) {
    finish.size == sizes.size_with(productions[start_position], finishes)
  } else {
    not sizes.is_ready(productions[start_position], finishes)
  }
}

proof fn all_can_finish(rules: [Rule], numbers: Numbers, plan: Plan) {
  require is_solved(rules, numbers, plan.productions, plan.finishes)

  claim every each: Placeholder { not meaning.never_finishes(rules, each) } by {
    stuck_if_unsettled(rules, numbers, plan.productions, plan.finishes, each)
  }
}

proof fn stuck_if_unsettled(
  rules: [Rule],
  numbers: Numbers,
  productions: [Production],
  finishes: [Finish?],
  placeholder: Placeholder,
) {
  require is_solved(rules, numbers, productions, finishes)

  claim meaning.never_finishes(rules, placeholder)
    == (numbers.get(placeholder) is some(number)
      and number < numbers.size
      and finishes[number] is none)

  finish_is_true(rules, numbers, productions, finishes, placeholder)
}

// Whether `named` has just the placeholders that are at the stuck positions.
spec fn are_named(stuck: [Size], placeholders: [Placeholder], named: [Placeholder]) -> Bool {
  (every number in stuck {
    if number < placeholders.size { named.has(placeholders[number]) }
  })
    and every each in named {
      any number in stuck { placeholders.get(number) == each }
    }
}

proof fn report_is_true(
  rules: [Rule],
  numbers: Numbers,
  productions: [Production],
  stuck: Unfinishable,
  reported: [Placeholder],
) {
  require numbering.is_of(rules, numbers, productions)
  require rules.size > 0
    and every at, rule in rules { (rule.replaces is none) == (at == start_position) }
  require any finishes: List<Finish?> {
    sizes.are_smallest(productions, finishes, numbers.size + 1) and stuck.lists(finishes)
  }

  require are_named(stuck.placeholders, numbers.keys(), reported)

  claim meaning.is_true_report(rules, reported)

  numbering.numbers_are_distinct(numbers)
  prove every finishes: List<Finish?> {
    if sizes.are_smallest(productions, finishes, numbers.size + 1) and stuck.lists(finishes) {
      meaning.is_true_report(rules, reported)
    }
  } by {
    prove every each: Placeholder { reported.has(each) == meaning.never_finishes(rules, each) } by {
      stuck_if_unsettled(rules, numbers, productions, finishes, each)
    }

    // If the start is stuck, so is one of its placeholders, and so the report isn't empty.
    start_is_one_rule(rules, numbers, productions, finishes)
    prove every hole in productions[start_position].holes { hole < numbers.size }
    prove any number in stuck.placeholders { number < numbers.size }
  }
}
