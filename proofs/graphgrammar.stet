// Why what's proved of productions and templates is true of the rules that an author wrote.

part of graphgrammar

proof fn steps_fit_templates(grammar: Grammar, steps: [Step]) {
  require derivation.is_complete(grammar.plan, steps) and steps.first()?.production == 0

  claim wiring.fit(grammar.templates, steps)

  unfold derivation.is_complete(grammar.plan, steps)
  numbering.numbers_are_distinct(grammar.numbers)
  prove every at, each in grammar.templates {
    production = grammar.plan.productions[at]
    production.placeholder == numbering.number_of(grammar.numbers, each.replaces)
      and production.holes.size == each.holes.size
      and every index, hole in each.holes {
        grammar.numbers.get(hole.placeholder) == production.holes[index]
      }
  }
}
