// Gives each placeholder a number, and turns each template into a production.
import ../meaning { Rule, finished_nodes_in, mentions, placeholders_in }
import ../rules { Placeholder }
import ./sizes { Production }
import ./template { Template }

pub type Numbers = Map<Placeholder, Size>

// The starting graph is the only rule for one more placeholder, which is numbered after the others.
pub fn start_number(numbers: Numbers) -> Size { numbers.size }

pub fn number(
  templates: [Template],
  written: ProofOnly<List<Rule>>,
) -> (Numbers, List<Production>) {
  proved require template.are_of(templates, written)
  claim is_of(written, result.0, result.1)
  claim sizes.are_within(result.1, result.0.size + 1)

  numbers = number_placeholders(templates)
  productions = templates.map(each => production_of(each, numbers))
  (numbers, productions)
}

// Numbers the placeholders in the order that they're first mentioned.
fn number_placeholders(templates: [Template]) -> Numbers {
  claim is_in_order(result)
  claim every placeholder, _ in result {
    any each in templates {
      each.replaces == placeholder or each.placeholders().has(placeholder)
    }
  }

  var numbers = Numbers()
  for each in templates {
    if each.replaces is some(placeholder) { _ = numbers.get_or_insert(placeholder, numbers.size) }
    for hole in each.holes { _ = numbers.get_or_insert(hole.placeholder, numbers.size) }
  }

  numbers
}

fn production_of(source: Template, numbers: Numbers) -> Production {
  claim result.placeholder == number_of(numbers, source.replaces)
  claim result.nodes == source.nodes.size and result.weight == source.weight
  claim are_numbers_of(result.holes, source.placeholders(), numbers)

  Production {
    placeholder: if source.replaces is some(replaced) {
      numbers[replaced]
    } else {
      start_number(numbers)
    },
    nodes: source.nodes.size,
    holes: source.holes.map(hole => numbers[hole.placeholder]),
    weight: source.weight,
  }
}

// Whether the productions are just the rules, with a number of its own for each placeholder.
pub spec fn is_of(rules: [Rule], numbers: Numbers, productions: [Production]) -> Bool {
  is_in_order(numbers)
    and (every placeholder, _ in numbers { mentions(rules, placeholder) })
    and productions.size == rules.size
    and every at, production in productions { stands_for(production, rules[at], numbers) }
}

pub spec fn is_in_order(numbers: Numbers) -> Bool {
  every at, entry in numbers.entry_list() { entry.value == at }
}

pub spec fn stands_for(production: Production, rule: Rule, numbers: Numbers) -> Bool {
  production.placeholder == number_of(numbers, rule.replaces)
    and production.nodes == finished_nodes_in(rule.fragment)
    and are_numbers_of(production.holes, placeholders_in(rule.fragment), numbers)
    and production.weight == rule.weight
}

// The starting graph, which replaces nothing, has the last number.
pub spec fn number_of(numbers: Numbers, replaced: Placeholder?) -> Size? {
  if replaced is some(placeholder) { numbers.get(placeholder) } else { numbers.size }
}

pub spec fn are_numbers_of(holes: [Size], placeholders: [Placeholder], numbers: Numbers) -> Bool {
  holes.size == placeholders.size
    and every at, hole in holes { numbers.get(placeholders[at]) == hole }
}

pub proof fn numbers_are_distinct(numbers: Numbers) {
  require is_in_order(numbers)

  claim every placeholder, at in numbers {
    at < numbers.size and numbers.entry_list()[at].key == placeholder
  }
}
