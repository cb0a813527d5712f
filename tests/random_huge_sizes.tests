// Leaves random rules out of grammars whose sizes are near the limits, and checks each size against
// plain arithmetic on all the rules that weren't listed.
import graphgrammar { BadRule, Grammar, Largest, NeverFinishes }
import random { Rng }
import ./support/building { parts, rule }

// A rule for the placeholder `level`. Its holes are all of lower levels.
data Floor { name: Text, level: Size, nodes: Size, holes: List<Size> }
data Span { least: i128, most: i128 }

// The lowest level has one node, and each other is up to five times the one before. Each may also
// vanish, and the top can do without the others.
fn random_floors(edit rng: Rng, top: Size) -> List<Floor> {
  var floors: List<Floor> = [Floor { name: "one", level: 0, nodes: 1, holes: [] }]
  for level in 0..=top {
    floors.push(Floor { name: "empty {level}", level, nodes: 0, holes: [] })
    if level == 0 { continue }
    holes = List<Size>.filled(1 + rng.below(5), level - 1)
    floors.push(Floor { name: "many {level}", level, nodes: rng.below(2), holes })
  }

  floors + [Floor { name: "small", level: top, nodes: 1, holes: [] }]
}

fn Floor.span(self, spans: [Span?]) -> Span? {
  var span = Span { least: @nodes, most: @nodes }
  for hole in @holes {
    inner = try spans[hole]
    span = Span { least: span.least + inner.least, most: span.most + inner.most }
  }

  span
}

// The sizes of each level, or none for one that can't finish.
fn spans_of(floors: [Floor], top: Size) -> List<Span?> {
  var spans = List<Span?>.filled(top + 1, none)
  for floor in floors {
    span = floor.span(spans) else continue
    other = spans[floor.level] else span
    spans[floor.level] = Span {
      least: min(span.least, other.least),
      most: max(span.most, other.most),
    }
  }

  spans
}

fn Span.largest(self) -> Largest {
  if Int.of(@most) is some(size) { :exactly(size) } else { :too_large }
}

type Outcome = accepted | too_large | never_finishes

fn check_list(seed: Int) -> Outcome {
  var rng = random.new(seed)
  top = 30 + rng.below(20)
  floors = random_floors(edit rng, top)
  rules = floors.map(each => {
    rule(each.name, "{each.level}", each.nodes, each.holes.map(hole => "{hole}"))
  })

  names = floors.map(each => each.name).filter(name => {
    rng.chance(if name.starts_with("empty") { 0.98 } else if name == "small" { 0.3 } else { 0.01 })
  })

  unlisted = floors.filter(each => not names.has(each.name))
  spans = spans_of(unlisted, top)
  too_large = unlisted.filter(each => each.span(spans) is some(span) and span.least > 1 << 56)
  grammar = Grammar.new(parts(0, ["{top}"]), rules).without(names) catch e {
    if e is BadRule(bad) {
      expect bad.mistake == :too_large and too_large.any(each => each.name == bad.rule)
      return :too_large
    }

    expect e is NeverFinishes(_) and too_large.is_empty() and spans[top] is none
    return :never_finishes
  }

  expect grammar.largest_size() == spans[top]?.largest()
  expect i128(grammar.smallest_size()) == spans[top]?.least
  for level, span in spans {
    expect grammar.largest_size_of(:node("{level}")) == span?.largest()
    expect grammar.smallest_size_of(:node("{level}")).map(size => i128(size)) == span?.least
  }

  expect too_large.is_empty()
  :accepted
}

test "no size is wrong, whatever is left out" (seed: Int) { _ = check_list(seed) }

test "the random lists come to every outcome" {
  outcomes = List.filled_by(300, seed => check_list(seed))
  for outcome in Outcome.all { expect outcomes.count(each => each == outcome) >= 15 }
}
