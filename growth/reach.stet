// Works out every number of extra nodes that each placeholder can make, as far as a target needs.
import ./extras { Extras, Scale, Target, just }
import ./families { Family, families_of, gcd }
import ./plan { Plan }

pub type IdleSteps = allowed | forbidden

// The sets are empty for placeholders that the start never leads to.
pub type Reach {
  pub readonly scale: Scale,
  pub readonly usable: List<List<Size>>,  // The productions that count, for each placeholder.
  pub readonly extras: List<Extras>,
}

// A stride up to this costs little, and keeps the sum of many open placeholders in a few runs.
const cheap_stride = 8

pub fn Reach.new(plan: Plan, start: Size, target: Target, idle_steps: IdleSteps) -> Reach {
  // allow(slow-guard): it checks a list of one.
  is_reached = plan.leads(plan.candidates).reached([plan.productions[start].placeholder])
  usable = List.filled_by(plan.candidates.size, placeholder => {
    plan.candidates[placeholder].filter(index => {
      is_reached[placeholder] and (idle_steps is :allowed or plan.costs[index].idle_steps == 0)
    })
  })

  // A stride of n splits the plainest set into n runs, so a dear one waits until a set has more.
  families = families_of(plan, usable)
  strides = strides_for(families, target)
  for at, stride in strides {
    max_runs = strides.get(at + 1)
    if max_runs is some(next) and next <= cheap_stride { continue }

    scale = Scale.new(target, stride)
    var reach = Reach { scale, usable, extras: List.filled(usable.size, Extras()) }
    if families.all(family => reach.settle(plan, family, max_runs)) { return reach }
  }

  panic("the last stride has no limit on its runs")
}

// The extra nodes that a placeholder can make if this production replaces it.
pub fn Reach.with_production(self, plan: Plan, index: Size) -> Extras {
  @with_few_runs(plan, index, none) else panic("its runs have no limit")
}

fn Reach.with_few_runs(self, plan: Plan, index: Size, max_runs: Int?) -> Extras? {
  var total = just(plan.costs[index].nodes)
  for hole in plan.productions[index].holes {
    total = @scale.sum(total, @extras[hole])
    if max_runs is some(limit) and total.size > limit { return none }
  }

  total
}

// Applies a family's productions until they add nothing. Returns false if a set has too many runs.
fn Reach.settle(edit self, plan: Plan, family: Family, max_runs: Int?) -> Bool {
  loop {
    var has_grown = false
    for member in family.members {
      var made = Extras()
      for index in @usable[member] {
        made.append(@with_few_runs(plan, index, max_runs) else return false)
      }

      var next = @scale.union(@extras[member], made)
      if family.period > 0 { next = @scale.extend_long_runs(next, family.step_limit) }
      if max_runs is some(limit) and next.size > limit { return false }
      if next != @extras[member] { has_grown = true }
      @extras[member] = next
    }

    if not has_grown { return true }
  }
}

// The strides to try. Each is a multiple of one more spacing that the target could fall between.
fn strides_for(families: [Family], target: Target) -> List<Int> {
  spacings = families.flat_map(family => [family.divisor, family.period])
  var strides: List<Int> = [1], common: i128 = 1
  for spacing in spacings.filter(spacing => 1 < spacing <= target.least).sorted() {
    common = common / gcd(common, spacing) * spacing
    if common > target.least { break }
    if spacing - 1 > target.most - target.least { strides.push_unique(Int(common)) }
  }

  strides
}
