// Steers a derivation until it's certain to reach a least size. From there, any that fits the
// budget will do. The choices until then are made in ranges/, which guide.stet introduces.
import ./derivation { BudgetTooSmall, Progress, Room, Step, is_complete, nodes_made }
import ./largest { Largest }
import ./plan { Plan }
import ./ranges/guide { Guide }
import ./ranges/outlook { Outlook, Turn }
import ./ranges/sets/extras { Target }

pub data EmptyRange { least_size: Int, budget: Int }

EmptyRange is Shown {
  fn text(self) -> Text {
    "the least size is {@least_size}, which is above the budget of {@budget}"
  }
}

// `below` and `above` are the nearest possible sizes. There's none above if `below` is the largest.
pub data NoSizeInRange { least_size: Int, budget: Int, below: Int, above: Count? }

// A number of nodes is `too_large` if it doesn't fit in an Int.
pub type Count = exactly(Int) | too_large

NoSizeInRange is Shown {
  fn text(self) -> Text {
    above = match @above {
      some(:exactly(size)) => "the nearest above is {size}"
      some(:too_large) => "the nearest above is too large to count"
      none => "there's none above"
    }

    range = "from {@least_size} to {@budget}"
    "no graph has a size {range}: the nearest below is {@below}, and {above}"
  }
}

// Like `derive`, with at least `least_size` nodes. `largest` is the most that `start` can make.
pub fn derive_between<E>(
  plan: Plan,
  start: Size,
  largest: Largest,
  least_size: Int,
  limits: Room,
  draw: fn() -> u64 fails E,
) -> List<Step> {
  require start < plan.productions.size
  require if limits.nodes >= 0 { limits.idle_steps >= 0 }

  spec smallest = plan.smallest_with(start)
  claim (fails BudgetTooSmall) == (limits.nodes < smallest)
  claim (fails EmptyRange) == (smallest <= limits.nodes < least_size)
  claim if fails NoSizeInRange(_) { smallest < least_size <= limits.nodes }
  claim if succeeds {
    max(smallest, least_size) <= nodes_made(plan, result) <= limits.nodes
  }

  claim if succeeds { is_complete(plan, result) and result[0].production == start }

  budget = limits.nodes
  var progress = Progress.new(plan, start, limits)
  if least_size > budget { fail EmptyRange { least_size, budget } }

  if target_of(progress, least_size, budget) is some(whole) {
    if largest is :exactly(below) and below < least_size {
      fail NoSizeInRange { least_size, budget, below, above: none }
    }

    var guide = Guide.new(plan, start, progress.open, whole)
    if not guide.outlook.can_meet(whole) {
      fail refusal(guide.outlook, least_size, budget, plan.smallest_with(start))
    }

    while target_of(progress, least_size, budget) is some(target) {
      pick = progress.pick(draw())
      production = guide.choose(plan, Turn { progress, pick, target, number: draw() })
      progress.replace(plan, proof_only(start), proof_only(budget), pick, production)
    }
  }

  progress.finish(plan, proof_only(start), proof_only(budget), draw)
}

// The extra nodes that are still wanted, or none once the least size is certain.
fn target_of(progress: Progress, least_size: Int, budget: Int) -> Target? {
  certain = budget - progress.room.nodes
  if certain >= least_size { return none }
  Target { least: least_size - certain, most: progress.room.nodes }
}

fn refusal(outlook: Outlook, least_size: Int, budget: Int, smallest: Int) -> NoSizeInRange {
  (scale, extras) = (outlook.reach.scale, outlook.total())
  below = scale.last_below(extras) else panic("the smallest size is below the range")
  next = scale.first_reaching(extras) else panic("the largest size isn't below the range")
  above: Count = if Int.of(smallest + next) is some(size) { :exactly(size) } else { :too_large }
  NoSizeInRange { least_size, budget, below: Int(smallest + below), above }
}
