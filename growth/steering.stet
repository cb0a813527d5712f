// Steers a derivation until it's certain to reach a least size. From there, any that fits the
// budget will do.
import ./derivation { BudgetTooSmall, Progress, Room, Step, is_complete, nodes_made }
import ./extras { Target }
import ./largest { Largest }
import ./outlook { Outlook }
import ./overdraft { Overdraft }
import ./plan { Plan }
import ./reach { Reach }

pub data EmptyRange { least_size: Int, budget: Int }

EmptyRange is Shown {
  fn text(self) -> Text {
    "the least size is {@least_size}, which is above the budget of {@budget}"
  }
}

// `below` and `above` are the nearest possible sizes. There's none above if `below` is the largest.
pub data NoSizeInRange { least_size: Int, budget: Int, below: Int, above: Count? }

// A number of nodes is `too_large` if it doesn't fit in an Int.
pub type Count = exactly(Int) | too_large

NoSizeInRange is Shown {
  fn text(self) -> Text {
    above = match @above {
      some(:exactly(size)) => "the nearest above is {size}"
      some(:too_large) => "the nearest above is too large to count"
      none => "there's none above"
    }

    range = "from {@least_size} to {@budget}"
    "no graph has a size {range}: the nearest below is {@below}, and {above}"
  }
}

// `outlook` counts on any number of idle steps. `after_idle` is made when the allowance is used up.
type Guide { start: Size, outlook: Outlook, after_idle: AfterIdle? = none }

// `outlook` counts on no idle steps. The overdraft is used until that can meet the target.
type AfterIdle { outlook: Outlook, overdraft: Overdraft }

// Like `derive`, with at least `least_size` nodes. `largest` is the most that `start` can make.
pub fn derive_between<E>(
  plan: Plan,
  start: Size,
  largest: Largest,
  least_size: Int,
  limits: Room,
  draw: fn() -> u64 fails E,
) -> List<Step> {
  require start < plan.productions.size
  require if limits.nodes >= 0 { limits.idle_steps >= 0 }

  spec smallest = plan.smallest_with(start)
  claim (fails BudgetTooSmall) == (limits.nodes < smallest)
  claim (fails EmptyRange) == (smallest <= limits.nodes < least_size)
  claim if fails NoSizeInRange(_) { smallest < least_size <= limits.nodes }
  claim if succeeds {
    max(smallest, least_size) <= nodes_made(plan, result) <= limits.nodes
  }

  claim if succeeds { is_complete(plan, result) and result[0].production == start }

  budget = limits.nodes
  var progress = Progress.new(plan, start, limits)
  if least_size > budget { fail EmptyRange { least_size, budget } }

  if target_of(progress, least_size, budget) is some(whole) {
    if largest is :exactly(below) and below < least_size {
      fail NoSizeInRange { least_size, budget, below, above: none }
    }

    outlook = Outlook.new(Reach.new(plan, start, whole, :allowed), progress.open)
    if not outlook.can_meet(whole) {
      fail refusal(outlook, least_size, budget, plan.smallest_with(start))
    }

    var guide = Guide { start, outlook }
    while target_of(progress, least_size, budget) is some(target) {
      pick = progress.pick(draw())
      production = guide.choose(plan, progress, pick, target, draw())
      progress.replace(plan, proof_only(start), proof_only(budget), pick, production)
    }
  }

  progress.finish(plan, proof_only(start), proof_only(budget), draw)
}

fn Guide.choose(
  edit self,
  plan: Plan,
  progress: Progress,
  pick: Size,
  target: Target,
  number: u64,
) -> Size {
  placeholder = progress.open[pick].placeholder
  if progress.room.idle_steps > 0 {
    return @outlook.choose(plan, pick, placeholder, target, number)
  }

  if @after_idle is none {
    @after_idle = AfterIdle {
      outlook: Outlook.new(Reach.new(plan, @start, target, :forbidden), progress.open),
      overdraft: Overdraft.new(progress.open.size),
    }
  }

  // Once the target can be met without idle steps it stays so, and the rest needn't be kept up.
  edit after = @after_idle else panic("it was just made")
  if after.outlook.can_meet(target) {
    return after.outlook.choose(plan, pick, placeholder, target, number)
  }

  production = after.overdraft.choose(plan, edit @outlook, pick, placeholder, target, number)
  after.outlook.open.swap_remove(pick)
  after.outlook.add_holes(plan, production)
  production
}

// The extra nodes that are still wanted, or none once the least size is certain.
fn target_of(progress: Progress, least_size: Int, budget: Int) -> Target? {
  certain = budget - progress.room.nodes
  if certain >= least_size { return none }
  Target { least: least_size - certain, most: progress.room.nodes }
}

fn refusal(outlook: Outlook, least_size: Int, budget: Int, smallest: Int) -> NoSizeInRange {
  (scale, extras) = (outlook.reach.scale, outlook.open.total())
  below = scale.nearest_below(extras) else panic("the smallest size is below the range")
  next = scale.nearest_above(extras) else panic("the largest size isn't below the range")
  above: Count = if Int.of(smallest + next) is some(size) { :exactly(size) } else { :too_large }
  NoSizeInRange { least_size, budget, below: Int(smallest + below), above }
}
