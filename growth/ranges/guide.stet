// Chooses each production so that a range of sizes stays within reach.
//
// Only `grow_between` uses this folder, through steering.stet, and only until its least size is
// certain. Nothing here is proved. It proposes each production, and the proved `Progress.replace`
// checks that it's for the right placeholder and fits the budget.
//
// Sizes are counted here as extra nodes, beyond the smallest size. From the bottom up:
// - sets/ has sets of such numbers, and their sums and unions.
// - reach.stet works out the set that each placeholder can make, using loops.stet and review.stet.
// - tally.stet keeps the sum of the open placeholders' sets.
// - chooser.stet picks by weight among the productions that fit.
// - outlook.stet puts those three together, to follow a derivation and choose its productions.
// - overdraft.stet chooses instead, while the range needs more idle steps than are allowed.
import ../derivation { Opening, Progress }
import ../plan { Plan }
import ./outlook { Outlook }
import ./overdraft { Overdraft }
import ./reach { Reach }
import ./sets/extras { Target }

// `outlook` counts on any number of idle steps. `after_idle` is made when the allowance is used up.
pub type Guide { start: Size, pub readonly outlook: Outlook, after_idle: AfterIdle? = none }

// `outlook` counts on no idle steps. The overdraft is used until that can meet the target.
type AfterIdle { outlook: Outlook, overdraft: Overdraft }

pub fn Guide.new(plan: Plan, start: Size, open: [Opening], target: Target) -> Guide {
  Guide { start, outlook: Outlook.new(Reach.new(plan, start, target, :allowed), open) }
}

pub fn Guide.choose(
  edit self,
  plan: Plan,
  progress: Progress,
  pick: Size,
  target: Target,
  number: u64,
) -> Size {
  placeholder = progress.open[pick].placeholder
  if progress.room.idle_steps > 0 {
    return @outlook.choose(plan, pick, placeholder, target, number)
  }

  if @after_idle is none {
    @after_idle = AfterIdle {
      outlook: Outlook.new(Reach.new(plan, @start, target, :forbidden), progress.open),
      overdraft: Overdraft.new(progress.open.size),
    }
  }

  // Once the target can be met without idle steps it stays so, and the rest needn't be kept up.
  edit after = @after_idle else panic("it was just made")
  if after.outlook.can_meet(target) {
    return after.outlook.choose(plan, pick, placeholder, target, number)
  }

  production = after.overdraft.choose(plan, edit @outlook, pick, placeholder, target, number)
  after.outlook.open.swap_remove(pick)
  after.outlook.add_holes(plan, production)
  production
}
