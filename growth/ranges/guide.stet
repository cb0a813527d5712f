// Chooses each production so that a range of sizes stays within reach.
//
// Only `grow_between` uses this folder, through steering.stet, and only until its least size is
// certain. Nothing here is proved. It proposes each production, and the proved `Progress.replace`
// checks that it's for the right placeholder and fits the budget.
//
// Sizes are counted here as extra nodes, beyond the smallest size. From the bottom up:
// - sets/ has sets of such numbers, and their sums and unions.
// - reach.stet works out the set that each placeholder can make, using loops.stet and review.stet.
// - tally.stet keeps the sum of the open placeholders' sets.
// - chooser.stet picks by weight among the productions that fit.
// - outlook.stet puts those three together, to follow a derivation and choose its productions.
// - overdraft.stet chooses instead, while the range needs more idle steps than are allowed.
import ../derivation { Opening }
import ../plan { Plan }
import ./outlook { Outlook, Turn }
import ./overdraft { Overdraft }
import ./reach { Reach }
import ./sets/extras { Target }

// `outlook` counts on any number of idle steps within the allowance, and on none after that.
pub type Guide { start: Size, pub readonly outlook: Outlook, stage: Stage = :within_allowance }

// Once the allowance is used up, an overdraft chooses until the target can be met without idle
// steps. From then on it always can.
type Stage = within_allowance | overdrawn(Overdraft) | without_idle_steps

pub fn Guide.new(plan: Plan, start: Size, open: [Opening], target: Target) -> Guide {
  Guide { start, outlook: Outlook.new(Reach.new(plan, start, target, :allowed), open) }
}

// Returns the production for a turn. The caller has to make that replacement before the next turn.
pub fn Guide.choose(edit self, plan: Plan, turn: Turn) -> Size {
  @update_stage(plan, turn)
  match edit @stage {
    :overdrawn(overdraft) => @outlook.replace(plan, turn, (edit _) => overdraft.choose(plan, turn))
    :within_allowance | :without_idle_steps => @outlook.choose(plan, turn)
  }
}

fn Guide.update_stage(edit self, plan: Plan, turn: Turn) {
  if @stage is :within_allowance and turn.progress.room.idle_steps == 0 {
    strict = Outlook.new(Reach.new(plan, @start, turn.target, :forbidden), turn.progress.open)
    @stage = :overdrawn(Overdraft.new(replace(edit @outlook, strict)))
  }

  if @stage is :overdrawn(_) and @outlook.can_meet(turn.target) { @stage = :without_idle_steps }
}
