// Follows a derivation, and knows which productions leave its target within reach.
import ../derivation { Opening }
import ../plan { Plan }
import ./chooser { Chooser }
import ./reach { Reach }
import ./sets/extras { Extras, Target, just }
import ./tally { Tally }

// `open` has what each open placeholder can add, in the same order as the derivation has them.
pub type Outlook {
  pub readonly reach: Reach,
  pub open: Tally,
  choosers: Map<Size, Chooser> = Map(),
}

pub fn Outlook.new(take reach: Reach, openings: [Opening]) -> Outlook {
  open = Tally.new(reach.scale, openings.map(opening => reach.extras[opening.placeholder]))
  Outlook { reach, open }
}

pub fn Outlook.can_meet(self, target: Target) -> Bool { @can_meet_with(target, just(0)) }

// Whether the open placeholders, with one more thing that can add `outcome`, can meet the target.
pub fn Outlook.can_meet_with(self, target: Target, outcome: Extras) -> Bool {
  @reach.scale.can_meet(target, @open.total(), outcome)
}

// Replaces the open placeholder at `pick` by one of the productions that leave the target in reach.
pub fn Outlook.choose(
  edit self,
  plan: Plan,
  pick: Size,
  placeholder: Size,
  target: Target,
  number: u64,
) -> Size {
  @open.swap_remove(pick)
  edit chooser = @choosers.get_or_insert_by(placeholder, () => {
    Chooser.new(@reach.usable[placeholder], index => @reach.with_production(plan, index))
  })

  chosen =
    chooser.choose(plan, number, outcome => @reach.scale.can_meet(target, @open.total(), outcome))
  production = chosen else panic("the target was within reach")
  @add_holes(plan, production)
  production
}

pub fn Outlook.add_holes(edit self, plan: Plan, production: Size) {
  for hole in plan.productions[production].holes { @open.push(@reach.extras[hole]) }
}
