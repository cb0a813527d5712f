// Follows a derivation, and knows which productions leave its target within reach.
import ../derivation { Opening, Progress }
import ../plan { Plan }
import ./chooser { Chooser }
import ./reach { Reach }
import ./sets/extras { Extras, Target, zero }
import ./sets/run { Run }
import ./tally { Tally }

// One replacement that's about to be made. `pick` is the position of an open placeholder, and
// `number` chooses its production.
pub data Turn { progress: read Progress, pick: Size, target: Target, number: u64 }

pub fn Turn.opening(self) -> Opening { @progress.open[@pick] }

// `open` has what each open placeholder can add, in the same order as the derivation has them. Only
// `replace` adds to that list or takes from it.
pub type Outlook { pub readonly reach: Reach, open: Tally, choosers: Map<Size, Chooser> = Map() }

pub fn Outlook.new(take reach: Reach, openings: [Opening]) -> Outlook {
  open = Tally.new(reach.scale, openings.map(opening => reach.extras[opening.placeholder]))
  Outlook { reach, open }
}

// What the open placeholders can add together.
pub fn Outlook.total(self) -> [Run] { @open.total() }

pub fn Outlook.can_meet(self, target: Target) -> Bool { @can_meet_with(target, zero) }

// Whether the open placeholders, with one more thing that can add `outcome`, can meet the target.
pub fn Outlook.can_meet_with(self, target: Target, outcome: Extras) -> Bool {
  @reach.scale.can_meet(target, @total(), outcome)
}

// Follows a turn, as `Progress.replace` will, and returns its production. That comes from `choose`,
// which is given the outlook for the other open placeholders.
pub fn Outlook.replace(
  edit self,
  plan: Plan,
  turn: Turn,
  choose: fn(edit Outlook) -> Size,
) -> Size {
  require @open.size == turn.progress.open.size

  @open.swap_remove(turn.pick)
  production = choose(edit self)
  for hole in plan.productions[production].holes { @open.push(@reach.extras[hole]) }
  production
}

// Takes a turn, with one of the productions that leave the target in reach.
pub fn Outlook.choose(edit self, plan: Plan, turn: Turn) -> Size {
  @replace(plan, turn, (edit others) => others.fitting_production(plan, turn))
}

fn Outlook.fitting_production(edit self, plan: Plan, turn: Turn) -> Size {
  placeholder = turn.opening().placeholder
  edit chooser = @choosers.get_or_insert_by(placeholder, () => {
    Chooser.new(@reach.usable[placeholder], index => @reach.with_production(plan, index))
  })

  chosen = chooser.choose(plan, turn.number, outcome => {
    @reach.scale.can_meet(turn.target, @open.total(), outcome)
  })

  chosen else panic("the target was within reach")
}

// From now on, counts on one of the `holes` that the last turn opened to add just what `narrower`
// has for its placeholder. That's the first that leaves the target in reach, and this returns its
// position among them.
pub fn Outlook.narrow_a_hole(
  edit self,
  holes: [Size],
  narrower: [Extras],
  target: Target,
) -> Size? {
  for at, hole in holes {
    position = @open.size - holes.size + at
    @open.set(position, narrower[hole])
    if @can_meet(target) { return at }
    @open.set(position, @reach.extras[hole])
  }

  none
}
