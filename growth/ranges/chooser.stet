// Chooses among one placeholder's productions, by what each of them can still add up to.
import ../plan { Plan }
import ../shares { Shares }
import ./sets/extras { Extras }

// Productions with the same outcome fit or don't fit together, so a long list of names costs no
// more than one rule. `shares_by_fit` has an entry for each pattern of fitting outcomes so far.
pub type Chooser {
  outcomes: List<Extras>,
  candidates: List<Candidate>,
  shares_by_fit: Map<List<Bool>, Shares> = Map(),
}

type Candidate { production: Size, outcome: Size }

pub fn Chooser.new(productions: [Size], outcome_of: fn(Size) -> Extras) -> Chooser {
  var positions = Map<Extras, Size>(), candidates = List<Candidate>()
  for production in productions {
    outcome = positions.get_or_insert(outcome_of(production), positions.size)
    candidates.push(Candidate { production, outcome })
  }

  Chooser { outcomes: positions.keys(), candidates }
}

// Picks one of the productions whose outcome fits, by their weights, or none if there isn't one.
pub fn Chooser.choose(edit self, plan: Plan, number: u64, fits: fn(Extras) -> Bool) -> Size? {
  pattern = @outcomes.map(outcome => fits(outcome))
  if not pattern.has(true) { return none }
  if not @shares_by_fit.has(pattern) {
    fitting = @candidates.filter(each => pattern[each.outcome]).map(each => each.production)
    @shares_by_fit[pattern] = Shares.new(plan, fitting)
  }

  @shares_by_fit[pattern].pick(number)
}
