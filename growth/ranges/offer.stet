// Chooses among one placeholder's productions, by what each of them can still add up to.
import ../plan { Plan }
import ../shares { Shares }
import ./sets/extras { Extras }

// Productions with the same outcome fit or don't fit together, so a long list of names costs no
// more than one rule. `menus` has the shares for each pattern of fitting outcomes that has come up.
pub type Offer {
  outcomes: List<Extras>,
  candidates: List<Candidate>,
  menus: Map<List<Bool>, Shares> = Map(),
}

type Candidate { production: Size, outcome: Size }

pub fn Offer.new(productions: [Size], outcome_of: fn(Size) -> Extras) -> Offer {
  var positions = Map<Extras, Size>(), candidates = List<Candidate>()
  for production in productions {
    outcome = positions.get_or_insert(outcome_of(production), positions.size)
    candidates.push(Candidate { production, outcome })
  }

  Offer { outcomes: positions.keys(), candidates }
}

// Picks one of the productions whose outcome fits, by their weights, or none if there isn't one.
pub fn Offer.choose(edit self, plan: Plan, number: u64, fits: fn(Extras) -> Bool) -> Size? {
  pattern = @outcomes.map(outcome => fits(outcome))
  if not pattern.has(true) { return none }
  if not @menus.has(pattern) {
    fitting = @candidates.filter(each => pattern[each.outcome]).map(each => each.production)
    @menus[pattern] = Shares.new(plan, fitting)
  }

  @menus[pattern].pick(number)
}
