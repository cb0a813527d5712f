// Measures how much a pass over a family's productions has gained.
//
// A set can change without gaining, if it's just divided in a new way. Telling those apart is
// costly, so only some passes are reviewed, and only until their gain is seen to be large.
import ./sets/extras { Extras, Scale }

pub type Gain = nothing | small | large

pub type Review {
  small_gain: Int,  // The most numbers that a set can gain, for that to count as small.
  pub readonly most_blocks: Int,  // The longest run that's worth repeating after a small gain.
  largest_gain: i128 = 0,
}

// Passes 2, 4, 8 and so on are reviewed. The limits grow with the passes that have been made, so
// that a shortcut never costs much more than they did.
pub fn Review.due_at(pass: Int) -> Review? {
  is_power_of_two = (pass & (pass - 1)) == 0
  if pass < 2 or not is_power_of_two { return none }
  Review { small_gain: pass, most_blocks: pass }
}

pub fn Review.measure(edit self, scale: Scale, earlier: Extras, later: Extras) {
  if @gain() is not :large {
    @largest_gain = max(@largest_gain, scale.gain(earlier, later))
  }
}

pub fn Review.gain(self) -> Gain {
  if @largest_gain == 0 { :nothing } else if @largest_gain <= @small_gain { :small } else { :large }
}
