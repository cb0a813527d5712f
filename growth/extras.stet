// Sets of the numbers of nodes that something can add to its smallest size. They're kept only as
// exactly as one range needs, which usually takes a few runs however large the range's sizes are.

// How many more extra nodes are wanted. Spending some lowers both ends, so its width never changes.
pub data Target { least: Int, most: Int } where least <= most

// The numbers from `first` to `last`, a stride apart.
pub data Run { first: i128, last: i128 }

pub type Extras = List<Run>

pub fn just(number: Int) -> Extras { [Run { first: number, last: number }] }

// How sets are kept, for one target and all that spending turns it into. Two things are left out:
// - All numbers after the first that reaches the target, since that one would do as well as they.
// - With a stride of 1, any gap that's too narrow for the target to fall into. It's filled in.
//
// Any stride gives the same answers. A good one keeps a set such as the even numbers in one run.
pub type Scale { least: Int, stride: Int, longest_step: i128 }

pub fn Scale.new(target: Target, stride: Int) -> Scale {
  require stride >= 1

  longest_step = if stride == 1 { i128(target.most) - target.least + 1 } else { i128(stride) }
  Scale { least: target.least, stride, longest_step }
}

pub fn Scale.union(self, a: Extras, b: Extras) -> Extras { @tidy(a + b) }

// Each number of one set added to each of the other.
pub fn Scale.sum(self, a: Extras, b: Extras) -> Extras {
  var runs = Extras(), kept = a.size + b.size
  for x in a {
    for y in b { runs.push(x.plus(y)) }

    // Most pairs overlap, and keeping them all to the end would take quadratic memory.
    if runs.size > 2 * kept {
      runs = @tidy(runs)
      kept = max(kept, runs.size)
    }
  }

  @tidy(runs)
}

// Completes a set that's known to have each of its numbers plus some step, of at most `step_limit`.
// A run that's long enough meets its own shifted copy, and so goes on forever.
pub fn Scale.extend_long_runs(self, take runs: Extras, step_limit: i128) -> Extras {
  for edit run in runs {
    if run.last < @least and (run.last - run.first) / @stride >= step_limit {
      run.last = @least + @remainder(@stride - @remainder(@least - run.last))
    }
  }

  @tidy(runs)
}

// Whether the sum of two sets has a number in the target.
pub fn Scale.can_meet(self, target: Target, a: Extras, b: Extras) -> Bool {
  a.any(x => b.any(y => @first_from(x.plus(y), target.least) is some(next) and next <= target.most))
}

// The numbers on each side of the scale's own target, for a set that doesn't meet it.
pub fn Scale.nearest_below(self, runs: Extras) -> i128? {
  runs.filter_map(run => @last_up_to(run, i128(@least) - 1)).max()
}

pub fn Scale.nearest_above(self, runs: Extras) -> i128? {
  var nearest: i128? = none
  for run in runs {
    if @first_from(run, @least) is some(next) { nearest = min(next, nearest else next) }
  }

  nearest
}

// Sorts and joins runs, and leaves out what the target doesn't need.
fn Scale.tidy(self, take runs: Extras) -> Extras {
  if @nearest_above(runs) is some(end) {
    runs.retain(run => run.first <= end)
    for edit run in runs {
      run.last = @last_up_to(run, end) else panic("it starts by the end")
    }
  }

  runs.sort_by(run => (@remainder(run.first), run.first))
  var count = 0
  for at in 0..runs.size {
    next = runs[at]
    if count > 0 and @continues(runs[count - 1], next) {
      runs[count - 1].last = max(runs[count - 1].last, next.last)
    } else {
      runs[count] = next
      count += 1
    }
  }

  runs.truncate(count)
  runs
}

fn Scale.continues(self, run: Run, next: Run) -> Bool {
  next.first - run.last <= @longest_step and @remainder(next.first - run.first) == 0
}

fn Scale.first_from(self, run: Run, least: i128) -> i128? {
  if run.last < least { return none }
  if run.first >= least { run.first } else { least + @remainder(run.last - least) }
}

fn Scale.last_up_to(self, run: Run, most: i128) -> i128? {
  if run.first > most { return none }
  if run.last <= most { run.last } else { most - @remainder(most - run.first) }
}

// Dividing an i128 is slow, and the stride is usually 1.
fn Scale.remainder(self, number: i128) -> i128 {
  if @stride == 1 { 0 } else { number % @stride }
}

fn Run.plus(self, other: Run) -> Run {
  Run { first: @first + other.first, last: @last + other.last }
}
