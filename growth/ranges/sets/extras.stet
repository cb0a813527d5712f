// Sets of the numbers of nodes that something can add to its smallest size. They're kept only as
// exactly as one range needs, which usually takes a few runs however large the range's sizes are.
//
// This is the way into the folder, which only ranges use. A set is a list of runs (run.stet). Each
// new one is trimmed and then divided, by these steps:
//
//   Step             In             What it does                  It leaves the runs
//   trim             this file      drops what isn't needed       in their order, overlaps and all
//   join_neighbors   join.stet      joins what's plainly one run  perhaps overlapping
//   remove_overlaps  sweep.stet     goes through all the blocks   apart, and in order
//   find_strides     strides.stet   moves blocks into runs        apart, in no order
//
// The last two are costly, and division.stet decides when to take them. Only `trim` drops numbers.
import ./division { Source, divide }
import ./join { join_neighbors }
import ./run { Run, block, gcd }
import ./sweep { remove_overlaps }

// How many more extra nodes are wanted. Spending some lowers both ends, so its width never changes.
pub data Target { least: Int, most: Int } where least <= most

// The runs may overlap, and are in no order. The same set can be divided into runs in several ways.
pub type Extras = List<Run>

pub fn just(number: Int) -> Extras { [block(number, 0)] }

// Adding this changes nothing. It's needed at every step, so it's made just once.
pub const zero: Extras = just(0)

// How sets are kept, for one target and all that spending turns it into. Two things are left out:
// - The blocks after the first number that reaches the target, which would do as well as they.
// - Any gap that's too narrow for the target to fall into. It's filled in.
pub type Scale { least: Int, longest_step: i128 }

pub fn Scale.new(target: Target) -> Scale {
  Scale { least: target.least, longest_step: i128(target.most) - target.least + 1 }
}

pub fn Scale.union(self, parts: [Extras]) -> Extras {
  @set_of(parts.flat_map(part => part), :union(parts.map(part => part.size).max() else 0))
}

// Each number of one set added to each of the other.
pub fn Scale.sum(self, a: Extras, b: Extras) -> Extras {
  if only_number(a) is some(number) { return @shifted(copy b, number) }
  if only_number(b) is some(number) { return @shifted(copy a, number) }

  var runs = Extras(), kept = a.size + b.size
  for x in a {
    for y in b { x.each_sum(y, @longest_step, run => runs.push(run)) }

    // Most pairs overlap, and keeping them all to the end would take quadratic memory.
    if runs.size > 2 * kept {
      @trim(edit runs)
      runs = join_neighbors(runs, @longest_step)
      kept = max(kept, runs.size)
    }
  }

  @set_of(runs, :sum(a.size, b.size))
}

fn only_number(runs: Extras) -> i128? {
  if runs is [run] and run.is_single() and run.width == 0 { run.first } else { none }
}

fn Scale.shifted(self, take runs: Extras, number: i128) -> Extras {
  for edit run in runs { run = run.shifted(number) }
  @trim(edit runs)
  runs
}

// Adds to a set that's known to have each of its numbers plus `loop_nodes`. A run that's long
// enough meets its own shifted copy, and so goes on forever.
pub fn Scale.extend_long_runs(self, edit runs: Extras, loop_nodes: i128) {
  for edit run in runs {
    if run.end() >= @least { continue }
    if run.is_single() {
      if run.width + @longest_step >= loop_nodes { run.width = @least - run.first }
    } else if run.block_count() >= loop_nodes / gcd(loop_nodes, run.stride) {
      run.last += round_up(@least - run.last, run.stride)
    }
  }

  runs = @set_of(runs, :union(runs.size))
}

// Adds to the same kind of set, by making each block of a short run begin a run of its own.
pub fn Scale.repeat_short_runs(self, edit runs: Extras, loop_nodes: i128, most_blocks: Int) {
  multiples = Run.new(0, round_up(@least, loop_nodes), loop_nodes, 0)
  short = runs.filter(run => run.block_count() <= most_blocks)
  runs = @union([runs, @sum(short, [multiples.filled(@longest_step)])])
}

fn round_up(number: i128, step: i128) -> i128 { (number + step - 1) / step * step }

// Whether the sum of two sets has a number in the target.
pub fn Scale.can_meet(self, target: Target, a: Extras, b: Extras) -> Bool {
  a.any(x => b.any(y => {
    var meets = false
    x.each_sum(y, @longest_step, run => {
      if run.first_from(target.least) is some(next) and next <= target.most { meets = true }
    })

    meets
  }))
}

// How much a set has gained since it was `earlier`, which is 0 if it's no more use to the target.
pub fn Scale.gain(self, earlier: Extras, later: Extras) -> i128 {
  (before, after) = (remove_overlaps(earlier, @longest_step), remove_overlaps(later, @longest_step))
  is_nearer = @first_reaching(before) != @first_reaching(after)
  @count_below(after) - @count_below(before) + if is_nearer { 1 } else { 0 }
}

// The largest number below the scale's own target. It's exact if the set doesn't meet the target.
pub fn Scale.last_below(self, runs: Extras) -> i128? {
  runs.filter_map(run => run.last_up_to(i128(@least) - 1)).max()
}

// The first number that isn't below the scale's own target, which may be in it or above it.
pub fn Scale.first_reaching(self, runs: Extras) -> i128? { first_from(runs, @least) }

pub fn first_from(runs: Extras, least: Int) -> i128? {
  var nearest: i128? = none
  for run in runs {
    if run.first_from(least) is some(next) { nearest = min(next, nearest else next) }
  }

  nearest
}

fn Scale.count_below(self, runs: Extras) -> i128 {
  most = i128(@least) - 1
  runs.filter_map(run => run.up_to(most)).sum(run => {
    run.block_count() * (run.width + 1) - max(run.end() - most, 0)
  })
}

fn Scale.set_of(self, take runs: List<Run>, source: Source) -> Extras {
  @trim(edit runs)
  divide(runs, @longest_step, source)
}

// Leaves out what the target doesn't need. A block in a longer run is kept whole.
fn Scale.trim(self, edit runs: List<Run>) {
  end = @first_reaching(runs) else return

  // One block often reaches all the way there, and then nothing that begins in it is needed.
  var cut = end
  for run in runs {
    if run.is_single() and run.end() >= end { cut = min(cut, run.first) }
  }

  runs.retain(run => run.first <= cut)
  for edit run in runs {
    run = (run.up_to(cut) else panic("it begins by the cut")).filled(@longest_step)
    if run.is_single() { run.width = min(run.width, end - run.first) }
  }
}
