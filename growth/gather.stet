// Gathers evenly spaced blocks into runs. The spacing comes from the blocks themselves, since the
// rules don't always show it.
import ./run { Run, block }

// Joins the runs that are stretches of the same longer run. The single blocks are left as they are.
pub fn join(take runs: List<Run>) -> List<Run> {
  if runs.count(run => run.stride > 0) < 2 { return runs }

  var lines = runs.filter(run => run.stride > 0).map(run => (run.first % run.stride, run))
  lines.sort_by(((phase, run)) => (run.stride, run.width, phase, run.first))
  runs.retain(run => run.stride == 0)
  var last_phase: i128? = none
  for (phase, next) in lines {
    if phase == last_phase and edit runs.last() is some(run) and continues(run, next) {
      run.last = max(run.last, next.last)
    } else {
      runs.push(next)
    }

    last_phase = phase
  }

  runs
}

fn continues(run: Run, next: Run) -> Bool {
  run.stride == next.stride and run.width == next.width and next.first - run.last <= run.stride
}

// Returns the same blocks, in as few runs as it can find, and in the order that those begin.
pub fn gather(take runs: List<Run>) -> List<Run> {
  var strides = Set<i128>()
  for run in runs {
    if run.stride > 0 { strides.add(run.stride) }
  }

  for stride in strides { runs = joined_by(runs, stride) }

  // A stride of their own makes blocks dearer to add, so it has to save half of them.
  loop {
    singles = runs.filter(run => run.stride == 0)
    fewer = joined_by(runs, likely_stride(singles) else return runs)
    if 2 * (runs.size - fewer.size) < singles.size { return runs }
    runs = fewer
  }
}

// Joins runs as if each single block had this stride.
fn joined_by(runs: [Run], stride: i128) -> List<Run> {
  joined = join(runs.map(run => if run.stride == 0 { Run { ..run, stride } } else { run }))
  joined
    .map(run => if run.first == run.last { block(run.first, run.width) } else { run })
    .sorted_by(run => run.first)
}

// How many blocks a stride is tried on. They're a prime number of places apart, so that they fall
// on different parts of a pattern.
const probe_count = 16
const probe_spacing = 1_000_003

// The shortest stride at which most of a sample of these blocks come again. They're in order, and
// those near the ends are left out of the sample, as they're often irregular.
fn likely_stride(blocks: [Run]) -> i128? {
  if blocks.size < 4 { return none }

  quarter = blocks.size / 4
  probes = List.filled_by(min(quarter + 1, probe_count), n => {
    blocks[quarter + n * probe_spacing % (quarter + 1)]
  })

  var best: i128? = none, misses_allowed = probes.size / 4
  for later in blocks[quarter + 1..=3 * quarter] {
    if later.width != probes[0].width { continue }
    stride = later.first - probes[0].first
    misses = count_misses(blocks, probes, stride, misses_allowed) else continue
    if misses == 0 { return stride }
    best = stride
    misses_allowed = misses - 1
  }

  best
}

// How many of the probes don't come again after this stride, or none if that's above the limit.
fn count_misses(blocks: [Run], probes: [Run], stride: i128, limit: Int) -> Int? {
  var misses = 0
  for probe in probes {
    wanted = block(probe.first + stride, probe.width)
    if blocks.get(blocks.partition_point(each => each.first < wanted.first)) != wanted {
      misses += 1
      if misses > limit { return none }
    }
  }

  misses
}
