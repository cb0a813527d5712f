// Gathers evenly spaced blocks into runs. The spacing comes from the blocks themselves, since the
// rules don't always show it.
import ./run { Run, block }

// Joins the runs that are stretches of the same longer run, and the single blocks that are within
// `longest_step` of each other. That takes little more than a sort.
pub fn join(take runs: List<Run>, longest_step: i128) -> List<Run> {
  if runs.size < 2 { return runs }

  // If there's only one stride, the single blocks can be stretches of its runs too.
  if only_stride(runs) is some(stride) {
    for edit run in runs { run.stride = stride }
  }

  var strided =
    join_strided(runs.filter(run => run.stride > 0)).map(run => run.filled(longest_step))
  runs.retain(run => run.stride == 0)
  runs.extend(strided.filter(run => run.stride == 0))
  strided.retain(run => run.stride > 0)
  join_blocks(runs, longest_step) + strided
}

// The stride of all the runs that have one, which is 0 if none has.
pub fn only_stride(runs: [Run]) -> i128? {
  stride = runs.first_where(run => run.stride > 0)?.stride else 0
  if runs.all(run => run.stride == 0 or run.stride == stride) { stride } else { none }
}

fn join_blocks(take blocks: List<Run>, longest_step: i128) -> List<Run> {
  blocks.sort_by(each => each.first)
  var joined = List<Run>()
  for next in blocks {
    if edit joined.last() is some(open) and next.first - open.end() <= longest_step {
      open.width = max(open.width, next.end() - open.first)
    } else {
      joined.push(next)
    }
  }

  joined
}

fn join_strided(runs: [Run]) -> List<Run> {
  var phased = runs.map(run => (run.first % run.stride, run)), joined = List<Run>()
  phased.sort_by(((phase, run)) => (run.stride, phase, run.width, run.first))
  for at, (phase, next) in phased {
    is_in_step = at > 0 and phased[at - 1].0 == phase
    if is_in_step and edit joined.last() is some(run) and continues(run, next) {
      run.last = max(run.last, next.last)
    } else {
      joined.push(next)
    }
  }

  joined
}

fn continues(run: Run, next: Run) -> Bool {
  run.stride == next.stride and run.width == next.width and next.first - run.last <= run.stride
}

// Moves single blocks into runs. The blocks are all apart, and the single ones are in order.
pub fn gather(take runs: List<Run>) -> List<Run> {
  var gathered = runs.filter(run => run.stride > 0), singles = runs
  singles.retain(run => run.stride == 0)
  if not gathered.is_empty() {
    // A coarser run could take every few blocks of a finer one, and leave that in pieces.
    gathered.sort_by(run => run.stride)
    var loose = Set.of(singles)
    for edit run in gathered { lengthen(edit run, edit loose) }
    singles.retain(each => loose.has(each))
  }

  // A stride makes blocks dearer to add, so a new one has to save most of them.
  while likely_stride(singles) is some(stride) {
    fewer = runs_of(singles, stride)
    if 4 * fewer.size > singles.size { break }
    gathered.extend(fewer.filter(run => run.stride > 0))
    singles = fewer.filter(run => run.stride == 0)
  }

  gathered + singles
}

// Moves into a run the loose blocks that carry it on, at either end.
fn lengthen(edit run: Run, edit loose: Set<Run>) {
  while loose.swap_remove(block(run.first - run.stride, run.width)) { run.first -= run.stride }
  while loose.swap_remove(block(run.last + run.stride, run.width)) { run.last += run.stride }
}

fn runs_of(singles: [Run], stride: i128) -> List<Run> {
  var loose = Set.of(singles), runs = List<Run>()
  for single in singles {
    if not loose.swap_remove(single) { continue }
    var run = Run { ..single, stride }
    lengthen(edit run, edit loose)
    runs.push(if run.first == run.last { single } else { run })
  }

  runs
}

// How many blocks a stride is tried on. They're a prime number of places apart, so that they fall
// on different parts of a pattern.
const probe_count = 16
const probe_spacing = 1_000_003

// The shortest stride at which most of a sample of these blocks come again. They're in order, and
// those near the ends are left out of the sample, as they're often irregular.
fn likely_stride(blocks: [Run]) -> i128? {
  if blocks.size < 4 { return none }

  quarter = blocks.size / 4
  probes = List.filled_by(min(quarter + 1, probe_count), n => {
    blocks[quarter + n * probe_spacing % (quarter + 1)]
  })

  var best: i128? = none, misses_allowed = probes.size / 4
  for later in blocks[quarter + 1..=3 * quarter] {
    if later.width != probes[0].width { continue }
    stride = later.first - probes[0].first
    misses = count_misses(blocks, probes, stride, misses_allowed) else continue
    if misses == 0 { return stride }
    best = stride
    misses_allowed = misses - 1
  }

  best
}

// How many of the probes don't come again after this stride, or none if that's above the limit.
fn count_misses(blocks: [Run], probes: [Run], stride: i128, limit: Int) -> Int? {
  var misses = 0
  for probe in probes {
    wanted = block(probe.first + stride, probe.width)
    if blocks.get(blocks.partition_point(each => each.first < wanted.first)) != wanted {
      misses += 1
      if misses > limit { return none }
    }
  }

  misses
}
