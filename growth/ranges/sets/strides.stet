// Gathers evenly spaced blocks into runs. The spacing comes from the blocks themselves, since the
// rules don't always show it.
import ./run { Run, block }

// Moves single blocks into runs. It needs the blocks all apart and the single ones in order, as
// `remove_overlaps` leaves them. They stay apart, but the result is in no order.
internal fn find_strides(take runs: List<Run>) -> List<Run> {
  var gathered = runs.filter(run => not run.is_single()), singles = runs
  singles.retain(run => run.is_single())
  if not gathered.is_empty() {
    // A coarser run could take every few blocks of a finer one, and leave that in pieces.
    gathered.sort_by(run => run.stride)
    var loose = Set.of(singles)
    for edit run in gathered { run = lengthened(run, run.stride, edit loose) }
    singles.retain(each => loose.has(each))
  }

  // A stride makes blocks dearer to add, so a new one has to save most of them.
  while likely_stride(singles) is some(stride) {
    fewer = runs_of(singles, stride)
    if 4 * fewer.size > singles.size { break }
    gathered.extend(fewer.filter(run => not run.is_single()))
    singles = fewer.filter(run => run.is_single())
  }

  gathered + singles
}

// Moves into a run the loose blocks that carry it on by this stride, at either end.
fn lengthened(run: Run, stride: i128, edit loose: Set<Run>) -> Run {
  var first = run.first, last = run.last
  while loose.swap_remove(block(first - stride, run.width)) { first -= stride }
  while loose.swap_remove(block(last + stride, run.width)) { last += stride }
  Run.new(first, last, stride, run.width)
}

fn runs_of(singles: [Run], stride: i128) -> List<Run> {
  var loose = Set.of(singles), runs = List<Run>()
  for single in singles {
    if loose.swap_remove(single) { runs.push(lengthened(single, stride, edit loose)) }
  }

  runs
}

// How many blocks a stride is tried on. They're a prime number of places apart, so that they fall
// on different parts of a pattern.
const probe_count = 16
const probe_spacing = 1_000_003

// The shortest stride at which most of a sample of these blocks come again. They're in order, and
// those near the ends are left out of the sample, as they're often irregular.
fn likely_stride(blocks: [Run]) -> i128? {
  if blocks.size < 4 { return none }

  quarter = blocks.size / 4
  probes = List.filled_by(min(quarter + 1, probe_count), n => {
    blocks[quarter + n * probe_spacing % (quarter + 1)]
  })

  var best: i128? = none, misses_allowed = probes.size / 4
  for later in blocks[quarter + 1..=3 * quarter] {
    if later.width != probes[0].width { continue }
    stride = later.first - probes[0].first
    misses = count_misses(blocks, probes, stride, misses_allowed) else continue
    if misses == 0 { return stride }
    best = stride
    misses_allowed = misses - 1
  }

  best
}

// How many of the probes don't come again after this stride, or none if that's above the limit.
fn count_misses(blocks: [Run], probes: [Run], stride: i128, limit: Int) -> Int? {
  var misses = 0
  for probe in probes {
    wanted = block(probe.first + stride, probe.width)
    if blocks.get(blocks.partition_point(each => each.first < wanted.first)) != wanted {
      misses += 1
      if misses > limit { return none }
    }
  }

  misses
}
