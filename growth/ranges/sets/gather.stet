// Gathers evenly spaced blocks into runs. The spacing comes from the blocks themselves, since the
// rules don't always show it.
import ./run { Run, block }

// Joins the runs that are pieces of the same longer run, and the single blocks that are within
// `longest_step` of each other. That takes little more than a sort.
pub fn join(take runs: List<Run>, longest_step: i128) -> List<Run> {
  if runs.size < 2 { return runs }

  shared_stride = only_stride(runs)
  if shared_stride == 0 { return join_blocks(runs, longest_step) }

  // If there's only one stride, the single blocks can be pieces of its runs too.
  if shared_stride is some(stride) {
    return join_all(runs.map(run => piece_of(run, stride)), [], longest_step)
  }

  pieces = runs.filter_map(run => if run.is_single() { none } else { piece_of(run, run.stride) })
  runs.retain(run => run.is_single())
  join_all(pieces, runs, longest_step)
}

fn join_all(take pieces: List<Piece>, take singles: List<Run>, longest_step: i128) -> List<Run> {
  var joined = join_pieces(pieces)
  for edit run in joined { run = run.filled(longest_step) }
  singles.extend(joined.filter(run => run.is_single()))
  joined.retain(run => not run.is_single())
  join_blocks(singles, longest_step) + joined
}

// The stride of all the runs that have one, which is 0 if none has.
pub fn only_stride(runs: [Run]) -> i128? {
  stride = runs.first_where(run => not run.is_single())?.stride else 0
  if runs.all(run => run.is_single() or run.stride == stride) { stride } else { none }
}

fn join_blocks(take blocks: List<Run>, longest_step: i128) -> List<Run> {
  blocks.sort_by(each => each.first)
  var joined = List<Run>()
  for next in blocks {
    if edit joined.last() is some(open) and next.first - open.end() <= longest_step {
      open.width = max(open.width, next.end() - open.first)
    } else {
      joined.push(next)
    }
  }

  joined
}

// An endless row of evenly spaced blocks, one of which begins at `phase`.
data Track { stride: i128, phase: i128, width: i128 }

// The blocks of a track that begin from `first` to `last`.
data Piece { track: Track, first: i128, last: i128 }

fn piece_of(run: Run, stride: i128) -> Piece {
  track = Track { stride, phase: run.first % stride, width: run.width }
  Piece { track, first: run.first, last: run.last }
}

fn join_pieces(take pieces: List<Piece>) -> List<Run> {
  pieces.sort_by(piece => (piece.track.stride, piece.track.phase, piece.track.width, piece.first))
  var joined = List<Run>()
  for at, Piece { track, first, last } in pieces {
    is_on_track = at > 0 and pieces[at - 1].track == track
    if is_on_track and edit joined.last() is some(run) and first - run.last <= track.stride {
      run = Run.new(run.first, max(run.last, last), track.stride, track.width)
    } else {
      joined.push(Run.new(first, last, track.stride, track.width))
    }
  }

  joined
}

// Moves single blocks into runs. The blocks are all apart, and the single ones are in order.
pub fn gather(take runs: List<Run>) -> List<Run> {
  var gathered = runs.filter(run => not run.is_single()), singles = runs
  singles.retain(run => run.is_single())
  if not gathered.is_empty() {
    // A coarser run could take every few blocks of a finer one, and leave that in pieces.
    gathered.sort_by(run => run.stride)
    var loose = Set.of(singles)
    for edit run in gathered { run = lengthened(run, run.stride, edit loose) }
    singles.retain(each => loose.has(each))
  }

  // A stride makes blocks dearer to add, so a new one has to save most of them.
  while likely_stride(singles) is some(stride) {
    fewer = runs_of(singles, stride)
    if 4 * fewer.size > singles.size { break }
    gathered.extend(fewer.filter(run => not run.is_single()))
    singles = fewer.filter(run => run.is_single())
  }

  gathered + singles
}

// Moves into a run the loose blocks that carry it on by this stride, at either end.
fn lengthened(run: Run, stride: i128, edit loose: Set<Run>) -> Run {
  var first = run.first, last = run.last
  while loose.swap_remove(block(first - stride, run.width)) { first -= stride }
  while loose.swap_remove(block(last + stride, run.width)) { last += stride }
  Run.new(first, last, stride, run.width)
}

fn runs_of(singles: [Run], stride: i128) -> List<Run> {
  var loose = Set.of(singles), runs = List<Run>()
  for single in singles {
    if loose.swap_remove(single) { runs.push(lengthened(single, stride, edit loose)) }
  }

  runs
}

// How many blocks a stride is tried on. They're a prime number of places apart, so that they fall
// on different parts of a pattern.
const probe_count = 16
const probe_spacing = 1_000_003

// The shortest stride at which most of a sample of these blocks come again. They're in order, and
// those near the ends are left out of the sample, as they're often irregular.
fn likely_stride(blocks: [Run]) -> i128? {
  if blocks.size < 4 { return none }

  quarter = blocks.size / 4
  probes = List.filled_by(min(quarter + 1, probe_count), n => {
    blocks[quarter + n * probe_spacing % (quarter + 1)]
  })

  var best: i128? = none, misses_allowed = probes.size / 4
  for later in blocks[quarter + 1..=3 * quarter] {
    if later.width != probes[0].width { continue }
    stride = later.first - probes[0].first
    misses = count_misses(blocks, probes, stride, misses_allowed) else continue
    if misses == 0 { return stride }
    best = stride
    misses_allowed = misses - 1
  }

  best
}

// How many of the probes don't come again after this stride, or none if that's above the limit.
fn count_misses(blocks: [Run], probes: [Run], stride: i128, limit: Int) -> Int? {
  var misses = 0
  for probe in probes {
    wanted = block(probe.first + stride, probe.width)
    if blocks.get(blocks.partition_point(each => each.first < wanted.first)) != wanted {
      misses += 1
      if misses > limit { return none }
    }
  }

  misses
}
