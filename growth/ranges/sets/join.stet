// Joins runs that plainly belong together, which takes little more than a sort.
import ./run { Run }

// An endless row of evenly spaced blocks, one of which begins at `phase`.
data Track { stride: i128, phase: i128, width: i128 }

// The blocks of a track that begin from `first` to `last`.
data Piece { track: Track, first: i128, last: i128 }

// The stride of all the runs that have one, which is 0 if none has.
internal fn only_stride(runs: [Run]) -> i128? {
  stride = runs.first_where(run => not run.is_single())?.stride else 0
  if runs.all(run => run.is_single() or run.stride == stride) { stride } else { none }
}

// Joins the runs that are pieces of the same longer run, and the single blocks that are within
// `longest_step` of each other. The result has the single blocks first, in order and apart, but
// the other runs may still overlap them and each other.
internal fn join_neighbors(take runs: List<Run>, longest_step: i128) -> List<Run> {
  if runs.size < 2 { return runs }

  shared_stride = only_stride(runs)
  if shared_stride == 0 { return join_blocks(runs, longest_step) }

  // If there's only one stride, the single blocks can be pieces of its runs too.
  if shared_stride is some(stride) {
    return join_pieces_and_blocks(runs.map(run => piece_of(run, stride)), [], longest_step)
  }

  pieces = runs.filter_map(run => if run.is_single() { none } else { piece_of(run, run.stride) })
  runs.retain(run => run.is_single())
  join_pieces_and_blocks(pieces, runs, longest_step)
}

fn join_pieces_and_blocks(
  take pieces: List<Piece>,
  take singles: List<Run>,
  longest_step: i128,
) -> List<Run> {
  var joined = join_pieces(pieces)
  for edit run in joined { run = run.filled(longest_step) }
  singles.extend(joined.filter(run => run.is_single()))
  joined.retain(run => not run.is_single())
  join_blocks(singles, longest_step) + joined
}

fn join_blocks(take blocks: List<Run>, longest_step: i128) -> List<Run> {
  blocks.sort_by(each => each.first)
  var joined = List<Run>()
  for next in blocks {
    if edit joined.last() is some(open) and next.first - open.end() <= longest_step {
      open.width = max(open.width, next.end() - open.first)
    } else {
      joined.push(next)
    }
  }

  joined
}

fn piece_of(run: Run, stride: i128) -> Piece {
  track = Track { stride, phase: run.first % stride, width: run.width }
  Piece { track, first: run.first, last: run.last }
}

fn join_pieces(take pieces: List<Piece>) -> List<Run> {
  pieces.sort_by(piece => (piece.track.stride, piece.track.phase, piece.track.width, piece.first))
  var joined = List<Run>()
  for at, Piece { track, first, last } in pieces {
    is_on_track = at > 0 and pieces[at - 1].track == track
    if is_on_track and edit joined.last() is some(run) and first - run.last <= track.stride {
      run = Run.new(run.first, max(run.last, last), track.stride, track.width)
    } else {
      joined.push(Run.new(first, last, track.stride, track.width))
    }
  }

  joined
}
