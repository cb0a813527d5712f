// Turns runs that overlap into runs that don't, by going through their blocks in order. Where the
// blocks come in a pattern that repeats, it skips ahead.
import ./run { Run, block, gcd }

// Returns the same numbers, with each step of up to `longest_step` filled in. The blocks of the
// result are all further apart than that, and its runs are in the order that they begin.
internal fn remove_overlaps(take runs: List<Run>, longest_step: i128) -> List<Run> {
  runs.sort_by(run => -run.first)
  var sweep = Sweep { longest_step, waiting: runs }
  while sweep.next_start() is not none {
    sweep.pass_covered_blocks()
    if sweep.best_stretch() is some(stretch) { sweep.skip(stretch) }

    // Looking for a stretch takes work for each started run, so as many blocks are taken between.
    for _ in 0..=sweep.started.size { sweep.take_block() }
  }

  sweep.done
}

// `waiting` has the earliest run last. `started` has what's left of the runs that have given a
// block. The last of `done` is a single block, which may still grow.
type Sweep {
  longest_step: i128,
  waiting: List<Run>,
  started: Heap<Run> = Heap(),
  done: List<Run> = [],
}

// The blocks that begin in `laps` periods from `start` repeat with that period.
data Stretch { start: i128, period: i128, laps: i128 }

// In the first two laps, a block may have been widened by what came before the stretch.
const laps_to_take = 3

fn is_earlier(a: Run, b: Run) -> Bool { a.first < b.first }

fn Sweep.next_start(self) -> i128? {
  started = @started.peek()?.first else return @waiting.last()?.first
  min(started, @waiting.last()?.first else started)
}

fn Sweep.reached(self) -> i128 { @done.last()?.end() else panic("a block has been taken") }

fn Sweep.take_block(edit self) {
  start = @next_start() else return
  next = if @started.peek()?.first == start { @started.pop(is_earlier) } else { @waiting.pop() }
  run = next else panic("one of them starts there")
  if edit @done.last() is some(open) and start - open.end() <= @longest_step {
    open.width = max(open.width, start + run.width - open.first)
  } else {
    @done.push(block(start, run.width))
  }

  if run.from(@reached() + 1) is some(rest) { @started.push(rest, is_earlier) }
}

// A coarse run whose blocks are all in the finest one's would only break up its pattern.
fn Sweep.pass_covered_blocks(edit self) {
  if @started.size < 2 { return }
  finest =
    @started.unordered().min_by(run => (run.is_single(), run.stride)) else panic("there are some")
  rest = @started.unordered().filter_map(run => {
    if falls_within(run, finest) { run.from(finest.end() + 1) } else { run }
  })

  @started = Heap.of(rest, is_earlier)
}

// Whether each block of a coarser run, or a single block, is inside a block of the finer run for as
// long as that lasts.
fn falls_within(coarse: Run, fine: Run) -> Bool {
  coarse.stride != fine.stride
    and coarse.stride % fine.stride == 0
    and fine.from(coarse.first + coarse.width) is some(rest)
    and rest.first <= coarse.first
}

// A stretch lasts while just the finest few of the started runs give blocks, and none of them ends.
// The best one goes furthest for the number of blocks in its pattern.
fn Sweep.best_stretch(self) -> Stretch? {
  first = try @started.peek()
  start = max(first.first, @reached())
  var end = @waiting.last()?.first else first.last
  for run in @started.unordered() { end = min(end, run.last) }
  if not @started.unordered()
      .any(run => not run.is_single() and laps_to_take * run.stride < end - start) {
    return none
  }

  var runs = @started.unordered().filter(run => not run.is_single())
  runs.sort_by(run => run.stride)
  var ends = List.filled(runs.size, end)
  for at in reverse 1..runs.size { ends[at - 1] = min(ends[at], runs[at].first) }

  var best: Stretch? = none, best_gain: i128 = 0, period: i128 = 1, blocks: i128 = 0
  for at, run in runs {
    factor = run.stride / gcd(period, run.stride)
    if factor > (end - start) / period { break }
    period *= factor
    blocks = blocks * factor + period / run.stride

    length = ends[at] - start
    if length / period > laps_to_take and length / blocks > best_gain {
      best = Stretch { start, period, laps: length / period }
      best_gain = length / blocks
    }
  }

  best
}

fn Sweep.skip(edit self, stretch: Stretch) {
  @take_blocks_before(stretch.start + (laps_to_take - 1) * stretch.period)
  lap_begins = @done.size - 1
  @take_blocks_before(stretch.start + laps_to_take * stretch.period)

  skipped = (stretch.laps - laps_to_take) * stretch.period
  open = @done.pop() else panic("a block has been taken")
  pattern = @done.split_off(lap_begins)
  if pattern.is_empty() {
    @done.push(block(open.first, open.width + skipped))
  } else {
    (count, stride) = shortest_repeat(pattern, stretch.period)
    for each in pattern[..count] {
      @done.push(Run { ..each, last: each.first + stretch.period + skipped - stride, stride })
    }

    @done.push(open.shifted(skipped))
  }

  @started = Heap.of(@started.unordered().filter_map(run => run.from(@reached() + 1)), is_earlier)
}

fn Sweep.take_blocks_before(edit self, end: i128) {
  while @next_start() is some(start) and start < end { @take_block() }
}

// Some blocks repeat with this period. Returns the fewest of them that repeat, and their stride.
fn shortest_repeat(blocks: [Run], period: i128) -> (Size, i128) {
  for count in 1..blocks.size {
    stride = blocks[count].first - blocks[0].first
    if blocks.size % count != 0 or stride * (blocks.size / count) != period { continue }
    next_laps = blocks[..blocks.size - count].map(each => each.shifted(stride))
    if next_laps == blocks[count..] { return (count, stride) }
  }

  (blocks.size, period)
}
