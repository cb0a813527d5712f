import random
import ./plain_runs { numbers_in, random_run }
import ./sweep

fn points(numbers: [Int]) -> List<Run> { numbers.sorted().map(number => block(number, 0)) }

test "runs are joined if one carries on where the other is" {
  tens = Run { first: 0, last: 50, stride: 10, width: 1 }
  expect join([Run { ..tens, first: each(20, 60), last: 90 }, tens], 1)
    == [Run { ..tens, last: 90 }]
  expect join([Run { ..tens, first: 70, last: 90 }, tens], 1).size == 2
  expect join([Run { ..tens, first: 25, last: 95 }, tens], 1).size == 2
  expect join([Run { ..tens, width: 2 }, tens], 1).size == 2
}

test "a single block joins a run of the only stride, unless it's too wide for that" {
  tens = Run { first: 0, last: 50, stride: 10, width: 1 }
  expect join([block(each(20, 60), 1), tens], 1).size == 1
  expect join([block(100, 20), block(110, 20), tens], 1) == [block(100, 30), tens]
}

test "a pattern is found, though it starts irregularly and has a flaw" {
  pattern = List.filled_by(300, n => 100 + 20 * (n / 3) + [0, 3, 7][n % 3])
  runs = gather(points(pattern + [1, 12, 30, 1015]))
  expect runs.size == 7 and runs.count(run => run.stride == 20) == 3
}

test "blocks with no pattern are left single" {
  squares = points(List.filled_by(100, n => 2 * n * n))
  expect gather(squares) == squares
}

test "the numbers stay the same" (seed: Int) {
  var rng = random.new(seed)
  runs = List.filled_by(rng.below(6), _ => random_run(edit rng, 1))
  expect numbers_in(join(runs, 1)) == numbers_in(runs)

  apart = sweep.separate(runs, 1)
  gathered = gather(apart)
  expect numbers_in(gathered) == numbers_in(runs) and gathered.size <= apart.size
  expect gathered.sum(run => run.block_count()) == apart.sum(run => run.block_count())
}
