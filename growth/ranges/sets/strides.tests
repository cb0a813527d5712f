import random
import ./join
import ./plain_runs { numbers_in, random_run }
import ./sweep

fn points(numbers: [Int]) -> List<Run> { numbers.sorted().map(number => block(number, 0)) }

test "a pattern is found, though it starts irregularly and has a flaw" {
  pattern = List.filled_by(300, n => 100 + 20 * (n / 3) + [0, 3, 7][n % 3])
  runs = find_strides(points(pattern + [1, 12, 30, 1015]))
  expect runs.size == 7 and runs.count(run => run.stride == 20) == 3
}

test "blocks with no pattern are left single" {
  squares = points(List.filled_by(100, n => 2 * n * n))
  expect find_strides(squares) == squares
}

test "the numbers stay the same" (seed: Int) {
  var rng = random.new(seed)
  runs = List.filled_by(rng.below(6), _ => random_run(edit rng, 1))
  expect numbers_in(join.join_neighbors(runs, 1)) == numbers_in(runs)

  apart = sweep.remove_overlaps(runs, 1)
  gathered = find_strides(apart)
  expect numbers_in(gathered) == numbers_in(runs) and gathered.size <= apart.size
  expect gathered.sum(run => run.block_count()) == apart.sum(run => run.block_count())
}
