import random
import ./plain_runs { numbers_in, random_run }

type Step = Int where 1 <= it <= 3

const far = 1_000_000_000_000_000

fn every_nth(stride: Int, first: Int = 0) -> Run {
  Run { first, last: first + far / stride * stride, stride, width: 0 }
}

test "runs that leave no gap become one block, however long they are" {
  expect remove_overlaps([every_nth(2), every_nth(2, 1)], 1) == [block(0, far + 1)]
  expect remove_overlaps([every_nth(10), every_nth(10, 5)], 5) == [block(0, far + 5)]
  expect remove_overlaps([every_nth(1000), block(0, far), every_nth(1001)], 1) == [block(0, far)]
}

test "a pattern gets its shortest stride" {
  runs = remove_overlaps([every_nth(4), every_nth(8, 2), every_nth(8, 6)], 1)
  expect runs.filter(run => run.stride > 0).map(run => run.stride) == [2]
}

test "a few rare blocks don't split a fine run by their stride" {
  expect remove_overlaps([every_nth(4), every_nth(far / 10, 1)], 1).size < 100
}

test "a coarse run that's inside a fine one costs nothing" {
  expect remove_overlaps([every_nth(4), every_nth(100_000_000, 8)], 1).size < 100
}

test "the numbers are the same, and no two blocks are close" (seed: Int, step: Step) {
  var rng = random.new(seed)
  runs = List.filled_by(rng.below(6), _ => random_run(edit rng, step))
  apart = remove_overlaps(runs, step)
  numbers = numbers_in(runs, step)
  expect numbers_in(apart) == numbers
  expect apart.map(run => run.first).is_sorted()

  var wide_steps = 0
  for at in 0..numbers.size {
    if at == 0 or numbers[at] - numbers[at - 1] > 1 { wide_steps += 1 }
  }

  expect apart.sum(run => Int(run.block_count())) == wide_steps
}
