import random
import ./plain_runs { numbers_in, random_run }

type Step = Int where 1 <= it <= 3

fn sum_of(a: Run, b: Run, longest_step: Int = 1) -> List<Run> {
  var runs = List<Run>()
  a.each_sum(b, longest_step, run => runs.push(run))
  runs
}

fn multiples(stride: Int, last: Int) -> Run { Run { first: 0, last, stride, width: 0 } }

test "a sum takes few runs, however long its parts are" {
  hundreds = multiples(100, 1_000_000)
  expect sum_of(hundreds, block(0, 500)) == [block(0, 1_000_500)]
  expect sum_of(hundreds, block(0, 50)) == [Run { ..hundreds, width: 50 }]
  expect sum_of(hundreds, multiples(4, 1000)) == [multiples(4, 1_001_000)]
  expect sum_of(hundreds, multiples(3, 3000)).size == 3
  expect sum_of(hundreds, multiples(7, 7)).size == 2
}

test "a sum has each number of one run plus each of the other" (seed: Int, step: Step) {
  var rng = random.new(seed)
  (a, b) = (random_run(edit rng, step), random_run(edit rng, step))
  others = numbers_in([b])
  var totals = Set<Int>()
  for x in numbers_in([a]) {
    for y in others { totals.add(x + y) }
  }

  expected = numbers_in(totals.keys().map(total => block(total, 0)), step)
  expect numbers_in(sum_of(a, b, step), step) == expected
}

test "a run knows its nearest numbers to any other" (seed: Int) {
  var rng = random.new(seed)
  run = random_run(edit rng, 1)
  numbers = numbers_in([run]).map(number => i128(number))
  for at in -1..Int(run.end()) + 2 {
    expect run.first_from(at) == numbers.first_where(number => number >= at)
    expect run.last_up_to(at) == numbers.last_where(number => number <= at)
  }
}

test "a run that's cut down to one block is the same as that block" {
  run = Run { first: 0, last: 20, stride: 10, width: 2 }
  expect run.from(13) == block(20, 2) and run.up_to(9) == block(0, 2)
}
