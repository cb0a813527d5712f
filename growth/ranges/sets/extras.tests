import random
import ./plain_runs { numbers_in, random_run }

type Small = Int where 0 <= it <= 20
type Width = Int where 0 <= it <= 4

fn extras_of(scale: Scale, numbers: [Int]) -> Extras {
  var runs = Extras()
  for number in numbers { runs = scale.union([runs, just(number)]) }
  runs
}

test "a gap is only kept if the target could fall into it" {
  scale = Scale.new(Target { least: 50, most: 52 })
  expect extras_of(scale, [0, 3, 7]) == [block(0, 3), block(7, 0)]
}

test "a stride keeps evenly spaced numbers in one run" {
  scale = Scale.new(Target { least: 50, most: 50 })
  expect extras_of(scale, [4, 6, 0, 2, 21, 8, 12, 10, 14])
    == [block(21, 0), Run { first: 0, last: 14, stride: 2, width: 0 }]
}

test "only the first number that reaches the target is kept" {
  scale = Scale.new(Target { least: 5, most: 5 })
  expect extras_of(scale, [30, 0, 10, 20]) == just(0) + just(10)
}

test "sums of sets meet the same targets as sums of plain numbers" (
  lists: [List<Small>; 3],
  least: Small,
  width: Width,
) {
  short = lists.map(numbers => numbers.first_items(5).map(number => Int(number)))
  (a, b, c) = (short[0], short[1], short[2])
  totals = a.flat_map(x => b.flat_map(y => c.map(z => x + y + z)))
  target = Target { least: 2 * least, most: 2 * least + width }
  scale = Scale.new(target)
  two = scale.sum(extras_of(scale, a), extras_of(scale, b))
  for spent in 0..=target.most {
    left = Target { least: target.least - spent, most: target.most - spent }
    expect scale.can_meet(left, two, extras_of(scale, c))
      == totals.any(total => left.least <= total <= left.most)
  }

  if totals.any(total => target.least <= total <= target.most) { return }
  three = scale.sum(two, extras_of(scale, c))
  wide = totals.map(total => i128(total))
  expect scale.last_below(three) == wide.filter(total => total < target.least).max()
  expect scale.first_reaching(three) == wide.filter(total => total > target.most).min()
}

test "sums of long runs meet the same targets as plain numbers" (seed: Int, width: Width) {
  var rng = random.new(seed)
  least = 1 + rng.below(900)
  scale = Scale.new(Target { least, most: least + width })
  var total = just(0), is_made = List.filled_by(least + width + 1, number => number == 0)
  for _ in 0..3 {
    runs = List.filled_by(1 + rng.below(3), _ => random_run(edit rng, width + 1))
    total = scale.sum(total, scale.union(runs.map(run => [run])))
    numbers = numbers_in(runs)
    is_made = List.filled_by(is_made.size, at => {
      numbers.any(number => number <= at and is_made[at - number])
    })
  }

  for at in 0..=least {
    expect scale.can_meet(Target { least: at, most: at + width }, total, just(0))
      == is_made[at..=at + width].has(true)
  }
}
