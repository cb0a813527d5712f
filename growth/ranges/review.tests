import ./sets/extras { Target, just }
import ./sets/run { block }

test "the reviews come half as often each time" {
  passes = List.filled_by(40, n => n + 1)
  expect passes.filter(pass => Review.due_at(pass) is not none) == [2, 4, 8, 16, 32]
}

test "a gain is small up to the number of passes, and the largest one counts" {
  scale = Scale.new(Target { least: 99, most: 99 })
  var review = Review.due_at(4) else panic("4 is a power of two")
  review.measure(scale, [block(0, 1)], just(0) + just(1))
  expect review.gain() == :nothing
  review.measure(scale, just(0), [block(0, 4)])
  expect review.gain() == :small
  review.measure(scale, just(0), [block(0, 5)])
  review.measure(scale, just(0), [block(0, 1)])
  expect review.gain() == :large
}
