import ./run { block }

// Single blocks, ten apart.
fn tens(count: Size) -> List<Run> { List.filled_by(count, n => block(10 * n, 0)) }

test "runs with one stride are only divided anew as their number passes a power of two" {
  expect divide(tens(16), 1, each(Source.union(9), Source.sum(2, 16))) == tens(16)
  expect divide(tens(17), 1, each(Source.union(9), Source.sum(2, 16))).size == 1
}

test "the sum of two large sets is divided anew at once" {
  expect divide(tens(40), 1, :sum(31, 40)) == tens(40)
  expect divide(tens(40), 1, :sum(32, 40)).size == 1
}

test "runs with mixed strides are always divided anew" {
  runs = [Run.new(0, 100, 2, 0), Run.new(1, 97, 4, 0), Run.new(3, 99, 4, 0)]
  expect divide(runs, 1, :union(99)) == [block(0, 100)]
}
