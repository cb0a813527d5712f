import ./run { block }

test "runs are joined if one carries on where the other is" {
  tens = Run { first: 0, last: 50, stride: 10, width: 1 }
  expect join_neighbors([Run { ..tens, first: each(20, 60), last: 90 }, tens], 1)
    == [Run { ..tens, last: 90 }]
  expect join_neighbors([Run { ..tens, first: 70, last: 90 }, tens], 1).size == 2
  expect join_neighbors([Run { ..tens, first: 25, last: 95 }, tens], 1).size == 2
  expect join_neighbors([Run { ..tens, width: 2 }, tens], 1).size == 2
}

test "a single block joins a run of the only stride, unless it's too wide for that" {
  tens = Run { first: 0, last: 50, stride: 10, width: 1 }
  expect join_neighbors([block(each(20, 60), 1), tens], 1).size == 1
  expect join_neighbors([block(100, 20), block(110, 20), tens], 1) == [block(100, 30), tens]
}
