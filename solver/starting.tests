const doubling: List<F64> = [0.0, 0.01, 0.02, 0.04, 0.08, 0.16, 0.32, 0.64, 1.0]

test "points are picked by their numbers, rounded down" {
  expect pick(doubling, 0.0, 1.0, each(8, 9, 1 << 50)) == doubling
  expect pick(doubling, 0.0, 1.0, 7) == [0.0, 0.01, 0.02, 0.04, 0.08, 0.16, 0.32, 1.0]
  expect pick(doubling, 0.0, 1.0, 3) == [0.0, 0.02, 0.16, 1.0]
  expect pick(doubling, 0.0, 1.0, each(0, 1)) == [0.0, 1.0]
}

test "repeats, and points outside the interval, aren't numbered" {
  expect pick([0.5, 0.5, 0.5, 0.25, 0.75, 0.5], 0.0, 1.0, 2) == [0.25, 0.5, 0.75]
  expect pick(doubling, 0.03, 0.7, 2) == [0.04, 0.16, 0.64]
  expect pick(doubling, 0.1, 0.2, 2) == [0.16]
  expect pick(doubling, 2.0, 3.0, 2).is_empty()
}

test "zero is picked without its sign, whichever comes first" {
  picked = pick([each(0.0, -0.0), each(0.0, -0.0)], -1.0, 1.0, 10)
  expect picked.map(x => x.bits()) == [0]
}
