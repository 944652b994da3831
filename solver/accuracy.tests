const tenth = Goal { accuracy: 0.1, scales: [1.0, 1.0, 1.0], has_floors: false }

test "an estimate may be just at the accuracy, even with a size of 0" {
  expect tenth.shortfall([0.1, 0.0, 1e-31], [1.0, 0.0, 1e-29], 2) is none
}

test "what's furthest over is found by its share of its size, and the first wins a tie" {
  expect tenth.shortfall([50.0, 1e-9, 3.0], [100.0, 1e-9, 3.0], 2)
    == Shortfall { unknown: :value(1), estimate: 1e-9, size: 1e-9 }
  expect tenth.shortfall([0.0, 50.0, 1e-300], [0.0, 1.0, 0.0], 2)
    == Shortfall { unknown: :constant(0), estimate: 1e-300, size: 0.0 }
  expect tenth.shortfall([F64.infinity(); 3], [9.0, 1.0, 0.0], 2)?.unknown == :value(0)
}

test "a size is at least its floor" {
  goal = Goal { accuracy: 0.1, scales: [2.0], has_floors: true }
  expect goal.shortfall([0.2], [0.0], 1) is none and goal.shortfall([0.4], [4.0], 1) is none
  expect goal.shortfall([0.3], [1.0], 1)?.size == 2.0
}

test "an estimate that isn't finite is over any accuracy" {
  goal = Goal { accuracy: 1e308, scales: [1.0], has_floors: false }
  expect goal.shortfall([each(F64.infinity(), F64.nan())], [100.0], 1) is not none
}

test "a scale comes down to its size, but not to 0, and not if the user gave it" {
  expect tenth.lowered_scales([1.0, 0.5, 1.0], [1e-9, 7.0, 0.0]) == [1e-9, 0.5, 1.0]
  expect Goal { ..tenth, has_floors: true }.lowered_scales(tenth.scales, [1e-9, 7.0, 0.0])
    == tenth.scales
}
