// Solves problems that need pieces far narrower than the rounding of the interval's length.

import bvp { Options, Solution }

// y' = slope(x, y) from 0 to 1, with y(0) = 0.
fn rise(slope: fn(F64, F64) -> F64, options: Options = Options {}) -> Solution {
  bvp.solve(
    0.0,
    1.0,
    (x, y, _) => [slope(x, y[0])],
    (left, _, _) => [left[0]],
    _ => [0.0],
    options: options,
  )
}

test "a power law is solved" {
  seventh = rise((x, _) => x.pow(1.0 / 7.0), Options { tolerance: 1e-6 })
  expect seventh.at(1.0)[0].is_near(0.875, 1e-6)
  expect rise((x, _) => x.pow(0.1)).at(1.0)[0].is_near(0.909091, 1e-4)
}

test "a required point may be 1e-30 from the start" {
  solution = bvp.solve(
    0.0,
    1.0,
    (_, y, _) => [y[1], -y[0]],
    (left, right, _) => [left[0], right[0] - 1.0],
    _ => [0.0, 0.0],
    options: Options { required_points: [1e-30] },
  )
  expect solution.mesh().has(1e-30)
  expect solution.at(0.5)[0].is_near(0.569747, 1e-5)
}

test "a narrow piece in which a value really changes is refined" {
  expect rise((x, _) => 1.0 / (x + 1e-30)).at(1.0)[0].is_near(69.0776, 0.01)
}
