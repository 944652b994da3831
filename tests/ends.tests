// Checks what happens at an end of the interval that's also a required point.

import bvp { Error, Options, Solution }

fn failure_of(attempt: fn() -> Solution fails Error) -> Error {
  _ = attempt() catch e { return e }
  panic("it was solved")
}

const both_ends = Options { required_points: [0.0, 1.0] }

// A wall of two layers, whose table gives the conductivity of air at the outer face.
fn wall(required_points: List<F64>) -> Solution {
  bvp.solve(
    0.0,
    1.0,
    (x, y, _) => {
      conductivity = if x < 0.5 { 1.0 } else if x < 1.0 { 4.0 } else { 0.025 }
      [-y[1] / conductivity, 0.0]
    },
    (left, right, _) => [left[0] - 100.0, right[0]],
    _ => [0.0, 0.0],
    options: Options { required_points },
  )
}

test "the equations may jump at the last point, if it's required" {
  solution = wall([0.0, 0.5, 1.0])
  expect solution.at(0.5)[0].is_near(20.0, 1e-6) and solution.at(0.5)[1].is_near(160.0, 1e-6)
  expect solution.slope_at(1.0)[0].is_near(-40.0, 1e-6)
  expect solution.slope_at(1.0)[1].is_near(0.0, 1e-6)
}

test "the equations may jump at the first point, if it's required" {
  solution = bvp.solve(
    1.0,
    2.0,
    (x, _, _) => [if x > 1.0 { 2.0 } else { 5.0 }],
    (left, _, _) => [left[0]],
    _ => [0.0],
    options: Options { required_points: [1.0] },
  )
  expect solution.at(2.0)[0].is_near(2.0, 1e-9)
  expect solution.slope_at(1.0)[0].is_near(2.0, 1e-9)
}

// y' = slope(x, y) from 0 to 1, with y(0) = 0.
fn rise(slope: fn(F64, F64) -> F64, options: Options) -> Solution {
  bvp.solve(
    0.0,
    1.0,
    (x, y, _) => [slope(x, y[0])],
    (left, _, _) => [left[0]],
    _ => [0.0],
    options: options,
  )
}

test "a jump at an end that isn't required is a failure that says where it is" {
  expect failure_of(() => wall([0.5])) is :too_narrow(last) and last.to == 1.0

  other_end = Options { required_points: [1.0], starting_pieces: 1 }
  failure = failure_of(() => rise((x, _) => if x > 0.0 { 2.0 } else { 5.0 }, other_end))
  expect failure is :too_narrow(first) and first.from == 0.0
}

// The concentration in a round catalyst pellet, given its second derivative.
fn pellet(bend: fn(F64, [F64]) -> F64, surface: F64, guess: F64, options: Options) -> Solution {
  bvp.solve(
    0.0,
    1.0,
    (x, y, _) => [y[1], bend(x, y)],
    (left, right, _) => [left[1] / surface, right[0] / surface - 1.0],
    _ => [guess, 0.0],
    options: options,
  )
}

test "a breakdown at a required end is named at exactly that end" {
  expect failure_of(() => pellet((x, y) => 25.0 * y[0] - 2.0 * y[1] / x, 1.0, 1.0, both_ends))
    == :equations_not_finite(0.0)
  expect failure_of(() => rise((x, _) => 1.0 / (1.0 - x), both_ends)) == :equations_not_finite(1.0)
}
