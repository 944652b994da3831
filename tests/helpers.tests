// What the tests share, apart from the sample problems in problems.tests.

import bvp { Error, Options, Solution }

pub fn failure_of(attempt: fn() -> Solution fails Error) -> Error {
  _ = attempt() catch e { return e }
  panic("it was solved")
}

pub fn is_same_answer(one: Solution, other: Solution) -> Bool {
  is_same_but_for_estimates(one, other) and one.errors == other.errors
}

pub fn is_same_but_for_estimates(one: Solution, other: Solution) -> Bool {
  one.mesh() == other.mesh()
    and one.constants == other.constants
    and one.residuals == other.residuals
    and one.tolerance == other.tolerance
    and one.scales == other.scales
    and one.mesh().all(x => one.at(x) == other.at(x) and one.slope_at(x) == other.slope_at(x))
}

// Returns the largest error in the first value, over many more places than the solver looks at.
pub fn worst_error(solution: Solution, exact: fn(F64) -> F64) -> F64 {
  points = solution.mesh()
  var worst = 0.0
  for i in 1..points.size {
    for step in 0..=10 {
      x = min(points[i - 1] + F64(step) / 10.0 * (points[i] - points[i - 1]), points[i])
      worst = max(worst, (solution.at(x)[0] - exact(x)).abs())
    }
  }

  worst
}

pub fn ten_to(power: Int) -> F64 { F64.powi(10.0, power) }

// Returns the float that's this many after `start`, or before it for a negative count.
pub fn floats_from(start: F64, count: Int) -> F64 {
  var x = start
  for _ in 0..count.abs() { x = x.nextafter(F64(count) * F64.infinity()) }
  x
}

// From 0, adding up tenths gives 0.30000000000000004, 0.8999999999999999 and 0.9999999999999999.
pub fn added_tenths(start: F64, count: Size) -> List<F64> {
  var points: List<F64> = [start]
  for i in 0..count { points.push(points[i] + 0.1) }
  points
}

// Points around which floats are spaced in different ways.
pub table Spot | x: F64 {
  negative     | -700.1
  zero         | 0.0
  power_of_two | 0.5
  fraction     | 0.3
}

// Intervals whose ends round in different ways.
pub table Span | from: F64 | to: F64 {
  even         | -1.0      | 1.0
  from_zero    | 0.0       | 1.0
  to_zero      | -1e-3     | 0.0
  tiny         | -1e-6     | 0.0
  lopsided     | -0.3      | 700.1
  fractions    | 0.3       | 1.1
  far_off      | -700.1    | -690.0
}

// For a problem from 0 to 1.
pub const both_ends = Options { required_points: [0.0, 1.0] }
