// Checks the x that's named when the equations give an infinity or a NaN.

import bvp { Error, Options, Solution }

// Returns the x that a failure names, or none if the problem is solved.
fn named_x(attempt: fn() -> Solution fails Error) -> F64? {
  _ = attempt() catch :equations_not_finite(x) { return x }
  none
}

// The concentration in a round catalyst pellet, given its second derivative.
fn pellet(bend: fn(F64, [F64]) -> F64) -> Solution {
  bvp.solve(
    0.0,
    1.0,
    (x, y, _) => [y[1], bend(x, y)],
    (left, right, _) => [left[1], right[0] - 1.0],
    _ => [1.0, 0.0],
  )
}

test "a pellet's equations break down at its center" {
  _ = pellet((x, y) => 25.0 * y[0] - 2.0 * y[1] / x) catch e {
    expect "{e}" == "the equations give an infinity or a NaN at x = 0"
    return
  }

  panic("it was solved")
}

test "a pellet with its values swapped breaks down at the same place" {
  expect named_x(
    () => bvp.solve(
      0.0,
      1.0,
      (x, y, _) => [25.0 * y[1] - 2.0 * y[0] / x, y[0]],
      (left, right, _) => [left[0], right[1] - 1.0],
      _ => [0.0, 1.0],
    )
  ) == 0.0
}

test "a pellet is solved once its equations are given their limit at the center" {
  solution =
    pellet((x, y) => if x == 0.0 { 25.0 * y[0] / 3.0 } else { 25.0 * y[0] - 2.0 * y[1] / x })
  expect solution.at(0.0)[0].to_fixed(5) == "0.06738"
}

test "Legendre's equation breaks down at the far end" {
  expect named_x(
    () => bvp.solve(
      0.0,
      1.0,
      (x, y, k) => [y[1], (2.0 * x * y[1] - k[0] * y[0]) / (1.0 - x * x)],
      (left, right, k) => [left[0], right[0] - 1.0, right[1] - k[0] / 2.0],
      x => [x, 1.0],
      [2.0],
    )
  ) == 1.0
}

test "a beam's load breaks down at its tip, in the last of four equations" {
  expect named_x(
    () => bvp.solve(
      0.0,
      4.0,
      (x, y, _) => [y[1], y[2], y[3], 1.0 / (4.0 - x).sqrt()],
      (left, right, _) => [left[0], left[1], right[2], right[3]],
      _ => [0.0, 0.0, 0.0, 0.0],
      options: Options { starting_pieces: 1 },
    )
  ) == 4.0
}

// y'' = load(x), with y = 0 at both ends.
fn loaded_string(length: F64, load: fn(F64) -> F64, options: Options) -> Solution {
  bvp.solve(
    0.0,
    length,
    (x, y, _) => [y[1], load(x)],
    (left, right, _) => [left[0], right[0]],
    _ => [0.0, 0.0],
    options: options,
  )
}

test "a pole is named at a mesh point, in a piece's middle, or once refinement reaches it" {
  (pole, starting_pieces) = each((0.5, 10), (0.25, 2), (0.125, 2))
  options = Options { starting_pieces }
  expect named_x(() => loaded_string(1.0, x => 1.0 / (x - pole), options)) == pole
}

test "equations that break down to one side of a required point are named on that side" {
  side = each(-1.0, 1.0)
  named = named_x(
    () => bvp.solve(
      0.0,
      1.0,
      (x, _, _) => [(side * (0.5 - x)).sqrt()],
      (left, _, _) => [left[0]],
      _ => [0.0],
      options: Options { required_points: [0.5] },
    )
  )
  expect named is some(x) and side * (0.5 - x) < 0.0
}

// A slope this steep overflows the values in the middle of a wide piece.
fn spike(x: F64) -> F64 {
  if x == 0.0 { 1e308 } else { 0.0 }
}

test "a piece whose values overflow doesn't hide a pole further on" {
  pole = each(900.0, 950.0)
  expect named_x(() => loaded_string(1000.0, x => spike(x) + 1.0 / (x - pole), Options {})) == pole
}
