// Follows the advice in README.md's known limits.

import bvp { Error, Options, Solution }
import math { pi }
import ./problems { layer, loaded_string }

test "a very thin layer is solved from a starting mesh that closes in on it" {
  starting_mesh = List.filled_by(141, i => F64.powi(0.8, i))
  solution = layer(1e-12, Options { starting_mesh, starting_pieces: 140 })
  expect solution.mesh().size < 2000 and solution.at(1e-12)[0].is_near(0.63212, 1e-5)
}

// The solution is cosh x. `level` is given y at each end, and says how high the curve is.
fn great_growth(level: fn(F64, F64) -> F64) -> Solution {
  bvp.solve(
    0.0,
    34.0,
    (_, y, _) => [y[1], y[0]],
    (left, right, _) => [level(left[0], right[0]), left[1]],
    x => [x.cosh(), x.sinh()],
  )
}

test "great growth looks singular, unless it has a condition where it's large" {
  expect great_growth((left, _) => left - 1.0) fails Error.singular
  expect great_growth((_, right) => right / F64.cosh(34.0) - 1.0).at(0.0)[0].is_near(1.0, 2e-4)
}

test "growth from a tiny start is followed, given a scale of that start's size" {
  to = F64.ln(1e9)
  solution = bvp.solve(
    0.0,
    to,
    (_, y, _) => [y[0]],
    (left, _, _) => [left[0] - 1e-9],
    _ => [0.0],
    options: Options { scales: [1e-9] },
  )
  expect solution.at(to)[0].is_near(1.0, 1e-4)
}

test "a string's 16th mode is found, given enough starting pieces to follow the guess" {
  guessed = 16.0 * pi
  solution = bvp.solve(
    0.0,
    1.0,
    (_, y, k) => [y[1], -k[0] * k[0] * y[0]],
    (left, right, _) => [left[0], right[0], left[1] - 1.0],
    x => [(guessed * x).sin() / guessed, (guessed * x).cos()],
    [guessed],
    Options { starting_pieces: 100 },
  )
  expect solution.constants[0].is_near(50.2655, 1e-3)
}

fn narrow_source(center: F64, options: Options) -> Solution {
  loaded_string(1.0, x => -(-((x - center) / 0.01).powi(2)).exp() / (0.01 * pi.sqrt()), options)
}

test "a narrow source that has moved off its starting mesh is found, given a required point" {
  starting_mesh = copy narrow_source(0.2, Options {}).mesh()
  moved = narrow_source(0.3, Options { starting_mesh, required_points: [0.3] })
  expect moved.at(0.5)[0].is_near(0.15, 1e-5)
}

test "a pellet's dead core is solved once its square root is smoothed" {
  rate = F64(each(12..=100))
  solution = bvp.solve(
    0.0,
    1.0,
    (_, y, _) => [y[1], rate * y[0] / (y[0].abs() + 1e-6).sqrt()],
    (left, right, _) => [left[1], right[0] - 1.0],
    _ => [1.0, 0.0],
  )
  if rate == 48.0 { expect solution.at(0.75)[0].is_near(0.0625, 1e-5) }
}

test "a tank that drains dry is solved once its square root is smoothed" {
  solution = bvp.solve(
    0.0,
    1.0,
    (_, y, _) => [-3.0 * y[0] / (y[0].abs() + 1e-6).sqrt()],
    (left, _, _) => [left[0] - 1.0],
    x => [1.0 - x],
  )
  expect solution.at(0.5)[0].is_near(0.0625, 1e-5) and solution.at(1.0)[0].is_near(0.0, 1e-5)
}
