// Asks for an accuracy where values are far below their scales, so that nearly any curve meets the
// tolerance, and Newton's method seems to have settled wherever it starts.

import bvp { Error, Options, Solution }
import ./helpers { ten_to }
import ./problems { reaction, slab }

test "a trace concentration is judged by its own size, beside a large value" {
  solution = bvp.solve(
    0.0,
    1.0,
    (_, y, _) => [y[1], -y[0], y[3], 1e4 * y[2]],
    (left, right, _) => [left[0], right[0] - 1.0, left[2], right[2] - 1e-15],
    _ => [0.0, 0.0, 0.0, 0.0],
    options: Options { accuracy: 1e-6, max_points: 2000 },
  )
  expect solution.at(0.95)[2].is_near(6.737947e-18, 1e-21)
  expect solution.scales[..2] == [1.0, 1.0] and solution.scales[2] < 1e-14
}

// A reaction whose solution is 4 unit / (1 + x)².
fn dilute(unit: F64, options: Options) -> Solution {
  bvp.solve(
    0.0,
    1.0,
    (_, y, _) => [y[1], 1.5 / unit * y[0] * y[0]],
    (left, right, _) => [left[0] - 4.0 * unit, right[0] - unit],
    x => [unit * (4.0 - 3.0 * x), -3.0 * unit],
    options: options,
  )
}

test "a dilute reaction is solved accurately" {
  expect dilute(1e-12, Options { accuracy: 1e-6 }).at(0.5)[0].is_near(1.777778e-12, 5e-18)
}

// With a scale of 1, a check would hardly move from the wrong curve, and so would agree with it.
test "a reaction's estimate is true however dilute it is" {
  unit = ten_to(-each(3, 9, 14, 20))
  accuracy = each(1e-2, 1e-6)
  solution = dilute(unit, Options { accuracy })
  error = (solution.at(0.5)[0] - unit * 16.0 / 9.0).abs()
  expect error <= solution.errors[0] <= accuracy * 4.0 * unit
}

test "a reaction that's too dilute to solve without scales fails in the same way with an accuracy" {
  unit = ten_to(-each(40, 100))
  expect dilute(unit, Options { accuracy: each(none, some(1e-6)) }) fails Error.singular
}

test "a faint string keeps to the frequency that's nearest its guess" {
  solution = bvp.solve(
    0.0,
    1.0,
    (_, y, k) => [y[1], -k[0] * k[0] * y[0]],
    (left, right, _) => [left[0], right[0], left[1] - 1e-6],
    x => [1e-6 * (15.0 * x).sin() / 15.0, 1e-6 * (15.0 * x).cos()],
    [15.0],
    Options { accuracy: 1e-6 },
  )
  expect solution.constants[0].is_near(15.707963, 2e-5)
}

// A slab that heats itself, in units that make its temperature tiny.
fn faint_slab(heat: F64, unit: F64, options: Options) -> Solution {
  bvp.solve(
    0.0,
    1.0,
    (_, y, _) => [y[1], -heat * (unit + y[0] * y[0] / unit)],
    (left, right, _) => [left[0], right[0]],
    _ => [0.0, 0.0],
    options: options,
  )
}

test "a tiny problem with no solution is no longer a success" {
  unit = each(1e-12, 1e-20)
  expect faint_slab(10.0, unit, Options {}) succeeds
  options = Options { accuracy: 1e-2, max_retries: 1 }
  expect faint_slab(10.0, unit, options) fails Error.accuracy_not_reached(_)
  expect faint_slab(1.0, unit, options) succeeds
}

test "a small solution that's accurate enough keeps its scales" {
  plain = faint_slab(1.0, 1e-6, Options {})
  checked = faint_slab(1.0, 1e-6, Options { accuracy: 1e-4 })
  expect checked.scales == [1.0, 1.0] and checked.residuals == plain.residuals
  expect checked.at(0.5) == plain.at(0.5)
}

// The flow is so small beside the temperature that rounding leaves it only about 5 digits.
test "a tiny value needn't be found more exactly than the accuracy asks" {
  solution = bvp.solve(
    0.0,
    1.0,
    (_, y, _) => [y[1], 400.0 * (y[0] - 300.0)],
    (left, right, _) => [left[0] - 300.0 - 1e-8, right[0] - 300.0],
    _ => [300.0, 0.0],
    options: Options { accuracy: 1e-3 },
  )
  expect solution.at(0.07)[1].is_near(-2e-7 * F64.exp(-1.4), 2e-10)
}

// The curve is unit (x + 0.01)⁴. Derivatives that are taken over more than its first value are
// wrong.
test "the check isn't lenient where it needn't be" {
  unit = each(1e-4, 1e-12)
  accuracy = each(1e-3, 1e-6)
  solution = bvp.solve(
    0.0,
    1.0,
    (x, y, _) => [4.0 * (x + 0.01) * (unit * y[0]).sqrt()],
    (left, _, _) => [left[0] - 1e-8 * unit],
    x => [1.1 * unit * (x + 0.01).powi(4)],
    options: Options { accuracy },
  )
  expect solution.at(1.0)[0].is_near(unit * F64.powi(1.01, 4), solution.errors[0])
}

test "carrying on may retry, as often as the options allow" {
  solution = reaction(Options { accuracy: 1e-5 }, unit: 1e-12)
  expect solution.at(0.0)[1].is_near(-1e-10 * F64.sqrt(5.0 / 3.0), 1e-15)

  no_retries = Options { accuracy: 1e-5, max_retries: 0 }
  expect reaction(no_retries, unit: 1e-12) fails Error.accuracy_not_reached(shortfall)
    and shortfall.cause == Error.no_convergence
}

test "carrying on keeps to the first solution, even if that's far from the guess" {
  unit = 1e-12

  // The guess has 3 units there. From this first solution, the lower state is the nearer.
  expect slab(1.0, :arched, Options {}, unit).at(0.5)[0].is_near(1.74e-12, 1e-14)
  expect slab(1.0, :arched, Options { accuracy: 1e-6 }, unit)
    .at(0.5)[0]
    .is_near(0.140539e-12, 1e-18)

  scaled = Options { accuracy: 1e-6, scales: [unit, unit] }
  expect slab(1.0, :arched, scaled, unit).at(0.5)[0].is_near(4.091467e-12, 5e-18)
}
