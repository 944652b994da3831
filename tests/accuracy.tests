// Checks what a caller gets by asking for an accuracy.

import bvp { Error, Misfit, Options, Shortfall, Solution }
import math { pi }
import ./helpers { failure_of, is_same_but_for_estimates, worst_error }
import ./problems { rise, sine, slab }

fn shortfall_of(attempt: fn() -> Solution fails Error) -> Shortfall {
  failure = failure_of(attempt)
  :accuracy_not_reached(shortfall) = failure else panic("it failed in another way: {failure}")
  shortfall
}

fn is_within_a_percent(found: [F64], wanted: [F64]) -> Bool {
  found.size == wanted.size
    and every i, number in wanted { found[i].is_near(number, 0.01 * number) }
}

test "a solution that's accurate enough is returned as it is, with its estimates" {
  plain = sine(Options { max_points: 11 })
  checked = sine(Options { max_points: 11, accuracy: 1e-3 })
  expect is_same_but_for_estimates(checked, plain)
  expect checked.tolerance == 1e-4 and checked.scales == [1.0, 1.0]
  expect is_within_a_percent(checked.errors, [5.12e-7, 4.19e-7])
  expect plain.errors.is_empty()
}

test "an accuracy that isn't a positive number is refused before anything is called" {
  expect bvp.solve(
    0.0,
    1.0,
    (_, _, _) => panic("solving has started"),
    (_, _, _) => panic("solving has started"),
    _ => panic("solving has started"),
    options: Options { accuracy: each(0.0, -1.0, F64.infinity(), F64.nan()) },
  ) fails Error.bad_accuracy
}

test "a solution of all zeros has no error" {
  solution = sine(Options { accuracy: 1e-6 }, height: 0.0)
  expect solution.errors == [0.0, 0.0] and solution.at(0.35) == [0.0, 0.0]
}

// y' = e^x + k, with conditions that make k equal to `offset`.
fn exponential(offset: F64, options: Options) -> Solution {
  bvp.solve(
    0.0,
    1.0,
    (x, _, k) => [x.exp() + k[0]],
    (left, right, _) => [left[0] - 1.0, right[0] - F64.exp(1.0) - offset],
    _ => [0.0],
    [1.0],
    options,
  )
}

test "a constant whose true size is 0 needs a scale" {
  options = Options { accuracy: 1e-6, max_points: 100 }
  shortfall = shortfall_of(() => exponential(0.0, options))
  expect shortfall.unknown == :constant(0) and shortfall.size < shortfall.estimate < 1e-6

  scaled = exponential(0.0, Options { ..options, scales: [1.0, 1.0] })
  expect scaled.mesh().size == 11 and is_within_a_percent(scaled.errors, [1.35e-6, 1.12e-7])
}

test "a constant that's nearly 0 is found, beside a far larger term" {
  set_time_limit(120s)
  solution = exponential(1e-10, Options { accuracy: 1e-3 })
  expect solution.constants[0].is_near(1e-10, 1e-13)
}

test "a constant that has shrunk to rounding noise is still the one that's named" {
  options = Options { accuracy: 1e-9, starting_pieces: 400, max_points: 401, max_iterations: 5 }
  shortfall = shortfall_of(() => exponential(0.0, options))
  expect shortfall.unknown == :constant(0) and shortfall.estimate < 1e-12
}

test "a piece that's too narrow to halve doesn't stop the check" {
  options = Options { required_points: [0.3, 0.1 + 0.2, 1e-300] }
  expect is_same_but_for_estimates(sine(Options { ..options, accuracy: 1e-5 }), sine(options))
}

test "falling short says what was furthest over, and what stopped the work" {
  advice = ". Something whose true size is 0 needs a scale, and the problem may have no solution"
  stuck = Shortfall { unknown: :constant(1), estimate: 0.5, size: 2.0 }
  expect "{Error.accuracy_not_reached(stuck)}"
    == "constant 1 isn't within `accuracy`, with an estimated error of 0.5 and a size of 2{advice}"

  cause = Error.mesh_limit(Misfit { from: 0.5, to: 0.75, residual: 0.25 })
  expect "{Error.accuracy_not_reached(Shortfall { ..stuck, unknown: :value(0), cause })}"
    == "value 0 isn't within `accuracy`, with an estimated error of 0.5 and a size of 2, and the work stopped because {cause}{advice}"
}

test "the solver carries on until it's accurate enough" {
  solution = sine(Options { accuracy: 1e-10 })
  error = worst_error(solution, x => x.sin() / F64.sin(1.0))
  expect error <= 1e-10 and error <= solution.errors[0] <= 4.0 * error
  expect solution.tolerance < 1e-4
  expect solution.residuals.all(residual => residual <= solution.tolerance)
}

test "the mesh limit stops the work, and the last check is reported" {
  shortfall = shortfall_of(() => sine(Options { accuracy: 1e-10, max_points: 11 }))
  expect shortfall.unknown == :value(0) and shortfall.size.is_near(1.0, 1e-15)
  expect shortfall.estimate == sine(Options { accuracy: 1e-3 }).errors[0]
  expect shortfall.cause is some(:mesh_limit(misfit)) and misfit.has_converged

  // On twice the pieces, the error is a sixteenth.
  later = shortfall_of(() => sine(Options { accuracy: 1e-10, max_points: 21 }))
  expect (shortfall.estimate / later.estimate).is_near(16.0, 0.5)
}

test "a shaft near resonance is solved accurately, and one at resonance isn't solved" {
  expect sine(Options { accuracy: 1e-6 }, 3.1415).at(1.57075)[0].is_near(10792.89, 0.02)
  expect sine(Options { accuracy: 1e-3, max_points: 500 }, pi) fails Error.accuracy_not_reached(_)
}

test "carrying on keeps to the hotter of a slab's two solutions" {
  expect slab(1.0, :arched, Options { accuracy: 1e-8 }).at(0.5)[0].is_near(4.09146725, 5e-8)
}

test "a power law is solved accurately" {
  expect rise((x, _) => x.pow(1.0 / 7.0), Options { accuracy: 1e-7 })
    .at(1.0)[0]
    .is_near(0.875, 1e-7)
}

test "a call that fails without an accuracy fails in the same way with one" {
  (heat, options) = each(
    (4.0, Options { max_retries: 1 }),
    (1.0, Options { max_points: 12 }),
    (1.0, Options { scales: [1.0] }),
    (F64.nan(), Options {}),
  )
  expect failure_of(() => slab(heat, :arched, Options { ..options, accuracy: 1e-6 }))
    == failure_of(() => slab(heat, :arched, options))
}

test "a condition that the first solution can't meet is the same failure with an accuracy" {
  expect bvp.solve(
    0.0,
    1.0,
    (_, _, _) => [0.0],
    (left, _, _) => [1e20 * (left[0] * left[0] - 2.0)],
    _ => [1.0],
    options: Options { accuracy: each(1e-3, 1e-30) },
  ) fails Error.condition_not_met(0)
}

data Stopped {}

// Only the first check calls the equations at 0.025, and only a finer mesh's residuals near 0.0106.
test "a failure of the user's own is passed on, even if it's one of the package's" {
  place = each(0.025, 0.0106)
  options = Options { accuracy: 1e-10 }
  expect rise(
    (x, _) => if x.is_near(place, 1e-4) { fail Stopped {} } else { x.exp() },
    options,
  ) fails Stopped {}
  expect refusing_near(place, Options {}) succeeds
  expect refusing_near(place, options) fails Error.singular
}

fn refusing_near(place: F64, options: Options) -> Solution fails Error {
  rise((x, _) => if x.is_near(place, 1e-4) { fail Error.singular } else { x.exp() }, options)
}

// With a slope of 0, every piece fits exactly, so no mesh of the solution's own gets to 0.025.
test "a breakdown that only a finer mesh meets is what stopped the work" {
  height = each(0.0, 1.0)
  shortfall = shortfall_of(
    () => rise((x, _) => if x == 0.025 { F64.nan() } else { height * x.exp() }, Options {
      accuracy: 0.1,
    })
  )
  expect shortfall.estimate == F64.infinity()
  expect shortfall.cause == Error.equations_not_finite(0.025)
}

test "a bump that only the check sees is no success, though no piece can be halved" {
  shortfall = shortfall_of(() => rise((x, _) => max(0.0, 1.0 - 1e3 * (x - 0.025).abs()), Options {
    accuracy: 0.1,
  }))

  expect shortfall.size == 0.0 and shortfall.estimate > 0.0 and shortfall.cause is none
}

// At a double root, Newton's method comes to a stop about 1e-8 short, and takes the rest for noise.
fn touching(options: Options) -> Solution {
  bvp.solve(
    0.0,
    1.0,
    (_, _, _) => [0.0],
    (left, _, _) => [(left[0] - 1.0).powi(2)],
    _ => [2.0],
    [],
    options,
  )
}

test "a check that stalls where it starts doesn't vouch for the solution" {
  expect touching(Options {}).at(0.5)[0] - 1.0 > 1e-9
  expect touching(Options { accuracy: 1e-6 }).errors[0] > 1e-9
  expect touching(Options { accuracy: 1e-12, max_points: 50 }) fails Error.accuracy_not_reached(_)
}

// On a mesh of two points, y(1) is 25/24 and not 1, and then the condition can be met exactly.
test "a condition that only a later solution can't meet is what stopped the work" {
  shortfall = shortfall_of(
    () => bvp.solve(
      0.0,
      1.0,
      (x, _, _) => [5.0 * x.powi(4)],
      (left, right, k) => [left[0], 1e20 * (k[0] * k[0] - if right[0] > 1.02 { 1.0 } else { 2.0 })],
      x => [1.04 * x],
      [1.0],
      Options { accuracy: 1e-6, tolerance: 1.0, starting_pieces: 1 },
    )
  )
  expect shortfall.cause == Error.condition_not_met(1)
}
