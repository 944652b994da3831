// Checks what a caller gets by asking for an accuracy.

import bvp { Error, Misfit, Options, Shortfall, Solution }

fn failure_of(attempt: fn() -> Solution fails Error) -> Error {
  _ = attempt() catch e { return e }
  panic("it was solved")
}

fn shortfall_of(attempt: fn() -> Solution fails Error) -> Shortfall {
  failure = failure_of(attempt)
  :accuracy_not_reached(shortfall) = failure else panic("it failed in another way: {failure}")
  shortfall
}

fn is_within_a_percent(found: [F64], wanted: [F64]) -> Bool {
  found.size == wanted.size
    and every i, number in wanted { found[i].is_near(number, 0.01 * number) }
}

fn is_same_answer(one: Solution, other: Solution) -> Bool {
  one.mesh() == other.mesh()
    and one.constants == other.constants
    and one.residuals == other.residuals
    and one.tolerance == other.tolerance
    and one.scales == other.scales
    and one.mesh().all(x => one.at(x) == other.at(x) and one.slope_at(x) == other.slope_at(x))
}

// y'' = -y from y(0) = 0 to y(to) = height.
fn sine(options: Options, to: F64 = 1.0, height: F64 = 1.0) -> Solution {
  bvp.solve(
    0.0,
    to,
    (_, y, _) => [y[1], -y[0]],
    (left, right, _) => [left[0], right[0] - height],
    _ => [0.0, 0.0],
    options: options,
  )
}

test "a solution that's accurate enough is returned as it is, with its estimates" {
  plain = sine(Options { max_points: 11 })
  checked = sine(Options { max_points: 11, accuracy: 1e-3 })
  expect is_same_answer(checked, plain)
  expect checked.tolerance == 1e-4 and checked.scales == [1.0, 1.0]
  expect is_within_a_percent(checked.errors, [5.12e-7, 4.19e-7])
  expect plain.errors.is_empty()
}

test "an accuracy that isn't a positive number is refused before anything is called" {
  expect bvp.solve(
    0.0,
    1.0,
    (_, _, _) => panic("solving has started"),
    (_, _, _) => panic("solving has started"),
    _ => panic("solving has started"),
    options: Options { accuracy: each(0.0, -1.0, F64.infinity(), F64.nan()) },
  ) fails Error.bad_accuracy
}

test "a solution of all zeros has no error" {
  solution = sine(Options { accuracy: 1e-6 }, height: 0.0)
  expect solution.errors == [0.0, 0.0] and solution.at(0.35) == [0.0, 0.0]
}

// y' = e^x + k, with conditions that make k equal to `offset`.
fn exponential(offset: F64, options: Options) -> Solution {
  bvp.solve(
    0.0,
    1.0,
    (x, _, k) => [x.exp() + k[0]],
    (left, right, _) => [left[0] - 1.0, right[0] - F64.exp(1.0) - offset],
    _ => [0.0],
    [1.0],
    options,
  )
}

test "a constant whose true size is 0 needs a scale" {
  options = Options { accuracy: 1e-6, max_points: 100 }
  shortfall = shortfall_of(() => exponential(0.0, options))
  expect shortfall.unknown == :constant(0) and shortfall.size < shortfall.estimate < 1e-6

  scaled = exponential(0.0, Options { ..options, scales: [1.0, 1.0] })
  expect scaled.mesh().size == 11 and is_within_a_percent(scaled.errors, [1.35e-6, 1.12e-7])
}

test "the check lets the equations jump at required points, even at an end" {
  wall = bvp.solve(
    0.0,
    1.0,
    (x, y, _) => {
      conductivity = if x < 0.5 { 1.0 } else if x < 1.0 { 4.0 } else { 0.025 }
      [-y[1] / conductivity, 0.0]
    },
    (left, right, _) => [left[0] - 100.0, right[0]],
    _ => [0.0, 0.0],
    options: Options { required_points: [0.0, 0.5, 1.0], accuracy: 1e-9 },
  )
  expect wall.mesh().size == 11
  expect wall.at(0.5)[0].is_near(20.0, 1e-6) and wall.at(0.5)[1].is_near(160.0, 1e-6)
}

test "a piece that's too narrow to halve doesn't stop the check" {
  options = Options { required_points: [0.3, 0.1 + 0.2, 1e-300] }
  expect is_same_answer(sine(Options { ..options, accuracy: 1e-5 }), sine(options))
}

test "falling short says what was furthest over, and what stopped the work" {
  advice = ". Something whose true size is 0 needs a scale, and the problem may have no solution"
  stuck = Shortfall { unknown: :constant(1), estimate: 0.5, size: 2.0 }
  expect "{Error.accuracy_not_reached(stuck)}"
    == "constant 1 isn't within `accuracy`, with an estimated error of 0.5 and a size of 2{advice}"

  cause = Error.mesh_limit(Misfit { from: 0.5, to: 0.75, residual: 0.25 })
  expect "{Error.accuracy_not_reached(Shortfall { ..stuck, unknown: :value(0), cause })}"
    == "value 0 isn't within `accuracy`, with an estimated error of 0.5 and a size of 2, and the work stopped because {cause}{advice}"
}
