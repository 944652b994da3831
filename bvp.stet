// Solves differential equations that have conditions at both ends of an interval, and finds any
// unknown constants in them along with the curve.

pub module

import ./solver/collocation
import ./solver/curve { Curve }
import ./solver/errors
import ./solver/mesh { Mesh, is_over }
import ./solver/newton
import ./solver/residual

pub type Error = errors.Error
pub type Count = errors.Count
pub type Misfit = errors.Misfit

pub data Options {
  // The largest residual that a piece may have.
  tolerance: F64 = 1e-4,

  // How far from zero each condition may be, in its own units.
  condition_tolerance: F64 = 1e-6,

  // Points that the mesh has to have, in any order.
  required_points: List<F64> = [],

  // About how many pieces the first mesh has.
  starting_pieces: Size = 10,

  // The mesh limit.
  max_points: Size = 100_000,

  // How many Newton steps may be taken on each mesh.
  max_iterations: Size = 50,
}

// `residuals[i]` is for the piece from `mesh()[i]` to `mesh()[i + 1]`.
pub type Solution {
  curve: Curve,
  pub readonly constants: List<F64>,
  pub readonly residuals: List<F64>,
}

// A solution was asked about an x that's outside its interval.
pub data Outside { x: F64 }

Outside is Shown {
  fn text(self) -> Text { "{@x} is outside the solution's interval" }
}

pub fn Solution.mesh(self) -> [F64] { @curve.mesh.points }

// Returns the values at any x in the interval, ends included.
pub fn Solution.at(self, x: F64) -> List<F64> fails Outside { @curve.at(x) else fail Outside { x } }

// Returns the derivatives of the values at any x in the interval, ends included.
pub fn Solution.slope_at(self, x: F64) -> List<F64> fails Outside {
  @curve.slope_at(x) else fail Outside { x }
}

// Finds a curve y(x) from `from` to `to`, and the unknown constants, such that
//
//   y'(x) = equations(x, y(x), constants)
//   conditions(y(from), y(to), constants) = 0
//
// `guess(x)` is a rough y(x), and `constants` has a rough value for each unknown constant. There
// has to be one equation for each of y's values, and one condition for each value and each
// constant. If one of the three functions fails, so does this, with the same failure.
pub fn solve<E>(
  from: F64,
  to: F64,
  equations: fn(F64, [F64], [F64]) -> List<F64> fails E,
  conditions: fn([F64], [F64], [F64]) -> List<F64> fails E,
  guess: fn(F64) -> List<F64> fails E,
  constants: [F64] = [],
  options: Options = Options {},
) -> Solution fails Error | E {
  options.check()
  first_mesh = Mesh.new(from, to, options.required_points, options.starting_pieces)
  if first_mesh.points.size > options.max_points { fail Error.too_many_starting_points }
  if not constants.all(constant => constant.is_finite()) { fail Error.bad_constants }

  values = sample_guess(first_mesh, guess)
  n = values.size / first_mesh.points.size
  _ = counted_conditions(values[..n], values[values.size - n..], constants, conditions)

  // The counts are checked again at each call, since a function could return lists of any length.
  solve_and_refine(
    first_mesh,
    values,
    constants,
    options,
    (x, y, current) => counted_equations(x, y, current, equations),
    (left, right, current) => counted_conditions(left, right, current, conditions),
  )
}

fn Options.check(self) fails Error {
  for tolerance in [@tolerance, @condition_tolerance] {
    if not (tolerance > 0.0 and tolerance.is_finite()) { fail :bad_tolerance }
  }

  if @starting_pieces >= @max_points { fail :too_many_starting_points }
}

fn sample_guess<E>(first_mesh: Mesh, guess: fn(F64) -> List<F64> fails E) -> List<F64>
    fails Error | E {
  var values = List<F64>(), dimension = 0
  for i, x in first_mesh.points {
    y = guess(x)
    if i == 0 { dimension = y.size }
    if y.is_empty() or y.size != dimension or not y.all(value => value.is_finite()) {
      fail Error.bad_guess(x)
    }

    values.extend(y)
  }

  values
}

fn counted_equations<E>(
  x: F64,
  y: [F64],
  constants: [F64],
  equations: fn(F64, [F64], [F64]) -> List<F64> fails E,
) -> List<F64> fails Error | E {
  slopes = equations(x, y, constants)
  if slopes.size != y.size {
    fail Error.wrong_equation_count(Count { needed: y.size, given: slopes.size })
  }

  slopes
}

fn counted_conditions<E>(
  left: [F64],
  right: [F64],
  constants: [F64],
  conditions: fn([F64], [F64], [F64]) -> List<F64> fails E,
) -> List<F64> fails Error | E {
  mismatches = conditions(left, right, constants)
  needed = left.size + constants.size
  if mismatches.size != needed {
    fail Error.wrong_condition_count(Count { needed, given: mismatches.size })
  }

  mismatches
}

fn solve_and_refine<E>(
  first_mesh: Mesh,
  take values: List<F64>,
  constants: [F64],
  options: Options,
  equations: fn(F64, [F64], [F64]) -> List<F64> fails E,
  conditions: fn([F64], [F64], [F64]) -> List<F64> fails E,
) -> Solution fails Error | E {
  var start = collocation.evaluate(first_mesh, values, copy constants, equations, conditions)
  scales = List.filled(start.curve.dimension + constants.size, 1.0)
  loop {
    attempt =
      newton.solve(start, scales, options.tolerance, options.max_iterations, equations, conditions)
    if not attempt.has_converged { fail Error.no_convergence }

    trial = attempt.trial
    residuals = residual.measure(trial, scales, equations)
    if not residuals.any(residual => is_over(residual, options.tolerance)) {
      if trial.mismatches.find_where(mismatch => not mismatch.abs() <= options.condition_tolerance)
          is some(index) {
        fail Error.condition_not_met(index)
      }

      return Solution { curve: trial.curve, constants: trial.constants, residuals }
    }

    finer = trial.curve.mesh.refined(residuals, options.tolerance, options.max_points)
    start = collocation.evaluate(
      finer,
      trial.curve.sampled(finer),
      trial.constants,
      equations,
      conditions,
    )
  }
}
