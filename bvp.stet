// Solves differential equations that have conditions at both ends of an interval, and finds any
// unknown constants in them along with the curve.

pub module

import ./solver/collocation { Trial }
import ./solver/curve { Curve }
import ./solver/errors
import ./solver/mesh { Mesh, is_over }
import ./solver/newton
import ./solver/residual

pub type Error = errors.Error
pub type Misfit = errors.Misfit

pub data Options {
  // The largest residual that a piece may have.
  tolerance: F64 = 1e-4,

  // How far from zero each condition may be, in its own units.
  condition_tolerance: F64 = 1e-6,

  // Points that the mesh has to have, in any order.
  required_points: List<F64> = [],

  // About how many pieces the first mesh has.
  starting_pieces: Size = 10,

  // The mesh limit.
  max_points: Size = 100_000,

  // How many Newton steps may be taken on each mesh.
  max_iterations: Size = 50,
}

// `residuals[i]` is for the piece from `mesh()[i]` to `mesh()[i + 1]`.
pub type Solution {
  curve: Curve,
  pub readonly constants: List<F64>,
  pub readonly residuals: List<F64>,
}

// A solution was asked about an x that's outside its interval.
pub data Outside { x: F64 }

Outside is Shown {
  fn text(self) -> Text { "{@x} is outside the solution's interval" }
}

pub fn Solution.mesh(self) -> [F64] { @curve.mesh.points }

// Returns the values at any x in the interval, ends included.
pub fn Solution.at(self, x: F64) -> List<F64> fails Outside { @curve.at(x) else fail Outside { x } }

// Returns the derivatives of the values at any x in the interval, ends included.
pub fn Solution.slope_at(self, x: F64) -> List<F64> fails Outside {
  @curve.slope_at(x) else fail Outside { x }
}

// Finds a curve y(x) from `from` to `to`, and the unknown constants, such that
//
//   y'(x) = equations(x, y(x), constants)
//   conditions(y(from), y(to), constants) = 0
//
// `guess(x)` is a rough y(x), and `constants` has a rough value for each unknown constant. There
// has to be one equation for each of y's values, and one condition for each value and each
// constant. If one of the three functions fails, so does this, with the same failure.
pub fn solve<E>(
  from: F64,
  to: F64,
  equations: fn(F64, [F64], [F64]) -> List<F64> fails E,
  conditions: fn([F64], [F64], [F64]) -> List<F64> fails E,
  guess: fn(F64) -> List<F64> fails E,
  constants: [F64] = [],
  options: Options = Options {},
) -> Solution fails Error | E {
  first_mesh = Mesh.new(from, to, options.required_points, options.starting_pieces)
  values = first_mesh.points.flat_map(x => guess(x))
  scales = List.filled(guess(from).size + constants.size, 1.0)
  first = collocation.evaluate(first_mesh, values, copy constants, equations, conditions)
  solve_and_refine(first, scales, options, equations, conditions)
}

fn solve_and_refine<E>(
  take first: Trial,
  scales: [F64],
  options: Options,
  equations: fn(F64, [F64], [F64]) -> List<F64> fails E,
  conditions: fn([F64], [F64], [F64]) -> List<F64> fails E,
) -> Solution fails Error | E {
  var start = take first
  loop {
    attempt =
      newton.solve(start, scales, options.tolerance, options.max_iterations, equations, conditions)
    if not attempt.has_converged { fail Error.no_convergence }

    trial = attempt.trial
    residuals = residual.measure(trial, scales, equations)
    if not residuals.any(residual => is_over(residual, options.tolerance)) {
      if trial.mismatches.find_where(mismatch => not mismatch.abs() <= options.condition_tolerance)
          is some(index) {
        fail Error.condition_not_met(index)
      }

      return Solution { curve: trial.curve, constants: trial.constants, residuals }
    }

    finer = trial.curve.mesh.refined(residuals, options.tolerance, options.max_points)
    start = collocation.evaluate(
      finer,
      trial.curve.sampled(finer),
      trial.constants,
      equations,
      conditions,
    )
  }
}
