// Estimates how far off a solution is, by comparing it with its check. That's the same solution,
// found again with every piece halved.

import ./balance
import ./calls { broke_down_at }
import ./curve { Curve }
import ./errors { Error }
import ./mesh { Mesh }
import ./newton { Attempt }
import ./settings { Settings }
import ./sizes

// `errors` has an estimate for each value and then each constant. If the check couldn't be found,
// they're infinite, and `failure` says why.
pub data Report { errors: List<F64>, failure: Error? = none }

pub fn run<E>(
  curve: Curve,
  constants: [F64],
  settings: Settings,
  equations: fn(F64, [F64], [F64]) -> List<F64> fails E,
  conditions: fn([F64], [F64], [F64]) -> List<F64> fails E,
) -> Report fails E {
  require settings.scales.size == curve.dimension + constants.size
  claim if succeeds { result.errors.size == settings.scales.size }
  claim if succeeds and result.failure is not none {
    every error in result.errors { error == F64.infinity() }
  }

  claim if succeeds and result.failure is none {
    last find returned check
      and last doubled_gaps(curve, constants, check) returned errors
      and identical(errors, result.errors)
  }

  check = find(curve, constants, settings, equations, conditions) catch Error(failure) {
    return Report { errors: List.filled(settings.scales.size, F64.infinity()), failure }
  }

  Report { errors: doubled_gaps(curve, constants, check) }
}

// This isn't a trial, since its values may be a little past the edge of the equations' domain.
data Check { curve: Curve, constants: List<F64> }

// The search starts from the solution, and never from the guess, which could lead to another one.
fn find<E>(
  curve: Curve,
  constants: [F64],
  settings: Settings,
  equations: fn(F64, [F64], [F64]) -> List<F64> fails E,
  conditions: fn([F64], [F64], [F64]) -> List<F64> fails E,
) -> Check fails Error | E {
  require settings.scales.size == curve.dimension + constants.size
  claim if succeeds {
    result.curve.dimension == curve.dimension and result.constants.size == constants.size
  }

  claim if fails :equations_not_finite(x) { broke_down_at(x) }

  finer = curve.mesh.halved()
  values = curve.sampled(finer)
  start = newton.prepare(finer, values, constants, settings, equations, conditions)
  Attempt { trial, outcome } = newton.solve_by_either(start, settings, equations, conditions)
  has_converged = outcome.has_settled()
    and balance.is_reached(
      trial, settings.lenient_scales, settings.tolerance, settings.condition_tolerance, equations,
      conditions,
    )
  if not has_converged { fail Error.no_convergence }

  // Newton's method leaves out a last step that it takes for noise, or that's blocked. Without that
  // step, the check might agree with the solution only because it had hardly moved.
  has_moved = trial.curve.values != values or trial.constants != constants
  if (outcome is :blocked or not has_moved)
      and newton.whole_step(trial, settings.scales, equations, conditions) is some(next) {
    // Past the edge of their domain the equations give no slopes, so those from before are kept.
    slopes = if next.curve.is_finite() { next.curve.slopes } else { trial.curve.slopes }
    return Check { curve: Curve { ..next.curve, slopes }, constants: next.constants }
  }

  Check { curve: trial.curve, constants: trial.constants }
}

// Values are compared at the ends and the middles of the check's pieces.
fn places(mesh: Mesh) -> Mesh { mesh.halved().halved() }

fn doubled_gaps(curve: Curve, constants: [F64], check: Check) -> List<F64> {
  require check.curve.dimension == curve.dimension, check.constants.size == constants.size
  claim result.size == curve.dimension + constants.size

  compared = places(curve.mesh)
  (own, checked) = (curve.sampled(compared), check.curve.sampled(compared))
  sizes.magnitudes(
    List.filled_by(own.size, i => 2.0 * (own[i] - checked[i])),
    curve.dimension,
    List.filled_by(constants.size, i => 2.0 * (constants[i] - check.constants[i])),
  )
}

// Returns each value's largest magnitude at the places that are compared, and then each constant's.
pub fn magnitudes(curve: Curve, constants: [F64]) -> List<F64> {
  claim result.size == curve.dimension + constants.size

  sizes.magnitudes(curve.sampled(places(curve.mesh)), curve.dimension, constants)
}
