// Tests Newton's word that it converged, where the residuals are too large to bear it out. Its
// steps also get short when its derivatives are far too large, and then the imbalances stay.

import ./collocation { Trial }
import ./cubic { Slopes }
import ./drift
import ./errors { Error }
import ./newton
import ./sizes { slope_unit }

// Newton's method allows for noise in the user's functions, so it needn't get closer than this.
const least_tolerance = 1e-6

// Says whether the defects and the mismatches are all within tolerance, or else no larger than what
// rounding the unknowns does to them, which is a great deal if the equations are stiff.
pub fn is_reached<E>(
  trial: Trial,
  scales: [F64],
  tolerance: F64,
  condition_tolerance: F64,
  equations: fn(F64, [F64], [F64]) -> List<F64> fails E,
  conditions: fn([F64], [F64], [F64]) -> List<F64> fails E,
) -> Bool fails Error | E {
  require scales.size == trial.unknown_count()
  claim never fails :equations_not_finite(_)
  claim never fails :mesh_limit(_)

  var slope_limit = max(tolerance, least_tolerance)
  var mismatch_limits = List.filled(scales.size, condition_tolerance)
  for unknown, magnitude in newton.floored_magnitudes(trial, scales) {
    for is_odd in [false, true] {
      amount = 4.0 * F64.epsilon() * magnitude
      moved = nudged(trial, unknown, is_odd, amount, equations, conditions)
      if not moved.is_finite() { continue }

      slope_limit = max(slope_limit, slope_change(trial, moved, scales))
      for i, edit limit in mismatch_limits {
        limit = max(limit, (moved.mismatches[i] - trial.mismatches[i]).abs())
      }
    }
  }

  // With no residual to show it, every piece's defect counts as hidden.
  no_residuals = List.filled(trial.curve.mesh.piece_count(), 0.0)
  not drift.is_hidden(trial.curve, no_residuals, scales, slope_limit)
    and every i, limit in mismatch_limits { trial.mismatches[i].abs() <= limit }
}

// Adds an amount to a constant, or to a value at every other point. The last point counts as odd,
// so that the changes at a piece's two ends, or the interval's, don't cancel.
fn nudged<E>(
  trial: Trial,
  unknown: Size,
  is_odd: Bool,
  amount: F64,
  equations: fn(F64, [F64], [F64]) -> List<F64> fails E,
  conditions: fn([F64], [F64], [F64]) -> List<F64> fails E,
) -> Trial fails Error | E {
  require unknown < trial.unknown_count()
  claim if succeeds { result.has_sizes_of(trial) }
  claim never fails :equations_not_finite(_)
  claim never fails :mesh_limit(_)

  curve = trial.curve
  var values = copy curve.values, constants = copy trial.constants
  if unknown >= curve.dimension {
    constants[unknown - curve.dimension] += amount
  } else {
    for point in 0..curve.mesh.points.size {
      if is_odd == (point % 2 == 1 or point == curve.mesh.piece_count()) {
        values.chunk(point, curve.dimension)[unknown] += amount
      }
    }
  }

  collocation.evaluate(curve.mesh, values, constants, equations, conditions)
}

// Returns the largest change in any slope that the equations ask for, in the units of a residual.
fn slope_change(trial: Trial, moved: Trial, scales: [F64]) -> F64 {
  require moved.has_sizes_of(trial), scales.size == trial.unknown_count()

  var largest = 0.0
  for i, before in trial.curve.slopes {
    after = moved.curve.slopes[i]
    change = Slopes {
      start: after.start - before.start,
      middle: after.middle - before.middle,
      end: after.end - before.end,
    }

    scale = scales[i % trial.curve.dimension]
    unit = slope_unit(before.steepest(), scale, trial.curve.mesh.length())
    largest = max(largest, change.steepest() / unit)
  }

  largest
}
