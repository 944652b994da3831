// Brings a trial back from just past the edge of the equations' domain, as -1e-17 is for y^1.5.

import ./calls { all_finite, counted_equations }
import ./collocation { Trial }
import ./curve { Curve }
import ./errors { Error }
import ./mesh { Mesh }

// Returns how far rounding may have moved each value, and then each constant.
pub fn rounding(trial: Trial) -> List<F64> {
  claim result.size == trial.unknown_count()

  trial.magnitudes().map(magnitude => 4.0 * F64.epsilon() * magnitude)
}

// Returns the trial as it is, unless the equations broke down for it, and moving one value or
// constant by its slack mends that. A value is moved at every point, so that no piece gets a
// defect.
pub fn mended<E>(
  take trial: Trial,
  slack: [F64],
  equations: fn(F64, [F64], [F64]) -> List<F64> fails E,
  conditions: fn([F64], [F64], [F64]) -> List<F64> fails E,
) -> Trial fails Error | E {
  require slack.size == trial.unknown_count()
  claim if succeeds { result.has_sizes_of(old trial) }
  claim if succeeds { identical(result.curve.mesh, (old trial).curve.mesh) }
  claim if succeeds {
    identical(result, old trial) or (result.has_finite_numbers() and result.breakdown is none)
  }

  claim never fails :equations_not_finite(_)

  x = trial.breakdown else return trial
  curve = trial.curve
  n = curve.dimension
  shift = way_in(values_given_at(curve, x) + trial.constants, slack, moved => {
    counted_equations(x, moved[..n], moved[n..], equations)
  }) else return trial

  values = List.filled_by(curve.values.size, i => curve.values[i] + shift[i % n])
  constants = List.filled_by(trial.constants.size, i => trial.constants[i] + shift[n + i])
  shifted = collocation.evaluate(curve.mesh, values, constants, equations, conditions)
  if shifted.is_finite() and shifted.breakdown is none { shifted } else { trial }
}

// Returns the values that the equations were given when they were called at x. They're only given
// those at a piece's start, middle and end, where t is 0, 0.5 and 1. But rounding, a seam or a skip
// can move x a little from there, so this takes the nearest of the three.
fn values_given_at(curve: Curve, x: F64) -> List<F64> {
  claim result.size == curve.dimension

  (piece, t) = curve.mesh.locate(x)
  if 0.25 < t < 0.75 { return curve.in_piece(piece, 0.5) }
  copy curve.at_point(if t < 0.5 { piece } else { piece + 1 })
}

// Returns what to add to the inputs to make the function finite, if one input's slack is enough.
inline fn way_in<E>(
  inputs: [F64],
  slack: [F64],
  function: fn([F64]) -> List<F64> fails E,
) -> List<F64>? fails E {
  require slack.size == inputs.size
  claim if succeeds and result is some(shift) { shift.size == inputs.size }

  for j, amount in slack {
    for signed in [amount, -amount] {
      shift = List.filled_by(inputs.size, i => if i == j { signed } else { 0.0 })
      if all_finite(function(List.filled_by(inputs.size, i => inputs[i] + shift[i]))) {
        return shift
      }
    }
  }

  none
}
