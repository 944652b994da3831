// Measures how well each piece satisfies the differential equations between its collocation points.

import ./calls { counted_equations }
import ./collocation { Trial }
import ./errors { Error }

// The error in a cubic's slope is close to a multiple of t (t - 1/2) (t - 1), which peaks at these
// two places, 1/2 ± 1/√12.
const peaks = [0.21132486540518713, 0.7886751345948129]

// Returns each piece's residual: the largest error in any value's slope, as a fraction of how steep
// that value gets on the piece. The slope that would move a value by its scale over the whole
// interval is added to that steepness, or else a level stretch would have to be exact.
pub fn measure<E>(
  trial: Trial,
  scales: [F64],
  equations: fn(F64, [F64], [F64]) -> List<F64> fails E,
) -> List<F64> fails Error | E {
  require scales.size >= trial.curve.dimension
  claim if succeeds { result.size == trial.curve.mesh.points.size - 1 }
  claim never fails :equations_not_finite(_)

  List.filled_by(trial.curve.mesh.piece_count(), piece => of_piece(trial, piece, scales, equations))
}

fn of_piece<E>(
  trial: Trial,
  piece: Size,
  scales: [F64],
  equations: fn(F64, [F64], [F64]) -> List<F64> fails E,
) -> F64 fails Error | E {
  require piece < trial.curve.mesh.piece_count(), scales.size >= trial.curve.dimension

  curve = trial.curve
  [early, late] = peaks
  at_early = wanted_slopes(trial, piece, early, equations)
  at_late = wanted_slopes(trial, piece, late, equations)

  var residual = 0.0
  for i in 0..curve.dimension {
    cubic = curve.cubic(piece, i)
    var error = 0.0, steepness = max(cubic.slopes.start.abs(), cubic.slopes.end.abs())

    // The middle only has an error if Newton's method didn't converge.
    for (t, wanted) in [(early, at_early[i]), (0.5, cubic.slopes.middle), (late, at_late[i])] {
      error = max(error, (cubic.slope(t) - wanted).abs())
      steepness = max(steepness, wanted.abs())
    }

    residual = max(residual, error / (steepness + scales[i] / curve.mesh.length()))
  }

  residual
}

// Returns what the equations ask for at a place on the trial's curve.
fn wanted_slopes<E>(
  trial: Trial,
  piece: Size,
  t: F64,
  equations: fn(F64, [F64], [F64]) -> List<F64> fails E,
) -> List<F64> fails Error | E {
  require piece < trial.curve.mesh.piece_count()
  claim if succeeds { result.size == trial.curve.dimension }

  x = trial.curve.mesh.x_at(piece, t)
  counted_equations(x, trial.curve.in_piece(piece, t), trial.constants, equations)
}
