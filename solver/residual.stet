// Measures how well each piece satisfies the differential equations between its collocation points.

import ./calls { asks_for, counted_equations }
import ./collocation { Trial }
import ./cubic { Cubic }
import ./curve { Curve }
import ./errors { Error }
import ./sizes { slope_unit }

// The error in a cubic's slope is close to a multiple of t (t - 1/2) (t - 1), which peaks at these
// two places, 1/2 ± 1/√12.
const peaks = [0.21132486540518713, 0.7886751345948129]

// One value's residual on one piece, as README.md defines it. `early` and `late` are the slopes
// that the equations ask for at the peaks. It spells out `slope_unit`, so that it checks that too.
spec fn of_value(cubic: Cubic, early: F64, late: F64, scale: F64, length: F64) -> F64 {
  opaque

  stored = cubic.slopes
  at_ends = max(stored.start.abs(), stored.end.abs())
  steepest = max(max(max(at_ends, early.abs()), stored.middle.abs()), late.abs())
  early_gap = (cubic.slope(peaks[0], scale) - early).abs()
  middle_gap = (cubic.slope(0.5, scale) - stored.middle).abs()
  late_gap = (cubic.slope(peaks[1], scale) - late).abs()
  max(max(early_gap, middle_gap), late_gap) / (steepest + scale / length)
}

// Says that a piece's residual is the largest of its values' residuals, or else is NaN, which is
// over every tolerance.
spec fn is_largest(
  residual: F64,
  curve: Curve,
  piece: Size,
  scales: [F64],
  early: [F64],
  late: [F64],
) -> Bool {
  opaque

  require piece < curve.mesh.piece_count()
  require early.size <= curve.dimension, late.size == early.size, scales.size >= early.size

  points = curve.mesh.points
  length = points[points.size - 1] - points[0]
  each_value = range_list(0, early.size)
    .map(i => of_value(curve.cubic(piece, i), early[i], late[i], scales[i], length))
  residual.is_nan()
    or ((every own in each_value { own <= residual })
      and (residual == 0.0 or any own in each_value { own == residual }))
}

// Says that this is a piece's residual, given what the equations ask for on this very curve.
spec fn is_residual<E>(
  residual: F64,
  curve: Curve,
  constants: [F64],
  piece: Size,
  scales: [F64],
  equations: fn(F64, [F64], [F64]) -> List<F64> fails E,
) -> Bool {
  opaque

  require piece < curve.mesh.piece_count(), scales.size >= curve.dimension

  equations(
    curve.mesh.sample_x(piece, peaks[0]),
    curve.in_piece(piece, peaks[0]),
    constants,
  ) returns early
    and equations(
      curve.mesh.sample_x(piece, peaks[1]),
      curve.in_piece(piece, peaks[1]),
      constants,
    ) returns late
    and early.size == curve.dimension
    and late.size == curve.dimension
    and is_largest(residual, curve, piece, scales, early, late)
}

// Returns each piece's residual: the largest error in any value's slope, as a fraction of that
// value's `slope_unit` on the piece.
pub fn measure<E>(
  trial: Trial,
  scales: [F64],
  equations: fn(F64, [F64], [F64]) -> List<F64> fails E,
) -> List<F64> fails Error | E {
  require scales.size >= trial.curve.dimension
  claim if succeeds { result.size == trial.curve.mesh.points.size - 1 }
  claim never fails :equations_not_finite(_)
  claim if succeeds {
    every piece, residual in result {
      is_residual(residual, trial.curve, trial.constants, piece, scales, equations)
    }
  }

  var residuals = List<F64>()
  for piece in 0..trial.curve.mesh.piece_count() {
    invariant residuals.size == piece

    // A residual is never touched again once it's measured, so each stays its piece's own.
    invariant every done, residual in residuals {
      is_residual(residual, trial.curve, trial.constants, done, scales, equations)
    }

    residuals.push(of_piece(trial, piece, scales, equations))
  }

  residuals
}

fn of_piece<E>(
  trial: Trial,
  piece: Size,
  scales: [F64],
  equations: fn(F64, [F64], [F64]) -> List<F64> fails E,
) -> F64 fails Error | E {
  require piece < trial.curve.mesh.piece_count(), scales.size >= trial.curve.dimension
  claim if succeeds {
    is_residual(result, trial.curve, trial.constants, piece, scales, equations)
  }

  curve = trial.curve
  [early, late] = peaks
  at_early = wanted_slopes(trial, piece, early, equations)
  at_late = wanted_slopes(trial, piece, late, equations)
  largest(curve, piece, scales, at_early, at_late)
}

fn largest(curve: Curve, piece: Size, scales: [F64], at_early: [F64], at_late: [F64]) -> F64 {
  require piece < curve.mesh.piece_count(), scales.size >= curve.dimension
  require at_early.size == curve.dimension, at_late.size == curve.dimension
  claim is_largest(result, curve, piece, scales, at_early, at_late)

  var residual = 0.0
  for i in 0..curve.dimension {
    invariant residual.is_nan() or every j in 0..i {
      of_value(curve.cubic(piece, j), at_early[j], at_late[j], scales[j], curve.mesh.length())
        <= residual
    }

    invariant residual.is_nan() or residual == 0.0 or any j in 0..i {
      of_value(curve.cubic(piece, j), at_early[j], at_late[j], scales[j], curve.mesh.length())
        == residual
    }

    own = relative_error(
      curve.cubic(piece, i),
      at_early[i],
      at_late[i],
      scales[i],
      curve.mesh.length(),
    )
    residual = max(residual, own)
  }

  residual
}

fn relative_error(cubic: Cubic, at_early: F64, at_late: F64, scale: F64, length: F64) -> F64 {
  claim identical(result, of_value(cubic, at_early, at_late, scale, length))

  [early, late] = peaks
  var error = 0.0, steepness = max(cubic.slopes.start.abs(), cubic.slopes.end.abs())

  // The middle only has an error if Newton's method didn't converge.
  for (t, wanted) in [(early, at_early), (0.5, cubic.slopes.middle), (late, at_late)] {
    error = max(error, (cubic.slope(t, scale) - wanted).abs())
    steepness = max(steepness, wanted.abs())
  }

  error / slope_unit(steepness, scale, length)
}

// Returns what the equations ask for at a place on the trial's curve.
fn wanted_slopes<E>(
  trial: Trial,
  piece: Size,
  t: F64,
  equations: fn(F64, [F64], [F64]) -> List<F64> fails E,
) -> List<F64> fails Error | E {
  require piece < trial.curve.mesh.piece_count()
  claim if succeeds { result.size == trial.curve.dimension }
  claim if succeeds {
    asks_for(
      equations,
      trial.curve.mesh.sample_x(piece, t),
      trial.curve.in_piece(piece, t),
      trial.constants,
      result,
    )
  }

  x = trial.curve.mesh.sample_x(piece, t)
  counted_equations(x, trial.curve.in_piece(piece, t), trial.constants, equations)
}
