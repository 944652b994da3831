// Looks for what the residuals can't see. A piece's slope ignores a defect that's as small as the
// noise in its values. Real noise cancels from one piece to the next, but an error that has
// been cut into pieces that small adds up.

import ./cubic { negligible_share }
import ./curve { Curve }
import ./mesh { is_over }
import ./sizes { slope_unit }

// Says whether some run of pieces, each within tolerance, rises by more or less than the equations
// ask for, beyond what the tolerance and the noise at its two ends allow.
pub fn is_hidden(curve: Curve, residuals: [F64], scales: [F64], tolerance: F64) -> Bool {
  require residuals.size == curve.mesh.piece_count(), scales.size >= curve.dimension

  for i in 0..curve.dimension {
    // These are the most that a run ending here is too high and too low by.
    var above = 0.0, below = 0.0, largest = 0.0
    for piece, residual in residuals {
      if is_over(residual, tolerance) {
        above = 0.0
        below = 0.0
        continue
      }

      cubic = curve.cubic(piece, i)
      unit = slope_unit(cubic.slopes.steepest(), scales[i], curve.mesh.length())
      allowed = tolerance * cubic.width * unit
      above = max(0.0, above + cubic.defect() - allowed)
      below = max(0.0, below - cubic.defect() - allowed)
      largest = max(largest, max(cubic.start.abs(), cubic.end.abs()))
      noise = 8.0 * F64.epsilon() * largest + 2.0 * negligible_share * scales[i]
      if max(above, below) > noise { return true }
    }
  }

  false
}
