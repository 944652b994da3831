// Decides whether a solution is accurate enough, and what to ask of the next one if it isn't.

import ./errors { Error, Shortfall }

// What the user asked for. `floors` has the least size of each value and then each constant.
pub data Goal { accuracy: F64, floors: List<F64> }

// Returns what's furthest over the accuracy, as a share of its size, or none if nothing is over.
// The first `dimension` of the errors and magnitudes are for values, and the rest for constants.
pub fn Goal.shortfall(self, errors: [F64], magnitudes: [F64], dimension: Size) -> Shortfall? {
  require errors.size == @floors.size, magnitudes.size == @floors.size

  var worst: Shortfall? = none
  for i, estimate in errors {
    size = max(magnitudes[i], @floors[i])

    // The product can overflow, and an infinite estimate is never good enough.
    if estimate.is_finite() and estimate <= @accuracy * size { continue }
    if worst is some(earlier) and not estimate / size > earlier.estimate / earlier.size { continue }

    worst = Shortfall {
      unknown: if i < dimension { :value(i) } else { :constant(i - dimension) },
      estimate,
      size,
    }
  }

  worst
}

// Returns a tolerance that the worst pieces are over, unless every piece fits exactly.
pub fn Goal.lowered_tolerance(self, tolerance: F64, residuals: [F64], shortfall: Shortfall) -> F64 {
  // Halving a piece divides its residual by about 8, and its error by about 16. The cut is kept to
  // what one halving gives, since overshooting could run into the mesh limit for nothing.
  excess = shortfall.estimate / shortfall.size / @accuracy
  lowered = (residuals.max() else 0.0) / excess.pow(0.75).clamp(2.0, 6.0)
  if 0.0 < lowered < tolerance { lowered } else { tolerance }
}
