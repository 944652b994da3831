// Decides whether a solution is accurate enough.

import ./errors { Error, Shortfall }

// What the user asked for. `floors` has the least size of each value and then each constant.
pub data Goal { accuracy: F64, floors: List<F64> }

// Returns what's furthest over the accuracy, as a share of its size, or none if nothing is over.
// The first `dimension` of the errors and magnitudes are for values, and the rest for constants.
pub fn Goal.shortfall(self, errors: [F64], magnitudes: [F64], dimension: Size) -> Shortfall? {
  require errors.size == @floors.size, magnitudes.size == @floors.size

  var worst: Shortfall? = none
  for i, estimate in errors {
    size = max(magnitudes[i], @floors[i])

    // The product can overflow, and an infinite estimate is never good enough.
    if estimate.is_finite() and estimate <= @accuracy * size { continue }
    if worst is some(earlier) and not estimate / size > earlier.estimate / earlier.size { continue }

    worst = Shortfall {
      unknown: if i < dimension { :value(i) } else { :constant(i - dimension) },
      estimate,
      size,
    }
  }

  worst
}
