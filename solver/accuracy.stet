// Decides whether a solution is accurate enough, and what to ask of the next one if it isn't.

import ./errors { Error, Shortfall }

// What the user asked for. `scales` are those that solving began with, for each value and then each
// constant. They're floors for the sizes only if the user gave them.
pub data Goal { accuracy: F64, scales: List<F64>, has_floors: Bool }

fn Goal.size(self, index: Size, magnitude: F64) -> F64 {
  require index < @scales.size

  if @has_floors { max(magnitude, @scales[index]) } else { magnitude }
}

// Returns what's furthest over the accuracy, as a share of its size, or none if nothing is over.
// The first `dimension` of the errors and magnitudes are for values, and the rest for constants.
pub fn Goal.shortfall(self, errors: [F64], magnitudes: [F64], dimension: Size) -> Shortfall? {
  require errors.size == @scales.size, magnitudes.size == @scales.size

  var worst: Shortfall? = none
  for i, estimate in errors {
    size = @size(i, magnitudes[i])

    // The product can overflow, and an infinite estimate is never good enough.
    if estimate.is_finite() and estimate <= @accuracy * size { continue }
    if worst is some(earlier) and not estimate / size > earlier.estimate / earlier.size { continue }

    worst = Shortfall {
      unknown: if i < dimension { :value(i) } else { :constant(i - dimension) },
      estimate,
      size,
    }
  }

  worst
}

// Returns a tolerance that the worst pieces are over, unless every piece fits exactly.
pub fn Goal.lowered_tolerance(self, tolerance: F64, residuals: [F64], shortfall: Shortfall) -> F64 {
  // Halving a piece divides its residual by about 8, and its error by about 16. The cut is kept to
  // what one halving gives, since overshooting could run into the mesh limit for nothing.
  excess = shortfall.estimate / shortfall.size / @accuracy
  lowered = (residuals.max() else 0.0) / excess.pow(0.75).clamp(2.0, 6.0)
  if 0.0 < lowered < tolerance { lowered } else { tolerance }
}

// Brings each scale that's well above its size down to that size.
pub fn Goal.lowered_scales(self, scales: [F64], magnitudes: [F64]) -> List<F64> {
  require scales.size == @scales.size, magnitudes.size == @scales.size
  claim result.size == scales.size

  List.filled_by(scales.size, i => {
    size = @size(i, magnitudes[i])
    if size > 0.0 and 4.0 * size < scales[i] { size } else { scales[i] }
  })
}

// Newton's method allows for noise of 1e-7 of a scale. A tiny value that's the difference of large
// ones has more than that, so these scales allow for as much as the accuracy does. Its derivatives
// are taken over 1e-8 of a scale, so they'd be spoiled by much more slack than 1e4.
pub fn Goal.lenient_scales(self, scales: [F64]) -> List<F64> {
  require scales.size == @scales.size
  claim result.size == scales.size

  slack = (@accuracy / 1e-7).clamp(1.0, 1e4)
  List.filled_by(scales.size, i => min(slack * scales[i], @scales[i]))
}
