// Decides whether a solution is accurate enough, and what to ask of the next one if it isn't.

import ./errors { Error, Shortfall }

// What the user asked for. `scales` are those that solving began with, for each value and then each
// constant. They're floors for the sizes only if the user gave them.
pub data Goal { accuracy: F64, scales: List<F64>, has_floors: Bool }

fn Goal.size(self, index: Size, magnitude: F64) -> F64 {
  require index < @scales.size

  if @has_floors { max(magnitude, @scales[index]) } else { magnitude }
}

// Says that an estimate is within the accuracy, for something of this magnitude.
pub spec fn Goal.allows(self, index: Int, estimate: F64, magnitude: F64) -> Bool {
  require 0 <= index < @scales.size

  size = if @has_floors { max(magnitude, @scales[index]) } else { magnitude }
  estimate.is_finite() and estimate <= @accuracy * size
}

// Returns what's furthest over the accuracy, as a share of its size, or none if nothing is over.
// The first `dimension` of the errors and magnitudes are for values, and the rest for constants.
pub fn Goal.shortfall(self, errors: [F64], magnitudes: [F64], dimension: Size) -> Shortfall? {
  require errors.size == @scales.size, magnitudes.size == @scales.size
  claim (result is none) == every i, estimate in errors { @allows(i, estimate, magnitudes[i]) }
  claim if result is some(worst) {
    @is_furthest(worst, errors, magnitudes, dimension, errors.size)
  }

  var worst: Shortfall? = none
  for i, estimate in errors {
    invariant (worst is none) == every j in 0..i { @allows(j, errors[j], magnitudes[j]) }
    invariant if worst is some(so_far) { @is_furthest(so_far, errors, magnitudes, dimension, i) }

    size = @size(i, magnitudes[i])

    // The product can overflow, and an infinite estimate is never good enough.
    if estimate.is_finite() and estimate <= @accuracy * size { continue }
    if worst is some(earlier) and not estimate / size > earlier.estimate / earlier.size { continue }

    worst = Shortfall {
      unknown: if i < dimension { :value(i) } else { :constant(i - dimension) },
      estimate,
      size,
    }
  }

  worst
}

// Says that this is one of the first `count` estimates, that it's over, that none of them is
// further over, and that no earlier one is as far over.
spec fn Goal.is_furthest(
  self,
  worst: Shortfall,
  errors: [F64],
  magnitudes: [F64],
  dimension: Int,
  count: Int,
) -> Bool {
  require count <= errors.size, errors.size == @scales.size, magnitudes.size == @scales.size

  (index, is_value) = match worst.unknown {
    :value(i) => (Int(i), true)
    :constant(i) => (dimension + i, false)
  }

  0 <= index < count
    and is_value == (index < dimension)
    and identical(worst.estimate, errors[index])
    and identical(worst.size, @size(index, magnitudes[index]))
    and not @allows(index, errors[index], magnitudes[index])
    and every j in 0..count {
      share = errors[j] / @size(j, magnitudes[j])
      worst_share = worst.estimate / worst.size
      @allows(j, errors[j], magnitudes[j])
        or not (share > worst_share or (share == worst_share and j < index))
    }
}

// Returns a tolerance that the worst pieces are over, unless every piece fits exactly.
pub fn Goal.lowered_tolerance(self, tolerance: F64, residuals: [F64], shortfall: Shortfall) -> F64 {
  claim 0.0 < result < tolerance or identical(result, tolerance)

  // Halving a piece divides its residual by about 8, and its error by about 16. The cut is kept to
  // what one halving gives, since overshooting could run into the mesh limit for nothing.
  excess = shortfall.estimate / shortfall.size / @accuracy
  lowered = (residuals.max() else 0.0) / excess.pow(0.75).clamp(2.0, 6.0)
  if 0.0 < lowered < tolerance { lowered } else { tolerance }
}

// Brings each scale that's well above its size down to that size.
pub fn Goal.lowered_scales(self, scales: [F64], magnitudes: [F64]) -> List<F64> {
  require scales.size == @scales.size, magnitudes.size == @scales.size
  claim result.size == scales.size
  claim every i, scale in scales { 0.0 < result[i] < scale or identical(result[i], scale) }

  List.filled_by(scales.size, i => lowered_scale(scales[i], @size(i, magnitudes[i])))
}

fn lowered_scale(scale: F64, size: F64) -> F64 {
  if 0.0 < size < scale and scale / size > 4.0 { size } else { scale }
}

// Newton's method allows for noise of 1e-7 of a scale. A tiny value that's the difference of large
// ones has more than that, so these scales allow for as much as the accuracy does. Its derivatives
// are taken over 1e-8 of a scale, so they'd be spoiled by much more slack than 1e4.
pub fn Goal.lenient_scales(self, scales: [F64]) -> List<F64> {
  require scales.size == @scales.size
  claim result.size == scales.size

  slack = (@accuracy / 1e-7).clamp(1.0, 1e4)
  List.filled_by(scales.size, i => min(slack * scales[i], @scales[i]))
}
