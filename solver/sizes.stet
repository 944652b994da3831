// The sizes against which the solver measures a change in a value or in a slope.

// Returns the unit of a residual, for a value that gets this steep. The slope that would move the
// value by its scale over the interval's length is added, or else a level stretch would have to be
// exact.
pub fn slope_unit(steepness: F64, scale: F64, length: F64) -> F64 { steepness + scale / length }

// Returns each value's largest magnitude, and then each constant's magnitude. `values` has
// `dimension` numbers for each place.
pub fn magnitudes(values: [F64], dimension: Size, constants: [F64]) -> List<F64> {
  require dimension >= 1
  claim result.size == dimension + constants.size

  peaks(values, dimension) + constants.map(constant => constant.abs())
}

fn peaks(numbers: [F64], dimension: Size) -> List<F64> {
  require dimension >= 1
  claim result.size == dimension
  claim every i, peak in result { is_peak(peak, numbers, numbers.size, dimension, i) }

  var largest = List.filled(dimension, 0.0)
  for at, number in numbers {
    largest[at % dimension] = max(largest[at % dimension], number.abs())
  }

  largest
}

// A NaN spreads to the peak, and so is never within an accuracy.
spec fn is_peak(peak: F64, numbers: [F64], count: Int, dimension: Int, index: Int) -> Bool {
  require count <= numbers.size, dimension >= 1

  peak.is_nan()
    or ((every at in 0..count { at % dimension != index or numbers[at].abs() <= peak })
      and (peak == 0.0
        or any at in 0..count { at % dimension == index and numbers[at].abs() == peak }))
}
