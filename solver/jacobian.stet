// Finds how a trial's imbalances change with its unknowns.
//
// Only the user's functions are differentiated numerically, one point at a time. The rest follows
// by the chain rule.

import ./calls { all_finite, broke_down_at, counted_conditions, watched_equations }
import ./chain { Chain, Factors }
import ./collocation { Trial }
import ./errors { Error }
import ./matrix { Matrix }

// With a guess of 0, a small change to `y[0] - 1e10` is lost in rounding, and it seems to depend on
// nothing. So before a Jacobian is called singular, the changes are widened, up to this many times.
// They go in stages, to keep from calling the user's functions much further out than is needed.
const widening_stages: List<Size> = [0, 1, 2, 4, 8, 16, 32]

// A change that was lost is about this many times too small to show half of a float's digits.
const widening_factor = 1.0 / F64.epsilon().sqrt()

// Once widened, a change that was lost is still far below this part of the output. A larger one
// shows a curve that's really flat at the input, and bends further out.
const largest_lost_change = 1e-4

// Returns the factored Jacobian, or none if it's singular. `scales` and `magnitudes` each have a
// size for every value and then every constant.
//
// A piece's stiffness is how many times wider it is than the equations' thinnest layer. One that's
// over `max_stiffness` is treated as if it were just narrow enough, but no narrower than the
// rounding of its own width.
pub fn factor<E>(
  trial: Trial,
  scales: [F64],
  magnitudes: [F64],
  equations: fn(F64, [F64], [F64]) -> List<F64> fails E,
  conditions: fn([F64], [F64], [F64]) -> List<F64> fails E,
  max_stiffness: F64? = none,
) -> Factors? fails Error | E {
  require scales.size == trial.unknown_count(), magnitudes.size == trial.unknown_count()
  claim if succeeds and result is some(factors) {
    factors.row_count() == trial.curve.values.size + trial.constants.size
  }

  claim if fails :equations_not_finite(x) { broke_down_at(x) }

  for widenings in widening_stages {
    factors =
      factor_widened(trial, scales, magnitudes, widenings, max_stiffness, equations, conditions)
    if factors is not none { return factors }
  }

  none
}

fn factor_widened<E>(
  trial: Trial,
  scales: [F64],
  magnitudes: [F64],
  widenings: Size,
  max_stiffness: F64?,
  equations: fn(F64, [F64], [F64]) -> List<F64> fails E,
  conditions: fn([F64], [F64], [F64]) -> List<F64> fails E,
) -> Factors? fails Error | E {
  require scales.size == trial.unknown_count(), magnitudes.size == trial.unknown_count()
  claim if succeeds and result is some(factors) {
    factors.row_count() == trial.curve.values.size + trial.constants.size
  }

  claim if fails :equations_not_finite(x) { broke_down_at(x) }

  curve = trial.curve
  n = curve.dimension
  var chain = Chain.new(n, copy magnitudes)
  var at_start = slope_derivatives(trial, 0, :start, scales, widenings, equations)
  for piece in 0..curve.mesh.piece_count() {
    invariant chain.dimension == n and chain.magnitudes.size == scales.size
    invariant chain.row_count() == piece * n and chain.piece_count() == piece
    invariant at_start.rows == n and at_start.columns == scales.size

    if curve.mesh.is_seam(piece) {
      at_start = slope_derivatives(trial, piece, :start, scales, widenings, equations)
    }

    at_middle = slope_derivatives(trial, piece, :middle, scales, widenings, equations)
    at_end = slope_derivatives(trial, piece, :end, scales, widenings, equations)
    var width = curve.mesh.width(piece)
    if max_stiffness is some(most) {
      rate = max(fastest_rate(at_start), max(fastest_rate(at_middle), fastest_rate(at_end)))
      width = min(width, max(most / rate, F64.epsilon() * width))
    }

    rows = defect_derivatives(width, at_start, at_middle, at_end)
    if not chain.add_piece(rows) { return none }
    at_start = at_end
  }

  chain.close(mismatch_derivatives(trial, scales, widenings, conditions))
}

// Returns about how fast a value can grow or die away, by feeding itself or through one other. It
// doesn't depend on the values' units.
fn fastest_rate(derivatives: Matrix) -> F64 {
  require derivatives.rows <= derivatives.columns

  var largest = 0.0
  for j in 0..derivatives.rows {
    for i, cell in derivatives.column(j) {
      largest = max(largest, (cell * derivatives.column(i)[j]).abs())
    }
  }

  largest.sqrt()
}

// Returns the derivatives of the conditions by the first point, the last point and the constants.
fn mismatch_derivatives<E>(
  trial: Trial,
  scales: [F64],
  widenings: Size,
  conditions: fn([F64], [F64], [F64]) -> List<F64> fails E,
) -> Matrix fails Error | E {
  require scales.size == trial.unknown_count()
  claim if succeeds {
    result.rows == scales.size and result.columns == trial.curve.dimension + scales.size
  }

  claim never fails :equations_not_finite(_)

  curve = trial.curve
  n = curve.dimension
  inputs = copy curve.at_point(0) + curve.at_point(curve.mesh.piece_count()) + trial.constants
  input_scales = copy scales[..n] + scales
  var failure = Error.overflow_in_conditions
  derivatives = differentiate(inputs, trial.mismatches, input_scales, widenings, moved => {
    mismatches = counted_conditions(moved[..n], moved[n..2 * n], moved[2 * n..], conditions)
    if all_finite(moved) and not all_finite(mismatches) { failure = :conditions_not_finite }
    mismatches
  })

  derivatives else fail failure
}

table Station | t: F64 {
  start       | 0.0
  middle      | 0.5
  end         | 1.0
}

// Returns the derivatives of the equations at a collocation point, by each value and each constant.
fn slope_derivatives<E>(
  trial: Trial,
  piece: Size,
  station: Station,
  scales: [F64],
  widenings: Size,
  equations: fn(F64, [F64], [F64]) -> List<F64> fails E,
) -> Matrix fails Error | E {
  require piece < trial.curve.mesh.piece_count(), scales.size == trial.unknown_count()
  claim if succeeds {
    result.rows == trial.curve.dimension and result.columns == scales.size
  }

  claim if fails :equations_not_finite(x) { broke_down_at(x) }

  claim if fails :equations_not_finite(x) {
    identical(x, trial.curve.mesh.sample_x(piece, station.t))
  }

  claim before watched_equations(x) { identical(x, trial.curve.mesh.sample_x(piece, station.t)) }

  n = trial.curve.dimension
  x = trial.curve.mesh.sample_x(piece, station.t)
  inputs = trial.curve.in_piece(piece, station.t) + trial.constants
  outputs = trial.curve.slopes.chunk(piece, n).map(slopes => match station {
    :start => slopes.start
    :middle => slopes.middle
    :end => slopes.end
  })

  var breakdown: F64? = none
  derivatives = differentiate(inputs, outputs, scales, widenings, moved => {
    watched_equations(x, moved[..n], moved[n..], equations, edit breakdown)
  })

  derivatives
    else fail if breakdown is some(at) {
      Error.equations_not_finite(at)
    } else {
      Error.overflow_at(x)
    }
}

// Returns the derivatives of `function`, which gives `outputs` for `inputs`, with a column for each
// input. Returns none if they aren't finite.
pub inline fn differentiate<E>(
  take inputs: List<F64>,
  outputs: [F64],
  scales: [F64],
  widenings: Size,
  function: fn([F64]) -> List<F64> fails E,
) -> Matrix? fails E {
  require inputs.size == scales.size

  var moved = take inputs, derivatives = Matrix.zeros(outputs.size, scales.size)
  for j, scale in scales {
    input = moved[j]
    var step = F64.epsilon().sqrt() * (scale + input.abs())
    moved[j] = input + step
    var changed = function(moved)

    // The input may be at the edge of the function's domain, as 1 is for sqrt(1 - y).
    if not all_finite(changed) {
      step = -step
      moved[j] = input + step
      changed = function(moved)
    }

    for i, edit cell in derivatives.column(j) {
      cell = (changed[i] - outputs[i]) / (moved[j] - input)
    }

    for _ in 0..widenings {
      step *= widening_factor
      moved[j] = input + step
      may_be_lost = any i, cell in derivatives.column(j) { cell == 0.0 and outputs[i] != 0.0 }
      if not (may_be_lost and moved[j].is_finite()) { break }

      changed = function(moved)
      for i, edit cell in derivatives.column(j) {
        change = changed[i] - outputs[i]
        if cell == 0.0 and change.abs() <= largest_lost_change * outputs[i].abs() {
          cell = change / step
        }
      }
    }

    moved[j] = input
  }

  if derivatives.is_finite() { derivatives } else { none }
}

// Returns the derivatives of a piece's defects by its start, its end and the constants.
//
//   defect = end - start - width/6 (f(start) + 4 f(middle) + f(end))
//   middle = (start + end)/2 + width/8 (f(start) - f(end))
fn defect_derivatives(width: F64, at_start: Matrix, at_middle: Matrix, at_end: Matrix) -> Matrix {
  require at_start.rows <= at_start.columns
  require at_middle.rows == at_start.rows, at_middle.columns == at_start.columns
  require at_end.rows == at_start.rows, at_end.columns == at_start.columns
  claim result.rows == at_start.rows and result.columns == at_start.rows + at_start.columns

  n = at_start.rows
  var rows = Matrix.zeros(n, n + at_start.columns)
  for j in 0..at_start.columns {
    for i in 0..n {
      // These are the effects of input j through each end's slope, which also moves the middle.
      var through_start = at_start.column(j)[i] / 6.0, through_end = at_end.column(j)[i] / 6.0
      for k in 0..n {
        weight = width / 12.0 * at_middle.column(k)[i]
        through_start += weight * at_start.column(j)[k]
        through_end -= weight * at_end.column(j)[k]
      }

      through_middle = at_middle.column(j)[i] / 3.0
      if j < n {
        identity = if i == j { 1.0 } else { 0.0 }
        rows.column(j)[i] = -identity - width * (through_start + through_middle)
        rows.column(n + j)[i] = identity - width * (through_end + through_middle)
      } else {
        rows.column(n + j)[i] = -width * (through_start + 2.0 * through_middle + through_end)
      }
    }
  }

  rows
}
