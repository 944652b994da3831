// Decides where to call the equations for an end of the interval that's a required point.
//
// They may jump there, even if no jump shows at the guess. So as a rule it's a seam, and they're
// called just inside it. But that's no good for a term such as `y[1] / x` or `(1 - cos x) / x²`
// that's given its limit at the end. A rounding error away, the first is huge for any value but the
// true one, and the second has lost all of its digits.

import ./calls { broke_down_at, watched_equations }
import ./collocation { Trial }
import ./errors { Error }
import ./jacobian
import ./jumps
import ./matrix { Matrix }
import ./mesh { Mesh }
import ./sizes { slope_unit }

// This far along the end's piece, such terms have recovered.
const clear_t = 1.0 / 32.0

// Returns the mesh with its skips, and a seam at each end that should have one, for these values at
// its points.
pub fn with_seams<E>(
  mesh: Mesh,
  values: [F64],
  constants: [F64],
  scales: [F64],
  tolerance: F64,
  equations: fn(F64, [F64], [F64]) -> List<F64> fails E,
) -> Mesh fails Error | E {
  require constants.size < scales.size
  require values.size == mesh.points.size * (scales.size - constants.size)

  // An importer's build proves guards from the first of these, and can't read the second.
  claim if succeeds { identical(result.points, mesh.points) }
  claim if succeeds { result.is_same_but_for_seams(mesh) }
  claim if fails :equations_not_finite(x) { broke_down_at(x) }

  n = scales.size - constants.size
  first = Probe { y: values[..n], constants, scales, length: mesh.length() }
  last = Probe { y: values[values.size - n..], constants, scales, length: mesh.length() }
  last_piece = mesh.piece_count() - 1
  skipping = jumps.with_skips(mesh, values, constants, scales, equations)
  skipping.with_end_seams(
    mesh.is_required(0) and needs_seam(skipping, 0, 0.0, first, tolerance, equations),
    mesh.is_required(last_piece + 1)
      and needs_seam(skipping, last_piece, 1.0, last, tolerance, equations),
  )
}

// The end is at `t` in this piece.
fn needs_seam<E>(
  mesh: Mesh,
  piece: Size,
  t: F64,
  probe: Probe,
  tolerance: F64,
  equations: fn(F64, [F64], [F64]) -> List<F64> fails E,
) -> Bool fails Error | E {
  require piece < mesh.piece_count()
  claim if fails :equations_not_finite(x) { broke_down_at(x) }

  seamed = mesh.with_end_seams(true, true)
  end_x = mesh.x_at(piece, t)
  inside_x = seamed.sample_x(piece, t)
  clear_x = seamed.sample_x(piece, (t - clear_t).abs())

  // A breakdown is no jump. Without a seam, one at these values is named in its turn.
  at_end = probe.response(end_x, equations) else return false
  if at_end.breakdown is some(x) { fail Error.equations_not_finite(x) }
  inside = probe.response(inside_x, equations) else return false

  // A seam would step over a layer that's thinner still, so that mustn't move the values.
  nearest_x = end_x.nextafter(inside_x)
  if probe.response(nearest_x, equations) is some(nearest) {
    skipped_share = (inside_x - end_x).abs() / mesh.length()
    if probe.distance(nearest, inside) * skipped_share > tolerance
        and not jumps.is_between(
          nearest_x, inside_x, probe.y, probe.constants, probe.scales, probe.length, equations,
        ) {
      return false
    }
  }

  // If the end fits in with the equations further on, it may be those just inside that are wrong.
  clear = probe.response(clear_x, equations) else return true
  fits_in = 2.0 * probe.distance(at_end, clear) < probe.distance(inside, clear)
  not fits_in or probe.is_layer(end_x, inside_x, clear_x, inside, clear, equations)
}

// One end's values, with which the equations are tried at several x.
type Probe { y: [F64], constants: [F64], scales: [F64], length: F64 }
  where y.size >= 1 and scales.size == y.size + constants.size

// What the equations ask for at one x. The slopes alone wouldn't do, since a guess of 0 can hide a
// whole term. `derivatives` is none if they overflowed, or if there was a `breakdown` on the way.
data Response { slopes: List<F64>, derivatives: Matrix?, breakdown: F64? }

// Returns none if the equations break down at the very values.
fn Probe.response<E>(
  self,
  x: F64,
  equations: fn(F64, [F64], [F64]) -> List<F64> fails E,
) -> Response? fails Error | E {
  claim if succeeds and result is some(response) { @fits(response) }
  claim if succeeds and result is some(response) and response.breakdown is some(at) {
    broke_down_at(at)
  }

  var breakdown: F64? = none
  slopes = watched_equations(x, @y, @constants, equations, edit breakdown)
  if breakdown is not none { return none }

  n = @y.size
  derivatives = jacobian.differentiate(copy @y + @constants, slopes, @scales, 0, moved => {
    watched_equations(x, moved[..n], moved[n..], equations, edit breakdown)
  })

  Response { slopes, derivatives, breakdown: if derivatives is none { breakdown } else { none } }
}

fn Probe.fits(self, response: Response) -> Bool {
  response.slopes.size == @y.size
    and if response.derivatives is some(matrix) {
      matrix.rows == @y.size and matrix.columns == @scales.size
    } else {
      true
    }
}

// Returns the largest gap between two responses' slopes, or between how far those would move if a
// value or a constant moved by its own size. Like a residual, it's a share of the slope.
fn Probe.distance(self, from: Response, to: Response) -> F64 {
  require @fits(from), @fits(to)

  from_derivatives = from.derivatives else return F64.infinity()
  to_derivatives = to.derivatives else return F64.infinity()
  inputs = copy @y + @constants
  var distance = 0.0
  for i, slope in to.slopes {
    var gap = (from.slopes[i] - slope).abs()
    for j, input in inputs {
      change = from_derivatives.column(j)[i] - to_derivatives.column(j)[i]
      gap = max(gap, change.abs() * (@scales[j] + input.abs()))
    }

    distance = max(distance, gap / slope_unit(slope.abs(), @scales[i], @length))
  }

  distance
}

// Says whether the equations go from `inside` to `clear` as they would in a thin layer, and not as
// they do if they blow up at the end, or have lost their digits.
fn Probe.is_layer<E>(
  self,
  end_x: F64,
  inside_x: F64,
  clear_x: F64,
  inside: Response,
  clear: Response,
  equations: fn(F64, [F64], [F64]) -> List<F64> fails E,
) -> Bool fails Error | E {
  require @fits(inside), @fits(clear)

  // This closes in on the depth at which they've gone a quarter of the way.
  whole = @distance(clear, inside)
  var shallow = (inside_x - end_x).abs(), shallow_change = 0.0
  var deep = (clear_x - end_x).abs(), deep_change = whole
  for _ in 0..20 {
    depth = shallow.sqrt() * deep.sqrt()
    response = @response(end_x + depth.copysign(clear_x - end_x), equations) else return false
    change = @distance(response, inside)
    if change > whole / 4.0 {
      deep = depth
      deep_change = change
    } else {
      shallow = depth
      shallow_change = change
    }
  }

  // A blow-up gets there at once, and lost digits come back in steps.
  shallow > 4.0 * (inside_x - end_x).abs() and deep_change - shallow_change < whole / 16.0
}

// Fails if the equations break down at an end that has a seam, where solving doesn't look at them.
pub fn check_finite<E>(trial: Trial, equations: fn(F64, [F64], [F64]) -> List<F64> fails E)
    fails Error | E {
  claim if fails :equations_not_finite(x) { broke_down_at(x) }

  curve = trial.curve
  for point in [0, curve.mesh.piece_count()] {
    if not curve.mesh.is_seam(point) { continue }

    var breakdown: F64? = none
    x = curve.mesh.points[point]
    _ = watched_equations(x, curve.at_point(point), trial.constants, equations, edit breakdown)
    if breakdown is some(at) { fail Error.equations_not_finite(at) }
  }
}
