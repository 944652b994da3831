// Tries the equations beside each required point, to choose a mesh's seams and skips. seams.stet
// says what those are, and how they fit together.

import ./calls { all_finite, broke_down_at, counted_equations, watched_equations }
import ./collocation { Trial }
import ./errors { Error }
import ./jacobian
import ./matrix { Matrix }
import ./mesh { Mesh, Seams, Skip }
import ./sizes { slope_unit }

// Returns the seams and skips that the mesh should have, for these values at its points.
pub fn find_seams<E>(
  mesh: Mesh,
  values: [F64],
  constants: [F64],
  scales: [F64],
  tolerance: F64,
  equations: fn(F64, [F64], [F64]) -> List<F64> fails E,
) -> Seams fails Error | E {
  require constants.size < scales.size
  require values.size == mesh.points.size * (scales.size - constants.size)
  claim if fails :equations_not_finite(x) { broke_down_at(x) }

  var skips = find_skips(mesh, values, constants, scales, equations)

  n = scales.size - constants.size
  end = mesh.piece_count()
  first = Probe { y: values[..n], constants, scales, length: mesh.length() }
  last = Probe { y: values[values.size - n..], constants, scales, length: mesh.length() }
  seamed = mesh.with_seams(Seams { at_start: true, at_end: true, skips })
  at_start = mesh.is_required(0) and first.needs_seam(seamed, 0, 0.0, tolerance, equations)
  at_end = mesh.is_required(end) and last.needs_seam(seamed, end - 1, 1.0, tolerance, equations)

  // An end that has no seam loses its skip too.
  skips.retain(skip => {
    (at_start or skip.point != mesh.points[0]) and (at_end or skip.point != mesh.points[end])
  })

  Seams { at_start, at_end, skips }
}

// Fails if the equations break down at an end that has a seam, where solving doesn't look at them.
pub fn ensure_finite_ends<E>(trial: Trial, equations: fn(F64, [F64], [F64]) -> List<F64> fails E)
    fails Error | E {
  claim if fails :equations_not_finite(x) { broke_down_at(x) }

  curve = trial.curve
  for point in [0, curve.mesh.piece_count()] {
    if not curve.mesh.is_seam(point) { continue }

    var breakdown: F64? = none
    x = curve.mesh.points[point]
    _ = watched_equations(x, curve.at_point(point), trial.constants, equations, edit breakdown)
    if breakdown is some(at) { fail Error.equations_not_finite(at) }
  }
}

// One required point's values, with which the equations are tried at several x near it. `length` is
// the interval's.
type Probe { y: [F64], constants: [F64], scales: [F64], length: F64 }
  where y.size >= 1 and scales.size == y.size + constants.size

// Near 0, floats are dense enough for a real layer or power law to be as narrow as a skip. So the
// stretch beside a required point is only skipped if the equations are seen to jump in it.
fn find_skips<E>(
  mesh: Mesh,
  values: [F64],
  constants: [F64],
  scales: [F64],
  equations: fn(F64, [F64], [F64]) -> List<F64> fails E,
) -> List<Skip> fails Error | E {
  require constants.size < scales.size
  require values.size == mesh.points.size * (scales.size - constants.size)
  claim never fails :equations_not_finite(_)

  n = scales.size - constants.size

  // This has no skips, since any that were found for other values would hide their own jumps.
  seams = Seams { at_start: mesh.is_required(0), at_end: mesh.is_required(mesh.piece_count()) }
  seamed = mesh.with_seams(seams)
  var skips = List<Skip>()
  for piece in 0..mesh.piece_count() {
    for side in 0..2 {
      if not mesh.is_required(piece + side) { continue }

      point = mesh.points[piece + side]
      near = seamed.sample_x(piece, F64(side))
      beyond = mesh.past_any_jump(point, mesh.points[piece + 1 - side])
      probe = Probe { y: values.chunk(piece + side, n), constants, scales, length: mesh.length() }
      if 0.0 < (near - point).abs() < (beyond - point).abs()
          and probe.has_jump(near, beyond, equations) {
        skips.push(Skip { point, beyond })
      }
    }
  }

  skips
}

// A change of less than this share of a slope may only be that slope's rounding.
const least_jump = 1e-12

// This many bring any two floats together.
const max_halvings = 64

// A jump makes at least this share of a stretch's whole change between two floats. It needn't make
// all of it, since a sign takes two steps, and several terms may each round their own way.
const least_jump_step = 1.0 / 4.0

// Right beside a jump, the slopes change by less than one part in this many of the whole. It's only
// a margin: a jump leaves next to nothing there, and a smooth curve that's steep enough for
// `least_jump_step` changes about as much from each float to the next.
const jump_contrast = 1000.0

// Says whether the equations have a finite jump between two x that are very close.
fn Probe.has_jump<E>(
  self,
  near: F64,
  far: F64,
  equations: fn(F64, [F64], [F64]) -> List<F64> fails E,
) -> Bool fails Error | E {
  claim never fails :equations_not_finite(_)

  // A guess of 0 can hide a whole term, so the inputs are nudged, if their domain has room. Each is
  // nudged by a different share, so that a difference of two shows too.
  n = @y.size
  given = copy @y + @constants
  var inputs = List.filled_by(given.size, j => {
    given[j] + (F64.epsilon() / F64(j + 1)).sqrt() * (@scales[j] + given[j].abs())
  })

  var at_inner = counted_equations(near, inputs[..n], inputs[n..], equations)
  if not all_finite(at_inner) {
    inputs = given
    at_inner = counted_equations(near, @y, @constants, equations)
  }

  // This keeps the half that changes more. A smooth change dwindles, but a jump is all still there
  // when no number is left in between.
  var inner = near, outer = far
  var at_outer = counted_equations(far, inputs[..n], inputs[n..], equations)
  units = List.filled_by(n, i => slope_unit(at_outer[i].abs(), @scales[i], @length))
  whole = change(at_inner, at_outer, units)
  if not (all_finite(at_inner) and whole > least_jump) { return false }

  var last_dropped = [whole, whole]
  for _ in 0..max_halvings {
    invariant at_inner.size == n and at_outer.size == n

    middle = middle_float(inner, outer)
    if middle == inner or middle == outer { break }

    at_middle = counted_equations(middle, inputs[..n], inputs[n..], equations)
    (first, second) = (change(at_inner, at_middle, units), change(at_middle, at_outer, units))
    if not max(first, second) >= least_jump_step * whole { return false }

    last_dropped = [last_dropped[1], min(first, second)]
    if first > second {
      outer = middle
      at_outer = at_middle
    } else {
      inner = middle
      at_inner = at_middle
    }
  }

  // Where floats are sparse, a steep curve goes in steps too, but it isn't level beside them. Two
  // halves are looked at, since a jump may take two steps, as a sign does.
  min(last_dropped[0], last_dropped[1]) < whole / jump_contrast
}

// Halves the floats between two x, and not the distance, which can take a thousand halvings near 0.
fn middle_float(one: F64, other: F64) -> F64 {
  if min(one, other) < 0.0 < max(one, other) { return 0.0 }

  (a, b) = (one.abs().bits(), other.abs().bits())
  F64.from_bits(min(a, b) + (max(a, b) - min(a, b)) / 2).copysign(one + other)
}

// Returns the largest change in any slope, as a share of its unit.
fn change(before: [F64], after: [F64], units: [F64]) -> F64 {
  require before.size == units.size, after.size == units.size

  var largest = 0.0
  for i, unit in units { largest = max(largest, (after[i] - before[i]).abs() / unit) }
  largest
}

// This far along an end's piece, a term that goes wrong just inside the end has recovered.
const clear_t = 1.0 / 32.0

// Says whether a required end should be a seam. It's at `t` in this piece, and `seamed` shows where
// the equations would then be called.
//
// They may jump there, even if no jump shows at the guess, so as a rule it should. But that's no
// good for a term such as `y[1] / x` or `(1 - cos x) / x²` that's given its limit at the end. A
// rounding error away, the first is huge for any value but the true one, and the second has lost
// all of its digits.
fn Probe.needs_seam<E>(
  self,
  seamed: Mesh,
  piece: Size,
  t: F64,
  tolerance: F64,
  equations: fn(F64, [F64], [F64]) -> List<F64> fails E,
) -> Bool fails Error | E {
  require piece < seamed.piece_count()
  claim if fails :equations_not_finite(x) { broke_down_at(x) }

  end_x = seamed.x_at(piece, t)
  inside_x = seamed.sample_x(piece, t)
  clear_x = seamed.sample_x(piece, (t - clear_t).abs())

  // A breakdown is no jump. Without a seam, one at these values is named in its turn.
  at_end = @response(end_x, equations) else return false
  if at_end.breakdown is some(x) { fail Error.equations_not_finite(x) }
  inside = @response(inside_x, equations) else return false

  // A seam would step over a layer that's thinner still, so that mustn't move the values.
  nearest_x = end_x.nextafter(inside_x)
  if @response(nearest_x, equations) is some(nearest) {
    skipped_share = (inside_x - end_x).abs() / @length
    if @distance(nearest, inside) * skipped_share > tolerance
        and not @has_jump(nearest_x, inside_x, equations) {
      return false
    }
  }

  // If the end fits in with the equations further on, it may be those just inside that are wrong.
  clear = @response(clear_x, equations) else return true
  fits_in = 2.0 * @distance(at_end, clear) < @distance(inside, clear)
  not fits_in or @is_layer(end_x, inside_x, clear_x, inside, clear, equations)
}

// What the equations ask for at one x. The slopes alone wouldn't do, since a guess of 0 can hide a
// whole term. `derivatives` is none if they overflowed, or if there was a `breakdown` on the way.
data Response { slopes: List<F64>, derivatives: Matrix?, breakdown: F64? }

// Returns none if the equations break down at the very values.
fn Probe.response<E>(
  self,
  x: F64,
  equations: fn(F64, [F64], [F64]) -> List<F64> fails E,
) -> Response? fails Error | E {
  claim if succeeds and result is some(response) { @fits(response) }
  claim if succeeds and result is some(response) and response.breakdown is some(at) {
    broke_down_at(at)
  }

  var breakdown: F64? = none
  slopes = watched_equations(x, @y, @constants, equations, edit breakdown)
  if breakdown is not none { return none }

  n = @y.size
  derivatives = jacobian.differentiate(copy @y + @constants, slopes, @scales, 0, moved => {
    watched_equations(x, moved[..n], moved[n..], equations, edit breakdown)
  })

  Response { slopes, derivatives, breakdown: if derivatives is none { breakdown } else { none } }
}

fn Probe.fits(self, response: Response) -> Bool {
  response.slopes.size == @y.size
    and if response.derivatives is some(matrix) {
      matrix.rows == @y.size and matrix.columns == @scales.size
    } else {
      true
    }
}

// Returns the largest gap between two responses' slopes, or between how far those would move if a
// value or a constant moved by its own size. Like a residual, it's a share of the slope.
fn Probe.distance(self, from: Response, to: Response) -> F64 {
  require @fits(from), @fits(to)

  from_derivatives = from.derivatives else return F64.infinity()
  to_derivatives = to.derivatives else return F64.infinity()
  inputs = copy @y + @constants
  var distance = 0.0
  for i, slope in to.slopes {
    var gap = (from.slopes[i] - slope).abs()
    for j, input in inputs {
      change = from_derivatives.column(j)[i] - to_derivatives.column(j)[i]
      gap = max(gap, change.abs() * (@scales[j] + input.abs()))
    }

    distance = max(distance, gap / slope_unit(slope.abs(), @scales[i], @length))
  }

  distance
}

// A layer's depth is where the equations have made this share of their whole change.
const layer_share = 1.0 / 4.0

// A layer is more than this many times as deep as the call beside a seam. A blow-up makes that much
// of its change sooner: 1 / x by 4/3 of the call's depth, and even 1 / √x by 16/9.
const least_layer_depth = 4.0

// Across that depth, a layer makes less than this share of its change. The search ends on two
// depths that are within 0.1% of each other, between which a smooth layer hardly changes. But lost
// digits come back a bit at a time, and each of the first few is a large step.
const max_layer_step = 1.0 / 16.0

// Says whether the equations go from `inside` to `clear` as they would in a thin layer, and not as
// they do if they blow up at the end, or have lost their digits.
fn Probe.is_layer<E>(
  self,
  end_x: F64,
  inside_x: F64,
  clear_x: F64,
  inside: Response,
  clear: Response,
  equations: fn(F64, [F64], [F64]) -> List<F64> fails E,
) -> Bool fails Error | E {
  require @fits(inside), @fits(clear)

  // This closes in on the depth that the layer would have.
  whole = @distance(clear, inside)
  var shallow = (inside_x - end_x).abs(), shallow_change = 0.0
  var deep = (clear_x - end_x).abs(), deep_change = whole
  for _ in 0..20 {
    depth = shallow.sqrt() * deep.sqrt()
    response = @response(end_x + depth.copysign(clear_x - end_x), equations) else return false
    change = @distance(response, inside)
    if change > layer_share * whole {
      deep = depth
      deep_change = change
    } else {
      shallow = depth
      shallow_change = change
    }
  }

  shallow > least_layer_depth * (inside_x - end_x).abs()
    and deep_change - shallow_change < max_layer_step * whole
}
