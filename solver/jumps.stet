// Finds jumps that rounding has moved off their required points, as `x + 1 < 1` moves one from 0 to
// -5.6e-17.
//
// Near 0, floats are dense enough for a real layer or power law to be just as narrow. So the
// stretch beside a required point is only skipped if the equations are seen to jump in it.

import ./calls { all_finite, counted_equations }
import ./errors { Error }
import ./mesh { Mesh, Skip }
import ./sizes { slope_unit }

// A change of less than this share of a slope may only be that slope's rounding.
const least_jump = 1e-12

// This many bring any two floats together.
const max_halvings = 64

// Returns the mesh with a skip over each such jump, for these values at its points.
pub fn with_skips<E>(
  mesh: Mesh,
  values: [F64],
  constants: [F64],
  scales: [F64],
  equations: fn(F64, [F64], [F64]) -> List<F64> fails E,
) -> Mesh fails Error | E {
  require constants.size < scales.size
  require values.size == mesh.points.size * (scales.size - constants.size)
  claim if succeeds { identical(result.points, mesh.points) }
  claim if succeeds { result.is_same_but_for_seams(mesh) }
  claim never fails :equations_not_finite(_)

  n = scales.size - constants.size

  // Any skips that were found for other values would hide their own jumps.
  seamed =
    mesh.with_skips([]).with_end_seams(mesh.is_required(0), mesh.is_required(mesh.piece_count()))
  var skips = List<Skip>()
  for piece in 0..mesh.piece_count() {
    for side in 0..2 {
      if not mesh.is_required(piece + side) { continue }

      point = mesh.points[piece + side]
      near = seamed.sample_x(piece, F64(side))
      beyond = mesh.past_any_jump(point, mesh.points[piece + 1 - side])
      y = values.chunk(piece + side, n)
      if 0.0 < (near - point).abs() < (beyond - point).abs()
          and is_between(near, beyond, y, constants, scales, mesh.length(), equations) {
        skips.push(Skip { point, beyond })
      }
    }
  }

  mesh.with_skips(skips)
}

// Says whether the equations have a finite jump between two x that are very close, for about these
// values. `length` is the interval's.
pub fn is_between<E>(
  near: F64,
  far: F64,
  y: [F64],
  constants: [F64],
  scales: [F64],
  length: F64,
  equations: fn(F64, [F64], [F64]) -> List<F64> fails E,
) -> Bool fails Error | E {
  require scales.size == y.size + constants.size
  claim never fails :equations_not_finite(_)

  // A guess of 0 can hide a whole term, so the inputs are nudged, if their domain has room. Each is
  // nudged by a different share, so that a difference of two shows too.
  n = y.size
  given = copy y + constants
  var inputs = List.filled_by(given.size, j => {
    given[j] + (F64.epsilon() / F64(j + 1)).sqrt() * (scales[j] + given[j].abs())
  })

  var at_inner = counted_equations(near, inputs[..n], inputs[n..], equations)
  if not all_finite(at_inner) {
    inputs = given
    at_inner = counted_equations(near, y, constants, equations)
  }

  // This keeps the half that changes more. A smooth change dwindles, but a jump is all still there
  // when no number is left in between.
  var inner = near, outer = far
  var at_outer = counted_equations(far, inputs[..n], inputs[n..], equations)
  units = List.filled_by(n, i => slope_unit(at_outer[i].abs(), scales[i], length))
  whole = change(at_inner, at_outer, units)
  if not (all_finite(at_inner) and whole > least_jump) { return false }

  var last_dropped = [whole, whole]
  for _ in 0..max_halvings {
    invariant at_inner.size == n and at_outer.size == n

    middle = middle_float(inner, outer)
    if middle == inner or middle == outer { break }

    at_middle = counted_equations(middle, inputs[..n], inputs[n..], equations)
    (first, second) = (change(at_inner, at_middle, units), change(at_middle, at_outer, units))
    if not max(first, second) >= whole / 4.0 { return false }

    last_dropped = [last_dropped[1], min(first, second)]
    if first > second {
      outer = middle
      at_outer = at_middle
    } else {
      inner = middle
      at_inner = at_middle
    }
  }

  // Where floats are sparse, a steep curve goes in steps too, but it isn't level beside them. Two
  // halves are looked at, since a jump may take two steps, as a sign does.
  min(last_dropped[0], last_dropped[1]) < whole / 1000.0
}

// Halves the floats between two x, and not the distance, which can take a thousand halvings near 0.
fn middle_float(one: F64, other: F64) -> F64 {
  if min(one, other) < 0.0 < max(one, other) { return 0.0 }

  (a, b) = (one.abs().bits(), other.abs().bits())
  F64.from_bits(min(a, b) + (max(a, b) - min(a, b)) / 2).copysign(one + other)
}

// Returns the largest change in any slope, as a share of its unit.
fn change(before: [F64], after: [F64], units: [F64]) -> F64 {
  require before.size == units.size, after.size == units.size

  var largest = 0.0
  for i, unit in units { largest = max(largest, (after[i] - before[i]).abs() / unit) }
  largest
}
