// Turns the differential equations on a mesh into a system of algebraic ones.
//
// Each cubic piece has to satisfy the equations at its start, middle and end, which is the
// fourth-order Lobatto IIIA method. The ends hold by construction, since that's where the cubic
// gets its slopes. That leaves each piece's defect, and the conditions, to be driven to zero.

import ./calls {
  all_finite, asks_for, broke_down_at, counted_conditions, never_broke_down, watched_equations,
}
import ./cubic { Cubic, Slopes }
import ./curve { Curve }
import ./errors { Error }
import ./mesh { Mesh }
import ./sizes

// A candidate for the solution. `mismatches` is what the conditions return for it, and `breakdown`
// is the first x at which the equations broke down for it.
//
// Only `evaluate` makes one, and nothing changes one, so its slopes are never stale.
pub type Trial {
  pub readonly curve: Curve,
  pub readonly constants: List<F64>,
  pub readonly mismatches: List<F64>,
  pub readonly breakdown: F64?,
} where mismatches.size == curve.dimension + constants.size

// How many values and constants there are, which is how many scales they need.
pub fn Trial.unknown_count(self) -> Size { @mismatches.size }

pub fn Trial.has_counts(self, unknown_count: Size, constant_count: Size) -> Bool {
  @unknown_count() == unknown_count and @constants.size == constant_count
}

// This isn't a spec function, since an importer's build has to prove guards from it.
pub fn Trial.has_sizes_of(self, other: Trial) -> Bool {
  @curve.dimension == other.curve.dimension
    and @constants.size == other.constants.size
    and @curve.values.size == other.curve.values.size
}

// Returns each value's largest magnitude at the mesh points, and then each constant's magnitude.
pub fn Trial.magnitudes(self) -> List<F64> {
  claim result.size == @unknown_count()

  sizes.magnitudes(@curve.values, @curve.dimension, @constants)
}

// Says that the slopes that the curve stores are those that the equations ask for along it.
spec fn follows<E>(
  curve: Curve,
  constants: [F64],
  equations: fn(F64, [F64], [F64]) -> List<F64> fails E,
) -> Bool {
  opaque

  every piece in 0..curve.mesh.piece_count() {
    piece_follows(
      curve.mesh,
      piece,
      curve.values.chunk(piece, curve.dimension),
      curve.values.chunk(piece + 1, curve.dimension),
      curve.slopes.chunk(piece, curve.dimension),
      constants,
      equations,
    )
  }
}

spec fn piece_follows<E>(
  mesh: Mesh,
  piece: Size,
  start: [F64],
  end: [F64],
  slopes: [Slopes],
  constants: [F64],
  equations: fn(F64, [F64], [F64]) -> List<F64> fails E,
) -> Bool {
  opaque

  require piece < mesh.piece_count(), start.size == slopes.size, end.size == slopes.size

  middle = middle_values(mesh.width(piece), start, end, slopes)
  asks_for(equations, start_x(mesh, piece), start, constants, slopes.map(each => each.start))
    and asks_for(
      equations,
      mesh.sample_x(piece, 0.5),
      middle,
      constants,
      slopes.map(each => each.middle),
    )
    and asks_for(equations, mesh.sample_x(piece, 1.0), end, constants, slopes.map(each => each.end))
}

// Where there's no seam, a piece starts with the call that the one before it ended with.
spec fn start_x(mesh: Mesh, piece: Size) -> F64 {
  require piece < mesh.piece_count()

  if mesh.is_seam(piece) { mesh.sample_x(piece, 0.0) } else { arrival_x(mesh, piece) }
}

spec fn arrival_x(mesh: Mesh, point: Size) -> F64 {
  require point <= mesh.piece_count()

  if point == 0 { mesh.points[0] } else { mesh.sample_x(point - 1, 1.0) }
}

spec fn middle_values(width: F64, start: [F64], end: [F64], slopes: [Slopes]) -> [F64] {
  require start.size == slopes.size, end.size == slopes.size

  range_list(0, slopes.size)
    .map(i => Cubic { width, start: start[i], end: end[i], slopes: slopes[i] }.polynomial(0.5))
}

// Builds the trial that has these values at the mesh points.
pub fn evaluate<E>(
  mesh: Mesh,
  take values: List<F64>,
  take constants: List<F64>,
  equations: fn(F64, [F64], [F64]) -> List<F64> fails E,
  conditions: fn([F64], [F64], [F64]) -> List<F64> fails E,
) -> Trial fails Error | E {
  require values.size >= mesh.points.size, values.size % mesh.points.size == 0
  claim if succeeds {
    identical(result.curve.mesh, mesh)
      and identical(result.curve.values, old values)
      and identical(result.constants, old constants)
  }

  claim if succeeds and result.breakdown is some(x) { broke_down_at(x) }
  claim if succeeds and result.breakdown is none { never_broke_down() }
  claim never fails :equations_not_finite(_)

  n = values.size / mesh.points.size
  var slopes = List<Slopes>(), middle = List.filled(n, 0.0), breakdown: F64? = none

  // This call is right on the start, even if that's a seam, so that a breakdown there is named.
  var at_start =
    watched_equations(mesh.points[0], values[..n], constants, equations, edit breakdown)
  for piece in 0..mesh.piece_count() {
    invariant slopes.size == piece * n and at_start.size == n and middle.size == n
    invariant if breakdown is some(x) { broke_down_at(x) }
    invariant if breakdown is none { never_broke_down() }
    invariant mesh.is_seam(piece)
      or asks_for(equations, arrival_x(mesh, piece), values.chunk(piece, n), constants, at_start)
    invariant every done in 0..piece {
      piece_follows(
        mesh,
        done,
        values.chunk(done, n),
        values.chunk(done + 1, n),
        slopes.chunk(done, n),
        constants,
        equations,
      )
    }

    start = values.chunk(piece, n)
    end = values.chunk(piece + 1, n)
    if mesh.is_seam(piece) {
      at_start =
        watched_equations(mesh.sample_x(piece, 0.0), start, constants, equations, edit breakdown)
    }

    at_end = watched_equations(mesh.sample_x(piece, 1.0), end, constants, equations, edit breakdown)
    for i in 0..n {
      invariant middle.size == n and every j in 0..i {
        identical(
          middle[j],
          Cubic {
            width: mesh.width(piece),
            start: start[j],
            end: end[j],
            slopes: Slopes { start: at_start[j], middle: 0.0, end: at_end[j] },
          }.polynomial(0.5),
        )
      }

      // The middle slope has no effect on the cubic's values.
      ends = Slopes { start: at_start[i], middle: 0.0, end: at_end[i] }
      middle[i] =
        Cubic { width: mesh.width(piece), start: start[i], end: end[i], slopes: ends }.value(0.5)
    }

    at_middle =
      watched_equations(mesh.sample_x(piece, 0.5), middle, constants, equations, edit breakdown)
    spec earlier = slopes
    for i in 0..n {
      invariant slopes.size == piece * n + i
      invariant identical(slopes[..earlier.size], earlier)
      invariant every j in 0..i {
        identical(slopes[earlier.size + j], Slopes {
          start: at_start[j],
          middle: at_middle[j],
          end: at_end[j],
        })
      }

      slopes.push(Slopes { start: at_start[i], middle: at_middle[i], end: at_end[i] })
    }

    spec added = slopes.chunk(piece, n)
    prove identical(added.map(each => each.start), at_start)
    prove identical(added.map(each => each.middle), at_middle)
    prove identical(added.map(each => each.end), at_end)
    prove identical(middle_values(mesh.width(piece), start, end, added), middle)
    prove piece_follows(mesh, piece, start, end, added, constants, equations)
    prove every done in 0..piece { identical(slopes.chunk(done, n), earlier.chunk(done, n)) }
    at_start = at_end
  }

  mismatches = counted_conditions(values[..n], values[values.size - n..], constants, conditions)
  curve = Curve { mesh, dimension: n, values, slopes }

  // The residuals rely on this. As a claim, it would make the proof of every caller slower.
  prove follows(curve, constants, equations)
  Trial { curve, constants, mismatches, breakdown }
}

// Returns the numbers that are all zero at a solution: each piece's defects, and then the
// mismatches.
pub fn Trial.imbalances(self) -> List<F64> {
  claim result.size == @curve.values.size + @constants.size

  var imbalances = List<F64>()
  for piece in 0..@curve.mesh.piece_count() {
    invariant imbalances.size == piece * @curve.dimension

    for i in 0..@curve.dimension { imbalances.push(@curve.cubic(piece, i).defect()) }
  }

  imbalances + @mismatches
}

// The constants can overflow without that showing in any imbalance, as in `1.0 / constants[0]`.
pub fn Trial.has_finite_numbers(self) -> Bool { @curve.is_finite() and all_finite(@constants) }

pub fn Trial.is_finite(self) -> Bool { @has_finite_numbers() and all_finite(@imbalances()) }

// Fails if a slope or a mismatch is an infinity or a NaN. If there's an x at which the equations
// gave one for finite values, it names that x.
pub fn Trial.ensure_finite(self) fails Error {
  claim if @breakdown is some(x) { fails :equations_not_finite(named) and identical(named, x) }
  claim if fails :equations_not_finite(x) { identical(@breakdown, some(x)) }
  claim if succeeds {
    every slopes in @curve.slopes { slopes.is_finite() }
  }

  if @breakdown is some(x) { fail :equations_not_finite(x) }

  // The equations broke down nowhere, but were so steep at a piece's ends that its middle values
  // overflowed before the equations saw them.
  if @curve.slopes.find_where(slopes => not slopes.is_finite()) is some(i) {
    fail :overflow_at(@curve.mesh.x_at(i / @curve.dimension, 0.5))
  }

  if not all_finite(@mismatches) { fail :conditions_not_finite }
}
