// The points that divide the interval into pieces. Piece i runs from point i to point i + 1.

must not panic

part seams

import ./errors { Error, Misfit }

// `required` has the user's required points, in order. A new or refined mesh has no seam at an end,
// and no skips. seams.stet says what those are.
pub type Mesh { pub readonly points: List<F64>, required: List<F64>, seams: Seams = Seams {} }
  where points.size >= 2
  claim is_increasing(@points) and (@points[@points.size - 1] - @points[0]).is_finite()

pub spec fn is_increasing(points: [F64]) -> Bool {
  every j in 0..points.size {
    every i in 0..j { points[i] < points[j] }
  }
}

// Returns the first mesh, which has about `pieces` pieces. They're spaced evenly between each two
// required points, since laying one grid over the whole interval would leave slivers beside them.
pub fn Mesh.new(from: F64, to: F64, required: [F64], pieces: Size) -> Mesh fails Error {
  claim if succeeds { result.spans(from, to, required) }
  claim succeeds or fails :bad_interval or fails :bad_required_point(_)

  if not (from < to and (to - from).is_finite()) { fail :bad_interval }
  if required.first_where(x => not from <= x <= to) is some(x) { fail :bad_required_point(x) }

  var points: List<F64> = [from]
  stops = required.sorted()
  for done, stop in stops {
    invariant every x in stops[..done] { points.has(x) }

    proof part_is_no_longer(from, points[points.size - 1], stop, to)
    extend_evenly(edit points, stop, to - from, pieces)
  }

  // The last stretch is part of the interval too, so its share is in range.
  proof part_is_no_longer(from, points[points.size - 1], to, to)
  extend_evenly(edit points, to, to - from, pieces)
  Mesh { points, required: stops }
}

// Rounding never makes a part of an interval longer than the whole.
proof fn part_is_no_longer(from: F64, start: F64, stop: F64, to: F64) {
  require from <= start <= stop <= to, (to - from).is_finite()
  claim 0.0 <= stop - start <= to - from

  prove stop - start <= to - start
}

// Carries the points on to `stop`, with this stretch's share of the pieces.
fn extend_evenly(edit points: List<F64>, stop: F64, length: F64, pieces: Size) {
  require points.size >= 1
  proved require is_increasing(points) and points[points.size - 1] <= stop
  proved require 0.0 <= stop - points[points.size - 1] <= length
    and length > 0.0
    and length.is_finite()

  claim points.size >= (old points).size
  claim if (old points)[(old points).size - 1] != stop { points.size > (old points).size }
  claim if points.size == (old points).size { identical(points[0], (old points)[0]) }
  claim is_increasing(points)
  claim points[0] == (old points)[0] and points[points.size - 1] == stop
  claim every x in old points { points.has(x) }

  start = points[points.size - 1]
  if start == stop { return }

  // The stretch is part of the interval, so its share is never out of range.
  prove 0.0 <= (stop - start) / length <= 1.0
  share = ((stop - start) / length * F64(pieces)).round().to_int_clamped()
  for i in 1..share {
    x = start + (stop - start) * (F64(i) / F64(share))

    // In a very short stretch, neighbors can round to the same number.
    if points[points.size - 1] < x < stop { points.push(x) }
  }

  points.push(stop)
}

// Returns this mesh with any of these points that are inside it, and clear of its ends and its
// required points. They don't become required ones.
pub fn Mesh.with_points(self, extra: [F64]) -> Mesh {
  claim result.spans(@points[0], @points[@points.size - 1], @points)
  claim identical(result.required, @required)
  claim every x in extra {
    if @covers(x) and @is_clear(x) { result.points.has(x) }
  }

  claim every x in result.points { @points.has(x) or extra.has(x) }

  to = @points[@points.size - 1]
  var points: List<F64> = [@points[0]]
  merged = (copy @points + extra.filter(x => @covers(x) and @is_clear(x))).sorted()

  // The sort has no NaN to upset it, and loses no point.
  prove every x in merged { not x.is_nan() }
  prove every x in @points { merged.has(x) }
  prove every x in extra {
    if @covers(x) and @is_clear(x) { merged.has(x) }
  }

  for done, x in merged {
    // The last point is one that's been passed, so a later one is only skipped if it's a repeat.
    invariant points.size >= 1 and points[0] == @points[0] and is_increasing(points)
    invariant points.size == 1 or merged[..done].has(points[points.size - 1])
    invariant every earlier in merged[..done] {
      if @points[0] <= earlier < to { points.has(earlier) }
    }

    if points[points.size - 1] < x < to { points.push(x) }
  }

  points.push(to)
  Mesh { points, required: copy @required }
}

// A picked point has to be this share of its own size from both ends and every required point. Any
// closer, and rounding in the equations could put it on the wrong side of a jump there, or swamp a
// term that's given its limit there. It's twice `seam_clearance`, since a call is never moved more
// than halfway across its piece.
const picked_clearance = 2.0 * seam_clearance

fn Mesh.is_clear(self, x: F64) -> Bool {
  room = picked_clearance * x.abs()
  if x - room <= @points[0] or x + room >= @points[@points.size - 1] { return false }

  nearest = @required.get(@required.partition_point(stop => stop < x - room)) else return true
  nearest > x + room
}

pub spec fn Mesh.spans(self, from: F64, to: F64, required: [F64]) -> Bool {
  @points[0] == from and @points[@points.size - 1] == to and every x in required { @points.has(x) }
}

// A mesh that has all of another's points has all of those that the other was required to have.
pub proof fn finer_still_spans(coarse: Mesh, finer: Mesh, from: F64, to: F64, required: [F64]) {
  require coarse.spans(from, to, required)
  require finer.spans(coarse.points[0], coarse.points[coarse.points.size - 1], coarse.points)
  claim finer.spans(from, to, required)
}

pub fn Mesh.covers(self, x: F64) -> Bool { @points[0] <= x <= @points[@points.size - 1] }

pub spec fn Mesh.has_ends_of(self, other: Mesh) -> Bool {
  @points[0] == other.points[0] and @points[@points.size - 1] == other.points[other.points.size - 1]
}

pub fn Mesh.piece_count(self) -> Size { @points.size - 1 }

pub fn Mesh.length(self) -> F64 { @points[@points.size - 1] - @points[0] }

pub fn Mesh.width(self, piece: Size) -> F64 {
  require piece < @piece_count()

  @points[piece + 1] - @points[piece]
}

// Returns the x that's a fraction `t` of the way along a piece. Both ends are exact.
pub fn Mesh.x_at(self, piece: Size, t: F64) -> F64 {
  require piece < @piece_count()

  if t == 1.0 { @points[piece + 1] } else { @points[piece] + t * @width(piece) }
}

pub fn Mesh.is_required(self, point: Size) -> Bool {
  require point < @points.size

  x = @points[point]
  @required.get(@required.partition_point(stop => stop < x)) is some(stop) and stop == x
}

// How far along a piece x is, from 0 to 1.
pub spec fn Mesh.fraction(self, piece: Int, x: F64) -> F64 {
  require 0 <= piece < @points.size - 1

  (x - @points[piece]) / (@points[piece + 1] - @points[piece])
}

pub proof fn fraction_is_exact_at_ends(mesh: Mesh, piece: Size, x: F64) {
  require piece < mesh.piece_count()
  claim mesh.width(piece).is_finite()
  claim if x == mesh.points[piece] { mesh.fraction(piece, x) == 0.0 }
  claim if x == mesh.points[piece + 1] { mesh.fraction(piece, x) == 1.0 }

  points = mesh.points
  part_is_no_longer(points[0], points[piece], points[piece + 1], points[points.size - 1])
  prove points[piece + 1] - points[piece] > 0.0
  prove if x == points[piece + 1] { x - points[piece] == points[piece + 1] - points[piece] }
}

// Returns the piece that x is in and how far along it x is, from 0 to 1. A point that two pieces
// share belongs to the later one.
pub fn Mesh.locate(self, x: F64) -> (Size, F64) {
  claim result.0 < @piece_count()
  claim if @covers(x) {
    @points[result.0] <= x <= @points[result.0 + 1]
      and (x < @points[result.0 + 1] or result.0 == @piece_count() - 1)
  }

  claim identical(result.1, @fraction(result.0, x))

  piece = @points[1..@points.size - 1].partition_point(point => point <= x)
  (piece, (x - @points[piece]) / @width(piece))
}

// A residual that's NaN is over every tolerance.
pub fn is_over(residual: F64, tolerance: F64) -> Bool { not residual <= tolerance }

// Returns this mesh with a new point in the middle of each piece that's over tolerance.
pub fn Mesh.refined(self, residuals: [F64], tolerance: F64, max_points: Int) -> Mesh fails Error {
  require residuals.size == @points.size - 1

  spec wanted = @points.size + residuals.count(residual => is_over(residual, tolerance))

  claim if wanted > max_points { fails :mesh_limit(_) } else { succeeds or fails :too_narrow(_) }
  claim if fails :mesh_limit(worst) {
    worst.residual.is_nan() or every residual in residuals { residual <= worst.residual }
  }

  claim if succeeds { result.points.size == wanted }
  claim if succeeds and residuals.any(residual => is_over(residual, tolerance)) {
    result.points.size > @points.size
  }

  claim if succeeds { result.spans(@points[0], @points[@points.size - 1], @points) }
  claim if succeeds { identical(result.required, @required) }

  // Nothing is put inside a piece that's within tolerance.
  claim if succeeds {
    every i, residual in residuals {
      if residual <= tolerance {
        every x in result.points { not @points[i] < x < @points[i + 1] }
      }
    }
  }

  if @points.size + residuals.count(residual => is_over(residual, tolerance)) > max_points {
    fail :mesh_limit(@worst_misfit(residuals))
  }

  var points: List<F64> = [@points[0]]
  for piece, residual in residuals {
    // This shows, without a count, that the mesh grows. An importer's build needs that to see
    // quickly that solving ends.
    invariant points.size >= 1 + piece
      and (points.size >= 2 + piece or every i in 0..piece { not is_over(residuals[i], tolerance) })

    // Each piece so far has added its end, and its middle too if it was over tolerance.
    invariant points.size == 1 + piece + residuals[..piece].count(r => is_over(r, tolerance))
    invariant is_increasing(points) and points[0] == @points[0]
    invariant points[points.size - 1] == @points[piece]

    // Later points go further right, so a piece that was left whole stays whole.
    invariant every i in 0..piece {
      if residuals[i] <= tolerance {
        every x in points { not @points[i] < x < @points[i + 1] }
      }
    }

    from = @points[piece]
    to = @points[piece + 1]
    if is_over(residual, tolerance) {
      middle = @x_at(piece, 0.5)
      if not from < middle < to { fail :too_narrow(Misfit { from, to, residual }) }
      points.push(middle)
    }

    points.push(to)
  }

  Mesh { points, required: copy @required }
}

// Returns this mesh with a new point in the middle of each piece that has room for one.
pub fn Mesh.halved(self) -> Mesh {
  claim result.spans(@points[0], @points[@points.size - 1], @points)
  claim identical(result.required, @required)

  var points: List<F64> = [@points[0]]
  for piece in 0..@piece_count() {
    invariant is_increasing(points) and points[0] == @points[0]
    invariant points[points.size - 1] == @points[piece]

    middle = @x_at(piece, 0.5)
    if @points[piece] < middle < @points[piece + 1] { points.push(middle) }
    points.push(@points[piece + 1])
  }

  Mesh { points, required: copy @required }
}

fn Mesh.worst_misfit(self, residuals: [F64]) -> Misfit {
  require residuals.size == @piece_count()

  // It's one of the pieces, and any tolerance that it meets is met by all of them.
  claim any piece, residual in residuals {
    identical(result, Misfit { from: @points[piece], to: @points[piece + 1], residual })
  }

  claim result.residual.is_nan() or every residual in residuals { residual <= result.residual }

  piece = residuals.find_where(residual => residual.is_nan())
    else residuals.find_max_by(residual => residual)
    else never
  Misfit { from: @points[piece], to: @points[piece + 1], residual: residuals[piece] }
}
