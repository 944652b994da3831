// Says where the equations are called near a required point.
//
// They may jump at such a point, as they do where a rod changes from copper to steel, and each
// piece has to see only its own side of the jump. `sample_x` sees to that by moving a call in two
// steps.
//
// 1. A *seam* is a point that calls keep clear of. They're made a few rounding errors inside the
//    piece instead. Each required point between two pieces is a seam. A required end is one too,
//    unless the equations just inside it can't be trusted.
// 2. A *skip* is for a jump that rounding has moved further than that, as `x + 1 < 1` moves one
//    from 0 to -5.6e-17. It's a stretch to one side of a seam, which may cover several narrow
//    pieces. A call that falls in it is made at its far end.
//
//          seam       after step 1       moved jump       after step 2
//           |--------------x-----------------:-----------------x
//           |<--------------------- skip --------------------->|
//
// Which ends are seams, and where there are skips, depends on the equations. So probe.stet tries
// them on each new mesh, before Newton's method starts, and the mesh keeps the `Seams` that it
// finds.

part of mesh

// How far a call keeps from a seam, as a share of the seam's x or the piece's width, whichever is
// larger.
const seam_clearance = 4.0 * F64.epsilon()

// How far a jump may be from its required point, as a share of the interval's larger end. README.md
// promises this limit.
const jump_reach = 4.0 * F64.epsilon()

// Which of the interval's ends are seams, and the skips, in order.
pub data Seams { at_start: Bool = false, at_end: Bool = false, skips: List<Skip> = [] }

// The stretch between the seam at `point` and `beyond`, which may be to either side of it.
pub data Skip { point: F64, beyond: F64 }

pub fn Mesh.with_seams(self, take seams: Seams) -> Mesh {
  // An importer's build proves guards from the first of these, and can't read the second.
  claim identical(result.points, @points)
  claim result.is_same_but_for_seams(self)

  Mesh { ..self, seams }
}

// Says that two meshes have the same points, and the same record of which ones were required.
pub spec fn Mesh.is_same_but_for_seams(self, other: Mesh) -> Bool {
  identical(@points, other.points) and identical(@required, other.required)
}

pub fn Mesh.is_seam(self, point: Size) -> Bool {
  require point < @points.size

  if point == 0 { return @seams.at_start }
  if point == @piece_count() { @seams.at_end } else { @is_required(point) }
}

// Returns the x at which to call the equations for a place in a piece. Between two seams with no
// number between them, every place gets the first, unless that's the interval's start.
pub fn Mesh.sample_x(self, piece: Size, t: F64) -> F64 {
  require piece < @piece_count()

  @past_skips(@clear_of_seams(piece, t))
}

fn Mesh.clear_of_seams(self, piece: Size, t: F64) -> F64 {
  require piece < @piece_count()

  from = @points[piece]
  to = @points[piece + 1]
  if t == 1.0 and not @is_seam(piece + 1) { return to }

  var x = @x_at(piece, t)
  if @is_seam(piece) { x = max(x, just_inside(from, to)) }
  if @is_seam(piece + 1) { x = min(x, just_inside(to, from)) }
  if @seams.at_start and x == @points[0] { to } else { x }
}

// Returns an x that's a few rounding errors from one end of a piece, toward the other.
fn just_inside(end: F64, other: F64) -> F64 {
  width = (other - end).abs()
  nudge = min(seam_clearance * max(end.abs(), width), width / 2.0)
  x = if end < other { end + nudge } else { end - nudge }
  if x == end { end.nextafter(other) } else { x }
}

fn Mesh.past_skips(self, x: F64) -> F64 {
  skips = @seams.skips
  next = skips.partition_point(skip => max(skip.point, skip.beyond) <= x)
  if skips.get(next) is some(skip) and min(skip.point, skip.beyond) < x { skip.beyond } else { x }
}

// Returns an x two floats past the reach of a required point's jump, on the side that `neighbor` is
// on. But it stays in the interval, and goes at most halfway to the next required point.
pub fn Mesh.past_any_jump(self, point: F64, neighbor: F64) -> F64 {
  (from, to) = (@points[0], @points[@points.size - 1])
  reach = jump_reach * max(from.abs(), to.abs())
  if neighbor > point {
    next = @required.get(@required.partition_point(stop => stop <= point))
    limit = next.map(stop => point + (stop - point) / 2.0) else to
    min(point + reach, limit).nextafter(limit).nextafter(limit)
  } else {
    last = @required.get(@required.partition_point(stop => stop < point) - 1)
    limit = last.map(stop => stop + (point - stop) / 2.0) else from
    max(point - reach, limit).nextafter(limit).nextafter(limit)
  }
}
