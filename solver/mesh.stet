// The points that divide the interval into pieces. Piece i runs from point i to point i + 1.

import ./errors { Error }

pub type Mesh { pub readonly points: List<F64> }
  claim @points.size >= 2 and is_increasing(@points)

pub spec fn is_increasing(points: [F64]) -> Bool {
  every j in 0..points.size {
    every i in 0..j { points[i] < points[j] }
  }
}

// Returns the first mesh, which has about `pieces` pieces. They're spaced evenly between each two
// required points, since laying one grid over the whole interval would leave slivers beside them.
pub fn Mesh.new(from: F64, to: F64, required: [F64], pieces: Size) -> Mesh fails Error {
  claim if succeeds { result.spans(from, to, required) }

  if not (from < to and (to - from).is_finite()) { fail :bad_interval }
  if required.first_where(x => not from <= x <= to) is some(x) { fail :bad_required_point(x) }

  var points: List<F64> = [from]
  stops = required.sorted()
  for done, stop in stops {
    invariant points.size >= 1 and is_increasing(points) and points[0] == from
    invariant points[points.size - 1] == if done == 0 { from } else { stops[done - 1] }
    invariant every x in stops[..done] { points.has(x) }

    extend_evenly(edit points, stop, to - from, pieces)
  }

  extend_evenly(edit points, to, to - from, pieces)
  Mesh { points }
}

// Carries the points on to `stop`, with this stretch's share of the pieces.
fn extend_evenly(edit points: List<F64>, stop: F64, length: F64, pieces: Size) {
  proved require points.size >= 1 and is_increasing(points) and points[points.size - 1] <= stop

  claim points.size >= (old points).size and is_increasing(points)
  claim points[0] == (old points)[0] and points[points.size - 1] == stop
  claim every x in old points { points.has(x) }

  start = points[points.size - 1]
  if start == stop { return }

  share = ((stop - start) / length * F64(pieces)).round().to_int() else panic("it's finite")
  for i in 1..share {
    x = start + (stop - start) * (F64(i) / F64(share))

    // In a very short stretch, neighbors can round to the same number.
    if points[points.size - 1] < x < stop { points.push(x) }
  }

  points.push(stop)
}

pub spec fn Mesh.spans(self, from: F64, to: F64, required: [F64]) -> Bool {
  @points[0] == from and @points[@points.size - 1] == to and every x in required { @points.has(x) }
}

pub fn Mesh.piece_count(self) -> Size { @points.size - 1 }
