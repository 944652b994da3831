// Picks a few points from a starting mesh, so that they're dense where it is.

must not panic

// Returns at most `pieces + 1` of the points that are in the interval, in order. A `pieces` of 0
// counts as 1.
pub fn pick(starting_mesh: [F64], from: F64, to: F64, pieces: Size) -> List<F64> {
  thinned(candidates(starting_mesh, from, to), max(pieces, 1))
}

// Returns the points that are in the interval, in order and without repeats.
fn candidates(starting_mesh: [F64], from: F64, to: F64) -> List<F64> {
  // The equations can tell -0 from 0, so which of them is kept mustn't depend on their order.
  var points = starting_mesh.filter(x => from <= x <= to).map(x => if x == 0.0 { 0.0 } else { x })
  points.sort()
  points.dedup()
  points
}

// Keeps the first point and the last, and skips about as many between each two that it keeps.
fn thinned(points: [F64], pieces: Size) -> List<F64> {
  require pieces >= 1

  last = points.size - 1
  if last <= pieces { return copy points }
  List.filled_by(pieces + 1, i => points[last.mul_div(i, pieces, :floor) else never])
}
