// Picks a few points from a starting mesh, so that they're dense where it is.

must not panic

import ./mesh { is_increasing }

// Returns at most `pieces + 1` of the points that are in the interval, in order. A `pieces` of 0
// counts as 1.
pub fn pick(starting_mesh: [F64], from: F64, to: F64, pieces: Size) -> List<F64> {
  spec numbered = candidates(starting_mesh, from, to)
  spec n = numbered.size - 1
  spec m = if pieces == 0 { 1 } else { pieces }

  claim if n <= m { identical(result, numbered) }
  claim if n > m {
    result.size == m + 1 and every i, x in result { identical(x, numbered[i * n / m]) }
  }

  thinned(candidates(starting_mesh, from, to), max(pieces, 1))
}

// Two starting meshes with the same points give the same picks, whatever their order and repeats.
pub proof fn order_is_ignored(one: [F64], other: [F64], from: F64, to: F64, pieces: Size) {
  require every x in one { other.has(x) }
  require every x in other { one.has(x) }
  claim identical(pick(one, from, to, pieces), pick(other, from, to, pieces))

  same_members_sorted(candidates(one, from, to), candidates(other, from, to), (a, b) => a < b)
}

// Returns the points that are in the interval, in order and without repeats.
fn candidates(starting_mesh: [F64], from: F64, to: F64) -> List<F64> {
  claim is_increasing(result)
  claim every x in result { from <= x <= to and starting_mesh.has(x) }
  claim every x in starting_mesh {
    if from <= x <= to { result.has(x) }
  }

  claim every x in result { not identical(x, -0.0) }

  // The equations can tell -0 from 0, so which of them is kept mustn't depend on their order.
  var points = starting_mesh.filter(x => from <= x <= to).map(x => if x == 0.0 { 0.0 } else { x })
  points.sort()
  points.dedup()
  points
}

// Keeps the first point and the last, and skips about as many between each two that it keeps.
fn thinned(points: [F64], pieces: Size) -> List<F64> {
  require pieces >= 1

  last = points.size - 1
  if last <= pieces { return copy points }
  List.filled_by(pieces + 1, i => points[last.mul_div(i, pieces, :floor) else never])
}
