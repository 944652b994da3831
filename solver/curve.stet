// A continuous curve made of cubic pieces.

must not panic

import ./calls { all_finite }
import ./cubic { Cubic, Slopes }
import ./mesh { Mesh }

// `values` has `dimension` numbers for each point, and `slopes` has as many for each piece. Two
// neighboring pieces read the same value where they meet, so the curve can't have a gap.
pub data Curve { mesh: Mesh, dimension: Size, values: List<F64>, slopes: List<Slopes> }
  where dimension >= 1
    and values.size == mesh.points.size * dimension
    and slopes.size == (mesh.points.size - 1) * dimension

pub fn Curve.is_finite(self) -> Bool {
  all_finite(@values) and @slopes.all(slopes => slopes.is_finite())
}

pub fn Curve.at_point(self, point: Size) -> [F64] {
  require point < @mesh.points.size

  @values.chunk(point, @dimension)
}

pub fn Curve.cubic(self, piece: Size, component: Size) -> Cubic {
  require piece < @mesh.piece_count(), component < @dimension

  at = piece * @dimension + component
  Cubic {
    width: @mesh.width(piece),
    start: @values[at],
    end: @values[at + @dimension],
    slopes: @slopes[at],
  }
}

pub fn Curve.in_piece(self, piece: Size, t: F64) -> List<F64> {
  require piece < @mesh.piece_count()
  claim result.size == @dimension

  List.filled_by(@dimension, component => @cubic(piece, component).value(t))
}

// Returns none if x is outside the mesh.
pub fn Curve.at(self, x: F64) -> List<F64>? {
  claim (result is not none) == @mesh.covers(x)
  claim if result is some(values) { values.size == @dimension }

  (piece, t) = try @mesh.locate(x)
  @in_piece(piece, t)
}

// Returns the values at an x that's known to be in the mesh.
pub fn Curve.inside(self, x: F64) -> List<F64> {
  proved require @mesh.covers(x)
  claim result.size == @dimension
  claim identical(@at(x), some(result))

  @at(x) else never
}

// Returns none if x is outside the mesh.
pub fn Curve.slope_at(self, x: F64) -> List<F64>? {
  claim (result is not none) == @mesh.covers(x)
  claim if result is some(slopes) { slopes.size == @dimension }

  (piece, t) = try @mesh.locate(x)
  List.filled_by(@dimension, component => @cubic(piece, component).slope(t))
}

// Returns the values at each point of another mesh over the same interval.
pub fn Curve.sampled(self, other: Mesh) -> List<F64> {
  proved require @mesh.has_ends_of(other)
  claim result.size == other.points.size * @dimension

  var values = List<F64>()
  for done, x in other.points {
    invariant values.size == done * @dimension

    values.append(@inside(x))
  }

  values
}
