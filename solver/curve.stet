// A continuous curve made of cubic pieces.

import ./cubic { Cubic, Slopes }
import ./mesh { Mesh }

// `values` has `dimension` numbers for each point, and `slopes` has as many for each piece. Two
// neighboring pieces read the same value where they meet, so the curve can't have a gap.
pub data Curve { mesh: Mesh, dimension: Size, values: List<F64>, slopes: List<Slopes> }

pub fn Curve.at_point(self, point: Size) -> [F64] { @values.chunk(point, @dimension) }

pub fn Curve.cubic(self, piece: Size, component: Size) -> Cubic {
  at = piece * @dimension + component
  Cubic {
    width: @mesh.width(piece),
    start: @values[at],
    end: @values[at + @dimension],
    slopes: @slopes[at],
  }
}

pub fn Curve.in_piece(self, piece: Size, t: F64) -> List<F64> {
  List.filled_by(@dimension, component => @cubic(piece, component).value(t))
}

// Returns none if x is outside the mesh.
pub fn Curve.at(self, x: F64) -> List<F64>? {
  (piece, t) = try @mesh.locate(x)
  @in_piece(piece, t)
}

// Returns none if x is outside the mesh.
pub fn Curve.slope_at(self, x: F64) -> List<F64>? {
  (piece, t) = try @mesh.locate(x)
  List.filled_by(@dimension, component => @cubic(piece, component).slope(t))
}

// Returns the values at each point of another mesh over the same interval.
pub fn Curve.sampled(self, other: Mesh) -> List<F64> {
  other.points.flat_map(x => @at(x) else panic("the meshes have the same ends"))
}
