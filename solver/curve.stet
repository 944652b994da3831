// A continuous curve made of cubic pieces.

must not panic

import ./calls { all_finite }
import ./cubic { Cubic, Slopes, ends_exactly, starts_exactly }
import ./mesh { Mesh, fraction_is_exact_at_ends }

// `values` has `dimension` numbers for each point, and `slopes` has as many for each piece. Two
// neighboring pieces read the same value where they meet, so the curve can't have a gap.
pub data Curve { mesh: Mesh, dimension: Size, values: List<F64>, slopes: List<Slopes> }
  where dimension >= 1
    and values.size == mesh.points.size * dimension
    and slopes.size == (mesh.points.size - 1) * dimension

pub fn Curve.is_finite(self) -> Bool {
  all_finite(@values) and @slopes.all(slopes => slopes.is_finite())
}

pub fn Curve.at_point(self, point: Size) -> [F64] {
  require point < @mesh.points.size

  @values.chunk(point, @dimension)
}

pub fn Curve.cubic(self, piece: Size, component: Size) -> Cubic {
  require piece < @mesh.piece_count(), component < @dimension

  at = piece * @dimension + component
  Cubic {
    width: @mesh.width(piece),
    start: @values[at],
    end: @values[at + @dimension],
    slopes: @slopes[at],
  }
}

pub fn Curve.in_piece(self, piece: Size, t: F64) -> List<F64> {
  require piece < @mesh.piece_count()
  claim result.size == @dimension
  claim every i in 0..@dimension { identical(result[i], @cubic(piece, i).polynomial(t)) }

  List.filled_by(@dimension, component => @cubic(piece, component).value(t))
}

// Says that these are the values at x of every piece that has x in it or at either of its ends. A
// curve whose values all satisfy this is continuous, since each piece is.
pub spec fn Curve.agrees_with_pieces(self, x: F64, values: [F64]) -> Bool {
  values.size == @dimension and every piece in 0..@mesh.piece_count() {
    if @mesh.points[piece] <= x <= @mesh.points[piece + 1] {
      every i in 0..@dimension {
        expected = @cubic(piece, i).polynomial(@mesh.fraction(piece, x))
        values[i] == expected or identical(values[i], expected)
      }
    }
  }
}

proof fn pieces_join(curve: Curve, later: Size, i: Size, x: F64) {
  require curve.is_finite(), 0 < later < curve.mesh.piece_count(), i < curve.dimension
  require x == curve.mesh.points[later]
  claim curve.cubic(later - 1, i).polynomial(curve.mesh.fraction(later - 1, x))
    == curve.cubic(later, i).polynomial(curve.mesh.fraction(later, x))

  fraction_is_exact_at_ends(curve.mesh, later - 1, x)
  fraction_is_exact_at_ends(curve.mesh, later, x)

  // Both pieces read the same stored value, and each gives it back exactly.
  prove identical(curve.cubic(later - 1, i).end, curve.cubic(later, i).start)
  ends_exactly(curve.cubic(later - 1, i))
  starts_exactly(curve.cubic(later, i), curve.mesh.fraction(later, x))
}

// Returns none if x is outside the mesh.
pub fn Curve.at(self, x: F64) -> List<F64>? {
  if @mesh.covers(x) { @inside(x) } else { none }
}

// Returns the values at an x that's known to be in the mesh.
pub fn Curve.inside(self, x: F64) -> List<F64> {
  claim result.size == @dimension
  claim if @is_finite() and @mesh.covers(x) { @agrees_with_pieces(x, result) }

  (piece, t) = @mesh.locate(x)

  prove every i in 0..@dimension {
    if @is_finite() and piece > 0 and x == @mesh.points[piece] {
      @cubic(piece - 1, i).polynomial(@mesh.fraction(piece - 1, x))
        == @cubic(piece, i).polynomial(t)
    }
  } by {
    pieces_join(self, piece, i, x)
  }

  @in_piece(piece, t)
}

// Says that these are the slopes of the piece that x is in. Where two meet, that's the later one.
pub spec fn Curve.has_slopes(self, x: F64, scales: [F64], slopes: [F64]) -> Bool {
  require scales.size >= @dimension

  last = @mesh.piece_count() - 1
  slopes.size == @dimension and every piece in 0..@mesh.piece_count() {
    if @mesh.points[piece] <= x and (x < @mesh.points[piece + 1] or piece == last) {
      every i in 0..@dimension {
        identical(slopes[i], @cubic(piece, i).slope(@mesh.fraction(piece, x), scales[i]))
      }
    }
  }
}

// Returns none if x is outside the mesh.
pub fn Curve.slope_at(self, x: F64, scales: [F64]) -> List<F64>? {
  require scales.size >= @dimension
  claim (result is not none) == @mesh.covers(x)
  claim if result is some(slopes) { @has_slopes(x, scales, slopes) }

  if not @mesh.covers(x) { return none }
  (piece, t) = @mesh.locate(x)
  List.filled_by(@dimension, component => @cubic(piece, component).slope(t, scales[component]))
}

// Returns the values at each point of another mesh over the same interval.
pub fn Curve.sampled(self, other: Mesh) -> List<F64> {
  claim result.size == other.points.size * @dimension

  var values = List<F64>()
  for x in other.points { values.append(@inside(x)) }

  values
}
