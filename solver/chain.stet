// Solves the linear system of a Newton step, in time and memory proportional to the mesh's size.
//
// The unknowns are the values at each mesh point, followed by the constants. Each piece's equations
// tie one point to the next, and the conditions tie the first point to the last. Eliminating the
// points in order leaves a small system for the two ends and the constants.
//
// The elimination uses reflections. Gaussian elimination would be cheaper, but when a condition
// involves both ends its errors can grow exponentially along the mesh, even with pivoting.

must not panic

import ./matrix { Matrix, Reduced }

// The part of the system that has been factored so far.
//
// `magnitudes` has the typical size of each of a point's values, and then of each constant. The
// unknowns are divided by these, and each row by its largest cell, so that units don't matter.
pub type Chain {
  pub readonly dimension: Size,
  pub readonly magnitudes: List<F64>,
  row_sizes: List<F64>,

  // The columns of a link are for a piece's start, its end, the first point and the constants.
  links: List<Reduced>,
}
  where 1 <= dimension <= magnitudes.size
    and links.all(link => link.has_shape(2 * dimension, 2 * dimension + magnitudes.size, dimension))

pub fn Chain.row_count(self) -> Size { @row_sizes.size }

pub fn Chain.piece_count(self) -> Size { @links.size }

// A whole system. The columns of `ends` are for the last point, the first point and the constants.
pub type Factors { chain: Chain, ends: Reduced }
  where chain.row_sizes.size == chain.links.size * chain.dimension + chain.magnitudes.size
    and ends.is_square(chain.dimension + chain.magnitudes.size)

pub fn Factors.row_count(self) -> Size { @chain.row_count() }

pub fn Chain.new(dimension: Size, take magnitudes: List<F64>) -> Chain {
  require 1 <= dimension <= magnitudes.size
  claim result.dimension == dimension and result.magnitudes.size == (old magnitudes).size
  claim result.row_count() == 0 and result.piece_count() == 0

  Chain { dimension, magnitudes, row_sizes: [], links: [] }
}

// Adds the next piece's equations, whose columns are for its start, its end and the constants.
// Returns false if the system is singular.
pub fn Chain.add_piece(edit self, rows: Matrix) -> Bool {
  require rows.rows == @dimension, rows.columns == @dimension + @magnitudes.size
  claim @row_count() == (old self).row_count() + @dimension
  claim if result { @piece_count() == (old self).piece_count() + 1 }

  n = @dimension
  link = @stack(rows, 2 * n, 0, n).reduce(n) else return false
  @links.push(link)
  true
}

// Adds the conditions, whose columns are for the first point, the last point and the constants.
// Returns none if the system is singular.
pub fn Chain.close(take self, rows: Matrix) -> Factors? {
  require rows.rows == @magnitudes.size, rows.columns == @dimension + @magnitudes.size
  require @row_count() == @piece_count() * @dimension
  claim if result is some(factors) { factors.row_count() == (old self).row_count() + rows.rows }

  var chain = take self
  n = chain.dimension
  ends = try chain.stack(rows, n, n, 0).reduce(n + chain.magnitudes.size)
  Factors { chain, ends }
}

// Returns the equations that are left from the pieces so far, with `rows` scaled and put below
// them. The other arguments say at which columns of the result to put the first mesh point, and the
// two points that `rows` is about. The latest mesh point is at column 0.
fn Chain.stack(edit self, rows: Matrix, first_at: Size, left_at: Size, right_at: Size) -> Matrix {
  require rows.rows <= @magnitudes.size, rows.columns == @dimension + @magnitudes.size
  require @dimension <= first_at <= 2 * @dimension, left_at <= first_at, right_at <= first_at
  claim result.rows == @dimension + rows.rows and result.columns == first_at + @magnitudes.size
  claim @row_sizes.size == old @row_sizes.size + rows.rows

  n = @dimension
  var stacked = Matrix.zeros(n + rows.rows, first_at + @magnitudes.size)
  if @links.last() is some(link) {
    for j in 0..n { stacked.column(j)[..n].copy_from(link.leftover(n + j)) }
    for j in 0..@magnitudes.size {
      stacked.column(first_at + j)[..n].copy_from(link.leftover(2 * n + j))
    }
  } else {
    // To begin with, the latest point is the first point.
    for j in 0..n {
      stacked.column(j)[j] = 1.0
      stacked.column(first_at + j)[j] = -1.0
    }
  }

  for i in 0..rows.rows {
    var largest = F64.smallest_normal()  // This keeps a row of zeros from being divided by zero.
    for j in 0..rows.columns { largest = max(largest, @scaled_cell(rows, i, j).abs()) }
    @row_sizes.push(largest)

    for j in 0..rows.columns {
      column = if j < n {
        left_at + j
      } else if j < 2 * n {
        right_at + j - n
      } else {
        first_at + j - n
      }

      stacked.column(column)[n + i] = @scaled_cell(rows, i, j) / largest
    }
  }

  stacked
}

fn Chain.scaled_cell(self, rows: Matrix, row: Size, column: Size) -> F64 {
  require row < rows.rows, column < rows.columns, column < @dimension + @magnitudes.size

  rows.column(column)[row]
    * @magnitudes[if column < @dimension { column } else { column - @dimension }]
}

// Returns the unknowns. `side` has a number for each row, in the order that they were added.
pub fn Factors.solve(self, side: [F64]) -> List<F64> {
  require side.size == @row_count()
  claim result.size == side.size

  n = @chain.dimension
  var work = List.filled(n, 0.0)
  for i, value in side { work.push(value / @chain.row_sizes[i]) }

  last = @chain.links.size * n
  for piece, link in @chain.links { link.transform(edit work[piece * n..(piece + 2) * n]) }
  @ends.transform(edit work[last..])
  @ends.solve_triangle(edit work[last..])

  first_and_constants = work.split_off(last + n)
  for piece, link in reverse @chain.links {
    work.edit_split((piece + 1) * n, (edit earlier, edit later) => {
      edit point = earlier[piece * n..]
      link.substitute(edit point, n, later[..n])
      link.substitute(edit point, 2 * n, first_and_constants)
      link.solve_triangle(edit point)
    })
  }

  for i, edit value in work { value *= @chain.magnitudes[i % n] }
  for j in n..@chain.magnitudes.size { work.push(first_and_constants[j] * @chain.magnitudes[j]) }
  work
}
