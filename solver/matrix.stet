// Small dense matrices, and their QR factorization by Householder reflections.

must not panic

import math

// The cells are stored a column at a time.
pub type Matrix { pub readonly rows: Size, pub readonly columns: Size, cells: List<F64> }
  where cells.size == rows * columns

pub fn Matrix.zeros(rows: Size, columns: Size) -> Matrix {
  claim result.rows == rows and result.columns == columns

  // More cells than an Int can count wouldn't fit in memory.
  count = rows.checked_mul(columns) else out_of_memory()
  Matrix { rows, columns, cells: List.filled(count, 0.0) }
}

pub fn Matrix.column(self, column: Size) -> edit [F64] {
  require column < @columns

  @cells.chunk(column, @rows)
}

pub fn Matrix.is_finite(self) -> Bool { @cells.all(cell => cell.is_finite()) }

// A matrix whose first `pivots` columns have been made upper triangular. Each reflection is stored
// in the cells that it cleared, and `swaps` has the row that was moved up for each.
pub type Reduced { matrix: Matrix, pivots: Size, swaps: List<Size> }
  where pivots <= matrix.rows
    and pivots <= matrix.columns
    and swaps.size == pivots
    and swaps.all(row => row < matrix.rows)

// Says whether it came from a matrix of this size, with this many unknowns eliminated.
pub fn Reduced.has_shape(self, rows: Int, columns: Int, pivots: Int) -> Bool {
  @matrix.rows == rows and @matrix.columns == columns and @pivots == pivots
}

pub fn Reduced.is_square(self, size: Int) -> Bool { @has_shape(size, size, size) }

// Returns none if those columns are linearly dependent, as far as rounding lets us tell.
pub fn Matrix.reduce(take self, pivots: Size) -> Reduced? {
  require pivots <= @rows, pivots <= @columns
  claim if result is some(reduced) {
    reduced.has_shape((old self).rows, (old self).columns, pivots)
  }

  var matrix = take self, swaps = List<Size>()
  rows = matrix.rows
  for pivot in 0..pivots {
    // With the largest cell on the diagonal, a row of tiny cells isn't swamped by the rounding of
    // the others. A solution that grows by many powers of ten has such rows.
    largest = matrix.column(pivot)[pivot..].find_max_by(cell => cell.abs()) else never
    swaps.push(pivot + largest)
    for j in pivot..matrix.columns { matrix.column(j).swap(pivot, pivot + largest) }

    if not make_reflection(edit matrix.column(pivot), pivot) { return none }
    matrix.cells.edit_split((pivot + 1) * rows, (edit done, edit later) => {
      tail = done[pivot * rows + pivot + 1..]
      for i in 0..later.size / rows { reflect(tail, edit later.chunk(i, rows)[pivot..]) }
    })
  }

  Reduced { matrix, pivots, swaps }
}

fn length(vector: [F64]) -> F64 { math.dot(vector, vector).sqrt() }

// Replaces the column's cell on the diagonal by its reflected value, and the cells below it by the
// tail of the reflection's normal, whose head is 1. Returns false if there's no pivot to be had.
fn make_reflection(edit column: [F64], pivot: Size) -> Bool {
  require pivot < column.size

  remaining = length(column[pivot..])
  if not remaining > 16.0 * F64.epsilon() * length(column) { return false }

  diagonal = -remaining.copysign(column[pivot])
  head = column[pivot] - diagonal
  column[pivot] = diagonal
  for edit cell in column[pivot + 1..] { cell /= head }
  true
}

fn reflect(tail: [F64], edit vector: [F64]) {
  require vector.size == tail.size + 1

  amount = 2.0 * (vector[0] + math.dot(tail, vector[1..])) / (1.0 + math.dot(tail, tail))
  vector[0] -= amount
  subtract_multiple(edit vector[1..], amount, tail)
}

fn subtract_multiple(edit target: [F64], factor: F64, source: [F64]) {
  require target.size == source.size

  for i, x in source { target[i] -= factor * x }
}

// Returns the part of a later column that's below the triangle. These cells make up the equations
// that are left once the first unknowns have been eliminated.
pub fn Reduced.leftover(self, column: Size) -> [F64] {
  require @pivots <= column < @matrix.columns

  @matrix.column(column)[@pivots..]
}

// Does to a right-hand side what was done to the matrix's rows.
pub fn Reduced.transform(self, edit side: [F64]) {
  require side.size == @matrix.rows

  for pivot, row in @swaps {
    side.swap(pivot, row)
    reflect(@matrix.column(pivot)[pivot + 1..], edit side[pivot..])
  }
}

// Moves unknowns that have been found, starting at `first_column`, to the right-hand side.
pub fn Reduced.substitute(self, edit side: [F64], first_column: Size, known: [F64]) {
  require side.size == @pivots, first_column + known.size <= @matrix.columns

  for i, value in known {
    subtract_multiple(edit side, value, @matrix.column(first_column + i)[..@pivots])
  }
}

// Replaces the first rows of a transformed right-hand side by the first unknowns.
pub fn Reduced.solve_triangle(self, edit side: [F64]) {
  require side.size == @pivots

  for pivot in reverse 0..@pivots {
    column = @matrix.column(pivot)
    value = side[pivot] / column[pivot]
    side[pivot] = value
    subtract_multiple(edit side[..pivot], value, column[..pivot])
  }
}
