import random

// A system written out plainly, with one matrix for each piece.
type System { dimension: Size, pieces: List<Matrix>, conditions: Matrix }

fn System.factor(self, magnitudes: [F64]) -> Factors? {
  var chain = Chain.new(@dimension, copy magnitudes)
  for rows in @pieces {
    if not chain.add_piece(rows) { return none }
  }

  chain.close(@conditions)
}

fn System.times(self, unknowns: [F64]) -> List<F64> {
  n = @dimension
  last = @pieces.size * n
  constants = unknowns[last + n..]
  var side = List<F64>()
  for i, rows in @pieces {
    side.append(times(rows, copy unknowns[i * n..(i + 2) * n] + constants))
  }

  side + times(@conditions, copy unknowns[..n] + unknowns[last..])
}

fn times(matrix: Matrix, vector: [F64]) -> List<F64> {
  var product = List.filled(matrix.rows, 0.0)
  for j, x in vector {
    for i, cell in matrix.column(j) { product[i] += cell * x }
  }

  product
}

fn matrix_by(rows: Size, columns: Size, cell: fn(Size, Size) -> F64) -> Matrix {
  var matrix = Matrix.zeros(rows, columns)
  for j in 0..columns {
    for i in 0..rows { matrix.column(j)[i] = cell(i, j) }
  }

  matrix
}

test "the answer satisfies every row of a random system" (seed: u32) {
  var rng = random.new(seed)
  n = 1 + rng.below(4)
  constants = rng.below(3)
  columns = 2 * n + constants
  system = System {
    dimension: n,
    pieces: List.filled_by(
      1 + rng.below(6),
      _ => matrix_by(n, columns, (_, _) => rng.float() - 0.5),
    ),
    conditions: matrix_by(n + constants, columns, (_, _) => rng.float() - 0.5),
  }

  side = system.times(List.filled_by((system.pieces.size + 1) * n + constants, _ => rng.float()))
  factors = system.factor(List.filled_by(n + constants, _ => 0.5 + rng.float()))
    else panic("a random system isn't singular")
  for i, value in system.times(factors.solve(side)) { expect value.is_near(side[i], 1e-11) }
}

// S. J. Wright, "A collection of problems for which Gaussian elimination with partial pivoting is
// unstable" (1993).
test "Wright's system, which ruins Gaussian elimination, is solved to full accuracy" {
  piece = [[-0.95, -0.3, 1.0, 0.0], [-0.3, -0.95, 0.0, 1.0]]
  system = System {
    dimension: 2,
    pieces: List.filled(400, matrix_by(2, 4, (i, j) => piece[i][j])),
    conditions: matrix_by(2, 4, (i, j) => if j % 2 == i { 1.0 } else { 0.0 }),
  }

  unknowns = List.filled_by(802, i => F64(i).sin())
  factors = system.factor([1.0, 1.0]) else panic("it's not singular")
  for i, value in factors.solve(system.times(unknowns)) { expect value.is_near(unknowns[i], 1e-12) }
}

test "conditions that leave the level free are singular" {
  level = matrix_by(1, 2, (_, j) => if j == 0 { -1.0 } else { 1.0 })
  conditions = each(level, Matrix.zeros(1, 2))
  expect System { dimension: 1, pieces: List.filled(20, level), conditions }.factor([1.0]) is none
}
