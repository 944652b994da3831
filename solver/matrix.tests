import random

fn of_rows(rows: [[F64; 3]]) -> Matrix {
  var matrix = Matrix.zeros(rows.size, 3)
  for i, row in rows {
    for j, cell in row { matrix.column(j)[i] = cell }
  }

  matrix
}

test "a square system gives back the unknowns that it was made from" (seed: u32, extra: u8) {
  size = 1 + Int(extra) % 7
  var rng = random.new(seed), matrix = Matrix.zeros(size, size), side = List.filled(size, 0.0)
  for j in 0..size {
    for i in 0..size {
      // The large cells keep it well conditioned, and are off the diagonal.
      cell = rng.float() - 0.5 + if i == (j + 1) % size { 5.0 } else { 0.0 }
      matrix.column(j)[i] = cell
      side[i] += cell * F64(j + 1)
    }
  }

  reduced = matrix.reduce(size) else panic("it's not singular")
  reduced.transform(edit side)
  reduced.solve_triangle(edit side)
  for j, value in side { expect value.is_near(F64(j + 1), 1e-12) }
}

test "eliminating two unknowns leaves an equation for the third" {
  matrix = of_rows([[0.0, 2.0, 1.0], [1.0, 1.0, 1.0], [3.0, 0.0, -2.0]])
  reduced = matrix.reduce(2) else panic("it's not singular")
  var side = [7.0, 6.0, -3.0]
  reduced.transform(edit side)
  third = side[2] / reduced.leftover(2)[0]
  reduced.substitute(edit side[..2], 2, [third])
  reduced.solve_triangle(edit side[..2])
  expect side[0].is_near(1.0, 1e-14) and side[1].is_near(2.0, 1e-14) and third.is_near(3.0, 1e-14)
}

test "dependent columns are reported, but a small one is fine" {
  expect of_rows([[1.0, 2.0, 3.0], [4.0, 5.0, 6.0], [7.0, 8.0, 9.0]]).reduce(3) is none
  expect Matrix.zeros(2, 2).reduce(1) is none
  expect of_rows([[1.0, 2.0, 3e-40], [4.0, 5.0, 6e-40], [7.0, 8.0, 0.0]]).reduce(3) is not none
}
