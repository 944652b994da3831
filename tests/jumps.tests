// Checks jumps that rounding has moved off their required points.

import bvp { Error, Options, Solution }

// y'' = material(x) y, from y(-1) = 0 to y(1) = 1.
fn rod(material: fn(F64) -> F64, options: Options) -> Solution {
  bvp.solve(
    -1.0,
    1.0,
    (x, y, _) => [y[1], material(x) * y[0]],
    (left, right, _) => [left[0], right[0] - 1.0],
    _ => [0.0, 0.0],
    options: options,
  )
}

const at_zero = Options { required_points: [0.0] }

test "a rod's material may be chosen by the distance from its end" {
  options = each(
    Options { ..at_zero, tolerance: 1e-6 },
    Options { ..at_zero, starting_pieces: 40 },
    Options { ..at_zero, accuracy: 1e-8 },
  )
  expect rod(x => if x + 1.0 < 1.0 { 1.0 } else { 4.0 }, options)
    .at(0.0)[0]
    .is_near(0.1627791, 1e-6)
}

test "a rod may have twenty materials" {
  required_points = List.filled_by(21, i => -1.0 + F64(i) * 0.1)
  solution = rod(x => 1.0 + ((x + 1.0) / 0.1).floor(), Options { required_points })
  expect solution.at(0.0)[0].is_near(0.023941, 2e-6)
}

// y' = slope(x) from -1 to 1, with y(-1) = 0.
fn rise(slope: fn(F64) -> F64, options: Options) -> Solution {
  bvp.solve(-1.0, 1.0, (x, _, _) => [slope(x)], (left, _, _) => [left[0]], _ => [0.0], [], options)
}

// Adding up tenths gives -1.4e-16 in place of 0.
test "a switch may be between its required point and a picked one" {
  var starting_mesh: List<F64> = [-1.0]
  for i in 0..20 { starting_mesh.push(starting_mesh[i] + 0.1) }

  options = Options { ..at_zero, starting_mesh, starting_pieces: 20 }
  expect rise(x => if x + 1.0 < 1.0 { 0.0 } else { 1.0 }, options).at(1.0)[0].is_near(1.0, 1e-9)
}

test "a switch that's further off than rounding is a failure that says where it is" {
  place = each(1e-9, 1e-15, -1e-15)
  options = Options { ..at_zero, starting_pieces: 20 }
  expect rise(x => if x < place { 0.0 } else { 1.0 }, options) fails Error.too_narrow(misfit)
    and misfit.to == place
}
