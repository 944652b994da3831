// Tells problems whose layers are far thinner than the first mesh's pieces from singular ones.
// test/large.stet solves some of them in full.

import bvp { Error, Options, Solution }

fn layer(thickness: F64, options: Options) -> Solution {
  bvp.solve(
    0.0,
    1.0,
    (_, y, _) => [y[1], -y[1] / thickness],
    (left, right, _) => [left[0], right[0] - 1.0],
    x => [x, 1.0],
    options: options,
  )
}

test "a thin layer runs out of points, and isn't called singular" {
  expect layer(each(1e-7, 5e-8, 3e-8, 1e-9), Options { max_points: 50 }) fails Error.mesh_limit(_)
}

test "a curve whose level is free is singular" {
  bend = each(0.0, 1.0)
  expect bvp.solve(
    0.0,
    1.0,
    (_, y, _) => [y[1], bend],
    (left, right, _) => [left[1], right[1]],
    _ => [0.0, 0.0],
  ) fails Error.singular
}
