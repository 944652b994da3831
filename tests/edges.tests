// Solves problems whose solutions touch the edge of where their equations are defined.

import bvp { Options, Solution }

// A tank that fills from empty, and spills over a weir.
fn tank(inflow: F64) -> Solution {
  bvp.solve(
    0.0,
    1.0,
    (_, y, _) => [inflow - y[0].pow(1.5)],
    (left, _, _) => [left[0]],
    x => [x],
    options: Options { accuracy: 1e-10 },
  )
}

test "a tank's level is within its estimate" {
  (inflow, level) = each((2.0, 1.269054299286), (14.0, 5.592181586809), (75.0, 17.739976559591))
  solution = tank(inflow)
  expect solution.at(1.0)[0].is_near(level, solution.errors[0])
}
