// Tells problems whose layers are far thinner than the first mesh's pieces from singular ones.
// test/large.stet solves some of them in full.

import bvp { Error, Options, Solution }
import ./helpers { ten_to }
import ./problems { layer }

test "a thin layer runs out of points, and isn't called singular" {
  expect layer(each(1e-7, 5e-8, 3e-8, 1e-9), Options { max_points: 50 }) fails Error.mesh_limit(_)
}

test "a curve whose level is free is singular" {
  bend = each(0.0, 1.0)
  expect bvp.solve(
    0.0,
    1.0,
    (_, y, _) => [y[1], bend],
    (left, right, _) => [left[1], right[1]],
    _ => [0.0, 0.0],
  ) fails Error.singular
}

type Thinness = Int where 12 <= it <= 24
type LengthPower = Int where -2 <= it <= 2

// In terms of s, which runs from 0 to 1, y'' = (decay y ∓ (1 + slant s) y') / thickness. The layer
// is at either end, and from 1e-6 to 1e-12 thick.
data Flow {
  thinness: Thinness,
  length_power: LengthPower,
  is_backward: Bool,
  is_slanted: Bool,
  is_guess_zero: Bool,
}

fn Flow.solve(self, decay: F64, conditions: fn([F64], [F64]) -> List<F64>) -> Solution {
  length = ten_to(@length_power)
  thickness = F64.pow(10.0, -F64(@thinness) / 2.0)
  direction = if @is_backward { -1.0 } else { 1.0 }
  slant = if @is_slanted { 1.0 } else { 0.0 }
  bvp.solve(
    0.0,
    length,
    (x, y, _) => {
      speed = direction * (1.0 + slant * x / length)
      [y[1], (decay * y[0] / length - speed * y[1]) / (thickness * length)]
    },
    (left, right, _) => conditions(left, right),
    x => if @is_guess_zero { [0.0, 0.0] } else { [x / length, 1.0 / length] },
    options: Options { max_points: 30, max_iterations: 4 },
  )
}

test "a problem with one solution and too few points is told that they ran out" (
  flow: Flow,
  has_decay: Bool,
) {
  decay = if has_decay { 1.0 } else { 0.0 }
  expect flow.solve(decay, (left, right) => [left[0], right[0] - 1.0]) fails Error.mesh_limit(_)
}

test "a curve whose level is free is singular, however thin its layer" (flow: Flow) {
  expect flow.solve(0.0, (left, right) => [left[1], right[1] - 1.0]) fails Error.singular
}
