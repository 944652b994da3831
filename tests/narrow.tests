// Solves problems that need pieces far narrower than the rounding of the interval's length.

import bvp { Options, Solution }
import ./helpers { ten_to }
import ./problems { rise, sine }

test "a power law is solved" {
  seventh = rise((x, _) => x.pow(1.0 / 7.0), Options { tolerance: 1e-6 })
  expect seventh.at(1.0)[0].is_near(0.875, 1e-6)
  expect rise((x, _) => x.pow(0.1)).at(1.0)[0].is_near(0.909091, 1e-4)
}

test "a required point may be 1e-30 from the start" {
  solution = sine(Options { required_points: [1e-30] })
  expect solution.mesh().has(1e-30)
  expect solution.at(0.5)[0].is_near(0.569747, 1e-5)
}

test "a narrow piece in which a value really changes is refined" {
  expect rise((x, _) => 1.0 / (x + 1e-30)).at(1.0)[0].is_near(69.0776, 0.01)
}

type Root = Int where 2 <= it <= 16
type Power = Int where -6 <= it <= 6
type Depth = Int where 10 <= it <= 300
type Thinness = Int where 10 <= it <= 36

// The profile starts at x = 0, which is the interval's start or its end.
test "a power law is solved in any units, and has the right slope however near its start" (
  root: Root,
  length_power: Power,
  height_power: Power,
  is_backward: Bool,
) {
  exponent = 1.0 / F64(root)
  far = ten_to(length_power) * if is_backward { -1.0 } else { 1.0 }
  height = ten_to(height_power)
  solution = bvp.solve(
    min(0.0, far),
    max(0.0, far),
    (x, _, _) => [height / far * (x / far).pow(exponent)],
    (left, right, _) => [(if is_backward { right[0] } else { left[0] }) / height],
    _ => [0.0],
    options: Options { tolerance: 1e-3, scales: [height], max_points: 1000 },
  )
  expect (solution.at(far)[0] / height).is_near(1.0 / (1.0 + exponent), 1e-3)
  for depth in 1..60 {
    share = ten_to(-depth)
    expect (solution.slope_at(share * far)[0] * far / height).is_near(share.pow(exponent), 3e-3)
  }
}

test "a sliver where a value is 0 needs no refining, and has the right slopes" (
  depth: Depth,
  height_power: Power,
) {
  sliver = ten_to(-depth)
  height = ten_to(height_power)
  solution = bvp.solve(
    0.0,
    1.0,
    (_, y, _) => [y[1], -y[0]],
    (left, right, _) => [left[0] / height, right[0] / height - F64.sin(1.0)],
    _ => [0.0, 0.0],
    options: Options { required_points: [sliver], scales: [height, height], max_points: 12 },
  )
  expect (solution.at(0.5)[0] / height).is_near(F64.sin(0.5), 1e-5)
  expect (solution.slope_at(sliver / 2.0)[0] / height).is_near(1.0, 1e-5)
}

// Most of the rise comes from within `thickness` of 0. With `amplified`, the value is tiny there,
// but any error in it grows by a factor of 1 / thickness.
type Feature = logarithm | layer | amplified

fn Feature.slope(self, thickness: F64, x: F64, y: F64) -> F64 {
  match self {
    :logarithm => 1.0 / (x + thickness)
    :layer => (-x / thickness).exp() / thickness
    :amplified => 1.0 + y / (x + thickness)
  }
}

fn Feature.height(self, thickness: F64) -> F64 {
  if self is :layer { 1.0 } else { (1.0 / thickness).log1p() }
}

test "what's ignored in narrow pieces never changes the curve" (
  feature: Feature,
  thinness: Thinness,
) {
  thickness = ten_to(-thinness)
  solution = rise((x, y) => feature.slope(thickness, x, y), Options { max_points: 2000 })
  expect (solution.at(1.0)[0] / feature.height(thickness)).is_near(1.0, 1e-3)
}
