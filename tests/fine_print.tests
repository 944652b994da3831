// Checks answers that were worked out by hand from "The fine print" in README.md.

import bvp { Error, Options, Solution }
import ./problems { rise }

const one_piece = Options { starting_pieces: 1, tolerance: 1.0 }

fn quartic(options: Options) -> Solution { rise((x, _) => 4.0 * x.powi(3), options) }

test "a residual is the largest gap in slope, over the steepest slope and the scale" {
  expect quartic(one_piece).residuals[0].is_near(0.038490, 1e-6)
  expect quartic(Options { ..one_piece, scales: [6.0] }).residuals[0].is_near(0.019245, 1e-6)
}

test "an estimate is twice the gap from a check whose points aren't in the mesh or its limit" {
  solution = quartic(Options { ..one_piece, accuracy: 0.5, max_points: 2 })
  expect solution.mesh() == [0.0, 1.0]
  expect solution.errors.size == 1 and solution.errors[0].is_near(0.125, 1e-14)
}

fn first_mesh(options: Options) -> List<F64> { rise((_, _) => 1.0, options).mesh() }

test "points are picked by their numbers, rounded down" {
  starting_mesh = List.filled_by(11, i => F64(i) / 10.0)
  expect first_mesh(Options { starting_mesh, starting_pieces: 3, max_points: 4 })
    == [0.0, 0.3, 0.6, 1.0]
}

test "the first mesh has the picked points, the ends and the required points" {
  expect first_mesh(Options { starting_mesh: [0.4, 2.0, 0.2, 0.4], required_points: [0.5] })
    == [0.0, 0.2, 0.4, 0.5, 1.0]
}

// The shares are 1.6, 0.4 and 2.
test "without a starting mesh, each stretch gets its share of the pieces, and at least one" {
  expect first_mesh(Options { required_points: [0.4, 0.5], starting_pieces: 4 })
    == [0.0, 0.2, 0.4, 0.5, 0.75, 1.0]
}

// y' = slope(x) from -1 to 1, where the limit for a jump is 8.9e-16.
fn across_zero(slope: fn(F64) -> F64, required_points: [F64], accuracy: F64? = none) -> Solution {
  rise((x, _) => slope(x), Options { required_points, accuracy }, from: -1.0)
}

fn step(x: F64, place: F64) -> F64 {
  if x < place { 0.0 } else { 1.0 }
}

test "a jump counts as at a required point if it's within the limit, and not if it's past it" {
  solution = across_zero(x => step(x, 8e-16), [0.0])
  expect solution.mesh().size == 11 and solution.at(1.0)[0].is_near(1.0, 1e-15)
  expect solution.slope_at(0.0) == [1.0]

  expect across_zero(x => step(x, 2e-15), [0.0]) fails Error.too_narrow(misfit)
    and misfit.to == 2e-15
}

test "a jump between two required points counts as at the nearer" {
  expect across_zero(x => step(x, 2.9e-16), [0.0, 6e-16]).slope_at(0.0) == [1.0]
  expect across_zero(x => step(x, 3.1e-16), [0.0, 6e-16]).slope_at(5e-16) == [0.0]
}

test "a square pulse within the limit is stepped over, unless both of its ends are required" {
  (width, accuracy) = (each(5e-16, 1e-20), each(none, some(1e-3)))
  (ends, area) = each(([0.0, width], 1.0), ([0.0, 0.0], 0.0), ([width, width], 0.0))
  solution = across_zero(x => (step(x, 0.0) - step(x, width)) / width, ends, accuracy)
  expect solution.at(1.0)[0].is_near(area, 1e-9)
}

// Its area is √π, or 1.77245.
fn bell(x: F64, width: F64) -> F64 { (-(x / width).powi(2)).exp() / width }

test "a smooth feature that's as narrow as the limit is followed" {
  expect across_zero(x => bell(x, 5e-16), [0.0]).at(1.0)[0].is_near(1.77245, 1e-5)
}

test "a smooth feature that's far narrower than the limit needs a required point on each side" {
  width = each(5e-18, 1e-20)
  expect across_zero(x => bell(x, width), [0.0]).at(1.0)[0].is_near(0.0, 1e-9)

  flanked = across_zero(x => bell(x, width), [-10.0 * width, 0.0, 10.0 * width])
  expect flanked.at(1.0)[0].is_near(1.77245, 1e-5)
}

test "an accuracy only catches such a feature if the check meets its tail" {
  expect across_zero(x => bell(x, 5e-18), [0.0], 1e-3) fails Error.accuracy_not_reached(_)
  expect across_zero(x => bell(x, 1e-20), [0.0], 1e-3).at(1.0) == [0.0]
}
