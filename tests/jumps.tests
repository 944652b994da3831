// Checks jumps that rounding has moved off their required points.

import bvp { Error, Options, Solution }
import ./helpers { Span, added_tenths }
import ./problems { rise }

// y'' = material(x) y, from y(-1) = 0 to y(1) = 1.
fn rod(material: fn(F64) -> F64, options: Options) -> Solution {
  bvp.solve(
    -1.0,
    1.0,
    (x, y, _) => [y[1], material(x) * y[0]],
    (left, right, _) => [left[0], right[0] - 1.0],
    _ => [0.0, 0.0],
    options: options,
  )
}

const at_zero = Options { required_points: [0.0] }

test "a rod's material may be chosen by the distance from its end" {
  options = each(
    Options { ..at_zero, tolerance: 1e-6 },
    Options { ..at_zero, starting_pieces: 40 },
    Options { ..at_zero, accuracy: 1e-8 },
  )
  expect rod(x => if x + 1.0 < 1.0 { 1.0 } else { 4.0 }, options)
    .at(0.0)[0]
    .is_near(0.1627791, 1e-6)
}

test "a rod may have twenty materials" {
  required_points = List.filled_by(21, i => -1.0 + F64(i) * 0.1)
  solution = rod(x => 1.0 + ((x + 1.0) / 0.1).floor(), Options { required_points })
  expect solution.at(0.0)[0].is_near(0.023941, 2e-6)
}

// Adding up tenths gives -1.4e-16 in place of 0.
test "a switch may be between its required point and a picked one" {
  options = Options { ..at_zero, starting_mesh: added_tenths(-1.0, 20), starting_pieces: 20 }
  expect rise((x, _) => if x + 1.0 < 1.0 { 0.0 } else { 1.0 }, options, from: -1.0)
    .at(1.0)[0]
    .is_near(1.0, 1e-9)
}

test "a switch that's further off than rounding is a failure that says where it is" {
  place = each(1e-9, 1e-15, -1e-15)
  options = Options { ..at_zero, starting_pieces: 20 }
  expect rise(
    (x, _) => if x < place { 0.0 } else { 1.0 },
    options,
    from: -1.0,
  ) fails Error.too_narrow(misfit) and misfit.to == place
}

type Place = start | end | zero | near_zero | inside

// A distance, in sixteenths of the limit that README.md gives.
type Slip = Int where -16 <= it <= 16

fn Place.x(self, span: Span) -> F64 {
  match self {
    :start => span.from
    :end => span.to
    :zero => F64.clamp(0.0, span.from, span.to)
    :near_zero => (1e-5 * span.to).clamp(span.from, span.to)
    :inside => span.from + 0.55 * (span.to - span.from)
  }
}

fn slip_distance(span: Span, slip: Slip) -> F64 {
  F64(slip) / 4.0 * F64.epsilon() * max(span.from.abs(), span.to.abs())
}

// The slope of y[0] jumps from one factor of y[1] to another. That's 1, but its guess of 0 hides
// the jump. A factor that's only for beyond an end is huge.
test "a jump within the limit of a required point counts as at it, wherever that is" (
  span: Span,
  place: Place,
  slip: Slip,
  is_point_before: Bool,
  picked: [Slip; 3]?,
  is_checked: Bool,
) {
  (point, length) = (place.x(span), span.to - span.from)
  jump = point + slip_distance(span, slip)
  before = if point == span.from { 1e200 } else { 1.0 }
  after = if point == span.to { 1e200 } else { 3.0 }
  starting_mesh: List<F64> =
    picked.map(slips => slips.map(by => point + slip_distance(span, by))) else []
  solution = bvp.solve(
    span.from,
    span.to,
    (x, y, _) => {
      factor = if x < jump or (x == jump and is_point_before) { before } else { after }
      [(factor * y[1] + ((x - point) / length).sin()) / length, 0.0]
    },
    (left, _, _) => [left[0], left[1] - 1.0],
    _ => [0.0, 0.0],
    options: Options {
      required_points: [point],
      starting_mesh,
      accuracy: if is_checked { 1e-8 } else { none },
      max_points: 60,
    },
  )

  (first, last) = ((span.from - point) / length, (span.to - point) / length)
  expect solution.at(span.to)[0].is_near(3.0 * last - first + first.cos() - last.cos(), 1e-6)
  expect (solution.slope_at(point)[0] * length).is_near(
    if point == span.to { 1.0 } else { 3.0 },
    1e-9,
  )
}

test "several terms may each round their own way, or take two steps" {
  options = Options { required_points: [0.0, 0.0625], starting_pieces: 80 }
  solution = rise((x, _) => {
    switches = [x + 1.0 < 1.0, x + 2.0 < 2.0, x + 3.0 <= 3.0].count(is_on => is_on)
    sign = if x == 0.0625 + 4e-16 { 0.0 } else { F64.copysign(1.0, x - (0.0625 + 4e-16)) }
    F64(switches) + sign
  }, options, from: -1.0)

  expect solution.at(1.0)[0].is_near(2.875, 1e-9)
}

test "a real layer that's as narrow is still found, even across from a jump" {
  thickness = each(1e-15, 1e-16, 1e-17)
  edge = each(0.0, -5e-16)
  solution = rise(
    (x, _) => if x > 0.0 {
      (-x / thickness).exp() / thickness
    } else if x < edge {
      2.0
    } else {
      0.0
    },
    Options { ..at_zero, tolerance: 1e-3 },
    from: -1.0,
  )
  expect solution.at(1.0)[0].is_near(3.0, 1e-3)
}

test "a real pulse or power law that's as narrow is still followed" {
  pulse = rise(
    (x, _) => if 0.0 <= x < 1e-20 { 1e20 } else { 0.0 },
    Options { required_points: [0.0, 1e-20] },
    from: -1.0,
  )
  expect pulse.at(1.0)[0].is_near(1.0, 1e-9)

  power = rise((x, _) => max(x, 0.0).pow(0.1), Options { ..at_zero, tolerance: 1e-3 }, from: -1.0)
  expect power.slope_at(1e-17)[0].is_near(F64.pow(1e-17, 0.1), 3e-3)
}
