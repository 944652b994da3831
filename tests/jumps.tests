// Checks jumps in the equations: first inside the interval, then at its ends, and then those that
// rounding has moved off their required points.

import bvp { Error, Options, Solution }
import ./helpers { Span, Spot, added_tenths, both_ends, failure_of, floats_from, ten_to }
import ./problems { Pellet, rise }

// Heat flows along a rod that conducts four times as well after the joint.
fn jointed_rod(joint: F64, is_before: fn(F64) -> Bool, options: Options) -> Solution {
  bvp.solve(
    joint - 1.0,
    joint + 1.0,
    (x, y, _) => [y[1] / if is_before(x) { 1.0 } else { 4.0 }, 0.0],
    (left, right, _) => [left[0], right[0] - 100.0],
    _ => [0.0, 0.0],
    options: options,
  )
}

test "the equations may jump at a required point, whichever side it's counted on" {
  joint = each(0.0, 0.3, -700.1)
  is_included = each(false, true)
  options = Options { required_points: [joint], max_iterations: 2 }
  solution = jointed_rod(joint, x => x < joint or (is_included and x == joint), options)
  expect solution.mesh().size == 11
  expect solution.at(joint)[0].is_near(80.0, 1e-10)
  expect solution.slope_at(joint - 1e-9)[0].is_near(80.0, 1e-10)
  expect solution.slope_at(joint)[0].is_near(20.0, 1e-10)
}

test "a jump anywhere else is a failure that says where it is" {
  _ = jointed_rod(0.3, x => x < 0.35, Options {}) catch e {
    expect e is :too_narrow(misfit) and misfit.from < 0.35 <= misfit.to
    return
  }

  panic("it was solved")
}

test "the equations may jump at a required point that has another right beside it" {
  solution = jointed_rod(0.3, x => x <= 0.3, Options { required_points: [0.3, 0.1 + 0.2] })
  expect solution.at(0.3)[0].is_near(80.0, 1e-10)
}

type Spacing = Int where 0 <= it <= 12

// A jump that's a few floats after the one before. The point itself may count on either side.
data CloseJump { gap: Spacing, is_point_before: Bool }

// The slope is 1, and goes up by 1 at each jump. The interval may end just after the last.
test "the equations may jump at required points, however close they are" (
  spot: Spot,
  jumps: [CloseJump; 3],
  end_gap: Spacing?,
) {
  var points = List<F64>()
  for jump in jumps {
    points.push(floats_from(points.last() else spot.x, jump.gap))
  }

  to = if end_gap is some(gap) { floats_from(points[2], gap + 1) } else { spot.x + 1.0 }

  var called_at = List<F64>()
  solution = bvp.solve(
    spot.x - 1.0,
    to,
    (x, _, _) => {
      called_at.push(x)
      var slope = 1.0
      for i, point in points {
        if x > point or (x == point and not jumps[i].is_point_before) { slope += 1.0 }
      }

      [slope]
    },
    (left, _, _) => [left[0]],
    _ => [0.0],
    options: Options { required_points: points, starting_pieces: 2 },
  )
  expect solution.at(to)[0].is_near(1.0 + 4.0 * (to - spot.x), 1e-10)

  // They're only called on a required point if there's no number between it and the next.
  for point in points {
    expect not called_at.has(point) or points.has(floats_from(point, 1))
  }
}

type PickedGap = Int where -24 <= it <= 24
type FloatSlip = Int where -2 <= it <= 2
type Position = start | inside | end

// The slope jumps from 1 to 1000. Rounding in the equations may move the jump by a float or two,
// but 0 has no rounding.
test "the equations may jump at a required point, however close the picked points are" (
  spot: Spot,
  place: Position,
  slip: FloatSlip,
  is_point_before: Bool,
  gaps: [PickedGap; 3],
) {
  jump = if spot == :zero { 0.0 } else { floats_from(spot.x, slip) }
  from = if place == :start { spot.x } else { spot.x - 1.0 }
  to = if place == :end { spot.x } else { spot.x + 1.0 }
  starting_mesh = gaps.map(gap => floats_from(spot.x, gap))
  solution = bvp.solve(
    from,
    to,
    (x, _, _) => [if x < jump or (x == jump and is_point_before) { 1.0 } else { 1000.0 }],
    (left, _, _) => [left[0]],
    _ => [0.0],
    options: Options { starting_mesh, required_points: [spot.x] },
  )
  expect solution.at(to)[0].is_near((spot.x - from) + 1000.0 * (to - spot.x), 1e-9)
  expect solution.slope_at(spot.x)[0].is_near(if place == :end { 1.0 } else { 1000.0 }, 1e-9)
}

// A wall of two layers, whose table gives the conductivity of air at the outer face.
fn wall(options: Options) -> Solution {
  bvp.solve(
    0.0,
    1.0,
    (x, y, _) => {
      conductivity = if x < 0.5 { 1.0 } else if x < 1.0 { 4.0 } else { 0.025 }
      [-y[1] / conductivity, 0.0]
    },
    (left, right, _) => [left[0] - 100.0, right[0]],
    _ => [0.0, 0.0],
    options: options,
  )
}

test "the equations may jump at the last point, if it's required" {
  solution = wall(Options { required_points: [0.0, 0.5, 1.0] })
  expect solution.at(0.5)[0].is_near(20.0, 1e-6) and solution.at(0.5)[1].is_near(160.0, 1e-6)
  expect solution.slope_at(1.0)[0].is_near(-40.0, 1e-6)
  expect solution.slope_at(1.0)[1].is_near(0.0, 1e-6)
}

test "the equations may jump at the first point, if it's required" {
  solution = bvp.solve(
    1.0,
    2.0,
    (x, _, _) => [if x > 1.0 { 2.0 } else { 5.0 }],
    (left, _, _) => [left[0]],
    _ => [0.0],
    options: Options { required_points: [1.0] },
  )
  expect solution.at(2.0)[0].is_near(2.0, 1e-9)
  expect solution.slope_at(1.0)[0].is_near(2.0, 1e-9)
}

test "the check lets the equations jump at required points, even at an end" {
  solution = wall(Options { required_points: [0.0, 0.5, 1.0], accuracy: 1e-9 })
  expect solution.mesh().size == 11
  expect solution.at(0.5)[0].is_near(20.0, 1e-6) and solution.at(0.5)[1].is_near(160.0, 1e-6)
}

test "a jump at an end that isn't required is a failure that says where it is" {
  set_time_limit(120s)
  expect failure_of(() => wall(Options { required_points: [0.5] })) is :too_narrow(last)
    and last.to == 1.0

  other_end = Options { required_points: [1.0], starting_pieces: 1 }
  failure = failure_of(() => rise((x, _) => if x > 0.0 { 2.0 } else { 5.0 }, other_end))
  expect failure is :too_narrow(first) and first.from == 0.0
}

type NeighborGap = Int where 1 <= it <= 12
type JumpPower = Int where -3 <= it <= 308

// How the equations at an end differ from those inside. A jump in `coefficient` or `constant` is
// multiplied by something whose guess is 0.
type Term = source | coefficient | constant

// There may be another required point a few floats inside.
data EndJump { term: Term, power: JumpPower, is_negative: Bool, neighbor: NeighborGap? }

fn EndJump.amount(self, y: F64, k: F64) -> F64 {
  size = ten_to(@power) * if @is_negative { -1.0 } else { 1.0 }
  match @term {
    :source => size
    :coefficient => size * y.sin()
    :constant => size * k.sin()
  }
}

fn EndJump.required_points(self, end: F64, other: F64) -> List<F64> {
  gap = @neighbor else return [end]
  [end, floats_from(end, if other > end { gap } else { -gap })]
}

// In terms of s, which runs from 0 to 1, y' = k + y inside. So y = e^s - 1 and k = 1.
test "a finite jump at a required end has no effect on the solution" (
  span: Span,
  at_from: EndJump?,
  at_to: EndJump?,
) {
  length = span.to - span.from
  e = F64.exp(1.0)
  var required_points = List<F64>()
  if at_from is some(jump) { required_points += jump.required_points(span.from, span.to) }
  if at_to is some(jump) { required_points += jump.required_points(span.to, span.from) }

  solution = bvp.solve(
    span.from,
    span.to,
    (x, y, k) => {
      var slope = (k[0] + y[0]) / length
      if x == span.from and at_from is some(jump) { slope += jump.amount(y[0], k[0]) }
      if x == span.to and at_to is some(jump) { slope += jump.amount(y[0], k[0]) }
      [slope]
    },
    (left, right, _) => [left[0], right[0] - e + 1.0],
    _ => [0.0],
    [0.0],
    Options { required_points, max_points: 13 },
  )
  expect solution.constants[0].is_near(1.0, 1e-6)
  expect solution.at(span.from + length / 2.0)[0].is_near(e.sqrt() - 1.0, 1e-6)
  expect (solution.slope_at(span.from)[0] * length).is_near(1.0, 1e-6)
  expect (solution.slope_at(span.to)[0] * length).is_near(e, 1e-6)
}

test "a thin layer is found behind a jump at a required end" {
  thickness = each(1e-2, 1e-4, 1e-6, 1e-9, 1e-12)
  solution =
    rise((x, _) => if x > 0.0 { (-x / thickness).exp() / thickness } else { 0.0 }, both_ends)
  expect solution.at(1.0)[0].is_near(1.0, 1e-4)
}

// The root can't be taken of any value above the solution's.
test "the equations may jump at a required end where a value is at the edge of their domain" {
  solution = rise((x, y) => (-y).sqrt().powi(2) + if x < 1.0 { 0.0 } else { 7.0 }, both_ends)
  expect solution.at(1.0)[0].is_near(0.0, 1e-9)
}

// Below 0.5, and so anywhere near the guess, there's no sign of the jump.
test "a jump at a required end is found if it only shows at the solution's values" {
  size = ten_to(each(0, 2, 6, 20, 100)) * each(1.0, -1.0)
  exponent = each(1, 2, 4)
  solution = rise(
    (x, y) => 1.0 + if x == 1.0 { size * max(0.0, y - 0.5).powi(exponent) } else { 0.0 },
    both_ends,
  )
  expect solution.at(1.0)[0].is_near(1.0, 1e-9) and solution.slope_at(1.0)[0].is_near(1.0, 1e-9)
}

test "a pellet may have its limit at one required end, and a jump at the other" {
  solution = Pellet { surface_bend: -1e6 }.solve(both_ends)
  expect solution.at(0.0)[0].to_fixed(5) == "0.06738"
}

test "a jump at a required end may be a rounding error inside it" {
  mirrored = rise((x, _) => if 1.0 - x < 1.0 { 2.0 } else { 5000.0 }, both_ends)
  expect mirrored.at(1.0)[0].is_near(2.0, 1e-9) and mirrored.slope_at(0.0)[0].is_near(2.0, 1e-9)

  rounded = rise((x, _) => if x + 4.0 < 5.0 { 2.0 } else { 5000.0 }, both_ends)
  expect rounded.at(1.0)[0].is_near(2.0, 1e-9) and rounded.slope_at(1.0)[0].is_near(2.0, 1e-9)
}

// y'' = material(x) y, from y(-1) = 0 to y(1) = 1.
fn rod(material: fn(F64) -> F64, options: Options) -> Solution {
  bvp.solve(
    -1.0,
    1.0,
    (x, y, _) => [y[1], material(x) * y[0]],
    (left, right, _) => [left[0], right[0] - 1.0],
    _ => [0.0, 0.0],
    options: options,
  )
}

const at_zero = Options { required_points: [0.0] }

test "a rod's material may be chosen by the distance from its end" {
  options = each(
    Options { ..at_zero, tolerance: 1e-6 },
    Options { ..at_zero, starting_pieces: 40 },
    Options { ..at_zero, accuracy: 1e-8 },
  )
  expect rod(x => if x + 1.0 < 1.0 { 1.0 } else { 4.0 }, options)
    .at(0.0)[0]
    .is_near(0.1627791, 1e-6)
}

test "a rod may have twenty materials" {
  required_points = List.filled_by(21, i => -1.0 + F64(i) * 0.1)
  solution = rod(x => 1.0 + ((x + 1.0) / 0.1).floor(), Options { required_points })
  expect solution.at(0.0)[0].is_near(0.023941, 2e-6)
}

// Adding up tenths gives -1.4e-16 in place of 0.
test "a switch may be between its required point and a picked one" {
  options = Options { ..at_zero, starting_mesh: added_tenths(-1.0, 20), starting_pieces: 20 }
  expect rise((x, _) => if x + 1.0 < 1.0 { 0.0 } else { 1.0 }, options, from: -1.0)
    .at(1.0)[0]
    .is_near(1.0, 1e-9)
}

test "a switch that's further off than rounding is a failure that says where it is" {
  place = each(1e-9, 1e-15, -1e-15)
  options = Options { ..at_zero, starting_pieces: 20 }
  expect rise(
    (x, _) => if x < place { 0.0 } else { 1.0 },
    options,
    from: -1.0,
  ) fails Error.too_narrow(misfit) and misfit.to == place
}

type Place = start | end | zero | near_zero | inside

// A distance, in sixteenths of the limit that README.md gives.
type Slip = Int where -16 <= it <= 16

fn Place.x(self, span: Span) -> F64 {
  match self {
    :start => span.from
    :end => span.to
    :zero => F64.clamp(0.0, span.from, span.to)
    :near_zero => (1e-5 * span.to).clamp(span.from, span.to)
    :inside => span.from + 0.55 * (span.to - span.from)
  }
}

fn slip_distance(span: Span, slip: Slip) -> F64 {
  F64(slip) / 4.0 * F64.epsilon() * max(span.from.abs(), span.to.abs())
}

// The slope of y[0] jumps from one factor of y[1] to another. That's 1, but its guess of 0 hides
// the jump. A factor that's only for beyond an end is huge.
test "a jump within the limit of a required point counts as at it, wherever that is" (
  span: Span,
  place: Place,
  slip: Slip,
  is_point_before: Bool,
  picked: [Slip; 3]?,
  is_checked: Bool,
) {
  (point, length) = (place.x(span), span.to - span.from)
  jump = point + slip_distance(span, slip)
  before = if point == span.from { 1e200 } else { 1.0 }
  after = if point == span.to { 1e200 } else { 3.0 }
  starting_mesh: List<F64> =
    picked.map(slips => slips.map(by => point + slip_distance(span, by))) else []
  solution = bvp.solve(
    span.from,
    span.to,
    (x, y, _) => {
      factor = if x < jump or (x == jump and is_point_before) { before } else { after }
      [(factor * y[1] + ((x - point) / length).sin()) / length, 0.0]
    },
    (left, _, _) => [left[0], left[1] - 1.0],
    _ => [0.0, 0.0],
    options: Options {
      required_points: [point],
      starting_mesh,
      accuracy: if is_checked { 1e-8 } else { none },
      max_points: 60,
    },
  )

  (first, last) = ((span.from - point) / length, (span.to - point) / length)
  expect solution.at(span.to)[0].is_near(3.0 * last - first + first.cos() - last.cos(), 1e-6)
  expect (solution.slope_at(point)[0] * length).is_near(
    if point == span.to { 1.0 } else { 3.0 },
    1e-9,
  )
}

test "several terms may each round their own way, or take two steps" {
  options = Options { required_points: [0.0, 0.0625], starting_pieces: 80 }
  solution = rise((x, _) => {
    switches = [x + 1.0 < 1.0, x + 2.0 < 2.0, x + 3.0 <= 3.0].count(is_on => is_on)
    sign = if x == 0.0625 + 4e-16 { 0.0 } else { F64.copysign(1.0, x - (0.0625 + 4e-16)) }
    F64(switches) + sign
  }, options, from: -1.0)

  expect solution.at(1.0)[0].is_near(2.875, 1e-9)
}

test "a real layer that's as narrow is still found, even across from a jump" {
  thickness = each(1e-15, 1e-16, 1e-17)
  edge = each(0.0, -5e-16)
  solution = rise(
    (x, _) => if x > 0.0 {
      (-x / thickness).exp() / thickness
    } else if x < edge {
      2.0
    } else {
      0.0
    },
    Options { ..at_zero, tolerance: 1e-3 },
    from: -1.0,
  )
  expect solution.at(1.0)[0].is_near(3.0, 1e-3)
}

test "a real pulse or power law that's as narrow is still followed" {
  pulse = rise(
    (x, _) => if 0.0 <= x < 1e-20 { 1e20 } else { 0.0 },
    Options { required_points: [0.0, 1e-20] },
    from: -1.0,
  )
  expect pulse.at(1.0)[0].is_near(1.0, 1e-9)

  power = rise((x, _) => max(x, 0.0).pow(0.1), Options { ..at_zero, tolerance: 1e-3 }, from: -1.0)
  expect power.slope_at(1e-17)[0].is_near(F64.pow(1e-17, 0.1), 3e-3)
}
