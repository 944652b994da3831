// Checks the curve that a caller gets against its residuals and conditions, on generated problems
// of any length and height, with any scales, and with a jump in the equations.

import bvp { Options, Solution }
import ./helpers { ten_to }

type Digits = Int where 2 <= it <= 5
type Percent = Int where 0 <= it <= 100
type Power = Int where -6 <= it <= 6
type SmallPower = Int where -2 <= it <= 2

// A rod whose conductivity jumps at a joint, with an unknown source of heat c. In terms of s, which
// runs from 0 to 1 along it, it's made so that its solution is known:
//
//   u' = v / conductivity(s)
//   v' = u³ + c + forcing(s), where v = cos(frequency s) and c = 2
//
// The values that the solver sees are u and v in other units, which `units` gives.
data Rod {
  length_power: Power,
  height_power: Power,
  shift: Percent,
  speed: Percent,
  joint_percent: Percent,
  contrast: Percent,
  is_joint_before: Bool,
}

fn Rod.length(self) -> F64 { 1.7 * ten_to(@length_power) }

fn Rod.x_at(self, s: F64) -> F64 { (F64(@shift - 50) / 10.0 + s) * @length() }

fn Rod.s_at(self, x: F64) -> F64 { (x - @x_at(0.0)) / @length() }

// The joint is always inside the rod.
fn Rod.joint(self) -> F64 { @x_at(F64(@joint_percent + 1) / 102.0) }

fn Rod.frequency(self) -> F64 { 1.0 + F64(@speed) / 20.0 }

fn Rod.later_conductivity(self) -> F64 { 2.0 + F64(@contrast) / 10.0 }

fn Rod.units(self) -> [F64; 2] { [ten_to(@height_power), ten_to(@height_power) / @length()] }

fn Rod.exact_u(self, x: F64) -> F64 {
  before = (@frequency() * @s_at(min(x, @joint()))).sin()
  after = (@frequency() * @s_at(x)).sin() - before
  (before + after / @later_conductivity()) / @frequency()
}

fn Rod.equations(self, x: F64, y: [F64], constants: [F64]) -> List<F64> {
  [u_unit, v_unit] = @units()
  is_before = x < @joint() or (@is_joint_before and x == @joint())
  conductivity = if is_before { 1.0 } else { @later_conductivity() }
  forcing = -@frequency() * (@frequency() * @s_at(x)).sin() - @exact_u(x).powi(3) - 2.0
  [y[1] / conductivity, ((y[0] / u_unit).powi(3) + constants[0] + forcing) * v_unit / @length()]
}

fn Rod.conditions(self, left: [F64], right: [F64], constants: [F64]) -> List<F64> {
  [u_unit, v_unit] = @units()
  [
    left[0] / u_unit,
    right[0] / u_unit - @exact_u(@x_at(1.0)),
    left[1] / v_unit - 1.0 + 0.01 * (constants[0] - 2.0),
  ]
}

fn Rod.solve(self, options: Options) -> Solution {
  bvp.solve(
    @x_at(0.0),
    @x_at(1.0),
    (x, y, constants) => @equations(x, y, constants),
    (left, right, constants) => @conditions(left, right, constants),
    _ => [0.0, 0.0],
    [0.0],
    Options { ..options, required_points: [@joint()], starting_pieces: 4 },
  )
}

fn Rod.scales(self, powers: [SmallPower; 3]) -> List<F64> {
  [@units()[0] * ten_to(powers[0]), @units()[1] * ten_to(powers[1]), ten_to(powers[2])]
}

// A piece of a solution's mesh.
data Piece { from: F64, to: F64 }

fn pieces_of(solution: Solution) -> List<Piece> {
  points = solution.mesh()
  List.filled_by(points.size - 1, i => Piece { from: points[i], to: points[i + 1] })
}

// Returns the x that's a fraction `t` of the way along, but never an end, which may be the joint.
fn Piece.x_at(self, t: F64) -> F64 {
  (@from + t * (@to - @from)).clamp(@from.nextafter(@to), @to.nextafter(@from))
}

// Measures a residual as the README defines it, from the gaps at these places in the piece.
fn Rod.residual(self, solution: Solution, scales: [F64], piece: Piece, places: [F64]) -> F64 {
  var gaps = [0.0; 2], steepest = [0.0; 2]
  for t in copy places + [0.0, 1.0] {
    x = piece.x_at(t)
    slopes = solution.slope_at(x)
    for i, wanted in @equations(x, solution.at(x), solution.constants) {
      gaps[i] = max(gaps[i], (slopes[i] - wanted).abs())
      steepest[i] = max(steepest[i], wanted.abs())
    }
  }

  max(
    gaps[0] / (steepest[0] + scales[0] / @length()),
    gaps[1] / (steepest[1] + scales[1] / @length()),
  )
}

test "the residuals are the curve's own, at any length and scales, and across a jump" (
  rod: Rod,
  powers: [SmallPower; 3],
  digits: Digits,
) {
  options = Options { tolerance: ten_to(-digits), scales: rod.scales(powers) }
  solution = rod.solve(options)
  sampled = [0.5 - 1.0 / F64.sqrt(12.0), 0.5, 0.5 + 1.0 / F64.sqrt(12.0)]
  everywhere = List.filled_by(9, i => F64(i + 1) / 10.0)
  for i, piece in pieces_of(solution) {
    residual = solution.residuals[i]
    expect residual <= options.tolerance
    expect rod.residual(solution, options.scales, piece, sampled).is_near(residual, 1e-10)
    expect rod.residual(solution, options.scales, piece, everywhere) <= 1.5 * options.tolerance
  }
}

test "the curve has no gap, and rises by just what its slopes add up to" (
  rod: Rod,
  powers: [SmallPower; 3],
  digits: Digits,
  part: Percent,
) {
  solution = rod.solve(Options { tolerance: ten_to(-digits), scales: rod.scales(powers) })
  for piece in pieces_of(solution) {
    (first, last) = (piece.x_at(0.0), piece.x_at(1.0))
    stop = piece.x_at(F64(part) / 100.0)
    for i, unit in rod.units() {
      expect solution.at(first)[i].is_near(solution.at(piece.from)[i], 1e-13 * unit)
      expect solution.at(last)[i].is_near(solution.at(piece.to)[i], 1e-13 * unit)

      // Simpson's rule is exact for a cubic's slope.
      slopes = [first, (first + stop) / 2.0, stop].map(x => solution.slope_at(x)[i])
      rise = (stop - first) / 6.0 * (slopes[0] + 4.0 * slopes[1] + slopes[2])
      expect rise.is_near(solution.at(stop)[i] - solution.at(first)[i], 1e-13 * unit)
    }
  }
}

test "the curve is the true one, across a jump and in any units" (rod: Rod, digits: Digits) {
  tolerance = ten_to(-digits)
  solution = rod.solve(Options { tolerance, scales: rod.scales([0, 0, 0]) })
  expect solution.mesh().has(rod.joint())
  expect solution.constants[0].is_near(2.0, 10.0 * tolerance)
  for piece in pieces_of(solution) {
    x = piece.x_at(0.5)
    expect (solution.at(x)[0] / rod.units()[0]).is_near(rod.exact_u(x), tolerance)
  }
}

// Around the size of a rounding error, some tolerances can be met and some can't.
test "success means that the curve's ends meet the conditions" (rod: Rod, power: SmallPower) {
  condition_tolerance = ten_to(power - 16)
  solution = rod.solve(Options { condition_tolerance, scales: rod.scales([0, 0, 0]) }) catch e {
    expect e is :condition_not_met(_) and condition_tolerance < 1e-15
    return
  }

  (left, right) = (solution.at(rod.x_at(0.0)), solution.at(rod.x_at(1.0)))
  expect rod.conditions(left, right, solution.constants).all(m => m.abs() <= condition_tolerance)
}

type LevelPower = Int where 0 <= it <= 15
type Exponent = Int where 1 <= it <= 4
type Weight = Int where -2 <= it <= 2

// y' = push + pull (y - level)^exponent, where y stays within a few units of its level.
data Ripple {
  level_power: LevelPower,
  is_negative: Bool,
  push: Weight,
  pull: Weight,
  exponent: Exponent,
  is_periodic: Bool,
}

fn Ripple.level(self) -> F64 {
  ten_to(@level_power) * if @is_negative { -1.0 } else { 1.0 }
}

fn Ripple.slope(self, y: F64) -> F64 {
  (F64(@push) + F64(@pull) * (y - @level()).powi(@exponent)) / 20.0
}

// This reads only `at`, so it doesn't take the word of `slope_at` or of the residuals. The ripple
// is listed before or after a value that's easy to get right.
test "at any level, a solution rises by what its equations add up to" (
  ripple: Ripple,
  is_first: Bool,
) {
  own = if is_first { 0 } else { 1 }
  solution = bvp.solve(
    0.0,
    1.0,
    (_, y, _) => List.filled_by(2, i => if i == own { ripple.slope(y[i]) } else { 1.0 }),
    (left, right, _) => [
      left[own] - if ripple.is_periodic { right[own] } else { ripple.level() + 1.0 },
      left[1 - own],
    ],
    x => List.filled_by(2, i => if i == own { ripple.level() + 1.0 } else { x }),
    options: Options { max_points: 1500, max_retries: 1, max_iterations: 10 },
  ) catch _ {
    expect ripple.is_periodic or ripple.level_power > 6
    return
  }

  start = solution.at(0.0)[own]
  rounding = 16.0 * F64.epsilon() * ripple.level().abs()
  var asked = 0.0
  for piece in pieces_of(solution) {
    slopes = [piece.from, piece.x_at(0.5), piece.to].map(x => ripple.slope(solution.at(x)[own]))
    asked += (piece.to - piece.from) / 6.0 * (slopes[0] + 4.0 * slopes[1] + slopes[2])
    expect (solution.at(piece.to)[own] - start).is_near(asked, 2e-4 + rounding)
  }
}

fn with_middles(points: [F64]) -> List<F64> {
  List.filled_by(2 * points.size - 1, i => (points[i / 2] + points[(i + 1) / 2]) / 2.0)
}

// Finds the check as a caller could. The tolerance is so loose that no point is added.
fn Rod.model_check(self, solution: Solution) -> Solution {
  bvp.solve(
    @x_at(0.0),
    @x_at(1.0),
    (x, y, constants) => @equations(x, y, constants),
    (left, right, constants) => @conditions(left, right, constants),
    x => solution.at(x),
    solution.constants,
    Options {
      tolerance: 1e9,
      scales: @scales([0, 0, 0]),
      required_points: with_middles(solution.mesh()),
      starting_pieces: 1,
    },
  )
}

test "the estimates are the solution's own, are within the accuracy, and cover its true error" (
  rod: Rod,
  powers: [SmallPower; 3]?,
  digits: Digits,
) {
  accuracy = ten_to(-1 - digits)
  floors: List<F64> = if powers is some(given) { rod.scales(given) } else { [0.0, 0.0, 0.0] }
  options = Options { tolerance: 1e-2, scales: if powers is none { [] } else { floors } }
  plain = rod.solve(options)
  solution = rod.solve(Options { ..options, accuracy })

  check = rod.model_check(solution)
  var gaps = [0.0, 0.0, (solution.constants[0] - check.constants[0]).abs()]
  var sizes = [floors[0], floors[1], max(floors[2], solution.constants[0].abs())]
  for x in with_middles(check.mesh()) {
    for i, value in solution.at(x) {
      gaps[i] = max(gaps[i], (value - check.at(x)[i]).abs())
      sizes[i] = max(sizes[i], value.abs())
    }

    expect solution.at(x)[0].is_near(rod.exact_u(x) * rod.units()[0], solution.errors[0])
  }

  expect solution.errors.size == 3
  for i, estimate in solution.errors {
    expect estimate.is_near(2.0 * gaps[i], 1e-3 * accuracy * sizes[i])
    expect estimate <= accuracy * sizes[i] and solution.scales[i] <= plain.scales[i]
  }

  expect solution.tolerance <= plain.tolerance and plain.mesh().all(x => solution.mesh().has(x))
  sampled = [0.5 - 1.0 / F64.sqrt(12.0), 0.5, 0.5 + 1.0 / F64.sqrt(12.0)]
  for i, piece in pieces_of(solution) {
    expect solution.residuals[i] <= solution.tolerance
    expect rod.residual(solution, solution.scales, piece, sampled)
      .is_near(solution.residuals[i], 1e-10)
  }
}
