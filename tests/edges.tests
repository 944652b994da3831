// Solves problems whose solutions touch the edge of where their equations are defined.

import bvp { Error, Options, Outside, Solution }

// A tank that fills from empty, and spills over a weir.
fn tank(inflow: F64) -> Solution {
  bvp.solve(
    0.0,
    1.0,
    (_, y, _) => [inflow - y[0].pow(1.5)],
    (left, _, _) => [left[0]],
    x => [x],
    options: Options { accuracy: 1e-10 },
  )
}

test "a tank's level is within its estimate" {
  (inflow, level) = each((2.0, 1.269054299286), (14.0, 5.592181586809), (75.0, 17.739976559591))
  solution = tank(inflow)
  expect solution.at(1.0)[0].is_near(level, solution.errors[0])
}

test "a tank is solved for every inflow" { expect tank(F64(each(1..=100))) succeeds }

test "a tank that's drained from empty has no solution" {
  expect tank(-1.0) fails Error.no_convergence
}

// A heated rod that's cooled by free convection.
fn rod(heat: F64, guess: fn(F64) -> List<F64> fails Outside, options: Options) -> Solution {
  bvp.solve(
    0.0,
    1.0,
    (_, y, _) => [y[1], y[0].pow(1.25) - heat],
    (left, right, _) => [left[0], right[0]],
    guess,
    options: options,
  )
}

type Start = cold | uncooled | stepped

const rod_middles = [(2.0, 0.2336345), (10.0, 1.1322005), (100.0, 10.572287)]

test "a rod is solved for every heat, however it's started" {
  start = each(Start.all)
  var last = rod(1.0, _ => [0.0, 0.0], Options {})
  for step in 1..=100 {
    heat = F64(step)
    last = match start {
      :cold => rod(heat, _ => [0.0, 0.0], Options {})
      :uncooled => rod(heat, x => [heat * x * (1.0 - x) / 2.0, heat * (0.5 - x)], Options {})
      :stepped => rod(heat, x => last.at(x), Options { starting_mesh: last.mesh() })
    }

    for (known, middle) in rod_middles {
      if heat == known { expect last.at(0.5)[0].is_near(middle, 1e-5 * middle) }
    }
  }
}

test "a rod is solved accurately" {
  solution = rod(39.0, _ => [0.0, 0.0], Options { accuracy: 1e-8 })
  expect solution.at(0.5)[0].is_near(4.257354276, 4.3e-8)
}

// How far a solution is from the edge. It touches at one end, at both, or in between. The dips
// touch at a point of the first mesh, in the middle of a piece, and in the middle of a check's
// piece.
type Shape = rise | fall | arch | dip(Dip)

table Dip    | x: F64 {
  at_point   | 0.5
  at_middle  | 0.35
  at_quarter | 0.475
}

// Returns that distance, and its first two derivatives.
fn Shape.at(self, x: F64) -> [F64; 3] {
  match self {
    :rise => [x.exp() - 1.0, x.exp(), x.exp()]
    :fall => [(1.0 - x).exp() - 1.0, -(1.0 - x).exp(), (1.0 - x).exp()]
    :arch => [x * (1.0 - x) * x.exp(), (1.0 - x - x * x) * x.exp(), -x * (3.0 + x) * x.exp()]
    :dip(dip) => [(x - dip.x).powi(2), 2.0 * (x - dip.x), 2.0]
  }
}

table Edge   | level: F64 | side: F64 {
  above_zero | 0.0        | 1.0
  below_zero | 0.0        | -1.0
  below_one  | 1.0        | -1.0
  above_room | 293.15     | 1.0
}

table Power  | exponent: F64 {
  convection | 1.25
  weir       | 1.5
  notch      | 2.5
}

type Height = Int where 1 <= it <= 20

// With u for the distance from the edge, u'' = u^exponent + forcing(x), which is made so that u is
// a multiple of the shape. The edge may move with an unknown constant, whose true value is 1.
data Problem {
  shape: Shape,
  height: Height,
  edge: Edge,
  power: Power,
  is_moving: Bool,
  is_guess_exact: Bool,
}

fn Problem.level(self, k: F64) -> F64 {
  @edge.level + if @is_moving { 0.3 * k } else { 0.0 }
}

fn Problem.distance(self, y: [F64], k: F64) -> F64 { @edge.side * (y[0] - @level(k)) }

fn Problem.exact(self, x: F64, derivative: Size = 0) -> F64 {
  F64(@height) / 7.0 * @shape.at(x)[derivative]
}

// The conditions ask for a curve that's `overshoot` past the edge.
fn Problem.solve(self, accuracy: F64?, overshoot: F64 = 0.0) -> Solution {
  guessed = if @is_guess_exact { 1.0 } else { 1.3 }
  exponent = @power.exponent
  bvp.solve(
    0.0,
    1.0,
    (x, y, k) => [
      @edge.side * y[1],
      @distance(y, k[0]).pow(exponent) - @exact(x).pow(exponent) + @exact(x, 2),
    ],
    (left, right, k) => [
      @distance(left, k[0]) - @exact(0.0) + overshoot,
      @distance(right, k[0]) - @exact(1.0) + overshoot,
      k[0] - 1.0 + 0.1 * (left[1] - @exact(0.0, 1)),
    ],
    x => [@level(guessed) + @edge.side * guessed * @exact(x), guessed * @exact(x, 1)],
    [guessed],
    Options { accuracy, max_points: 200 },
  )
}

fn Problem.true_error(self, solution: Solution) -> F64 {
  var worst = 0.0
  for i in 0..=37 {
    x = F64(i) / 37.0
    worst = max(worst, (@distance(solution.at(x), 1.0) - @exact(x)).abs())
  }

  worst
}

// No estimate can see the rounding of the values themselves.
fn Problem.rounding(self) -> F64 { 16.0 * F64.epsilon() * (@edge.level + F64(@height)) }

// An overshoot is well within `condition_tolerance`, but no step can get all the way to it. Whether
// a solution is found at all isn't this test's concern.
test "at an edge, an accuracy is only said to be reached if the estimate is true" (
  problem: Problem,
  has_overshoot: Bool,
) {
  overshoot = if has_overshoot { 1e-10 } else { 0.0 }
  solution = problem.solve(1e-8, overshoot) catch _ { return }
  expect problem.true_error(solution) <= solution.errors[0] + overshoot + problem.rounding()
}

test "a solution that touches an edge is always found, and stays on its own side" (
  problem: Problem,
  is_checked: Bool,
) {
  solution = problem.solve(if is_checked { 1e-8 } else { none })
  allowed = if is_checked { solution.errors[0] + problem.rounding() } else { 1e-4 }
  expect problem.true_error(solution) <= allowed
  expect solution.mesh().all(x => problem.distance(solution.at(x), solution.constants[0]) >= 0.0)
}

// The conditions are tangled, so that rounding in each spills into the other.
test "two values may be at their edges at once, even under square roots" {
  (inflow, exponent) = (F64(each(1..=8)), each(0.5, 1.5))
  solution = bvp.solve(
    0.0,
    1.0,
    (_, y, _) => {
      flow = y[0].pow(exponent) - (-y[1]).pow(exponent)
      [inflow - flow, -2.0 - flow]
    },
    (left, _, _) => [left[0] + 0.3 * left[1], left[1] - 0.7 * left[0]],
    _ => [0.0, 0.0],
  )
  expect (solution.at(1.0)[0] - solution.at(1.0)[1]).is_near(inflow + 2.0, 1e-9)
}
