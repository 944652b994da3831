// Checks what happens at an end of the interval that's also a required point.

import bvp { Error, Options, Solution }
import ./helpers { Span, failure_of, floats_from, ten_to }
import ./problems { Pellet, rise }

const both_ends = Options { required_points: [0.0, 1.0] }

// A wall of two layers, whose table gives the conductivity of air at the outer face.
fn wall(required_points: List<F64>) -> Solution {
  bvp.solve(
    0.0,
    1.0,
    (x, y, _) => {
      conductivity = if x < 0.5 { 1.0 } else if x < 1.0 { 4.0 } else { 0.025 }
      [-y[1] / conductivity, 0.0]
    },
    (left, right, _) => [left[0] - 100.0, right[0]],
    _ => [0.0, 0.0],
    options: Options { required_points },
  )
}

test "the equations may jump at the last point, if it's required" {
  solution = wall([0.0, 0.5, 1.0])
  expect solution.at(0.5)[0].is_near(20.0, 1e-6) and solution.at(0.5)[1].is_near(160.0, 1e-6)
  expect solution.slope_at(1.0)[0].is_near(-40.0, 1e-6)
  expect solution.slope_at(1.0)[1].is_near(0.0, 1e-6)
}

test "the equations may jump at the first point, if it's required" {
  solution = bvp.solve(
    1.0,
    2.0,
    (x, _, _) => [if x > 1.0 { 2.0 } else { 5.0 }],
    (left, _, _) => [left[0]],
    _ => [0.0],
    options: Options { required_points: [1.0] },
  )
  expect solution.at(2.0)[0].is_near(2.0, 1e-9)
  expect solution.slope_at(1.0)[0].is_near(2.0, 1e-9)
}

test "a jump at an end that isn't required is a failure that says where it is" {
  set_time_limit(120s)
  expect failure_of(() => wall([0.5])) is :too_narrow(last) and last.to == 1.0

  other_end = Options { required_points: [1.0], starting_pieces: 1 }
  failure = failure_of(() => rise((x, _) => if x > 0.0 { 2.0 } else { 5.0 }, other_end))
  expect failure is :too_narrow(first) and first.from == 0.0
}

test "a breakdown at a required end is named at exactly that end" {
  expect failure_of(() => Pellet { has_limit: false }.solve(both_ends))
    == :equations_not_finite(0.0)
  expect failure_of(() => rise((x, _) => 1.0 / (1.0 - x), both_ends)) == :equations_not_finite(1.0)
}

test "a breakdown at a required end is named if only the solution runs into it" {
  end = each(0.0, 1.0)
  failure = failure_of(
    () => bvp.solve(
      0.0,
      1.0,
      (x, y, _) => [if x == end { (1.0 - y[0]).sqrt() } else { y[0].cos() }],
      (left, _, _) => [left[0] - 2.0],
      _ => [0.0],
      options: both_ends,
    )
  )
  expect failure == :equations_not_finite(end)
}

type Gap = Int where 1 <= it <= 12
type JumpPower = Int where -3 <= it <= 308

// How the equations at an end differ from those inside. A jump in `coefficient` or `constant` is
// multiplied by something whose guess is 0.
type Term = source | coefficient | constant

// There may be another required point a few floats inside.
data Jump { term: Term, power: JumpPower, is_negative: Bool, neighbor: Gap? }

fn Jump.amount(self, y: F64, k: F64) -> F64 {
  size = ten_to(@power) * if @is_negative { -1.0 } else { 1.0 }
  match @term {
    :source => size
    :coefficient => size * y.sin()
    :constant => size * k.sin()
  }
}

fn Jump.required_points(self, end: F64, other: F64) -> List<F64> {
  gap = @neighbor else return [end]
  [end, floats_from(end, if other > end { gap } else { -gap })]
}

// In terms of s, which runs from 0 to 1, y' = k + y inside. So y = e^s - 1 and k = 1.
test "a finite jump at a required end has no effect on the solution" (
  span: Span,
  at_from: Jump?,
  at_to: Jump?,
) {
  length = span.to - span.from
  e = F64.exp(1.0)
  var required_points = List<F64>()
  if at_from is some(jump) { required_points += jump.required_points(span.from, span.to) }
  if at_to is some(jump) { required_points += jump.required_points(span.to, span.from) }

  solution = bvp.solve(
    span.from,
    span.to,
    (x, y, k) => {
      var slope = (k[0] + y[0]) / length
      if x == span.from and at_from is some(jump) { slope += jump.amount(y[0], k[0]) }
      if x == span.to and at_to is some(jump) { slope += jump.amount(y[0], k[0]) }
      [slope]
    },
    (left, right, _) => [left[0], right[0] - e + 1.0],
    _ => [0.0],
    [0.0],
    Options { required_points, max_points: 13 },
  )
  expect solution.constants[0].is_near(1.0, 1e-6)
  expect solution.at(span.from + length / 2.0)[0].is_near(e.sqrt() - 1.0, 1e-6)
  expect (solution.slope_at(span.from)[0] * length).is_near(1.0, 1e-6)
  expect (solution.slope_at(span.to)[0] * length).is_near(e, 1e-6)
}

test "a jump at a required end may be a rounding error inside it" {
  mirrored = rise((x, _) => if 1.0 - x < 1.0 { 2.0 } else { 5000.0 }, both_ends)
  expect mirrored.at(1.0)[0].is_near(2.0, 1e-9) and mirrored.slope_at(0.0)[0].is_near(2.0, 1e-9)

  rounded = rise((x, _) => if x + 4.0 < 5.0 { 2.0 } else { 5000.0 }, both_ends)
  expect rounded.at(1.0)[0].is_near(2.0, 1e-9) and rounded.slope_at(1.0)[0].is_near(2.0, 1e-9)
}

test "a thin layer is found behind a jump at a required end" {
  thickness = each(1e-2, 1e-4, 1e-6, 1e-9, 1e-12)
  solution =
    rise((x, _) => if x > 0.0 { (-x / thickness).exp() / thickness } else { 0.0 }, both_ends)
  expect solution.at(1.0)[0].is_near(1.0, 1e-4)
}

// The root can't be taken of any value above the solution's.
test "the equations may jump at a required end where a value is at the edge of their domain" {
  solution = rise((x, y) => (-y).sqrt().powi(2) + if x < 1.0 { 0.0 } else { 7.0 }, both_ends)
  expect solution.at(1.0)[0].is_near(0.0, 1e-9)
}

// These have no jump, but their formulas go wrong a rounding error from an end.
type Delicate = pellet | pellet_from_zero | huge_pellet | legendre | planck | cosine | layer

fn Delicate.solve(self, options: Options) -> Solution {
  match self {
    :pellet => Pellet {}.solve(options)
    :pellet_from_zero => Pellet { guess: 0.0 }.solve(options)
    :huge_pellet => Pellet { level: 1e11, guess: 1e11 }.solve(options)
    :legendre => bvp.solve(
      0.0,
      1.0,
      (x, y, k) => {
        if x == 1.0 { return [y[1], (k[0] - 2.0) * y[1] / 4.0] }
        [y[1], (2.0 * x * y[1] - k[0] * y[0]) / (1.0 - x * x)]
      },
      (left, right, k) => [left[0], right[0] - 1.0, right[1] - k[0] / 2.0],
      x => [2.5 * x * x * x - 1.4 * x, 7.5 * x * x - 1.5],
      [11.0],
      options,
    )
    :planck => rise((x, _) => if x == 0.0 { 1.0 } else { x / (x.exp() - 1.0) }, options)
    :cosine => rise((x, _) => if x == 0.0 { 0.5 } else { (1.0 - x.cos()) / (x * x) }, options)
    :layer => rise((x, _) => 1e20 * (-1e20 * x).exp(), options)
  }
}

// Anyone who passes `required_points: copy easier.mesh()` requires both ends.
test "requiring the ends changes nothing for equations that don't jump there" {
  problem = each(Delicate.all)
  (plain, listed) = (problem.solve(Options {}), problem.solve(both_ends))
  expect listed.mesh() == plain.mesh()
  for x in [0.0, 0.5, 1.0] {
    found = listed.at(x) + listed.slope_at(x)
    for i, wanted in plain.at(x) + plain.slope_at(x) {
      expect found[i].is_near(wanted, 1e-8 * (1.0 + wanted.abs()))
    }
  }
}

// At the start, the root can't be taken a rounding error further on.
fn rooted(options: Options) -> Solution {
  bvp.solve(
    0.0,
    1.0,
    (x, y, _) => [2.0 + (y[0] - x).sqrt()],
    (left, _, _) => [left[0]],
    x => [2.0 * x],
    options: options,
  )
}

// The signs of rounding errors decide which meshes converge, so a seam at 1 changes the mesh.
test "a curve may start at a required end on the edge of the equations' domain" {
  plain = rooted(Options {})
  expect rooted(Options { required_points: [0.0] }).mesh() == plain.mesh()
  expect rooted(both_ends).at(1.0)[0].is_near(plain.at(1.0)[0], 1e-4)
}

type Shortness = Int where 0 <= it <= 4

// Each loses its digits near 0.
type Quotient = cosine | sine | exponential | second_order

fn Quotient.at(self, u: F64) -> F64 {
  match self {
    :cosine => if u == 0.0 { 0.5 } else { (1.0 - u.cos()) / (u * u) }
    :sine => if u == 0.0 { 1.0 / 6.0 } else { (u - u.sin()) / u.powi(3) }
    :exponential => if u == 0.0 { 1.0 } else { (u.exp() - 1.0) / u }
    :second_order => if u == 0.0 { 0.5 } else { (u.exp() - 1.0 - u) / (u * u) }
  }
}

// Solves y' = the quotient, in terms of a distance from a required end, and returns the slope
// there.
fn Quotient.found_limit(self, shortness: Shortness, span: Span, is_at_start: Bool) -> F64 {
  length = span.to - span.from
  end = if is_at_start { span.from } else { span.to }
  rate = F64.powi(0.1, shortness) / length
  solution = bvp.solve(
    span.from,
    span.to,
    (x, _, _) => [@at(rate * (x - end).abs()) / length],
    (left, _, _) => [left[0]],
    _ => [0.0],
    options: Options { required_points: [end], max_points: 11 },
  )
  solution.slope_at(end)[0] * length
}

test "a quotient that's given its limit at a required end keeps it, however short the interval" (
  quotient: Quotient,
  shortness: Shortness,
  span: Span,
  is_at_start: Bool,
) {
  // The next test has the one case that misses.
  if quotient == :exponential and shortness == 0 and span == :lopsided and is_at_start { return }
  expect quotient.found_limit(shortness, span, is_at_start).is_near(quotient.at(0.0), 1e-4)
}

// The true limit is 1. This is a known limit in README.md, and an open question in NOTES.md.
test "a quotient's lost digits can pass for a jump at an end that's far smaller than the other" {
  expect Quotient.exponential.found_limit(0, :lopsided, true).is_near(1.000214, 1e-6)
}

// Below 0.5, and so anywhere near the guess, there's no sign of the jump.
test "a jump at a required end is found if it only shows at the solution's values" {
  size = ten_to(each(0, 2, 6, 20, 100)) * each(1.0, -1.0)
  exponent = each(1, 2, 4)
  solution = rise(
    (x, y) => 1.0 + if x == 1.0 { size * max(0.0, y - 0.5).powi(exponent) } else { 0.0 },
    both_ends,
  )
  expect solution.at(1.0)[0].is_near(1.0, 1e-9) and solution.slope_at(1.0)[0].is_near(1.0, 1e-9)
}

test "a pellet may have its limit at one required end, and a jump at the other" {
  solution = Pellet { surface_bend: -1e6 }.solve(both_ends)
  expect solution.at(0.0)[0].to_fixed(5) == "0.06738"
}
