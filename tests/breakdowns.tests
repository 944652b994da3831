// Checks the x that's named when the equations give an infinity or a NaN.

import bvp { Error, Options, Solution }
import random
import ./helpers { failure_of }
import ./problems { Pellet, loaded_string, rise }

// Returns the x at which a breakdown is reported, or none if the problem is solved.
fn named_x(attempt: fn() -> Solution fails Error) -> F64? {
  _ = attempt() catch :equations_not_finite(x) { return x }
  none
}

test "a pellet's equations break down at its center" {
  failure = failure_of(() => Pellet { has_limit: false }.solve())
  expect "{failure}" == "the equations give an infinity or a NaN at x = 0"
}

test "a pellet with its values swapped breaks down at the same place" {
  expect named_x(
    () => bvp.solve(
      0.0,
      1.0,
      (x, y, _) => [25.0 * y[1] - 2.0 * y[0] / x, y[0]],
      (left, right, _) => [left[0], right[1] - 1.0],
      _ => [0.0, 1.0],
    )
  ) == 0.0
}

test "a pellet is solved once its equations are given their limit at the center" {
  expect Pellet {}.solve().at(0.0)[0].to_fixed(5) == "0.06738"
}

test "Legendre's equation breaks down at the far end" {
  expect named_x(
    () => bvp.solve(
      0.0,
      1.0,
      (x, y, k) => [y[1], (2.0 * x * y[1] - k[0] * y[0]) / (1.0 - x * x)],
      (left, right, k) => [left[0], right[0] - 1.0, right[1] - k[0] / 2.0],
      x => [x, 1.0],
      [2.0],
    )
  ) == 1.0
}

test "a beam's load breaks down at its tip, in the last of four equations" {
  expect named_x(
    () => bvp.solve(
      0.0,
      4.0,
      (x, y, _) => [y[1], y[2], y[3], 1.0 / (4.0 - x).sqrt()],
      (left, right, _) => [left[0], left[1], right[2], right[3]],
      _ => [0.0, 0.0, 0.0, 0.0],
      options: Options { starting_pieces: 1 },
    )
  ) == 4.0
}

test "a pole is named at a mesh point, in a piece's middle, or once refinement reaches it" {
  (pole, starting_pieces) = each((0.5, 10), (0.25, 2), (0.125, 2))
  options = Options { starting_pieces }
  expect named_x(() => loaded_string(1.0, x => 1.0 / (x - pole), options)) == pole
}

test "of two breakdowns, the earlier piece's is named, and a piece's end comes before its middle" {
  (a, b, named) = each((0.25, 0.5, 0.5), (0.25, 1.0, 0.25), (0.75, 1.0, 1.0))
  options = Options { starting_pieces: 2 }
  expect named_x(() => rise((x, _) => 1.0 / (x - a) + 1.0 / (x - b), options)) == named
}

test "equations that break down to one side of a required point are named on that side" {
  side = each(-1.0, 1.0)
  named = named_x(
    () => bvp.solve(
      0.0,
      1.0,
      (x, _, _) => [(side * (0.5 - x)).sqrt()],
      (left, _, _) => [left[0]],
      _ => [0.0],
      options: Options { required_points: [0.5] },
    )
  )
  expect named is some(x) and side * (0.5 - x) < 0.0
}

// A slope this steep overflows the values in the middle of a wide piece.
fn spike(x: F64) -> F64 {
  if x == 0.0 { 1e308 } else { 0.0 }
}

test "a piece whose values overflow doesn't hide a pole further on" {
  pole = each(900.0, 950.0)
  expect named_x(() => loaded_string(1000.0, x => spike(x) + 1.0 / (x - pole), Options {})) == pole
}

test "with no breakdown to name, an overflow is named where it happened" {
  expect "{failure_of(() => loaded_string(1000.0, spike, Options {}))}"
    == "the solver's own numbers overflowed at x = 50"

  // The slope is finite, but its derivative isn't.
  expect failure_of(
    () => bvp.solve(
      0.0,
      1.0,
      (_, y, _) => [(1000.0 * y[0]).exp()],
      (left, _, _) => [left[0]],
      x => [0.709 * x],
    )
  ) == :overflow_at(1.0)
}

type Dimension = Int where 1 <= it <= 4
type ConstantCount = Int where 0 <= it <= 2
type Sixteenths = Int where 0 <= it <= 16

// Where an equation goes wrong. With `off_the_guess` it's at one place too, but is sound for the
// guessed values, so only differentiating it shows the fault. `off_the_constants` is the same for
// the guessed constants.
type Extent = at_the_place | before_it | after_it | off_the_guess | off_the_constants

table Garbage | value: F64 {
  nan         | 0.0 / 0.0
  infinity    | 1.0 / 0.0
  negative    | -1.0 / 0.0
}

// Values that feed each other around a ring, with a fault in the first one's equation. The first
// mesh has a point or a middle at each sixteenth of the interval. Any unknown constants feed the
// first value too.
data FaultyRing {
  dimension: Dimension,
  constant_count: ConstantCount,
  place: Sixteenths,
  extent: Extent,
  garbage: Garbage,
  has_spike: Bool,
}

const ring_length = 1024.0
const guessed_constant = 3.0

fn ring_x(place: Sixteenths) -> F64 { ring_length * F64(place) / 16.0 }

fn FaultyRing.is_faulty(self, x: F64, y: [F64], constants: [F64]) -> Bool {
  match @extent {
    :at_the_place => x == ring_x(@place)
    :before_it => x < ring_x(@place)
    :after_it => x > ring_x(@place)
    :off_the_guess => x == ring_x(@place) and y.any(value => value != 0.0)
    :off_the_constants => x == ring_x(@place) and constants.any(k => k != guessed_constant)
  }
}

// `order[i]` is where the ring's value i is listed.
fn FaultyRing.equations(self, order: [Int], x: F64, y: [F64], constants: [F64]) -> List<F64> {
  var slopes = List.filled(@dimension, 0.0)
  for i, listed in order {
    slopes[listed] = y[order[(i + 1) % @dimension]] / ring_length
  }

  for k in constants { slopes[order[0]] += k / ring_length }
  if @has_spike { slopes[order[@dimension - 1]] += spike(x) }
  if @is_faulty(x, y, constants) { slopes[order[0]] = @garbage.value }
  slopes
}

fn is_breakdown(y: [F64], constants: [F64], slopes: [F64]) -> Bool {
  (copy y + constants).all(given => given.is_finite())
    and slopes.any(slope => not slope.is_finite())
}

fn shuffled_order(dimension: Size, seed: u32) -> List<Int> {
  var rng = random.new(seed), order = List.filled_by(dimension, i => i)
  rng.shuffle(edit order)
  order
}

// Returns the x that's named, and each x at which the equations were seen to break down. Only a
// ring with a spike may overflow.
fn FaultyRing.watch(self, order: [Int], required_points: [F64]) -> (F64?, List<F64>) {
  var breakdowns = List<F64>()
  named = named_x(
    () => bvp.solve(
      0.0,
      ring_length,
      (x, y, constants) => {
        slopes = @equations(order, x, y, constants)
        if is_breakdown(y, constants, slopes) { breakdowns.push(x) }
        slopes
      },
      (left, right, constants) => copy left + constants.map(k => k + right[order[0]] - 1.0),
      _ => List.filled(@dimension, 0.0),
      List.filled(@constant_count, guessed_constant),
      Options { required_points, starting_pieces: 8 },
    )
  ) catch :overflow_at(_) {
    expect @has_spike
    none
  }

  (named, breakdowns)
}

test "the x that's named is one where the equations broke down" (
  ring: FaultyRing,
  required: Sixteenths?,
  seed: u32,
) {
  required_points: List<F64> = if required is some(place) { [ring_x(place)] } else { [] }
  (named, breakdowns) = ring.watch(shuffled_order(ring.dimension, seed), required_points)
  if not breakdowns.is_empty() {
    expect named is some(x) and breakdowns.has(x)
  } else {
    expect named is none
  }
}

test "a lone breakdown is named wherever it is, in every order of the values" {
  (extent, constant_count) = each(
    (Extent.at_the_place, 0),
    (Extent.off_the_guess, 0),
    (Extent.at_the_place, 1),
    (Extent.off_the_guess, 2),
    (Extent.off_the_constants, 2),
  )
  ring = FaultyRing {
    dimension: 3,
    constant_count,
    place: each(0..=16),
    extent,
    garbage: :infinity,
    has_spike: false,
  }

  for order in [[0, 1, 2], [0, 2, 1], [1, 0, 2], [1, 2, 0], [2, 0, 1], [2, 1, 0]] {
    expect ring.watch(order, []).0 == ring_x(ring.place)
    expect ring.watch(order, [0.0, ring_length]).0 == ring_x(ring.place)
  }
}

test "reordering the values doesn't move a lone breakdown" (
  ring: FaultyRing,
  required: Sixteenths?,
  seeds: [u32; 2],
) {
  required_points: List<F64> = if required is some(place) { [ring_x(place)] } else { [] }
  [(first, first_seen), (second, second_seen)] = seeds.map(
    seed => ring.watch(shuffled_order(ring.dimension, seed), required_points)
  ) else panic("there are two")
  seen = first_seen + second_seen
  if seen.first() is some(x) and seen.all(other => other == x) { expect first == x and second == x }
}

// y' = sqrt(edge - k) at one place, and k elsewhere. The conditions ask for k = target.
test "a breakdown that a constant runs into is named only where it happened" (
  place: Sixteenths,
  edge: Sixteenths,
  guessed: Sixteenths,
  target: Sixteenths,
) {
  var breakdowns = List<F64>()
  _ = bvp.solve(
    0.0,
    ring_length,
    (x, y, k) => {
      slopes: List<F64> = [if x == ring_x(place) { (F64(edge) - k[0]).sqrt() } else { k[0] }]
      if is_breakdown(y, k, slopes) { breakdowns.push(x) }
      slopes
    },
    (left, _, k) => [left[0], k[0] - F64(target)],
    _ => [0.0],
    [F64(guessed)],
    Options { starting_pieces: 8, tolerance: 10.0, max_retries: 1, max_iterations: 5 },
  ) catch e {
    if e is :equations_not_finite(x) {
      expect breakdowns.has(x) and guessed > edge
    } else {
      // The solver steps around a breakdown that isn't at the guess.
      expect e == :no_convergence and guessed <= edge < target
    }

    return
  }

  expect guessed <= edge and target <= edge
}

// The constant is at the edge of the root's domain, so the equations break down at 0 when it's
// nudged, and the solver steps around that. At 1 they're finite, but their derivative isn't.
test "equations that break down at one end aren't said to do so at the other" {
  failure = failure_of(
    () => bvp.solve(
      0.0,
      1.0,
      (x, _, k) => {
        if x == 0.0 { return [(0.709 - k[0]).sqrt()] }
        [if x == 1.0 { (1000.0 * k[0]).exp() } else { 0.0 }]
      },
      (left, _, k) => [left[0], k[0] - 0.5],
      _ => [0.0],
      [0.709],
    )
  )
  expect failure == :overflow_at(1.0)
}

test "conditions that are steep but finite aren't said to give an infinity" {
  failure = failure_of(
    () => bvp.solve(
      0.0,
      1.0,
      (_, _, _) => [0.0],
      (left, _, _) => [(1000.0 * left[0]).exp() - 1.0],
      _ => [0.709],
    )
  )
  expect failure == :overflow_in_conditions
}

// This is finite with a finite derivative, then finite without one, and then infinite, as
// `input` goes from 0.7 to 0.711.
fn steep(input: F64, edit has_overflowed: Bool) -> F64 {
  output = (1000.0 * input).exp()
  if input.is_finite() and not output.is_finite() { has_overflowed = true }
  output
}

const one_step = Options { max_retries: 0, max_iterations: 1 }

test "the equations are said to give an infinity just when they gave one" {
  start = F64(each(700..=711)) / 1000.0
  (place, is_by_constant) = (each(0.0, 0.5, 1.0), each(false, true))
  var has_overflowed = false
  failure = failure_of(
    () => bvp.solve(
      0.0,
      1.0,
      (x, y, k) => {
        if x != place { return [0.0] }
        [steep(if is_by_constant { k[0] } else { y[0] }, edit has_overflowed)]
      },
      (left, _, k) => [left[0] * left[0] + 1.0, k[0] - start],
      _ => [start],
      [start],
      one_step,
    )
  )
  expect (failure is :equations_not_finite(_)) == has_overflowed
}

test "the conditions are said to give an infinity just when they gave one" {
  start = F64(each(700..=711)) / 1000.0
  input = each(0..3)
  var has_overflowed = false
  failure = failure_of(
    () => bvp.solve(
      0.0,
      1.0,
      (_, _, _) => [0.0],
      (left, right, k) => [
        steep([left[0], right[0], k[0]][input], edit has_overflowed),
        left[0] + k[0],
      ],
      _ => [start],
      [start],
      one_step,
    )
  )
  expect (failure is :conditions_not_finite) == has_overflowed
}
