// Checks what a caller gets by giving a starting mesh.

import bvp { Error, Options, Solution }
import random
import ./helpers { Spot, added_tenths, floats_from, is_same_answer }
import ./problems { Pellet, layer, rise, sine }

// Every piece fits this exactly, so its mesh is the first mesh.
fn line(options: Options) -> Solution { rise((_, _) => 1.0, options) }

test "a short starting mesh is the first mesh, in order and without repeats or points outside" {
  solution = line(Options { starting_mesh: [0.0, 0.1, 0.15, 0.5, 1.0] })
  expect solution.mesh() == [0.0, 0.1, 0.15, 0.5, 1.0]
  expect solution.at(0.3)[0].is_near(0.3, 1e-12)

  shuffled = line(Options { starting_mesh: [1.0, 0.5, 0.15, 0.5, 0.0, 0.1, 1.0] })
  wider = line(Options { starting_mesh: [-1.0, 0.0, 0.1, 0.15, 0.5, 1.0, 2.0] })
  expect is_same_answer(shuffled, solution) and is_same_answer(wider, solution)
}

fn doubling_mesh(starting_pieces: Size) -> List<F64> {
  starting_mesh: List<F64> = [0.0, 0.01, 0.02, 0.04, 0.08, 0.16, 0.32, 0.64, 1.0]
  line(Options { starting_mesh, starting_pieces }).mesh()
}

test "`starting_pieces` says how much of a starting mesh is kept" {
  expect doubling_mesh(8) == [0.0, 0.01, 0.02, 0.04, 0.08, 0.16, 0.32, 0.64, 1.0]
  expect doubling_mesh(4) == [0.0, 0.02, 0.08, 0.32, 1.0]
  expect doubling_mesh(3) == [0.0, 0.02, 0.16, 1.0]
  expect doubling_mesh(each(1, 0)) == [0.0, 1.0]
}

test "a picked mesh is refined like any other, up to the mesh limit" {
  options = Options { starting_mesh: [0.0, 0.125, 0.25, 1.0] }
  solution = sine(options)
  expect solution.mesh() == [0.0, 0.125, 0.25, 0.4375, 0.625, 0.8125, 1.0]
  expect solution.at(0.5)[0].is_near(0.5697454, 1e-7)

  tight = Options { ..options, starting_pieces: 3, max_points: 5 }
  expect sine(tight) fails Error.mesh_limit(misfit) and misfit.from == 0.25 and misfit.to == 0.625
}

test "points that aren't picked don't count toward the mesh limit" {
  starting_mesh = List.filled_by(200_001, i => F64(i) / 200_000.0)
  solution = sine(Options { starting_mesh, max_points: 11, accuracy: 1e-3 })
  expect solution.mesh() == List.filled_by(11, i => F64(i) / 10.0)
  expect solution.errors.size == 2
  expect solution.errors[0].is_near(5.12e-7, 5.12e-9)
  expect solution.errors[1].is_near(4.19e-7, 4.19e-9)
}

test "the ends and the required points are added to those that are picked" {
  expect line(Options { starting_mesh: [0.5] }).mesh() == [0.0, 0.5, 1.0]
  expect line(Options { starting_mesh: [-1.0, 2.0] }).mesh() == [0.0, 1.0]

  options = Options {
    starting_mesh: [0.1, 0.2, 0.3, 0.4, 0.5],
    starting_pieces: 2,
    required_points: [0.7, 0.2, 0.5],
  }

  expect line(options).mesh() == [0.0, 0.1, 0.2, 0.3, 0.5, 0.7, 1.0]
}

test "the first mesh and `starting_pieces` are still held to the mesh limit" {
  full = Options { starting_mesh: [0.0, 0.5, 1.0], starting_pieces: 2, max_points: 3 }
  expect line(full) succeeds
  expect line(
    each(
      Options { ..full, starting_pieces: 3 },
      Options { ..full, required_points: [0.1] },
      Options { ..full, starting_mesh: [0.1, 0.5] },
    )
  ) fails Error.too_many_starting_points
}

test "a starting point that isn't finite is refused before anything is called" {
  expect bvp.solve(
    0.0,
    1.0,
    (_, _, _) => panic("solving has started"),
    (_, _, _) => panic("solving has started"),
    _ => panic("solving has started"),
    options: Options {
      starting_mesh: [0.0, each(F64.nan(), F64.infinity(), -F64.infinity()), 1.0],
    },
  ) fails Error.bad_starting_mesh
  expect "{Error.bad_starting_mesh}" == "`starting_mesh` has a point that isn't finite"
}

test "a required point outside the interval is still refused" {
  options = Options { starting_mesh: [0.0, 1.0, 2.0], required_points: [2.0] }
  expect line(options) fails Error.bad_required_point(_)
}

test "the equations are called right on a picked point" {
  options = Options { starting_mesh: [0.0, 0.37, 1.0] }
  expect rise((x, _) => (x - 0.37).sin() / (x - 0.37), options) fails Error.equations_not_finite(at)
    and at == 0.37
}

test "a thinning layer is followed on a small mesh" {
  var starting_mesh = List<F64>()
  for thickness in [1e-2, 1e-3, 1e-4, 1e-5, 1e-6, 1e-7, 1e-8] {
    solution = layer(thickness, Options { starting_mesh })
    expect solution.mesh().size < 500 and solution.at(thickness)[0].is_near(0.63212, 1e-5)
    starting_mesh = solution.mesh()
  }
}

fn front(center: F64, starting_mesh: [F64]) -> Solution {
  bvp.solve(
    -1.0,
    1.0,
    (x, y, _) => [y[1], -(x - center) * y[1] / 1e-4],
    (left, right, _) => [left[0] + 1.0, right[0] - 1.0],
    x => [x, 1.0],
    options: Options { starting_mesh },
  )
}

test "a moving front leaves no trail of points" {
  var starting_mesh = List<F64>()
  for step in -50..=50 {
    center = F64(step) / 100.0
    solution = front(center, starting_mesh)
    expect solution.mesh().size < 500 and solution.at(center + 0.01)[0].is_near(0.68269, 2e-5)
    starting_mesh = solution.mesh()
  }
}

test "a required point stands in for a picked one that's a rounding error away" {
  starting_mesh = added_tenths(0.0, 10)
  required_points = List.filled_by(11, i => F64(i) / 10.0)
  stairs = rise((x, _) => (10.0 * x).floor(), Options { starting_mesh, required_points })
  expect stairs.mesh() == required_points and stairs.at(1.0)[0].is_near(4.5, 1e-12)

  // Nothing stands in for one that's beside an ordinary point, or that's further off.
  close: List<F64> = [0.0, 1e-300, 0.3, 0.1 + 0.2, 0.5 - 1e-15, 0.5, 0.5 + 1e-15, 1.0 - 2e-15, 1.0]
  expect line(Options { starting_mesh: close, required_points: [0.0, 0.5] }).mesh() == close
}

test "an end stands in for a picked point that's a rounding error away" {
  starting_mesh = added_tenths(0.0, 10)
  pellet = Pellet { center: 1.0, surface: 0.0, rate: 4.0, guess: 0.0 }
  solution = pellet.solve(Options { starting_mesh })
  expect solution.mesh() == copy starting_mesh[..10] + [1.0]
  expect solution.at(1.0)[0].is_near(0.551441, 1e-6)
}

type Miss = Int where -8 <= it <= 8

// No float is a rounding error from 0, so that end is never missed.
test "a starting mesh that misses the ends by rounding gives the same answer as one that has them" (
  spot: Spot,
  is_center_first: Bool,
  misses: [Miss; 2],
) {
  surface = spot.x + if is_center_first { 1.0 } else { -1.0 }
  inner = List.filled_by(4, i => spot.x + F64(i + 1) / 5.0 * (surface - spot.x))
  missed = [
    if spot == :zero { 0.0 } else { floats_from(spot.x, misses[0]) },
    floats_from(surface, misses[1]),
  ]

  pellet = Pellet { center: spot.x, surface, rate: 4.0, guess: 0.0 }
  expect is_same_answer(
    pellet.solve(Options { starting_mesh: inner + missed }),
    pellet.solve(Options { starting_mesh: inner + [spot.x, surface] }),
  )
}

test "an end that stands in for a picked point isn't made required" {
  options = Options { starting_mesh: added_tenths(0.0, 10) }
  expect rise((x, _) => if x < 1.0 { 1.0 } else { 5.0 }, options) fails Error.too_narrow(misfit)
    and misfit.to == 1.0
}

// With so few places, points often repeat, and some are outside the interval.
type Tick = Int where -4 <= it <= 44
type Mark = Int where 0 <= it <= 40
type Pieces = Int where 0 <= it <= 12

fn x_of(tick: Int) -> F64 { F64(tick) / 40.0 }

// Works out the first mesh by going through every tick from 0 to 1.
fn model_mesh(ticks: [Tick], marks: [Mark], pieces: Pieces) -> List<F64> {
  var numbered = List<Int>()
  for tick in 0..=40 {
    if ticks.any(each => each == tick) { numbered.push(tick) }
  }

  n = numbered.size - 1
  m = if pieces == 0 { 1 } else { Int(pieces) }
  picked = if n <= m { numbered } else { List.filled_by(m + 1, i => numbered[i * n / m]) }

  var points = List<F64>()
  for tick in 0..=40 {
    if tick == 0 or tick == 40 or picked.has(tick) or marks.any(mark => mark == tick) {
      points.push(x_of(tick))
    }
  }

  points
}

test "the first mesh matches a plain model" (
  first: Tick,
  rest: List<Tick>,
  marks: List<Mark>,
  pieces: Pieces,
) {
  ticks = copy rest + [first]
  solution = line(Options {
    starting_mesh: ticks.map(tick => x_of(tick)),
    required_points: marks.map(mark => x_of(mark)),
    starting_pieces: pieces,
  })

  expect solution.mesh() == model_mesh(ticks, marks, pieces)
}

test "the order of a starting mesh, and its repeats, never change the answer" (
  ticks: List<Tick>,
  pieces: Pieces,
  is_checked: Bool,
  seed: u64,
) {
  starting_mesh = ticks.map(tick => x_of(tick))
  var rng = random.new(seed), jumbled = List<F64>()
  for x in starting_mesh { jumbled.grow_by(1 + rng.below(3), x) }
  rng.shuffle(edit jumbled)

  accuracy = if is_checked { some(1e-7) } else { none }
  options = Options { starting_mesh, starting_pieces: pieces, accuracy }
  expect is_same_answer(sine(Options { ..options, starting_mesh: jumbled }), sine(options))
}

test "equations that can tell -0 from 0 get the same answer whichever comes first" {
  solution = bvp.solve(
    -1.0,
    1.0,
    (x, _, _) => [if x.bits() == (-0.0).bits() { F64.nan() } else { 1.0 }],
    (left, _, _) => [left[0]],
    _ => [0.0],
    options: Options { starting_mesh: [each(0.0, -0.0), each(0.0, -0.0)] },
  )
  expect solution.mesh() == [-1.0, 0.0, 1.0]
}
