// Solves problems at the default mesh limit, and one with many equations, and checks the answers.

import bvp { Options }
import math { pi }

data WrongAnswer { problem: Text, error: F64 }

fn report(problem: Str, points: Size, error: F64, allowed: F64, start: MonotonicTime) {
  if not error < allowed { fail WrongAnswer { problem, error } }
  Console.print("{problem}: {points} points in {Clock.monotonic() - start}")
}

const wave_rate = 2000.0 * pi
const ring_size = 40

type Problem = reciprocal | wave | ring | slab | layer(F64)

// There's just one call of `bvp.solve`, since each one has all of the package's claims proved
// again.
fn Problem.solve(self, options: Options) -> bvp.Solution {
  bvp.solve(
    0.0,
    1.0,
    (x, y, _) => @equations(x, y),
    (left, right, _) => @conditions(left, right),
    x => @guess(x),
    options: options,
  )
}

data MissingValue { index: Int }

// A plain index in these functions would have to be proved through the whole solver, which is slow.
fn item(values: [F64], index: Int) -> F64 { values.get(index) else fail MissingValue { index } }

fn Problem.equations(self, x: F64, y: [F64]) -> List<F64> {
  match self {
    :reciprocal => [item(y, 1), 2.0 * item(y, 0).powi(3)]
    :wave => [wave_rate * (wave_rate * x).cos() + (wave_rate * x).sin() - item(y, 0)]
    :ring => List.filled_by(ring_size, i => item(y, (i + 1) % ring_size))
    :slab => [item(y, 1), -4.0 * item(y, 0).exp()]
    :layer(thickness) => [item(y, 1), -item(y, 1) / thickness]
  }
}

fn Problem.conditions(self, left: [F64], right: [F64]) -> List<F64> {
  match self {
    :reciprocal => [item(left, 0) - 1.0, item(right, 0) - 0.5]
    :wave => [item(left, 0) + item(right, 0)]
    :ring => List.filled_by(ring_size, i => item(left, i) + item(right, i) - 1.0 - F64.exp(1.0))
    :slab => [item(left, 0), item(right, 0)]
    :layer(_) => [item(left, 0), item(right, 0) - 1.0]
  }
}

fn Problem.guess(self, x: F64) -> List<F64> {
  match self {
    :reciprocal => [1.0, 0.0]
    :wave => [0.0]
    :ring => List.filled(ring_size, 0.0)
    :slab => [0.0, 0.0]
    :layer(_) => [x, 1.0]
  }
}

// y'' = 2y³, whose solution is 1 / (1 + x).
fn fill_the_mesh() {
  start = Clock.monotonic()
  solution = Problem.reciprocal.solve(Options {
    starting_pieces: Options {}.max_points - 1,
    tolerance: 1e-12,
  })

  report("a full mesh", solution.mesh().size, (solution.at(0.6)[0] - 0.625).abs(), 1e-12, start)
}

// A wave with a thousand crests, which refinement has to find from ten pieces.
fn follow_a_wave() {
  start = Clock.monotonic()
  solution = Problem.wave.solve(Options {})
  report("a long wave", solution.mesh().size, (solution.at(0.50025)[0] - 1.0).abs(), 1e-4, start)
}

// Forty values, each of which feeds the next around a ring. All of them are e^x.
fn turn_a_ring() {
  start = Clock.monotonic()
  solution = Problem.ring.solve(Options { tolerance: 1e-7 })
  report("a ring", solution.mesh().size, (solution.at(0.5)[7] - F64.exp(0.5)).abs(), 1e-7, start)
}

data WrongFailure { problem: Text }

// y'' = -4 e^y has no solution, so each retry halves every piece.
fn failure_past_ignition(options: Options) -> bvp.Error? {
  _ = Problem.slab.solve(options) catch bvp.Error(e) { return e }

  none
}

fn ignite_a_slab() {
  start = Clock.monotonic()
  if failure_past_ignition(Options {}) is not some(:no_convergence) {
    fail WrongFailure { problem: "a slab that runs out of retries" }
  }

  failure = failure_past_ignition(Options { starting_pieces: 1000 })
  if not (failure is some(:mesh_limit(misfit)) and not misfit.has_converged) {
    fail WrongFailure { problem: "a slab that runs out of points" }
  }

  Console.print("a slab past ignition: refused in {Clock.monotonic() - start}")
}

// The check has twice as many pieces as the mesh limit allows a solution.
fn check_a_full_mesh() {
  start = Clock.monotonic()
  solution = Problem.reciprocal.solve(Options {
    starting_pieces: Options {}.max_points - 1,
    accuracy: 1e-12,
  })

  report("a full mesh, checked", solution.mesh().size, solution.errors[0], 1e-12, start)
}

// No curve of floats is this accurate, so the work goes on from ten pieces to the mesh limit.
fn ask_too_much() {
  start = Clock.monotonic()
  _ = Problem.reciprocal.solve(Options { accuracy: 1e-20 }) catch bvp.Error(e) {
    if not (e is :accuracy_not_reached(shortfall) and shortfall.cause is some(:mesh_limit(_))) {
      fail e
    }

    Console.print("an accuracy finer than rounding: refused in {Clock.monotonic() - start}")
    return
  }

  fail WrongFailure { problem: "an accuracy finer than rounding" }
}

// The starting mesh is backward, has each point twice, and has ten pieces for each that's kept.
fn pick_a_full_mesh() {
  start = Clock.monotonic()
  pieces = Options {}.max_points - 1
  solution = Problem.reciprocal.solve(Options {
    starting_mesh: List.filled_by(20 * pieces + 2, i => 1.0 - F64(i / 2) / F64(10 * pieces)),
    starting_pieces: pieces,
    tolerance: 1e-12,
  })

  error = (solution.at(0.6)[0] - 0.625).abs()
  report("a full mesh, picked", solution.mesh().size, error, 1e-12, start)
}

// y'' = -y' / thickness, which looks singular on a mesh of ten even pieces.
fn find_thin_layers() {
  for thickness in [1e-7, 5e-8, 3e-8] {
    start = Clock.monotonic()
    solution = Problem.layer(thickness).solve(Options {})
    report("a thin layer", solution.mesh().size, layer_error(solution, thickness), 1e-4, start)
  }

  _ = Problem.layer(1e-9).solve(Options {}) catch bvp.Error(e) {
    if e is :mesh_limit(_) { return }
    fail e
  }

  fail WrongFailure { problem: "a layer that needs too many points" }
}

fn layer_error(solution: bvp.Solution, thickness: F64) -> F64 {
  (solution.at(thickness)[0] - 0.63212).abs()
}

fn follow_a_thinning_layer() {
  start = Clock.monotonic()
  var thickness = 1e-2, starting_mesh = List<F64>(), worst = 0.0
  for _ in 0..=120 {
    solution = Problem.layer(thickness).solve(Options { starting_mesh })
    worst = max(worst, layer_error(solution, thickness))
    starting_mesh = solution.mesh()
    thickness *= 0.9
  }

  report("a thinning layer", starting_mesh.size, worst, 1e-4, start)
}

fn main() {
  fill_the_mesh()
  follow_a_wave()
  turn_a_ring()
  ignite_a_slab()
  check_a_full_mesh()
  ask_too_much()
  pick_a_full_mesh()
  find_thin_layers()
  follow_a_thinning_layer()
}
