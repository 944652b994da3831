// Solves the collocation equations on one mesh, by Newton's method with damping.
//
// Progress is judged by the length of the next step and not by the imbalances themselves, so it
// doesn't depend on how the user happened to scale an equation or a condition. This is Deuflhard's
// natural monotonicity test.

import ./calls { all_finite, broke_down_at }
import ./chain { Factors }
import ./collocation { Trial }
import ./edge
import ./errors { Error }
import ./jacobian
import ./mesh { Mesh }
import ./probe
import ./settings { Settings }

// After a step this short, relative to the unknowns, another would change little but rounding.
const settled_length = 1e-10

// Noise in the user's functions can stop progress sooner. That still counts as settling if the
// step is this short.
const noise_length = 1e-7

// Near a singular Jacobian, ever shorter steps only creep toward it. So after this many halvings a
// step is taken even if it doesn't help, which often gets past.
const patient_halvings = 6

// If even a millionth of a step leaves a function's domain, the iteration is stuck.
const max_halvings = 20

// Rounding leaves the derivatives half of a float's digits at best, and solving loses more. So a
// step may be off by this share of its length, even for a value that shouldn't move at all.
const step_error = 1e-4

// On a piece that's a million times wider than a layer, rounding swamps the layer's effect, and a
// sound problem looks singular. On one that's this many times wider, it's still plain.
const safe_stiffness = 100.0

// Where the iteration ended, and why.
pub data Attempt { trial: Trial, outcome: Outcome }

pub type Outcome =
  // Its steps got as short as rounding or noise allows.
  | settled
  // It settled but for a last short step, which would have left a function's domain.
  | blocked
  // It got stuck, wandered off or ran out of steps.
  | unsettled
  // It couldn't start, because the Jacobian was singular, but wouldn't be with narrower pieces.
  | too_coarse

// This is less than converging, since steps also get short when the derivatives are far too large.
// Callers tell the two apart with drift.stet and balance.stet.
pub fn Outcome.has_settled(self) -> Bool { self is :settled | :blocked }

// A trial, and the amounts that Newton's method would subtract from its values and constants.
data Position { trial: Trial, step: List<F64>, step_length: F64 }
  where step.size == trial.curve.values.size + trial.constants.size

fn Position.is_settled(self) -> Bool { @step_length <= settled_length }

// Builds the trial to start from on a new mesh, which gets the seams that these values call for.
// They're the guess's or a coarser curve's, and either may round to just past the edge of the
// equations' domain, at a point or in a piece's middle.
pub fn prepare<E>(
  mesh: Mesh,
  take values: List<F64>,
  constants: [F64],
  settings: Settings,
  equations: fn(F64, [F64], [F64]) -> List<F64> fails E,
  conditions: fn([F64], [F64], [F64]) -> List<F64> fails E,
) -> Trial fails Error | E {
  require constants.size < settings.scales.size
  require values.size == mesh.points.size * (settings.scales.size - constants.size)
  claim if succeeds { result.has_counts(settings.scales.size, constants.size) }

  // An importer's build proves guards from the first of these, and can't read the second.
  claim if succeeds { identical(result.curve.mesh.points, mesh.points) }
  claim if succeeds { result.curve.mesh.is_same_but_for_seams(mesh) }
  claim if succeeds and all_finite(old values) and all_finite(constants) {
    all_finite(result.curve.values) and all_finite(result.constants)
  }

  claim if succeeds and result.breakdown is some(x) { broke_down_at(x) }
  claim if fails :equations_not_finite(x) { broke_down_at(x) }

  seams = probe.find_seams(mesh, values, constants, settings.scales, settings.tolerance, equations)
  trial = collocation.evaluate(mesh.with_seams(seams), values, constants, equations, conditions)
  slack = edge.rounding(trial)
  edge.mended(trial, slack, equations, conditions)
}

// Takes steps until they settle, or there's no use in going on. It fails with `singular` if it
// can't take the first, and a finer mesh wouldn't help.
pub fn solve<E>(
  take start: Trial,
  scales: [F64],
  max_iterations: Size,
  equations: fn(F64, [F64], [F64]) -> List<F64> fails E,
  conditions: fn([F64], [F64], [F64]) -> List<F64> fails E,
) -> Attempt fails Error | E {
  require scales.size == start.unknown_count()

  spec starts_finite = all_finite((old start).curve.values) and all_finite((old start).constants)

  claim if succeeds and starts_finite { result.trial.has_finite_numbers() }
  claim if succeeds { result.trial.unknown_count() == scales.size }
  claim if succeeds { result.trial.has_sizes_of(old start) }
  claim if succeeds { identical(result.trial.curve.mesh, (old start).curve.mesh) }
  claim if fails :equations_not_finite(x) {
    identical((old start).breakdown, some(x)) or broke_down_at(x)
  }

  start.ensure_finite()

  spec first = start
  var trial = take start
  for iteration in 0..max_iterations {
    invariant trial.unknown_count() == scales.size
    invariant if all_finite(first.curve.values) and all_finite(first.constants) {
      trial.has_finite_numbers()
    }

    invariant trial.has_sizes_of(first) and identical(trial.curve.mesh, first.curve.mesh)

    magnitudes = floored_magnitudes(trial, scales)
    factors = match jacobian.factor(trial, scales, magnitudes, equations, conditions) {
      some(found) => found
      none if iteration == 0 =>
        return rescue_coarse_mesh(trial, scales, magnitudes, equations, conditions)

      // Later on, a singular Jacobian only shows that the iteration has wandered off.
      none => break
    }

    var here = position(trial, factors, magnitudes), has_stalled = false
    if not here.is_settled() {
      if damped_step(here, factors, magnitudes, equations, conditions) is some(next) {
        here = next
      } else if here.step_length <= noise_length {
        has_stalled = true
      } else {
        return Attempt { trial: take here.trial, outcome: :unsettled }
      }
    }

    // Each way of settling shares this one call, to save paths of calls (see AGENTS.md).
    if has_stalled or here.is_settled() { return here.finish(magnitudes, equations, conditions) }
    trial = take here.trial
  }

  Attempt { trial, outcome: :unsettled }
}

// Tells a mesh that's too coarse from a problem that's singular, by trying the Jacobian as if the
// pieces were narrower. If that mends it, this takes one rough step, since a guess of zeros can fit
// every piece. The residuals then show which pieces need halving.
fn rescue_coarse_mesh<E>(
  take start: Trial,
  scales: [F64],
  magnitudes: [F64],
  equations: fn(F64, [F64], [F64]) -> List<F64> fails E,
  conditions: fn([F64], [F64], [F64]) -> List<F64> fails E,
) -> Attempt fails Error | E {
  require scales.size == start.unknown_count(), magnitudes.size == scales.size
  claim if succeeds and (old start).has_finite_numbers() { result.trial.has_finite_numbers() }
  claim if succeeds { result.trial.has_sizes_of(old start) }
  claim if succeeds { identical(result.trial.curve.mesh, (old start).curve.mesh) }
  claim if fails :equations_not_finite(x) { broke_down_at(x) }

  softened = jacobian.factor(start, scales, magnitudes, equations, conditions, safe_stiffness)
    else fail Error.singular
  rough = position(copy start, softened, magnitudes).moved(1.0, magnitudes, equations, conditions)
  Attempt { trial: if rough.is_finite() { rough } else { start }, outcome: :too_coarse }
}

// Takes the last short step, unless the iteration stalled, which shows that the step is only noise.
fn Position.finish<E>(
  take self,
  magnitudes: [F64],
  equations: fn(F64, [F64], [F64]) -> List<F64> fails E,
  conditions: fn([F64], [F64], [F64]) -> List<F64> fails E,
) -> Attempt fails Error | E {
  require magnitudes.size == @trial.unknown_count()
  claim if succeeds and (old self).trial.has_finite_numbers() { result.trial.has_finite_numbers() }
  claim if succeeds { result.trial.has_sizes_of((old self).trial) }
  claim if succeeds {
    identical(result.trial.curve.mesh, (old self).trial.curve.mesh)
  }

  claim never fails :equations_not_finite(_)

  // Even so short a step can cross the edge of a function's domain.
  polished = @moved(1.0, magnitudes, equations, conditions)
  if not polished.is_finite() { return Attempt { trial: take @trial, outcome: :blocked } }
  Attempt { trial: if @is_settled() { polished } else { take @trial }, outcome: :settled }
}

// Solves by `scales`, and if that doesn't settle, starts again by `lenient_scales`.
pub fn solve_by_either<E>(
  take start: Trial,
  settings: Settings,
  equations: fn(F64, [F64], [F64]) -> List<F64> fails E,
  conditions: fn([F64], [F64], [F64]) -> List<F64> fails E,
) -> Attempt fails Error | E {
  require settings.scales.size == start.unknown_count()

  spec starts_finite = all_finite((old start).curve.values) and all_finite((old start).constants)

  claim if succeeds and starts_finite { result.trial.has_finite_numbers() }
  claim if succeeds { result.trial.unknown_count() == settings.scales.size }
  claim if succeeds { result.trial.has_sizes_of(old start) }
  claim if succeeds { identical(result.trial.curve.mesh, (old start).curve.mesh) }
  claim if fails :equations_not_finite(x) {
    identical((old start).breakdown, some(x)) or broke_down_at(x)
  }

  claim if succeeds {
    last solve returned attempt and attempt.outcome == result.outcome
  }

  if settings.scales != settings.lenient_scales {
    attempt = solve(copy start, settings.scales, settings.max_iterations, equations, conditions)
    if attempt.outcome.has_settled() { return attempt }
  }

  solve(start, settings.lenient_scales, settings.max_iterations, equations, conditions)
}

// Takes a whole step, even if it makes no progress or leaves a function's domain, and the next too
// if that's more than noise. Returns none if the Jacobian is singular.
pub fn whole_step<E>(
  trial: Trial,
  scales: [F64],
  equations: fn(F64, [F64], [F64]) -> List<F64> fails E,
  conditions: fn([F64], [F64], [F64]) -> List<F64> fails E,
) -> Trial? fails Error | E {
  require scales.size == trial.unknown_count()
  claim if succeeds and result is some(next) { next.has_sizes_of(trial) }

  magnitudes = floored_magnitudes(trial, scales)
  factors = try jacobian.factor(trial, scales, magnitudes, equations, conditions)
  stepped = position(trial, factors, magnitudes).moved(1.0, magnitudes, equations, conditions)

  // Beside the 0 of a root, the derivatives can make a long way look short.
  next = position(stepped, factors, magnitudes)
  if next.step_length > noise_length {
    next.moved(1.0, magnitudes, equations, conditions)
  } else {
    next.trial
  }
}

// Takes as much of the step as makes progress. Returns none if there's no use in going on.
fn damped_step<E>(
  from: Position,
  factors: Factors,
  magnitudes: [F64],
  equations: fn(F64, [F64], [F64]) -> List<F64> fails E,
  conditions: fn([F64], [F64], [F64]) -> List<F64> fails E,
) -> Position? fails Error | E {
  require magnitudes.size == from.trial.unknown_count(), factors.row_count() == from.step.size
  claim if succeeds and result is some(next) { next.trial.has_sizes_of(from.trial) }
  claim if succeeds and result is some(next) { next.trial.has_finite_numbers() }
  claim if succeeds and result is some(next) {
    identical(next.trial.curve.mesh, from.trial.curve.mesh)
  }

  claim never fails :equations_not_finite(_)

  if not from.step_length.is_finite() { return none }

  for halvings in 0..=max_halvings {
    fraction = F64.powi(0.5, halvings)
    next = position(from.moved(fraction, magnitudes, equations, conditions), factors, magnitudes)
    if not (next.step_length.is_finite() and next.trial.has_finite_numbers()) { continue }
    if next.step_length <= (1.0 - fraction / 4.0) * from.step_length { return next }
    if halvings >= patient_halvings {
      return if from.step_length > noise_length { next } else { none }
    }
  }

  none
}

fn position(take trial: Trial, factors: Factors, magnitudes: [F64]) -> Position {
  require magnitudes.size == trial.unknown_count()
  require factors.row_count() == trial.curve.values.size + trial.constants.size
  claim result.trial.unknown_count() == magnitudes.size and result.step.size == factors.row_count()
  claim identical(result.trial, old trial)

  step = factors.solve(trial.imbalances())
  n = trial.curve.dimension
  value_count = trial.curve.values.size
  var value_squares = 0.0, constant_squares = 0.0
  for i, amount in step[..value_count] { value_squares += (amount / magnitudes[i % n]).powi(2) }
  for i, amount in step[value_count..] { constant_squares += (amount / magnitudes[n + i]).powi(2) }

  // The values are averaged over the points, so that a fine mesh doesn't drown out the constants.
  step_length = (value_squares / F64(trial.curve.mesh.points.size) + constant_squares).sqrt()
  Position { trial, step, step_length }
}

// Takes a fraction of the step. If the solution touches the edge of a function's domain, rounding
// can carry any fraction over that edge, so a trial that's only a rounding error out is mended.
fn Position.moved<E>(
  self,
  fraction: F64,
  magnitudes: [F64],
  equations: fn(F64, [F64], [F64]) -> List<F64> fails E,
  conditions: fn([F64], [F64], [F64]) -> List<F64> fails E,
) -> Trial fails Error | E {
  require magnitudes.size == @trial.unknown_count()
  claim if succeeds { result.has_sizes_of(@trial) }
  claim if succeeds { identical(result.curve.mesh, @trial.curve.mesh) }
  claim never fails :equations_not_finite(_)

  exact = @moved_short(fraction, List.filled(magnitudes.size, 0.0), equations, conditions)
  if exact.is_finite() { return exact }

  // This keeps any number of values at their edges, but can't follow an edge that moves.
  var slack = magnitudes.map(magnitude => step_error * fraction * @step_length * magnitude)
  short = @moved_short(fraction, slack, equations, conditions)
  if short.is_finite() { return short }

  // The slack shrinks with the fraction, or a step that really leaves the domain would creep on.
  for i, rounding in edge.rounding(exact) { slack[i] += fraction * rounding }
  edge.mended(exact, slack, equations, conditions)
}

// Each value and each constant stops short by its slack, or stays put if it would move by less.
fn Position.moved_short<E>(
  self,
  fraction: F64,
  slack: [F64],
  equations: fn(F64, [F64], [F64]) -> List<F64> fails E,
  conditions: fn([F64], [F64], [F64]) -> List<F64> fails E,
) -> Trial fails Error | E {
  require slack.size == @trial.unknown_count()
  claim if succeeds { result.has_sizes_of(@trial) }
  claim if succeeds { identical(result.curve.mesh, @trial.curve.mesh) }
  claim never fails :equations_not_finite(_)

  n = @trial.curve.dimension
  var values = copy @trial.curve.values, constants = copy @trial.constants
  for i, amount in @step[..values.size] { values[i] -= shortened(fraction * amount, slack[i % n]) }
  for i, amount in @step[values.size..] {
    constants[i] -= shortened(fraction * amount, slack[n + i])
  }

  collocation.evaluate(@trial.curve.mesh, values, constants, equations, conditions)
}

fn shortened(amount: F64, slack: F64) -> F64 { max(amount.abs() - slack, 0.0).copysign(amount) }

// Returns the trial's magnitudes, each raised to its scale if it's less.
pub fn floored_magnitudes(trial: Trial, scales: [F64]) -> List<F64> {
  require scales.size == trial.unknown_count()
  claim result.size == scales.size

  own = trial.magnitudes()
  List.filled_by(scales.size, i => max(scales[i], own[i]))
}
