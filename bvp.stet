// Solves differential equations that have conditions at both ends of an interval, and finds any
// unknown constants in them along with the curve.

pub module

must only panic explicitly
must terminate

import ./solver/accuracy { Goal }
import ./solver/balance
import ./solver/calls {
  all_finite, broke_down_at, validated_guess, counted_conditions, counted_equations,
}
import ./solver/check { Report }
import ./solver/collocation { Trial }
import ./solver/curve { Curve }
import ./solver/drift
import ./solver/errors
import ./solver/mesh { Mesh, finer_still_spans, is_over }
import ./solver/newton { Attempt }
import ./solver/probe
import ./solver/residual
import ./solver/settings { Settings }
import ./solver/starting

pub type Error = errors.Error
pub type Count = errors.Count
pub type Misfit = errors.Misfit
pub type Shortfall = errors.Shortfall
pub type Unknown = errors.Unknown

pub data Options {
  // The largest residual that a piece may have.
  tolerance: F64 = 1e-4,

  // How far from zero each condition may be, in its own units.
  condition_tolerance: F64 = 1e-6,

  // For each value and then each constant, the size below which it counts as small. Errors are
  // judged against a value's own size, until it's smaller than this. If the list is empty, each
  // scale is 1, so set these for a problem whose values are all far smaller than that.
  scales: List<F64> = [],

  // Points that the mesh has to have, in any order. The equations may jump at any of them.
  required_points: List<F64> = [],

  // Points to pick the first mesh from, in any order, such as an easier problem's mesh. If the list
  // is empty, the first mesh is spaced evenly.
  starting_mesh: List<F64> = [],

  // About how many pieces the first mesh has.
  starting_pieces: Size = 10,

  // The mesh limit.
  max_points: Size = 100_000,

  // How many Newton steps may be taken on each mesh.
  max_iterations: Size = 50,

  // How many times the search may go back to the guess, on a finer mesh, when Newton's method
  // doesn't converge.
  max_retries: Size = 8,

  // The largest estimated error that a value or a constant may have, as a share of its size. A size
  // is at least its scale only if `scales` is given. With none, no errors are estimated.
  accuracy: F64? = none,
}

// `residuals[i]` is for the piece from `mesh()[i]` to `mesh()[i + 1]`. The residuals are measured
// by `scales`, and are within `tolerance`.
pub type Solution {
  curve: Curve,
  pub readonly constants: List<F64>,
  pub readonly residuals: List<F64>,
  pub readonly tolerance: F64,
  pub readonly scales: List<F64>,

  // How far off each value and then each constant may be, in its own units. These are estimates and
  // not bounds. The list is empty unless an accuracy was asked for.
  pub readonly errors: List<F64> = [],

  // What the estimates were judged against. The claims read these, since an importer can't prove
  // one that calls `check.magnitudes`.
  magnitudes: List<F64> = [],
} where scales.size == curve.dimension + constants.size
  claim @curve.is_finite() and all_finite(@constants)

// A solution was asked about an x that's outside its interval.
pub data Outside { x: F64 }

Outside is Shown {
  fn text(self) -> Text { "{@x} is outside the solution's interval" }
}

pub fn Solution.mesh(self) -> [F64] { @curve.mesh.points }

// Returns the values at any x in the interval, ends included.
pub fn Solution.at(self, x: F64) -> List<F64> fails Outside {
  claim succeeds == (@mesh()[0] <= x <= @mesh()[@mesh().size - 1])

  // The curve is continuous: where two pieces meet, both have these values.
  claim if succeeds { @curve.agrees_with_pieces(x, result) }

  @curve.at(x) else fail Outside { x }
}

// Returns the derivatives of the values at any x in the interval, ends included. Where they jump,
// it returns the ones just after the jump.
pub fn Solution.slope_at(self, x: F64) -> List<F64> fails Outside {
  claim succeeds == (@mesh()[0] <= x <= @mesh()[@mesh().size - 1])
  claim if succeeds { @curve.has_slopes(x, @scales, result) }

  @curve.slope_at(x, @scales) else fail Outside { x }
}

// Finds a curve y(x) from `from` to `to`, and the unknown constants, such that
//
//   y'(x) = equations(x, y(x), constants)
//   conditions(y(from), y(to), constants) = 0
//
// `guess(x)` is a rough y(x), and `constants` has a rough value for each unknown constant. There
// has to be one equation for each of y's values, and one condition for each value and each
// constant. If one of the three functions fails, so does this, with the same failure.
pub fn solve<E>(
  from: F64,
  to: F64,
  equations: fn(F64, [F64], [F64]) -> List<F64> fails E,
  conditions: fn([F64], [F64], [F64]) -> List<F64> fails E,
  guess: fn(F64) -> List<F64> fails E,
  constants: [F64] = [],
  options: Options = Options {},
) -> Solution fails Error | E {
  claim if succeeds {
    points = result.mesh()
    (every i in 1..points.size { points[i - 1] < points[i] })
      and points[0] == from
      and points[points.size - 1] == to
      and every x in options.required_points { points.has(x) }
  }

  claim if succeeds {
    result.mesh().size <= options.max_points
      and result.residuals.size == result.mesh().size - 1
      and every residual in result.residuals { residual <= options.tolerance }
  }

  // The residuals were measured on the curve and constants that are returned, with the scales that
  // are returned. `residual.measure` claims what that gives.
  claim if succeeds { result.was_measured(result.scales) and result.fits(options) }

  // Without an accuracy, those are the user's tolerance and scales, and there's no further work.
  claim if succeeds and options.accuracy is none {
    (every i, scale in result.scales { scale == options.scale(i) })
      and result.tolerance == options.tolerance
      and result.errors.is_empty()
  }

  claim before make_accurate {
    options.accuracy is not none and Solution.ensure_conditions returned _
  }

  // With one, no scale is raised, and the estimates are the solution's own and are within it.
  claim if succeeds {
    every i, scale in result.scales { scale <= options.scale(i) }
  }

  claim if succeeds and options.accuracy is not none { result.was_checked() and result.was_sized() }
  claim if succeeds and options.accuracy is some(wanted) {
    magnitudes = result.magnitudes
    result.errors.size == result.scales.size
      and magnitudes.size == result.scales.size
      and every i, error in result.errors {
        size = if options.scales.is_empty() {
          magnitudes[i]
        } else {
          max(magnitudes[i], options.scales[i])
        }

        error.is_finite() and error <= wanted * size
      }
  }

  // The curve that's returned meets the conditions.
  claim if succeeds {
    mismatches = conditions(result.at(from), result.at(to), result.constants)
    mismatches.size == guess(from).size + constants.size
      and every mismatch in mismatches { mismatch.abs() <= options.condition_tolerance }
  }

  // The x that's named is one where the equations broke down.
  claim if fails :equations_not_finite(x) { broke_down_at(x) }

  // Solving only starts once the conditions have been counted.
  claim before solve_and_refine { counted_conditions(constants: constants) returned _ }
  claim before make_accurate { counted_conditions(constants: constants) returned _ }
  claim never uses counted_equations except [solve_and_refine, make_accurate]
  claim if succeeds {
    conditions(guess(from), guess(to), constants).size == guess(from).size + constants.size
  }

  options.validate()
  first_mesh = options.first_mesh(from, to)
  if first_mesh.points.size > options.max_points { fail Error.too_many_starting_points }
  if not all_finite(constants) { fail Error.bad_constants }

  n = guess(from).size
  _ = counted_conditions(
    validated_guess(from, n, guess),
    validated_guess(to, n, guess),
    constants,
    conditions,
  )

  settings = options.settings(options.scales_for(n + constants.size))
  var retries_left = options.max_retries
  solution = solve_and_refine(
    first_mesh,
    constants,
    settings,
    edit retries_left,
    equations,
    conditions,
    guess,
  )
  solution.ensure_conditions(from, to, options.condition_tolerance, conditions)

  wanted = options.accuracy else return solution
  goal = Goal {
    accuracy: wanted,
    scales: solution.scales,
    has_floors: not options.scales.is_empty(),
  }

  accurate =
    make_accurate(solution, from, to, goal, options, edit retries_left, equations, conditions)

  // It has passed this already, but an importer's proof can't carry that fact around a loop.
  accurate.ensure_conditions(from, to, options.condition_tolerance, conditions)
  accurate
}

// Asks the conditions again, about the very numbers that the user will read at the ends.
fn Solution.ensure_conditions<E>(
  self,
  from: F64,
  to: F64,
  tolerance: F64,
  conditions: fn([F64], [F64], [F64]) -> List<F64> fails E,
) fails Error | E {
  mismatches = counted_conditions(@curve.inside(from), @curve.inside(to), @constants, conditions)
  ensure_near_zero(mismatches, tolerance)
}

// A round that adds no point can still help, by taking Newton's method further. The mesh limit
// would never end a run of those.
const max_idle_rounds = 8

// Checks the solution, and carries on from it until its estimates meet the goal.
fn make_accurate<E>(
  take first: Solution,
  from: F64,
  to: F64,
  goal: Goal,
  options: Options,
  edit retries_left: Size,
  equations: fn(F64, [F64], [F64]) -> List<F64> fails E,
  conditions: fn([F64], [F64], [F64]) -> List<F64> fails E,
) -> Solution fails Error | E {
  require goal.scales.size == first.scales.size
  proved require first.fits(options)

  spec was = old first

  claim if succeeds and was.curve.mesh.spans(from, to, options.required_points) {
    result.curve.mesh.spans(from, to, options.required_points)
  }

  claim if succeeds {
    result.fits(options) and is_lowered(result.scales, was.scales)
  }

  claim if succeeds {
    result.curve.dimension == was.curve.dimension and result.constants.size == was.constants.size
  }

  claim if succeeds {
    result.has_answer_of(was) or result.was_measured(result.scales)
  }

  claim if succeeds { result.was_checked() and result.was_sized() }
  claim if succeeds {
    magnitudes = result.magnitudes
    result.errors.size == result.scales.size
      and magnitudes.size == result.scales.size
      and every i, error in result.errors { goal.allows(i, error, magnitudes[i]) }
  }

  claim if fails Error(failure) { failure is :accuracy_not_reached(_) }

  // This follows from the claim above, but saves the proof of `solve` minutes of reading this code.
  claim if fails :equations_not_finite(x) { broke_down_at(x) }

  // Each round starts on the mesh that was last checked, so only refining adds a point.
  claim before solve_and_refine(start) {
    last Solution.estimate_errors(latest) returned _ and identical(start, latest.curve.mesh)
  }

  var solution = take first, idle_rounds_left: Size = max_idle_rounds
  loop {
    // Each round's solution is for the same problem, on a mesh with the same required points.
    invariant solution.scales.size == goal.scales.size
    invariant solution.curve.dimension == was.curve.dimension
    invariant if was.curve.mesh.spans(from, to, options.required_points) {
      solution.curve.mesh.spans(from, to, options.required_points)
    }

    // It keeps every promise that the first one did, since the settings only get tighter.
    invariant solution.fits(options) and is_lowered(solution.scales, was.scales)
    invariant solution.has_answer_of(was) or solution.was_measured(solution.scales)
    decreases (idle_rounds_left, Int.max_value() - solution.mesh().size)

    curve = solution.curve
    magnitudes = check.magnitudes(curve, solution.constants)

    // With a scale that's far above a value's size, Newton's method stops wherever it starts, and
    // the check would agree with any curve.
    scales = goal.lowered_scales(solution.scales, magnitudes)
    var settings = Settings {
      ..options.settings(scales),
      lenient_scales: goal.lenient_scales(scales),
      tolerance: solution.tolerance,
    }

    report = solution.estimate_errors(goal, magnitudes, settings, equations, conditions)
    shortfall = goal.shortfall(report.errors, magnitudes, curve.dimension)
      else return Solution { ..solution, errors: report.errors, magnitudes }
    if idle_rounds_left == 0 { fail shortfall.stopped_by(report.failure) }

    // Residuals that were measured by other scales say nothing about the tolerance that's needed.
    if scales == solution.scales {
      settings.tolerance = goal.lowered_tolerance(solution.tolerance, solution.residuals, shortfall)
    }

    next = {
      // The solution takes the guess's place, so that a retry can't lead to a different one.
      finer = solve_and_refine(
        curve.mesh,
        solution.constants,
        settings,
        edit retries_left,
        equations,
        conditions,
        x => curve.inside(x),
      )
      finer.ensure_conditions(from, to, options.condition_tolerance, conditions)
      finer
    } catch Error(cause) {
      fail shortfall.stopped_by(cause)
    }

    // The proof of the invariant runs out of search without this step.
    prove is_lowered(next.scales, was.scales)
    if next.mesh().size <= solution.mesh().size { idle_rounds_left -= 1 }
    solution = next
  }
}

// Solves for the solution's check, and estimates its errors from that.
fn Solution.estimate_errors<E>(
  self,
  goal: Goal,
  magnitudes: [F64],
  settings: Settings,
  equations: fn(F64, [F64], [F64]) -> List<F64> fails E,
  conditions: fn([F64], [F64], [F64]) -> List<F64> fails E,
) -> Report fails E {
  require goal.scales.size == @scales.size, magnitudes.size == @scales.size
  require settings.scales.size == @scales.size
  claim if succeeds { result.errors.size == @scales.size }

  report = check.run(@curve, @constants, settings, equations, conditions)
  if report.failure is none or settings.lenient_scales == goal.scales { return report }

  // Something whose true size is 0 is all noise, so Newton's method can't settle it by that size.
  // A check by the first scales can show which it is, but is too blunt to pass a solution.
  by_first_scales = Settings { ..settings, scales: goal.scales, lenient_scales: goal.scales }
  blunt = check.run(@curve, @constants, by_first_scales, equations, conditions)
  if goal.shortfall(blunt.errors, magnitudes, @curve.dimension) is none { report } else { blunt }
}

// This names a call, and doesn't call the equations itself, since an importer's proof of that can
// fail for their own equations.
spec fn Solution.was_measured(self, scales: [F64]) -> Bool {
  any residual.measure(trial, used_scales, _) returned residuals {
    identical(trial.curve, @curve)
      and identical(trial.constants, @constants)
      and identical(used_scales, scales)
      and identical(@scales, scales)
      and identical(residuals, @residuals)
  }
}

// Says that the estimates came from a check of this very curve and constants.
spec fn Solution.was_checked(self) -> Bool {
  any check.run(curve, constants) returned report {
    identical(curve, @curve)
      and identical(constants, @constants)
      and identical(report.errors, @errors)
  }
}

// Says the same of the magnitudes.
spec fn Solution.was_sized(self) -> Bool {
  any check.magnitudes(curve, constants) returned magnitudes {
    identical(curve, @curve)
      and identical(constants, @constants)
      and identical(magnitudes, @magnitudes)
  }
}

spec fn Solution.fits(self, options: Options) -> Bool {
  @mesh().size <= options.max_points
    and @residuals.size == @mesh().size - 1
    and @tolerance <= options.tolerance
    and every residual in @residuals { residual <= @tolerance }
}

spec fn is_lowered(scales: [F64], first: [F64]) -> Bool {
  scales.size == first.size
    and every i in 0..first.size { 0.0 < scales[i] < first[i] or identical(scales[i], first[i]) }
}

// Says that the two differ only in their estimates.
spec fn Solution.has_answer_of(self, other: Solution) -> Bool {
  identical(@curve, other.curve)
    and identical(@constants, other.constants)
    and identical(@residuals, other.residuals)
    and identical(@scales, other.scales)
}

fn Options.validate(self) fails Error {
  if not (is_positive(@tolerance) and is_positive(@condition_tolerance)) { fail :bad_tolerance }
  if @starting_pieces >= @max_points { fail :too_many_starting_points }
  if @accuracy is some(wanted) and not is_positive(wanted) { fail :bad_accuracy }
  if not all_finite(@starting_mesh) { fail :bad_starting_mesh }
}

fn Options.first_mesh(self, from: F64, to: F64) -> Mesh fails Error {
  claim if succeeds { result.spans(from, to, @required_points) }
  claim succeeds or fails :bad_interval or fails :bad_required_point(_)

  if @starting_mesh.is_empty() {
    return Mesh.new(from, to, @required_points, @starting_pieces)
  }

  // The mesh always has the ends and the required points, whether or not they're picked.
  bare = Mesh.new(from, to, @required_points, 1)
  bare.with_points(starting.pick(@starting_mesh, from, to, @starting_pieces))
}

spec fn Options.scale(self, index: Int) -> F64 { @scales.get(index) else 1.0 }

fn Options.scales_for(self, unknowns: Size) -> List<F64> fails Error {
  claim if succeeds { result.size == unknowns }
  claim if succeeds and not @scales.is_empty() { identical(result, @scales) }
  claim if succeeds {
    every i, scale in result {
      scale == if @scales.is_empty() { 1.0 } else { @scales[i] }
    }
  }

  if @scales.is_empty() { return List.filled(unknowns, 1.0) }
  if @scales.size != unknowns or not @scales.all(is_positive) { fail :bad_scales }
  @scales
}

fn Options.settings(self, scales: [F64]) -> Settings {
  claim identical(result.scales, scales)

  Settings {
    scales,
    lenient_scales: scales,
    tolerance: @tolerance,
    condition_tolerance: @condition_tolerance,
    max_iterations: @max_iterations,
    max_points: @max_points,
  }
}

fn is_positive(number: F64) -> Bool { number > 0.0 and number.is_finite() }

fn solve_and_refine<E>(
  first_mesh: Mesh,
  constants: [F64],
  settings: Settings,
  edit retries_left: Size,
  equations: fn(F64, [F64], [F64]) -> List<F64> fails E,
  conditions: fn([F64], [F64], [F64]) -> List<F64> fails E,
  guess: fn(F64) -> List<F64> fails E,
) -> Solution fails Error | E {
  require constants.size < settings.scales.size
  proved require first_mesh.points.size <= settings.max_points and all_finite(constants)

  spec first = first_mesh.points

  claim if succeeds {
    result.curve.mesh.spans(first[0], first[first.size - 1], first)
  }

  claim if succeeds {
    result.mesh().size <= settings.max_points
      and result.residuals.size == result.mesh().size - 1
      and every residual in result.residuals { residual <= settings.tolerance }
  }

  claim if succeeds { result.was_measured(settings.scales) }
  claim if succeeds {
    identical(result.tolerance, settings.tolerance) and result.errors.is_empty()
  }

  // The errors that those residuals ignore were added up along the same curve, and came to nothing.
  claim if succeeds {
    any drift.is_hidden(curve, residuals, used_scales, tolerance) returned is_hidden {
      not is_hidden
        and identical(curve, result.curve)
        and identical(residuals, result.residuals)
        and identical(used_scales, settings.scales)
        and identical(tolerance, settings.tolerance)
    }
  }

  claim if succeeds {
    result.curve.dimension == settings.scales.size - constants.size
      and result.constants.size == constants.size
  }

  claim if fails :equations_not_finite(x) { broke_down_at(x) }

  // The mesh limit says that Newton's method converged just if it said so on the last mesh, and
  // drift.stet and balance.stet both bore that out.
  claim if Mesh.refined failed :mesh_limit(_) and fails :mesh_limit(misfit) {
    misfit.has_converged
      == ((last newton.solve_by_either returned Attempt { outcome: :settled | :blocked, .. })
        and (last drift.is_hidden returned false)
        and (last balance.is_reached returned true))
  }

  // Pieces are chosen for halving by their latest residuals and the tolerance in force.
  claim before Mesh.refined(_, residuals, tolerance, _) {
    last residual.measure returned residuals and identical(tolerance, settings.tolerance)
  }

  // The mesh that's refined is the one that was measured, and no mesh is made in any other way.
  claim before Mesh.refined(divided) {
    last residual.measure(measured) returned _ and identical(divided, measured.curve.mesh)
  }

  claim before starting_trial(finer) {
    if Mesh.refined called {
      last Mesh.refined returned finer
    } else {
      identical(finer, first_mesh)
    }
  }

  var current = first_mesh, coarser: Trial? = none
  loop {
    invariant current.spans(first[0], first[first.size - 1], first)
    invariant current.points.size <= settings.max_points
    invariant Mesh.refined never failed
    invariant if coarser is some(solved) { solved.curve.mesh.has_ends_of(current) }
    invariant if coarser is some(solved) { solved.has_counts(settings.scales.size, constants.size) }

    // Each round adds a point. The mesh limit ends the search far sooner than this says, but this
    // is quick for an importer's build to prove.
    decreases Int.max_value() - current.points.size

    start = starting_trial(current, coarser, constants, settings, equations, conditions, guess)
    Attempt { trial, outcome } = newton.solve_by_either(start, settings, equations, conditions)
    residuals = residual.measure(trial, settings.scales, equations)
    fits = not residuals.any(residual => is_over(residual, settings.tolerance))

    // Newton's steps also get short when its derivatives are far too large.
    has_converged = outcome.has_settled()
      and not drift.is_hidden(trial.curve, residuals, settings.scales, settings.tolerance)
    if has_converged { probe.ensure_finite_ends(trial, equations) }
    if has_converged and fits {
      return Solution {
        curve: trial.curve,
        constants: trial.constants,
        residuals,
        tolerance: settings.tolerance,
        scales: copy settings.scales,
      }
    }

    // A coarse mesh may look singular, or have no solution, so it's worth trying again on a finer
    // one. That only counts as a retry if Newton's method got to run.
    if outcome is :too_coarse {
      if fits { fail Error.singular }
    } else if not has_converged {
      if fits or retries_left == 0 { fail Error.no_convergence }
      retries_left -= 1
    }

    spec coarse = trial.curve.mesh
    current = trial.curve.mesh.refined(residuals, settings.tolerance, settings.max_points) catch e {
      fail e.with_convergence(
        has_converged
          and balance.is_reached(
            trial, settings.scales, settings.tolerance, settings.condition_tolerance, equations,
            conditions,
          )
      )
    }

    // An importer's proof runs out of search without this step.
    proof finer_still_spans(coarse, current, first[0], first[first.size - 1], first)
    coarser = if has_converged { trial } else { none }
  }
}

// Starts from the solution on the coarser mesh if there is one, and otherwise from the guess.
fn starting_trial<E>(
  finer: Mesh,
  coarser: Trial?,
  constants: [F64],
  settings: Settings,
  equations: fn(F64, [F64], [F64]) -> List<F64> fails E,
  conditions: fn([F64], [F64], [F64]) -> List<F64> fails E,
  guess: fn(F64) -> List<F64> fails E,
) -> Trial fails Error | E {
  proved require if coarser is some(solved) { solved.curve.mesh.has_ends_of(finer) }
  proved require all_finite(constants)
  require constants.size < settings.scales.size
  require if coarser is some(solved) { solved.has_counts(settings.scales.size, constants.size) }
  claim if succeeds { result.has_counts(settings.scales.size, constants.size) }
  claim if succeeds { identical(result.curve.mesh.points, finer.points) }
  claim if succeeds { result.curve.mesh.is_same_but_for_seams(finer) }
  claim if succeeds {
    all_finite(result.curve.values) and all_finite(result.constants)
  }

  claim if succeeds and result.breakdown is some(x) { broke_down_at(x) }
  claim if fails :equations_not_finite(x) { broke_down_at(x) }

  if coarser is some(solved) {
    values = solved.curve.sampled(finer)
    trial = newton.prepare(finer, values, solved.constants, settings, equations, conditions)

    // A coarse curve can swing so far between its points that the equations overflow there.
    if trial.is_finite() { return trial }
  }

  dimension = settings.scales.size - constants.size
  var values = List<F64>()
  for done, x in finer.points {
    invariant values.size == done * dimension
    invariant all_finite(values)

    values.append(validated_guess(x, dimension, guess))
  }

  newton.prepare(finer, values, constants, settings, equations, conditions)
}

fn ensure_near_zero(mismatches: [F64], tolerance: F64) fails Error {
  claim succeeds == every mismatch in mismatches { mismatch.abs() <= tolerance }

  if mismatches.find_where(mismatch => not mismatch.abs() <= tolerance) is some(index) {
    fail :condition_not_met(index)
  }
}
