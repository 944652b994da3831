// Solves differential equations that have conditions at both ends of an interval, and finds any
// unknown constants in them along with the curve.

pub module

must only panic explicitly
must terminate

// The solver's two loops. They're parts, and not modules, since only this module can build a
// `Solution` or read its curve.
part solver/refining, solver/tightening

import ./solver/accuracy { Goal }
import ./solver/calls {
  all_finite, broke_down_at, counted_conditions, counted_equations, validated_guess,
}
import ./solver/curve { Curve }
import ./solver/errors
import ./solver/mesh { Mesh, finer_still_spans, is_over }
import ./solver/settings { Settings }
import ./solver/starting

pub type Error = errors.Error
pub type Count = errors.Count
pub type Misfit = errors.Misfit
pub type Shortfall = errors.Shortfall
pub type Unknown = errors.Unknown

pub data Options {
  // The largest residual that a piece may have.
  tolerance: F64 = 1e-4,

  // How far from zero each condition may be, in its own units.
  condition_tolerance: F64 = 1e-6,

  // For each value and then each constant, the size below which it counts as small. Errors are
  // judged against a value's own size, until it's smaller than this. If the list is empty, each
  // scale is 1, so set these for a problem whose values are all far smaller than that.
  scales: List<F64> = [],

  // Points that the mesh has to have, in any order. The equations may jump at any of them.
  required_points: List<F64> = [],

  // Points to pick the first mesh from, in any order, such as an easier problem's mesh. If the list
  // is empty, the first mesh is spaced evenly.
  starting_mesh: List<F64> = [],

  // About how many pieces the first mesh has.
  starting_pieces: Size = 10,

  // The mesh limit.
  max_points: Size = 100_000,

  // How many Newton steps may be taken on each mesh.
  max_iterations: Size = 50,

  // How many times the search may go back to the guess, on a finer mesh, when Newton's method
  // doesn't converge.
  max_retries: Size = 8,

  // The largest estimated error that a value or a constant may have, as a share of its size. A size
  // is at least its scale only if `scales` is given. With none, no errors are estimated.
  accuracy: F64? = none,
}

// `residuals[i]` is for the piece from `mesh()[i]` to `mesh()[i + 1]`. The residuals are measured
// by `scales`, and are within `tolerance`.
pub type Solution {
  curve: Curve,
  pub readonly constants: List<F64>,
  pub readonly residuals: List<F64>,
  pub readonly tolerance: F64,
  pub readonly scales: List<F64>,

  // How far off each value and then each constant may be, in its own units. These are estimates and
  // not bounds. The list is empty unless an accuracy was asked for.
  pub readonly errors: List<F64> = [],

  // What the estimates were judged against. The claims read these, since an importer can't prove
  // one that calls `check.magnitudes`.
  magnitudes: List<F64> = [],
} where scales.size == curve.dimension + constants.size
  claim @curve.is_finite() and all_finite(@constants)

// A solution was asked about an x that's outside its interval.
pub data Outside { x: F64 }

Outside is Shown {
  fn text(self) -> Text { "{@x} is outside the solution's interval" }
}

pub fn Solution.mesh(self) -> [F64] { @curve.mesh.points }

// Returns the values at any x in the interval, ends included.
pub fn Solution.at(self, x: F64) -> List<F64> fails Outside {
  claim succeeds == (@mesh()[0] <= x <= @mesh()[@mesh().size - 1])

  // The curve is continuous: where two pieces meet, both have these values.
  claim if succeeds { @curve.agrees_with_pieces(x, result) }

  @curve.at(x) else fail Outside { x }
}

// Returns the derivatives of the values at any x in the interval, ends included. Where they jump,
// it returns the ones just after the jump.
pub fn Solution.slope_at(self, x: F64) -> List<F64> fails Outside {
  claim succeeds == (@mesh()[0] <= x <= @mesh()[@mesh().size - 1])
  claim if succeeds { @curve.has_slopes(x, @scales, result) }

  @curve.slope_at(x, @scales) else fail Outside { x }
}

// Finds a curve y(x) from `from` to `to`, and the unknown constants, such that
//
//   y'(x) = equations(x, y(x), constants)
//   conditions(y(from), y(to), constants) = 0
//
// `guess(x)` is a rough y(x), and `constants` has a rough value for each unknown constant. There
// has to be one equation for each of y's values, and one condition for each value and each
// constant. If one of the three functions fails, so does this, with the same failure.
pub fn solve<E>(
  from: F64,
  to: F64,
  equations: fn(F64, [F64], [F64]) -> List<F64> fails E,
  conditions: fn([F64], [F64], [F64]) -> List<F64> fails E,
  guess: fn(F64) -> List<F64> fails E,
  constants: [F64] = [],
  options: Options = Options {},
) -> Solution fails Error | E {
  claim if succeeds {
    points = result.mesh()
    (every i in 1..points.size { points[i - 1] < points[i] })
      and points[0] == from
      and points[points.size - 1] == to
      and every x in options.required_points { points.has(x) }
  }

  claim if succeeds {
    result.mesh().size <= options.max_points
      and result.residuals.size == result.mesh().size - 1
      and every residual in result.residuals { residual <= options.tolerance }
  }

  // The residuals were measured on the curve and constants that are returned, with the scales that
  // are returned. `residual.measure` claims what that gives.
  claim if succeeds { result.was_measured(result.scales) and result.fits(options) }

  // Without an accuracy, those are the user's tolerance and scales, and there's no further work.
  claim if succeeds and options.accuracy is none {
    (every i, scale in result.scales { scale == options.scale(i) })
      and result.tolerance == options.tolerance
      and result.errors.is_empty()
  }

  claim before make_accurate {
    options.accuracy is not none and Solution.ensure_conditions returned _
  }

  // With one, no scale is raised, and the estimates are the solution's own and are within it.
  claim if succeeds {
    every i, scale in result.scales { scale <= options.scale(i) }
  }

  claim if succeeds and options.accuracy is not none { result.was_checked() and result.was_sized() }
  claim if succeeds and options.accuracy is some(wanted) {
    magnitudes = result.magnitudes
    result.errors.size == result.scales.size
      and magnitudes.size == result.scales.size
      and every i, error in result.errors {
        size = if options.scales.is_empty() {
          magnitudes[i]
        } else {
          max(magnitudes[i], options.scales[i])
        }

        error.is_finite() and error <= wanted * size
      }
  }

  // The curve that's returned meets the conditions.
  claim if succeeds {
    mismatches = conditions(result.at(from), result.at(to), result.constants)
    mismatches.size == guess(from).size + constants.size
      and every mismatch in mismatches { mismatch.abs() <= options.condition_tolerance }
  }

  // The x that's named is one where the equations broke down.
  claim if fails :equations_not_finite(x) { broke_down_at(x) }

  // Solving only starts once the conditions have been counted.
  claim before solve_and_refine { counted_conditions(constants: constants) returned _ }
  claim before make_accurate { counted_conditions(constants: constants) returned _ }
  claim never uses counted_equations except [solve_and_refine, make_accurate]
  claim if succeeds {
    conditions(guess(from), guess(to), constants).size == guess(from).size + constants.size
  }

  options.validate()
  first_mesh = options.first_mesh(from, to)
  if first_mesh.points.size > options.max_points { fail Error.too_many_starting_points }
  if not all_finite(constants) { fail Error.bad_constants }

  n = guess(from).size
  _ = counted_conditions(
    validated_guess(from, n, guess),
    validated_guess(to, n, guess),
    constants,
    conditions,
  )

  scales = options.scales_for(n + constants.size)
  var retries_left = options.max_retries
  solution = solve_and_refine(
    first_mesh,
    constants,
    options.settings(scales),
    edit retries_left,
    equations,
    conditions,
    guess,
  )
  solution.ensure_conditions(from, to, options.condition_tolerance, conditions)

  // Without this step, the claim about the user's scales takes a long search.
  prove identical(solution.scales, scales)
  wanted = options.accuracy else return solution
  goal = Goal {
    accuracy: wanted,
    scales: solution.scales,
    has_floors: not options.scales.is_empty(),
  }

  accurate =
    make_accurate(solution, from, to, goal, options, edit retries_left, equations, conditions)

  // It has passed this already, but an importer's proof can't carry that fact around a loop.
  accurate.ensure_conditions(from, to, options.condition_tolerance, conditions)
  accurate
}

// Asks the conditions again, about the very numbers that the user will read at the ends.
fn Solution.ensure_conditions<E>(
  self,
  from: F64,
  to: F64,
  tolerance: F64,
  conditions: fn([F64], [F64], [F64]) -> List<F64> fails E,
) fails Error | E {
  mismatches = counted_conditions(@curve.inside(from), @curve.inside(to), @constants, conditions)
  ensure_near_zero(mismatches, tolerance)
}

fn ensure_near_zero(mismatches: [F64], tolerance: F64) fails Error {
  claim succeeds == every mismatch in mismatches { mismatch.abs() <= tolerance }

  if mismatches.find_where(mismatch => not mismatch.abs() <= tolerance) is some(index) {
    fail :condition_not_met(index)
  }
}

// Says that the mesh and the residuals are within what the options allow.
spec fn Solution.fits(self, options: Options) -> Bool {
  @mesh().size <= options.max_points
    and @residuals.size == @mesh().size - 1
    and @tolerance <= options.tolerance
    and every residual in @residuals { residual <= @tolerance }
}

fn Options.validate(self) fails Error {
  if not (is_positive(@tolerance) and is_positive(@condition_tolerance)) { fail :bad_tolerance }
  if @starting_pieces >= @max_points { fail :too_many_starting_points }
  if @accuracy is some(wanted) and not is_positive(wanted) { fail :bad_accuracy }
  if not all_finite(@starting_mesh) { fail :bad_starting_mesh }
}

fn Options.first_mesh(self, from: F64, to: F64) -> Mesh fails Error {
  claim if succeeds { result.spans(from, to, @required_points) }
  claim succeeds or fails :bad_interval or fails :bad_required_point(_)

  if @starting_mesh.is_empty() {
    return Mesh.new(from, to, @required_points, @starting_pieces)
  }

  // The mesh always has the ends and the required points, whether or not they're picked.
  bare = Mesh.new(from, to, @required_points, 1)
  bare.with_points(starting.pick(@starting_mesh, from, to, @starting_pieces))
}

spec fn Options.scale(self, index: Int) -> F64 { @scales.get(index) else 1.0 }

fn Options.scales_for(self, unknowns: Size) -> List<F64> fails Error {
  claim if succeeds { result.size == unknowns }
  claim if succeeds and not @scales.is_empty() { identical(result, @scales) }
  claim if succeeds {
    every i, scale in result {
      scale == if @scales.is_empty() { 1.0 } else { @scales[i] }
    }
  }

  if @scales.is_empty() { return List.filled(unknowns, 1.0) }
  if @scales.size != unknowns or not @scales.all(is_positive) { fail :bad_scales }
  @scales
}

fn Options.settings(self, scales: [F64]) -> Settings {
  claim identical(result.scales, scales)

  Settings {
    scales,
    lenient_scales: scales,
    tolerance: @tolerance,
    condition_tolerance: @condition_tolerance,
    max_iterations: @max_iterations,
    max_points: @max_points,
  }
}

fn is_positive(number: F64) -> Bool { number > 0.0 and number.is_finite() }
