// The solver's outer loop, which only runs if the user asks for an accuracy. It calls the main loop
// again with tighter settings, which accuracy.stet chooses.

part of bvp

import ./check { Report }

// A round that adds no point can still help, by taking Newton's method further. The mesh limit
// would never end a run of those.
const max_idle_rounds = 8

// Checks the solution, and carries on from it until its estimates meet the goal.
fn make_accurate<E>(
  take first: Solution,
  from: F64,
  to: F64,
  goal: Goal,
  options: Options,
  edit retries_left: Size,
  equations: fn(F64, [F64], [F64]) -> List<F64> fails E,
  conditions: fn([F64], [F64], [F64]) -> List<F64> fails E,
) -> Solution fails Error | E {
  require goal.scales.size == first.scales.size
  proved require first.fits(options)

  spec was = old first

  claim if succeeds and was.curve.mesh.spans(from, to, options.required_points) {
    result.curve.mesh.spans(from, to, options.required_points)
  }

  claim if succeeds {
    result.fits(options) and is_lowered(result.scales, was.scales)
  }

  claim if succeeds {
    result.curve.dimension == was.curve.dimension and result.constants.size == was.constants.size
  }

  claim if succeeds {
    result.has_answer_of(was) or result.was_measured(result.scales)
  }

  claim if succeeds { result.was_checked() and result.was_sized() }
  claim if succeeds {
    magnitudes = result.magnitudes
    result.errors.size == result.scales.size
      and magnitudes.size == result.scales.size
      and every i, error in result.errors { goal.allows(i, error, magnitudes[i]) }
  }

  claim if fails Error(failure) { failure is :accuracy_not_reached(_) }

  // This follows from the claim above, but saves the proof of `solve` minutes of reading this code.
  claim if fails :equations_not_finite(x) { broke_down_at(x) }

  // Each round starts on the mesh that was last checked, so only refining adds a point.
  claim before solve_and_refine(start) {
    last Solution.estimate_errors(latest) returned _ and identical(start, latest.curve.mesh)
  }

  var solution = take first, idle_rounds_left: Size = max_idle_rounds
  loop {
    // Each round's solution is for the same problem, on a mesh with the same required points.
    invariant solution.scales.size == goal.scales.size
    invariant solution.curve.dimension == was.curve.dimension
    invariant if was.curve.mesh.spans(from, to, options.required_points) {
      solution.curve.mesh.spans(from, to, options.required_points)
    }

    // It keeps every promise that the first one did, since the settings only get tighter.
    invariant solution.fits(options) and is_lowered(solution.scales, was.scales)
    invariant solution.has_answer_of(was) or solution.was_measured(solution.scales)
    decreases (idle_rounds_left, Int.max_value() - solution.mesh().size)

    curve = solution.curve
    magnitudes = check.magnitudes(curve, solution.constants)

    // With a scale that's far above a value's size, Newton's method stops wherever it starts, and
    // the check would agree with any curve.
    scales = goal.lowered_scales(solution.scales, magnitudes)
    var settings = Settings {
      ..options.settings(scales),
      lenient_scales: goal.lenient_scales(scales),
      tolerance: solution.tolerance,
    }

    report = solution.estimate_errors(goal, magnitudes, settings, equations, conditions)
    shortfall = goal.shortfall(report.errors, magnitudes, curve.dimension)
      else return Solution { ..solution, errors: report.errors, magnitudes }
    if idle_rounds_left == 0 { fail shortfall.stopped_by(report.failure) }

    // Residuals that were measured by other scales say nothing about the tolerance that's needed.
    if scales == solution.scales {
      settings.tolerance = goal.lowered_tolerance(solution.tolerance, solution.residuals, shortfall)
    }

    next = {
      // The solution takes the guess's place, so that a retry can't lead to a different one.
      finer = solve_and_refine(
        curve.mesh,
        solution.constants,
        settings,
        edit retries_left,
        equations,
        conditions,
        x => curve.inside(x),
      )
      finer.ensure_conditions(from, to, options.condition_tolerance, conditions)
      finer
    } catch Error(cause) {
      fail shortfall.stopped_by(cause)
    }

    // The proof of the invariant runs out of search without this step.
    prove is_lowered(next.scales, was.scales)
    if next.mesh().size <= solution.mesh().size { idle_rounds_left -= 1 }
    solution = next
  }
}

// Solves for the solution's check, and estimates its errors from that.
fn Solution.estimate_errors<E>(
  self,
  goal: Goal,
  magnitudes: [F64],
  settings: Settings,
  equations: fn(F64, [F64], [F64]) -> List<F64> fails E,
  conditions: fn([F64], [F64], [F64]) -> List<F64> fails E,
) -> Report fails E {
  require goal.scales.size == @scales.size, magnitudes.size == @scales.size
  require settings.scales.size == @scales.size
  claim if succeeds { result.errors.size == @scales.size }

  report = check.run(@curve, @constants, settings, equations, conditions)
  if report.failure is none or settings.lenient_scales == goal.scales { return report }

  // Something whose true size is 0 is all noise, so Newton's method can't settle it by that size.
  // A check by the first scales can show which it is, but is too blunt to pass a solution.
  by_first_scales = Settings { ..settings, scales: goal.scales, lenient_scales: goal.scales }
  blunt = check.run(@curve, @constants, by_first_scales, equations, conditions)
  if goal.shortfall(blunt.errors, magnitudes, @curve.dimension) is none { report } else { blunt }
}

// Says that the estimates came from a check of this very curve and constants.
spec fn Solution.was_checked(self) -> Bool {
  any check.run(curve, constants) returned report {
    identical(curve, @curve)
      and identical(constants, @constants)
      and identical(report.errors, @errors)
  }
}

// Says the same of the magnitudes.
spec fn Solution.was_sized(self) -> Bool {
  any check.magnitudes(curve, constants) returned magnitudes {
    identical(curve, @curve)
      and identical(constants, @constants)
      and identical(magnitudes, @magnitudes)
  }
}

spec fn is_lowered(scales: [F64], first: [F64]) -> Bool {
  scales.size == first.size
    and every i in 0..first.size { 0.0 < scales[i] < first[i] or identical(scales[i], first[i]) }
}

// Says that the two differ only in their estimates.
spec fn Solution.has_answer_of(self, other: Solution) -> Bool {
  identical(@curve, other.curve)
    and identical(@constants, other.constants)
    and identical(@residuals, other.residuals)
    and identical(@scales, other.scales)
}
