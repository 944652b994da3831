// The solver's main loop, which finds a solution whose every piece is within tolerance.

part of bvp

import ./balance
import ./collocation { Trial }
import ./drift
import ./newton { Attempt }
import ./probe
import ./residual

// Solves on one mesh after another, each time halving the pieces that are over tolerance. Each mesh
// starts from the solution on the last, or from the guess if there was none.
fn solve_and_refine<E>(
  first_mesh: Mesh,
  constants: [F64],
  settings: Settings,
  edit retries_left: Size,
  equations: fn(F64, [F64], [F64]) -> List<F64> fails E,
  conditions: fn([F64], [F64], [F64]) -> List<F64> fails E,
  guess: fn(F64) -> List<F64> fails E,
) -> Solution fails Error | E {
  require constants.size < settings.scales.size
  proved require first_mesh.points.size <= settings.max_points and all_finite(constants)

  spec first = first_mesh.points

  claim if succeeds {
    result.curve.mesh.spans(first[0], first[first.size - 1], first)
  }

  claim if succeeds {
    result.mesh().size <= settings.max_points
      and result.residuals.size == result.mesh().size - 1
      and every residual in result.residuals { residual <= settings.tolerance }
  }

  claim if succeeds { result.was_measured(settings.scales) }
  claim if succeeds {
    identical(result.tolerance, settings.tolerance) and result.errors.is_empty()
  }

  // The errors that those residuals ignore were added up along the same curve, and came to nothing.
  claim if succeeds {
    any drift.is_hidden(curve, residuals, used_scales, tolerance) returned is_hidden {
      not is_hidden
        and identical(curve, result.curve)
        and identical(residuals, result.residuals)
        and identical(used_scales, settings.scales)
        and identical(tolerance, settings.tolerance)
    }
  }

  claim if succeeds {
    result.curve.dimension == settings.scales.size - constants.size
      and result.constants.size == constants.size
  }

  claim if fails :equations_not_finite(x) { broke_down_at(x) }

  // The mesh limit says that Newton's method converged just if it said so on the last mesh, and
  // drift.stet and balance.stet both bore that out.
  claim if Mesh.refined failed :mesh_limit(_) and fails :mesh_limit(misfit) {
    misfit.has_converged
      == ((last newton.solve_by_either returned Attempt { outcome: :settled | :blocked, .. })
        and (last drift.is_hidden returned false)
        and (last balance.is_reached returned true))
  }

  // Pieces are chosen for halving by their latest residuals and the tolerance in force.
  claim before Mesh.refined(_, residuals, tolerance, _) {
    last residual.measure returned residuals and identical(tolerance, settings.tolerance)
  }

  // The mesh that's refined is the one that was measured, and no mesh is made in any other way.
  claim before Mesh.refined(divided) {
    last residual.measure(measured) returned _ and identical(divided, measured.curve.mesh)
  }

  claim before starting_trial(finer) {
    if Mesh.refined called {
      last Mesh.refined returned finer
    } else {
      identical(finer, first_mesh)
    }
  }

  var current = first_mesh, coarser: Trial? = none
  loop {
    invariant current.spans(first[0], first[first.size - 1], first)
    invariant current.points.size <= settings.max_points
    invariant Mesh.refined never failed
    invariant if coarser is some(solved) { solved.curve.mesh.has_ends_of(current) }
    invariant if coarser is some(solved) { solved.has_counts(settings.scales.size, constants.size) }

    // Each round adds a point. The mesh limit ends the search far sooner than this says, but this
    // is quick for an importer's build to prove.
    decreases Int.max_value() - current.points.size

    start = starting_trial(current, coarser, constants, settings, equations, conditions, guess)
    Attempt { trial, outcome } = newton.solve_by_either(start, settings, equations, conditions)
    residuals = residual.measure(trial, settings.scales, equations)
    fits = not residuals.any(residual => is_over(residual, settings.tolerance))

    // Newton's steps also get short when its derivatives are far too large.
    has_converged = outcome.has_settled()
      and not drift.is_hidden(trial.curve, residuals, settings.scales, settings.tolerance)
    if has_converged { probe.ensure_finite_ends(trial, equations) }
    if has_converged and fits {
      return Solution {
        curve: trial.curve,
        constants: trial.constants,
        residuals,
        tolerance: settings.tolerance,
        scales: copy settings.scales,
      }
    }

    // A coarse mesh may look singular, or have no solution, so it's worth trying again on a finer
    // one. That only counts as a retry if Newton's method got to run.
    if outcome is :too_coarse {
      if fits { fail Error.singular }
    } else if not has_converged {
      if fits or retries_left == 0 { fail Error.no_convergence }
      retries_left -= 1
    }

    spec coarse = trial.curve.mesh
    current = trial.curve.mesh.refined(residuals, settings.tolerance, settings.max_points) catch e {
      fail e.with_convergence(
        has_converged
          and balance.is_reached(
            trial, settings.scales, settings.tolerance, settings.condition_tolerance, equations,
            conditions,
          )
      )
    }

    // An importer's proof runs out of search without this step.
    proof finer_still_spans(coarse, current, first[0], first[first.size - 1], first)
    coarser = if has_converged { trial } else { none }
  }
}

// Starts from the solution on the coarser mesh if there is one, and otherwise from the guess.
fn starting_trial<E>(
  finer: Mesh,
  coarser: Trial?,
  constants: [F64],
  settings: Settings,
  equations: fn(F64, [F64], [F64]) -> List<F64> fails E,
  conditions: fn([F64], [F64], [F64]) -> List<F64> fails E,
  guess: fn(F64) -> List<F64> fails E,
) -> Trial fails Error | E {
  proved require if coarser is some(solved) { solved.curve.mesh.has_ends_of(finer) }
  proved require all_finite(constants)
  require constants.size < settings.scales.size
  require if coarser is some(solved) { solved.has_counts(settings.scales.size, constants.size) }
  claim if succeeds { result.has_counts(settings.scales.size, constants.size) }
  claim if succeeds { identical(result.curve.mesh.points, finer.points) }
  claim if succeeds { result.curve.mesh.is_same_but_for_seams(finer) }
  claim if succeeds {
    all_finite(result.curve.values) and all_finite(result.constants)
  }

  claim if succeeds and result.breakdown is some(x) { broke_down_at(x) }
  claim if fails :equations_not_finite(x) { broke_down_at(x) }

  if coarser is some(solved) {
    values = solved.curve.sampled(finer)
    trial = newton.prepare(finer, values, solved.constants, settings, equations, conditions)

    // A coarse curve can swing so far between its points that the equations overflow there.
    if trial.is_finite() { return trial }
  }

  dimension = settings.scales.size - constants.size
  var values = List<F64>()
  for done, x in finer.points {
    invariant values.size == done * dimension
    invariant all_finite(values)

    values.append(validated_guess(x, dimension, guess))
  }

  newton.prepare(finer, values, constants, settings, equations, conditions)
}

// This names a call, and doesn't call the equations itself, since an importer's proof of that can
// fail for their own equations.
spec fn Solution.was_measured(self, scales: [F64]) -> Bool {
  any residual.measure(trial, used_scales, _) returned residuals {
    identical(trial.curve, @curve)
      and identical(trial.constants, @constants)
      and identical(used_scales, scales)
      and identical(@scales, scales)
      and identical(residuals, @residuals)
  }
}
