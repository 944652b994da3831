// Checks what the mesh limit says about Newton's method.

import bvp { Error, Options, Solution }
import ./helpers { failure_of, ten_to }
import ./problems { layer, reaction, slab }

// Returns what a failure at the mesh limit says about Newton's method, in its field and its words.
fn is_told_converged(failure: Error) -> Bool {
  :mesh_limit(misfit) = failure else panic("it failed in another way: {failure}")
  plain = "the piece from {misfit.from} to {misfit.to} has a residual of {misfit.residual}, and refining would go over `max_points`"
  warning = ", but Newton's method didn't converge on that mesh, so the guess may be too far off or there may be no solution"
  expect "{failure}" == if misfit.has_converged { plain } else { plain + warning }
  misfit.has_converged
}

test "the mesh limit says that Newton's method didn't converge for a slab past ignition" {
  expect not is_told_converged(failure_of(() => slab(4.0, :cold, Options { max_points: 100 })))
}

test "a piece that's too narrow says whether Newton's method converged too" {
  has_root = each(false, true)
  failure = failure_of(
    () => bvp.solve(
      1.0,
      1.0 + F64.epsilon(),
      (x, _, _) => [if x > 1.0 { 1e20 } else { 0.0 }],
      (left, _, _) => [left[0] * left[0] + if has_root { -1.0 } else { 1.0 }],
      _ => [3.0],
    )
  )
  expect failure is :too_narrow(misfit) and misfit.has_converged == has_root
}

test "the mesh limit only asks for more points for a sound slab" {
  options = Options { tolerance: 1e-10, max_points: 100 }
  expect is_told_converged(failure_of(() => slab(1.0, :cold, options)))
}

type Limit = Int where 11 <= it <= 200
type LevelPower = Int where 0 <= it <= 14
type RatePower = Int where 2 <= it <= 9
type Digits = Int where 2 <= it <= 25

// What rules a solution out. The curve may rise everywhere and yet have to end where it began, or a
// condition may never be 0.
type Obstacle = equation | condition

// Far from 0, Newton's steps are short enough to look settled, though they've solved nothing.
test "a problem with no solution is never said to have converged, at any level" (
  obstacle: Obstacle,
  level_power: LevelPower,
  max_points: Limit,
) {
  level = ten_to(level_power)
  failure = failure_of(
    () => bvp.solve(
      0.0,
      1.0,
      (x, y, _) => [
        if obstacle is :equation { 1.0 + (y[0] - level).powi(2) } else { 0.0 },
        (30.0 * x).cos(),
      ],
      (left, right, _) => [
        if obstacle is :equation { left[0] - right[0] } else { 1.0 + (left[0] - level).powi(2) },
        left[1],
      ],
      x => [level + 1.0, (30.0 * x).sin() / 30.0],
      options: Options { max_points, tolerance: 1e-7, max_iterations: 8 },
    )
  )
  expect failure is :no_convergence or not is_told_converged(failure)
}

// These are linear, so Newton's method solves them on any mesh. But the rounding of the values
// leaves errors that are far over tolerance, when they're high or the equations are stiff.
test "one linear equation is said to have converged, even if it's stiff, high or exact" (
  rate_power: RatePower,
  level_power: LevelPower,
  digits: Digits,
  max_points: Limit,
  is_periodic: Bool,
) {
  (rate, level) = (ten_to(rate_power), ten_to(level_power))
  _ = bvp.solve(
    0.0,
    1.0,
    (x, y, _) => [rate * (level + (40.0 * x).cos() - y[0])],
    (left, right, _) => [left[0] - if is_periodic { right[0] } else { level }],
    _ => [level],
    options: Options { max_points, tolerance: ten_to(-digits), condition_tolerance: 1.0 },
  ) catch e {
    expect is_told_converged(e)
    return
  }
}

test "a linear problem isn't said to have converged on a mesh that's far too coarse" {
  expect not is_told_converged(failure_of(() => layer(1e-9, Options { max_points: 200 })))
}

test "the mesh limit speaks of the last mesh, and not of an earlier one" {
  (max_points, has_converged) = each((11, false), (400, true))
  failure = failure_of(() => reaction(Options { max_points, tolerance: 1e-10 }))
  expect is_told_converged(failure) == has_converged
}
