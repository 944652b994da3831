// Checks what the mesh limit says about Newton's method.

import bvp { Error, Options, Solution }

fn failure_of(attempt: fn() -> Solution fails Error) -> Error {
  _ = attempt() catch e { return e }
  panic("it was solved")
}

// A slab that heats itself. It has no steady state once the heat is over 3.5138.
fn slab(heat: F64, options: Options) -> Solution {
  bvp.solve(
    0.0,
    1.0,
    (_, y, _) => [y[1], -heat * y[0].exp()],
    (left, right, _) => [left[0], right[0]],
    _ => [0.0, 0.0],
    options: options,
  )
}

// Returns what a failure at the mesh limit says about Newton's method.
fn is_told_converged(failure: Error) -> Bool {
  :mesh_limit(misfit) = failure else panic("it failed in another way: {failure}")
  plain = "the piece from {misfit.from} to {misfit.to} has a residual of {misfit.residual}, and refining would go over `max_points`"
  if "{failure}" == plain { return true }

  expect "{failure}"
    == plain
      + ", but Newton's method didn't converge on that mesh, so the guess may be too far off or there may be no solution"
  false
}

test "the mesh limit says that Newton's method didn't converge for a slab past ignition" {
  expect not is_told_converged(failure_of(() => slab(4.0, Options { max_points: 100 })))
}

test "the mesh limit only asks for more points for a sound slab" {
  options = Options { tolerance: 1e-10, max_points: 100 }
  expect is_told_converged(failure_of(() => slab(1.0, options)))
}
