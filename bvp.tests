import math { pi }
import ./tests/helpers { failure_of, worst_error }
import ./tests/problems { SlabGuess, reaction, sine, slab }

// The solution is sin x, from 0 to 2.
fn unit_sine(options: Options) -> Solution { sine(options, 2.0, F64.sin(2.0)) }

test "the error shrinks with the tolerance" {
  tolerance = each(1e-3, 1e-6, 1e-9)
  solution = unit_sine(Options { tolerance })
  expect worst_error(solution, x => x.sin()) < tolerance
  expect solution.residuals.size == solution.mesh().size - 1
  expect solution.residuals.all(residual => residual <= tolerance)
}

test "a solution tells its tolerance and its scales" {
  plain = unit_sine(Options {})
  expect plain.tolerance == 1e-4 and plain.scales == [1.0, 1.0]

  scaled = unit_sine(Options { tolerance: 1e-3, scales: [0.5, 3.0] })
  expect scaled.tolerance == 1e-3 and scaled.scales == [0.5, 3.0]
}

test "a solution has values and slopes up to its ends, and none beyond" {
  solution = unit_sine(Options {})
  expect solution.at(2.0)[0].is_near(F64.sin(2.0), 1e-14)
  expect solution.slope_at(0.7)[0].is_near(F64.cos(0.7), 1e-4)
  expect solution.at(2.001) fails Outside { .. }
  expect solution.slope_at(-0.001) fails Outside { .. }
}

test "a string's frequency is found along with its shape" {
  mode = each(1.0, 2.0, 5.0)
  solution = solve(
    0.0,
    1.0,
    (_, y, constants) => [y[1], -constants[0] * constants[0] * y[0]],
    (left, right, constants) => [left[0], right[0], left[1] - constants[0]],
    x => [(mode * pi * x).sin() * 0.7, (mode * pi * x).cos() * 3.0 * mode],
    [3.0 * mode],
    Options { tolerance: 1e-6 },
  )
  expect solution.constants[0].is_near(mode * pi, 1e-6)
  expect worst_error(solution, x => (mode * pi * x).sin()) < 1e-6
}

// 0.0001 y'' = y, which falls from 1 to nearly 0 within the first twentieth of the interval.
fn steep_decay(options: Options) -> Solution {
  solve(
    0.0,
    1.0,
    (_, y, _) => [y[1], 1e4 * y[0]],
    (left, right, _) => [left[0] - 1.0, right[0]],
    _ => [0.0, 0.0],
    options: options,
  )
}

test "points are added where the curve bends, and required points stay" {
  solution = steep_decay(Options { required_points: [0.777, 0.001] })
  expect worst_error(solution, x => (-100.0 * x).exp()) < 1e-5
  expect solution.mesh().count(x => x < 0.2) > 3 * solution.mesh().count(x => x >= 0.2)
  expect [0.0, 0.001, 0.777, 1.0].all(x => solution.mesh().has(x))
}

test "a mesh that's good enough is left alone" {
  expect unit_sine(Options { tolerance: 0.01, starting_pieces: 4 }).mesh()
    == [0.0, 0.5, 1.0, 1.5, 2.0]
}

test "one point too few is a failure" {
  needed = steep_decay(Options {}).mesh().size
  expect steep_decay(Options { max_points: needed }) succeeds
  expect steep_decay(Options { max_points: needed - 1 }) fails Error.mesh_limit(_)
}

test "the mesh limit names a piece whose residual is NaN before any other" {
  _ = solve(
    0.0,
    1.0,
    (x, _, _) => [if 0.51 < x < 0.53 { F64.nan() } else { (50.0 * x).sin() }],
    (left, _, _) => [left[0]],
    _ => [0.0],
    options: Options { max_points: 11 },
  ) catch e {
    expect e is :mesh_limit(misfit) and misfit.from == 0.5 and misfit.residual.is_nan()
    return
  }

  panic("it was solved")
}

test "a tolerance finer than rounding hits the mesh limit" {
  expect unit_sine(Options { tolerance: 1e-25, max_points: 200 }) fails Error.mesh_limit(_)
}

test "a condition that can't be met closely enough is a failure" {
  // No float's square is exactly 2.
  expect solve(
    0.0,
    1.0,
    (_, _, _) => [0.0],
    (left, _, _) => [1e20 * (left[0] * left[0] - 2.0)],
    _ => [1.0],
  ) fails Error.condition_not_met(0)
}

data Stopped {}

test "a failure in the user's function ends the search" {
  expect solve(
    0.0,
    1.0,
    (x, y, _) => if x > 0.5 { fail Stopped {} } else { [y[0]] },
    (left, _, _) => [left[0] - 1.0],
    _ => [1.0],
  ) fails Stopped {}
}

test "a wrong number of conditions is refused before the equations are called" {
  (constants, given) = each((0, 0), (0, 1), (0, 3), (1, 2), (1, 4), (2, 3))
  _ = solve(
    0.0,
    1.0,
    (_, _, _) => panic("solving has started"),
    (_, _, _) => List.filled(given, 0.0),
    _ => [0.0, 0.0],
    List.filled(constants, 1.0),
  ) catch e {
    expect e == :wrong_condition_count(Count { needed: 2 + constants, given })
    return
  }

  panic("it wasn't refused")
}

test "a count that goes wrong partway through is refused too" {
  expect solve(
    0.0,
    1.0,
    (x, _, _) => if x < 0.5 { [1.0] } else { [1.0, 1.0] },
    (left, _, _) => [left[0]],
    _ => [0.0],
  ) fails Error.wrong_equation_count(Count { needed: 1, given: 2 })
  expect solve(
    0.0,
    1.0,
    (_, _, _) => [1.0],
    (left, right, _) => if right[0] < 0.5 { [left[0]] } else { [] },
    _ => [0.0],
  ) fails Error.wrong_condition_count(Count { needed: 1, given: 0 })
}

fn line(guess: fn(F64) -> List<F64>, constants: [F64] = []) -> Solution {
  solve(0.0, 1.0, (_, _, _) => [1.0], (left, _, _) => [left[0]], guess, constants)
}

test "a guess that's empty, uneven or not finite is refused" {
  expect line(_ => []) fails Error.bad_guess(_)
  expect line(x => if x < 0.5 { [0.0] } else { [0.0, 0.0] }) fails Error.bad_guess(_)
  expect line(x => [1.0 / (x - 1.0)]) fails Error.bad_guess(_)
  expect line(_ => [0.0], [F64.nan()]) fails Error.bad_constants
}

test "a tolerance that isn't a positive number is refused" {
  bad = each(0.0, -1.0, F64.nan(), F64.infinity())
  expect unit_sine(Options { tolerance: bad }) fails Error.bad_tolerance
  expect unit_sine(Options { condition_tolerance: bad }) fails Error.bad_tolerance
}

test "the first mesh is held to the mesh limit" {
  loose = Options { tolerance: 1.0, starting_pieces: 2, max_points: 3 }
  expect unit_sine(loose) succeeds
  expect unit_sine(Options {
    ..loose,
    starting_pieces: 1 << 50,
  }) fails Error.too_many_starting_points

  expect unit_sine(Options {
    ..loose,
    required_points: [0.1, 0.2],
  }) fails Error.too_many_starting_points
}

test "a problem that can't be solved on the first mesh is tried on a finer one" {
  expect reaction(Options { max_retries: 0 }) fails Error.no_convergence
  expect reaction(Options {}).at(0.0)[1].is_near(-100.0 * F64.sqrt(5.0 / 3.0), 1e-3)
}

test "Troesch's problem is solved, though a coarse solution overflows between its points" {
  solution = solve(
    0.0,
    1.0,
    (_, y, _) => [y[1], 15.0 * (15.0 * y[0]).sinh()],
    (left, right, _) => [left[0], right[0] - 1.0],
    x => [x, 1.0],
  )

  // y'² - 4 sinh²(7.5 y) is constant, and nearly 0.
  expect (solution.at(1.0)[1] / F64.sinh(7.5)).is_near(2.0, 1e-4)
}

test "the guess chooses between two solutions" {
  (guess, theta) = each((SlabGuess.cold, 1.5171645990507545), (SlabGuess.hot, 10.938702772122106))
  exact = 2.0 * (theta / 4.0).cosh().ln()
  expect slab(1.0, guess, Options { tolerance: 1e-7 }).at(0.5)[0].is_near(exact, 1e-7)
}

test "a problem with no solution isn't solved, however loose the tolerance" {
  options = Options { tolerance: each(1e-4, 1e3), max_retries: 2 }
  expect slab(3.6, :cold, options) fails Error.no_convergence
}

// The seasonal measles model from Ascher, Mattheij and Russell, whose conditions tie the ends.
test "a yearly cycle is found from a flat guess" {
  solution = solve(
    0.0,
    1.0,
    (x, y, _) => {
      infections = 1575.0 * (1.0 + (2.0 * pi * x).cos()) * y[0] * y[2]
      [0.02 - infections, infections - y[1] / 0.0279, y[1] / 0.0279 - y[2] / 0.01]
    },
    (left, right, _) => List.filled_by(3, i => left[i] - right[i]),
    _ => [0.01, 0.01, 0.01],
  )
  expect solution.at(0.0)[0].is_near(solution.at(1.0)[0], 1e-12)
  expect 0.06 < solution.at(0.0)[0] < 0.08
}

// The problem in `reaction`, with x and y in other units.
test "with scales to match, a problem gets the same answer in any units" {
  // Powers of two change no rounding.
  length = F64.powi(2.0, each(-20, 20))
  height = F64.powi(2.0, each(-40, 40))
  slope = height / length
  solution = solve(
    0.0,
    length,
    (_, y, _) => [y[1], 1e4 * (y[0] + y[0] * y[0] / height) / (length * length)],
    (left, right, _) => [left[0] / height - 1.0, right[0] / height],
    x => [height - slope * x, -slope],
    options: Options { scales: [height, slope] },
  )
  plain = reaction(Options {})
  expect solution.mesh().map(x => x / length) == plain.mesh()
  expect solution.at(0.01 * length)[0] / height == plain.at(0.01)[0]
}

test "scales that are too few or aren't positive are refused" {
  expect unit_sine(Options { scales: [1.0] }) fails Error.bad_scales
  expect unit_sine(Options { scales: [1.0, each(0.0, F64.nan())] }) fails Error.bad_scales
}

test "required points may be as close as two numbers can be" {
  solution = unit_sine(Options { required_points: [0.3, 0.1 + 0.2, 1e-17] })
  expect worst_error(solution, x => x.sin()) < 1e-5
}

test "huge end values are reached from a guess of zero" {
  height = each(1e7, 1e8, 2e8, 1e9, 1e10, 1e15, 1e30)
  solution = solve(
    0.0,
    1.0,
    (_, y, _) => [y[1], y[0]],
    (left, right, _) => [left[0] - height, right[0] / height],
    _ => [0.0, 0.0],
  )
  expect worst_error(solution, x => height * (1.0 - x).sinh() / F64.sinh(1.0)) < 1e-6 * height
}

test "a solution may grow or shrink by twenty powers of ten" {
  rate = each(50.0, -50.0)
  solution = solve(
    0.0,
    1.0,
    (_, y, _) => [rate * y[0]],
    (left, _, _) => [left[0] - 1.0],
    _ => [1.0],
    options: Options { scales: [min(1.0, rate.exp())] },
  )
  for x in [0.0, 0.1, 0.5, 1.0] {
    expect (solution.at(x)[0] / (rate * x).exp()).is_near(1.0, 1e-3)
  }
}

// The curve has a corner at 0.745, which gets sharper as `width` shrinks.
fn corner(width: F64, guess: fn(F64) -> List<F64> fails Outside, options: Options) -> Solution {
  solve(
    0.0,
    1.0,
    (_, y, _) => [y[1], (1.0 - y[1] * y[1]) / width],
    (left, right, _) => [left[0] - 1.745, right[0] - 1.255],
    guess,
    [],
    options,
  )
}

test "one problem's solution can be the guess for a harder one" {
  keeps_every_point = each(true, false)
  var easier = corner(0.1, _ => [1.5, 0.0], Options {})
  for width in [0.03, 0.01, 0.003, 0.001] {
    options = if keeps_every_point {
      Options { required_points: copy easier.mesh() }
    } else {
      Options { starting_mesh: easier.mesh() }
    }

    easier = corner(width, x => easier.at(x), options)
  }

  expect worst_error(easier, x => {
    distance = (x - 0.745).abs()
    1.0 + distance + 0.001 * (-2000.0 * distance).exp().log1p()
  }) < 1e-6
}

test "a failure says what was wrong, and where" {
  expect "{Error.wrong_condition_count(Count { needed: 3, given: 2 })}"
    == "there has to be one condition for each value and each constant, which is 3, and not 2"
  expect "{Error.mesh_limit(Misfit { from: 0.5, to: 0.75, residual: 0.25 })}"
    == "the piece from 0.5 to 0.75 has a residual of 0.25, and refining would go over `max_points`"
  expect "{Outside { x: 2.5 }}" == "2.5 is outside the solution's interval"
}

// Returns what's printed when y' = 1, with y = 0 at the start, is refused.
fn refusal(from: F64, to: F64, slope_count: Size, options: Options) -> Text {
  failure = failure_of(
    () => solve(
      from,
      to,
      (_, _, _) => List.filled(slope_count, 1.0),
      (left, _, _) => [left[0]],
      _ => [0.0],
      options: options,
    )
  )
  "{failure}"
}

test "a refusal says what to mend in the call" {
  expect refusal(1.0, 0.0, 1, Options {})
    == "the interval needs a finite length, with `from` less than `to`"
  expect refusal(0.0, 1.0, 1, Options { required_points: [1.5] })
    == "the required point 1.5 is outside the interval"
  expect refusal(0.0, 1.0, 2, Options {})
    == "the equations have to give one slope for each value, which is 1, but gave 2"
}

// Each Newton step doubles the constant, and the condition is met only once it has overflowed.
test "a constant that runs off to infinity isn't a solution" {
  expect solve(
    0.0,
    1.0,
    (_, _, _) => [0.0],
    (left, _, constants) => [left[0], 1e300 / constants[0]],
    _ => [0.0],
    [1e300],
  ) fails Error.no_convergence
}

// It rises everywhere, so it can't end where it began.
test "a problem with no solution isn't solved, however high its level" {
  set_time_limit(120s)
  level = each(1e11, 1e12, 1e13)
  expect solve(
    0.0,
    1.0,
    (_, y, _) => [1.0 + (y[0] - level).powi(2)],
    (left, right, _) => [left[0] - right[0]],
    _ => [level + 1.0],
  ) fails Error.no_convergence
}

// The true curve falls by 0.42, and floats near 1e11 are 0.000015 apart. Newton's method can't find
// it, since the derivatives are taken over a change of 1,500.
test "a guess that stays level isn't returned for equations that fall" {
  expect solve(
    0.0,
    1.0,
    (_, y, _) => [-(y[0] - 1e11).powi(3)],
    (left, _, _) => [left[0] - 1e11 - 1.0],
    _ => [1e11 + 1.0],
  ) fails Error.no_convergence
}

test "a large source, or a condition that's divided by its size, doesn't make a problem singular" {
  height = each(1e9, 1e10, 1e12)
  insulated = solve(
    0.0,
    1.0,
    (_, y, _) => [y[1], y[0] - height],
    (left, right, _) => [left[1] / height, right[1] / height],
    _ => [0.0, 0.0],
  )
  expect (insulated.at(0.5)[0] / height).is_near(1.0, 1e-12)

  level = solve(0.0, 1.0, (_, _, _) => [0.0], (left, _, _) => [left[0] / height - 1.0], _ => [0.0])
  expect (level.at(0.5)[0] / height).is_near(1.0, 1e-12)
}
