// Tries the rules in NOTES.md on generated problems, using only what a caller can see.

import bvp { Options, Solution }

type Digits = Int where 2 <= it <= 6
type Percent = Int where 0 <= it <= 100

// A nonlinear problem with an unknown constant, made so that its solution is known:
//
//   y'' = y³ + c + forcing(x), where y = sin(frequency x) and c = 2
data Wave { frequency: F64, from: F64, to: F64 }

fn Wave.exact(self, x: F64) -> F64 { (@frequency * x).sin() }

fn Wave.equations(self, x: F64, y: [F64], constants: [F64]) -> List<F64> {
  forcing = -@frequency * @frequency * @exact(x) - @exact(x).powi(3) - 2.0
  [y[1], y[0].powi(3) + constants[0] + forcing]
}

fn Wave.conditions(self, left: [F64], right: [F64]) -> List<F64> {
  left_slope = @frequency * (@frequency * @from).cos()
  [left[0] - @exact(@from), right[0] - @exact(@to), left[1] - left_slope]
}

// Measures a piece's residual as the README defines it, at many more places than the solver does.
fn dense_residual(wave: Wave, solution: Solution, from: F64, to: F64) -> F64 {
  var errors = [0.0; 2], steepness = [0.0; 2]
  for step in 0..=20 {
    x = min(from + (to - from) * F64(step) / 20.0, to)
    slopes = solution.slope_at(x)
    for i, wanted in wave.equations(x, solution.at(x), solution.constants) {
      errors[i] = max(errors[i], (slopes[i] - wanted).abs())
      steepness[i] = max(steepness[i], wanted.abs())
    }
  }

  least = 1.0 / (wave.to - wave.from)
  max(errors[0] / (steepness[0] + least), errors[1] / (steepness[1] + least))
}

test "a solution keeps every rule, and is the true one" (
  speed: Percent,
  shift: Percent,
  digits: Digits,
  marks: [Percent; 3],
) {
  from = F64(shift) / 10.0 - 5.0
  wave = Wave { frequency: 1.0 + F64(speed) / 20.0, from, to: from + 1.0 }
  tolerance = F64.powi(0.1, digits)
  required_points = marks.map(mark => from + F64(mark) / 100.0)
  solution = bvp.solve(
    wave.from,
    wave.to,
    (x, y, constants) => wave.equations(x, y, constants),
    (left, right, _) => wave.conditions(left, right),
    _ => [0.0, 0.0],
    [0.0],
    Options { tolerance, required_points },
  )

  points = solution.mesh()
  expect points.first() == wave.from and points.last() == wave.to
  expect required_points.all(x => points.has(x))
  expect wave.conditions(solution.at(wave.from), solution.at(wave.to)).all(m => m.abs() < 1e-12)
  expect solution.constants[0].is_near(2.0, 10.0 * tolerance)

  for piece, residual in solution.residuals {
    (start, end) = (points[piece], points[piece + 1])
    expect start < end and residual <= tolerance
    expect dense_residual(wave, solution, start, end).is_near(residual, 0.1 * residual + 1e-13)

    // The piece arrives where the next one starts.
    just_before = solution.at(end.nextafter(start))
    for i, value in solution.at(end) { expect value.is_near(just_before[i], 1e-13) }

    middle = (start + end) / 2.0
    expect solution.at(middle)[0].is_near(wave.exact(middle), tolerance)
  }
}

// For y' = f(x), a piece's slope is the parabola through f at its ends and middle, whatever the
// other pieces do. So the whole mesh can be worked out by halving each piece until that parabola
// fits. This adds the points after `from`, for an interval of length 1.
fn model_mesh(edit points: List<F64>, from: F64, to: F64, tolerance: F64, f: fn(F64) -> F64) {
  var pending: List<F64> = [to], start = from
  while pending.last() is some(end) {
    middle = (start + end) / 2.0
    half = (end - start) / 2.0
    var error = 0.0, steepness = max(max(f(start).abs(), f(end).abs()), f(middle).abs())
    for u in [-1.0 / F64.sqrt(3.0), 1.0 / F64.sqrt(3.0)] {
      parabola = f(middle)
        + u * (f(end) - f(start)) / 2.0
        + u * u * (f(start) - 2.0 * f(middle) + f(end)) / 2.0
      error = max(error, (parabola - f(middle + u * half)).abs())
      steepness = max(steepness, f(middle + u * half).abs())
    }

    if error / (steepness + 1.0) > tolerance {
      pending.push(middle)
    } else {
      points.push(end)
      start = end
      _ = pending.pop()
    }
  }
}

fn bump(x: F64, center: F64) -> F64 { 1.0 / (0.001 + (x - center).powi(2)) }

test "just the pieces over tolerance are halved, and the limit is exact" (
  center: Percent,
  digits: Digits,
  limit: u8,
) {
  peak = F64(center) / 100.0
  tolerance = F64.powi(0.1, digits)
  var expected: List<F64> = [0.0]
  for quarter in 0..4 {
    model_mesh(
      edit expected,
      F64(quarter) / 4.0,
      F64(quarter + 1) / 4.0,
      tolerance,
      x => bump(x, peak),
    )
  }

  options = Options { tolerance, starting_pieces: 4, max_points: 5 + Int(limit) }
  solution = bvp.solve(
    0.0,
    1.0,
    (x, _, _) => [bump(x, peak)],
    (left, _, _) => [left[0]],
    _ => [0.0],
    [],
    options,
  ) catch e {
    expect e is :mesh_limit(misfit) and misfit.residual > tolerance
    expect expected.size > options.max_points
    return
  }

  expect solution.mesh() == expected and expected.size <= options.max_points
}
