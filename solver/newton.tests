import ./mesh { Mesh }

// Solves a problem with one value on the interval from 0 to 1, starting from a level guess.
fn attempt(
  pieces: Size,
  level: F64,
  slope: fn(F64) -> F64,
  condition: fn(F64, F64) -> F64,
) -> Attempt {
  start = collocation.evaluate(
    Mesh.new(0.0, 1.0, [], pieces),
    List.filled(pieces + 1, level),
    [],
    (_, y, _) => [slope(y[0])],
    (left, right, _) => [condition(left[0], right[0])],
  )
  solve(
    start,
    [1.0],
    50,
    (_, y, _) => [slope(y[0])],
    (left, right, _) => [condition(left[0], right[0])],
  )
}

// The solution is 1 / (1 + x).
fn error_at_end(pieces: Size) -> F64 {
  ended = attempt(pieces, 0.0, y => -y * y, (left, _) => left - 1.0)
  expect ended.outcome.has_settled()
  expect ended.trial.imbalances().all(imbalance => imbalance.abs() < 1e-14)
  (ended.trial.curve.values[pieces] - 0.5).abs()
}

test "the method is of fourth order" {
  expect (error_at_end(16) / error_at_end(32)).is_near(16.0, 0.1)
}

test "damping rescues a start from which full steps would diverge" {
  ended = attempt(2, 20.0, _ => 0.0, (left, _) => left.atan())
  expect ended.outcome.has_settled() and ended.trial.curve.values[0].abs() < 1e-12
}

test "a step that leaves a function's domain is shortened" {
  ended = attempt(2, 50.0, _ => 0.0, (_, right) => right.ln())
  expect ended.outcome.has_settled() and ended.trial.curve.values[0].is_near(1.0, 1e-12)
}

test "a condition that can't be met doesn't converge" {
  expect not attempt(2, 3.0, _ => 0.0, (left, _) => left * left + 1.0).outcome.has_settled()
}

test "a start that's singular or not finite is refused" {
  expect attempt(2, 1.0, _ => 0.0, (left, right) => left - right) fails Error.singular
  expect attempt(2, -1.0, y => y.sqrt(), (left, _) => left) fails Error.equations_not_finite(_)
  expect attempt(2, 0.0, y => y, (left, _) => left.ln()) fails Error.conditions_not_finite
}

test "a noisy function converges as far as its noise allows" {
  noise = each(1e-9, 3e-9, 1e-8)
  ended = attempt(4, 0.0, y => -y + noise * (1e12 * y).sin(), (left, _) => left - 1.0)
  expect ended.outcome.has_settled() and ended.trial.curve.values[4].is_near(F64.exp(-1.0), 1e-5)
}

test "an iteration that's stuck at the edge of a function's domain doesn't converge" {
  expect not attempt(2, 0.0, y => y.sqrt().powi(2), (left, _) => left + 1.0).outcome.has_settled()
}

test "a last step that would cross the edge of a function's domain isn't taken" {
  ended = attempt(2, 0.0, y => y.sqrt().powi(2), (left, _) => left + 1e-12)
  expect ended.outcome.has_settled() and ended.trial.is_finite()
}

test "a Jacobian that turns singular on the way ends the iteration" {
  expect not attempt(2, 1.5, _ => 0.0, (left, _) => max(left, 1.0)).outcome.has_settled()
}
