// Tries y = x³ on y' = 3y/x, with the conditions y(2) = 8 y(1) + 5 and y(1) = 1.
fn cube_trial(take values: List<F64>) -> Trial {
  evaluate(
    Mesh.new(1.0, 2.0, [], 2),
    values,
    [5.0],
    (x, y, _) => [3.0 * y[0] / x],
    (left, right, constants) => [right[0] - 8.0 * left[0] - constants[0], left[0] - 1.0],
  )
}

test "a cubic solution has no defects" {
  trial = cube_trial([1.0, 3.375, 8.0])
  expect trial.ensure_finite() succeeds
  [first, second, mismatch, met] = trial.imbalances() else panic("there are four")
  expect first.abs() < 1e-14 and second.abs() < 1e-14 and mismatch == -5.0 and met == 0.0
}

test "a wrong value shows in its own piece" {
  imbalances = cube_trial([1.0, 3.375, 9.0]).imbalances()
  expect imbalances[0].abs() < 1e-14 and imbalances[1] > 0.1
}

test "an equation that blows up is reported with its x" {
  pole = each(0.0, 0.25, 0.5, 1.0)
  trial = evaluate(
    Mesh.new(0.0, 1.0, [], 2),
    [0.0, 0.0, 0.0],
    [],
    (x, _, _) => [1.0 / (x - pole)],
    (left, _, _) => [left[0]],
  )
  expect trial.ensure_finite() fails Error.equations_not_finite(_)
  trial.ensure_finite() catch e { expect e == :equations_not_finite(pole) }
}

test "of two breakdowns in a piece, the same one is named in either order of the values" {
  (first, second) = each((0.0, 1.0), (1.0, 0.0))
  trial = evaluate(
    Mesh.new(0.0, 1.0, [], 1),
    [0.0, 0.0, 0.0, 0.0],
    [],
    (x, _, _) => [1.0 / (x - first), 1.0 / (x - second)],
    (left, _, _) => copy left,
  )
  expect trial.breakdown == 0.0
}
