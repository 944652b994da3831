import ./mesh { Mesh }

// Returns the residuals of y' = slope(x), for a curve that has these values at even points.
fn residuals_of(to: F64, values: [F64], scale: F64, slope: fn(F64) -> F64) -> List<F64> {
  trial = collocation.evaluate(
    Mesh.new(0.0, to, [], values.size - 1),
    copy values,
    [],
    (x, _, _) => [slope(x)],
    (left, _, _) => [left[0]],
  )
  measure(trial, [scale], (x, _, _) => [slope(x)])
}

test "an exact cubic has no residual" {
  expect residuals_of(2.0, [0.0, 1.0, 8.0], 1.0, x => 3.0 * x * x).all(r => r < 1e-15)
}

// The error in the slope is 4 t (t - 1/2) (t - 1) on both pieces, and peaks at 1/√27.
test "a quartic's residuals are the ones worked out by hand" {
  residuals = residuals_of(2.0, [0.0, 1.0, 16.0], 6.0, x => 4.0 * x * x * x)
  peak = 1.0 / F64.sqrt(27.0)
  expect residuals[0].is_near(peak / (4.0 + 3.0), 1e-14)
  expect residuals[1].is_near(peak / (32.0 + 3.0), 1e-14)
}

test "a curve that doesn't follow the equations has a large residual" {
  expect residuals_of(1.0, [0.0, 2.0], 1.0, _ => 0.0) == [3.0]
}

test "a NaN between the collocation points isn't lost" {
  gap = each(peaks[0], peaks[1])
  expect residuals_of(1.0, [0.0, 0.0], 1.0, x => if x == gap { F64.nan() } else { 0.0 })[0].is_nan()
}
