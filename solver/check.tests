import ./collocation

fn plain_settings(unknowns: Size) -> Settings {
  scales = List.filled(unknowns, 1.0)
  Settings {
    scales,
    lenient_scales: scales,
    tolerance: 1e-4,
    condition_tolerance: 1e-6,
    max_iterations: 50,
    max_points: 2,
  }
}

fn one_piece(values: [F64], constants: [F64], slope: fn(F64) -> F64) -> Curve {
  collocation.evaluate(
    Mesh.new(0.0, 1.0, [], 1),
    copy values,
    copy constants,
    (x, _, _) => [slope(x)],
    (left, _, k) => copy left + k,
  ).curve
}

// A piece of width h misses x⁴ by h⁴ t² (1 - t)², so the two meshes differ most at 0.5, by 1/16.
test "an estimate is twice the largest gap, for a value and for a constant" {
  report = run(
    one_piece([0.0, 1.0], [2.75], x => 4.0 * x.powi(3)),
    [2.75],
    plain_settings(2),
    (x, _, _) => [4.0 * x.powi(3)],
    (left, _, k) => [left[0], k[0] - 3.0],
  )
  expect report.errors[0].is_near(0.125, 1e-14) and report.errors[1].is_near(0.5, 1e-14)
  expect report.failure is none
}

// The slope is 0 at the piece's ends, so its cubic is level. Each of the check's pieces rises by 0
// too, but has a slope of 4 at one end, which moves its middle by 1/4.
test "a gap that only shows in the middles of the check's pieces is counted" {
  report = run(
    one_piece([0.0, 0.0], [], _ => 0.0),
    [],
    plain_settings(1),
    (x, _, _) => [if x == 0.5 { 4.0 } else if x == 0.25 or x == 0.75 { -1.0 } else { 0.0 }],
    (left, _, _) => [left[0]],
  )
  expect report.errors == [0.5]
}

// x³ - x is lowest at 0.577, and 0.5 is the nearest place. x³ - x² is lowest near 0.75.
test "a magnitude is the largest at the places that are compared" {
  expect magnitudes(one_piece([0.0, 0.0], [], x => 3.0 * x * x - 1.0), [-7.0]) == [0.375, 7.0]
  expect magnitudes(one_piece([0.0, 0.0], [], x => 3.0 * x * x - 2.0 * x), []) == [0.140625]
}

test "a check that breaks down or doesn't converge has infinite estimates, and says why" {
  level = one_piece([0.0, 0.0], [1.0], _ => 0.0)
  infinite = List.filled(2, F64.infinity())
  expect run(
    level,
    [1.0],
    plain_settings(2),
    (x, _, _) => [0.0 / (x - 0.25)],
    (left, _, k) => [left[0], k[0] - 1.0],
  ) == Report { errors: infinite, failure: Error.equations_not_finite(0.25) }
  expect run(
    level,
    [1.0],
    plain_settings(2),
    (_, _, _) => [0.0],
    (left, _, k) => [left[0], k[0] * k[0] + 1.0],
  ) == Report { errors: infinite, failure: Error.no_convergence }
}

// The condition asks for a level just past the edge of the root's domain.
test "a step that the check can't take still counts toward its estimate" {
  level = each(0.0, 1e-10)
  report = run(
    one_piece([level, level], [], _ => 0.0),
    [],
    plain_settings(1),
    (_, y, _) => [0.0 * y[0].sqrt()],
    (left, _, _) => [left[0] + 1e-8],
  )
  expect report.errors[0].is_near(2.0 * (level + 1e-8), 1e-14)
}

// With y' = sqrt(k) and k = 0, the curve should be level. The derivative is taken over far more
// than this k, so the step that clears it seems to leave y just where it is.
test "a short step to the 0 of a root doesn't hide the long one that follows" {
  k = 1e-9
  nudge = F64.epsilon().sqrt()
  rise = k.sqrt() - k * ((k + nudge).sqrt() - k.sqrt()) / nudge
  report = run(
    one_piece([0.0, rise], [k], _ => k.sqrt()),
    [k],
    plain_settings(2),
    (_, _, constants) => [constants[0].sqrt()],
    (left, _, constants) => [left[0], constants[0]],
  )
  expect report.errors[0].is_near(2.0 * rise, 0.1 * rise)
}
