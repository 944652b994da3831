import random
import ./collocation
import ./mesh { Mesh }

fn tangled_equations(x: F64, y: [F64], constants: [F64]) -> List<F64> {
  [y[1] * constants[0] + x * y[0] * y[0], (y[0] * constants[0]).sin() - x * y[1]]
}

fn tangled_conditions(left: [F64], right: [F64], constants: [F64]) -> List<F64> {
  [
    left[0] + 0.1 * right[1] * constants[0],
    left[1].exp() - 0.1 * right[0],
    constants[0] + 0.1 * right[0],
  ]
}

fn tangled_trial(unknowns: [F64]) -> Trial {
  collocation.evaluate(
    Mesh.new(0.0, 1.0, [0.2], 3),
    copy unknowns[..8],
    copy unknowns[8..],
    tangled_equations,
    tangled_conditions,
  )
}

test "the Jacobian tells which small change was made from its effect" (seed: u32) {
  var rng = random.new(seed)
  unknowns = List.filled_by(9, _ => rng.float() - 0.5)
  change = List.filled_by(9, _ => rng.float() - 0.5)
  above = tangled_trial(List.filled_by(9, i => unknowns[i] + 1e-5 * change[i])).imbalances()
  below = tangled_trial(List.filled_by(9, i => unknowns[i] - 1e-5 * change[i])).imbalances()
  effect = List.filled_by(9, i => (above[i] - below[i]) / 2e-5)

  factors = factor(
    tangled_trial(unknowns),
    [1.0; 3],
    [1.0, 2.0, 3.0],
    tangled_equations,
    tangled_conditions,
  ) else panic("it's not singular")
  for i, found in factors.solve(effect) { expect found.is_near(change[i], 1e-6) }
}

test "at the edge of a function's domain, the derivative is taken from inside" {
  derivatives = differentiate([1.0], [0.0], [1.0], 0, y => [(1.0 - y[0]).sqrt().powi(2)])
  expect derivatives is some(matrix) and matrix.column(0)[0].is_near(-1.0, 1e-6)
  expect differentiate([0.0], [0.0], [1.0], 0, y => [(-y[0].abs()).sqrt()]) is none
}
