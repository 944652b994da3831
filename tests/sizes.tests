// Solves problems whose values are far larger than the guess and the scales.

import bvp { Error, Options }
import ./helpers { ten_to }

type Power = Int where 0 <= it <= 30
type Spread = Int where 0 <= it <= 6
type Ends = fixed | heated | cooled | joined

// In plain units, u'' = u - k, where k = 1 and u = 1 + e^x. A second value has w' = u - w or
// w' = u² - w, and ends where it began.
//
// Each of u, w and k has a unit of its own. The README asks for scales if those are far apart.
data Problem { power: Power, spreads: [Spread; 3], ends: Ends, is_squared: Bool }

fn Problem.units(self) -> [F64; 3] {
  // With the square, w stays at zero until u has nearly arrived, so its whole size counts as a gap.
  power = if @is_squared { @power % 7 } else { @power }
  [ten_to(power + @spreads[0]), ten_to(power + @spreads[1]), ten_to(power + @spreads[2])]
}

fn Problem.equations(self, y: [F64], k: F64) -> List<F64> {
  [u_unit, w_unit, k_unit] = @units()
  u = y[0] / u_unit
  [y[1], (u - k / k_unit) * u_unit, w_unit * (if @is_squared { u * u } else { u }) - y[2]]
}

// Each is divided by its typical size, as the README advises.
fn Problem.conditions(self, left: [F64], right: [F64], k: F64) -> List<F64> {
  [u_unit, w_unit, k_unit] = @units()
  e = F64.exp(1.0)
  on_u: List<F64> = match @ends {
    :fixed => [left[0] / u_unit - 2.0, right[0] / u_unit - 1.0 - e]
    :heated => [left[1] / u_unit - 1.0, right[1] / u_unit - e]
    :cooled => [(1000.0 * left[1] - left[0]) / u_unit - 998.0, right[1] / u_unit - e]
    :joined => [(right[0] - left[0]) / u_unit + 1.0 - e, (right[1] - left[1]) / u_unit + 1.0 - e]
  }

  on_u + [(left[2] - right[2]) / w_unit, k / k_unit - 1.0]
}

test "a problem with one solution is solved from a guess of zero, at any size" (problem: Problem) {
  solution = bvp.solve(
    0.0,
    1.0,
    (_, y, k) => problem.equations(y, k[0]),
    (left, right, k) => problem.conditions(left, right, k[0]),
    _ => [0.0, 0.0, 0.0],
    [0.0],
    Options { tolerance: 1e-2, starting_pieces: 3, max_points: 50 },
  )

  [u_unit, _, k_unit] = problem.units()
  expect (solution.at(0.4)[0] / u_unit).is_near(1.0 + F64.exp(0.4), 1e-3)
  expect (solution.constants[0] / k_unit).is_near(1.0, 1e-9)
}

// y' = source + y^exponent is flat at 0, so nothing near that guess picks a level for a cycle.
test "a problem that really is singular is still refused, at any size" {
  source = ten_to(each(0, 5, 10, 30))
  exponent = each(0, 3, 20)
  expect bvp.solve(
    0.0,
    1.0,
    (_, y, _) => [source * (1.0 + y[0].powi(exponent))],
    (left, right, _) => [left[0] - right[0]],
    _ => [0.0],
  ) fails Error.singular
}
