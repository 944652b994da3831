// The sample problems that several files of tests solve.

import bvp { Error, Options, Solution }

// y' = slope(x, y) up to x = 1, starting from y = 0.
pub fn rise<E>(
  slope: fn(F64, F64) -> F64 fails E,
  options: Options = Options {},
  from: F64 = 0.0,
) -> Solution fails Error | E {
  bvp.solve(
    from,
    1.0,
    (x, y, _) => [slope(x, y[0])],
    (left, _, _) => [left[0]],
    _ => [0.0],
    options: options,
  )
}

// y'' = -y from y(0) = 0 to y(to) = height.
pub fn sine(options: Options, to: F64 = 1.0, height: F64 = 1.0) -> Solution {
  bvp.solve(
    0.0,
    to,
    (_, y, _) => [y[1], -y[0]],
    (left, right, _) => [left[0], right[0] - height],
    _ => [0.0, 0.0],
    options: options,
  )
}

// y'' = load(x), with y = 0 at both ends.
pub fn loaded_string(length: F64, load: fn(F64) -> F64, options: Options) -> Solution {
  bvp.solve(
    0.0,
    length,
    (x, y, _) => [y[1], load(x)],
    (left, right, _) => [left[0], right[0]],
    _ => [0.0, 0.0],
    options: options,
  )
}

// y'' = -y' / thickness, which climbs from 0 to 1 in a layer at the start.
pub fn layer(thickness: F64, options: Options) -> Solution {
  bvp.solve(
    0.0,
    1.0,
    (_, y, _) => [y[1], -y[1] / thickness],
    (left, right, _) => [left[0], right[0] - 1.0],
    x => [x, 1.0],
    options: options,
  )
}

// 0.0001 y'' = y + y² in these units, on which Newton's method fails until the mesh is refined.
pub fn reaction(options: Options, unit: F64 = 1.0) -> Solution {
  bvp.solve(
    0.0,
    1.0,
    (_, y, _) => [y[1], 1e4 * (y[0] + y[0] * y[0] / unit)],
    (left, right, _) => [left[0] - unit, right[0]],
    x => [unit * (1.0 - x), -unit],
    options: options,
  )
}

pub type SlabGuess = cold | hot | arched

// Bratu's problem, y'' = -heat e^y in these units, for a slab that heats itself. It has two steady
// states, whose middles are at 0.1405 and 4.0915 for a heat of 1, and none for a heat over 3.5138.
pub fn slab(heat: F64, guess: SlabGuess, options: Options, unit: F64 = 1.0) -> Solution {
  bvp.solve(
    0.0,
    1.0,
    (_, y, _) => [y[1], -heat * unit * (y[0] / unit).exp()],
    (left, right, _) => [left[0], right[0]],
    x => match guess {
      :cold => [0.0, 0.0]
      :hot => [unit * 3.0, 0.0]
      :arched => [unit * 12.0 * x * (1.0 - x), unit * (12.0 - 24.0 * x)]
    },
    options: options,
  )
}

// The concentration in a round catalyst pellet, which is held at `level` on its surface. The center
// may be at either end of the interval.
pub data Pellet {
  center: F64 = 0.0,
  surface: F64 = 1.0,
  rate: F64 = 25.0,
  level: F64 = 1.0,
  guess: F64 = 1.0,

  // Without their limit at the center, the equations divide by 0 there.
  has_limit: Bool = true,

  // If there's one of these, the second derivative jumps to it right on the surface.
  surface_bend: F64? = none,
}

fn Pellet.bend(self, x: F64, y: [F64]) -> F64 {
  if x == @surface and @surface_bend is some(bend) { return bend }

  uptake = @rate * y[0] / (@surface - @center).powi(2)
  if x == @center and @has_limit { uptake / 3.0 } else { uptake - 2.0 * y[1] / (x - @center) }
}

pub fn Pellet.solve(self, options: Options = Options {}) -> Solution {
  bvp.solve(
    min(@center, @surface),
    max(@center, @surface),
    (x, y, _) => [y[1], @bend(x, y)],
    (left, right, _) => {
      (inner, outer) = if @center < @surface { (left, right) } else { (right, left) }
      [inner[1] / @level, outer[0] / @level - 1.0]
    },
    _ => [@guess, 0.0],
    options: options,
  )
}
