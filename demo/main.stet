// Two problems for the package: a cable whose tension isn't known, and a rod made of two metals.

import bvp { Options }

// 12 m of cable, weighing 20 N a metre, hangs between posts 10 m apart, which are 5 m and 7 m high.
fn hang_cable() {
  // y holds the height, the slope and the length of cable so far. The constant is the horizontal
  // tension, and the condition on the total length is what settles it.
  cable = bvp.solve(
    from: 0.0,
    to: 10.0,
    equations: (_, y, constants) => {
      stretch = (1.0 + y[1] * y[1]).sqrt()
      [y[1], 20.0 * stretch / constants[0], stretch]
    },
    conditions: (left, right, _) => [left[0] - 5.0, right[0] - 7.0, left[2], right[2] - 12.0],
    guess: x => [5.0, (x - 5.0) / 5.0, x],
    constants: [100.0],
  )

  Console.print("The cable's horizontal tension is {cable.constants[0].to_fixed(2)} N.")
  for x in [0.0, 2.0, 4.0, 6.0, 8.0, 10.0] {
    Console.print("  At {x} m it's {cable.at(x)[0].to_fixed(3)} m high.")
  }
}

// A rod 1 m long is held at 100 °C and 20 °C at its ends, and loses heat to air at 20 °C. It's
// copper for the first 0.4 m, and then steel.
fn heat_rod() {
  joint = 0.4

  // y holds the temperature and the flow of heat, in W/m².
  rod = bvp.solve(
    from: 0.0,
    to: 1.0,
    equations: (x, y, _) => {
      conductivity = if x < joint { 400.0 } else { 50.0 }
      [-y[1] / conductivity, -2000.0 * (y[0] - 20.0)]
    },
    conditions: (left, right, _) => [left[0] - 100.0, right[0] - 20.0],
    guess: x => [100.0 - 80.0 * x, 0.0],
    options: Options { required_points: [joint], starting_pieces: 2, tolerance: 0.002 },
  )

  Console.print("The rod's joint is at {rod.at(joint)[0].to_fixed(1)} °C.")
  points = rod.mesh()
  for piece, residual in rod.residuals {
    span = "{points[piece].to_fixed(3)} to {points[piece + 1].to_fixed(3)} m"
    Console.print("  From {span} the residual is {residual.to_fixed(4)}.")
  }
}

fn main() {
  hang_cable()
  heat_rod()
}
