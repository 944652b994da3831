// The curve (x², -x), on the points 0, 1 and 3.
fn sample() -> Curve {
  falling = Slopes { start: -1.0, middle: -1.0, end: -1.0 }
  Curve {
    mesh: Mesh.new(0.0, 3.0, [1.0], 1),
    dimension: 2,
    values: [0.0, 0.0, 1.0, -1.0, 9.0, -3.0],
    slopes: [
      Slopes { start: 0.0, middle: 1.0, end: 2.0 },
      falling,
      Slopes { start: 2.0, middle: 4.0, end: 6.0 },
      falling,
    ],
  }
}

test "each x is read from its own piece" {
  x = each(0.0, 0.5, 1.0, 2.0, 3.0)
  expect sample().at(x) is some(values) and values == [x * x, -x]
  expect sample().slope_at(x, [1.0, 1.0]) is some(slopes) and slopes == [2.0 * x, -1.0]
}

test "there's nothing outside the mesh" {
  x = each(-0.001, 3.001, F64.nan())
  expect sample().at(x) is none and sample().slope_at(x, [1.0, 1.0]) is none
}
