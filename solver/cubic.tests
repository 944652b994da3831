// The piece of x³ - 2x from 1 to 3, whose true middle slope is 10.
fn sample(middle: F64) -> Cubic {
  Cubic { width: 2.0, start: -1.0, end: 21.0, slopes: Slopes { start: 1.0, middle, end: 25.0 } }
}

test "a cubic is reproduced, whatever middle slope was asked for" {
  cubic = sample(each(10.0, -4.0))
  t = each(0.0, 0.1, 0.5, 0.8, 1.0)
  x = 1.0 + 2.0 * t
  expect cubic.value(t).is_near(x * x * x - 2.0 * x, 1e-13)
  expect cubic.slope(t, 1.0).is_near(3.0 * x * x - 2.0, 1e-13)
}

test "the defect is zero just when the cubic has the middle slope" {
  expect sample(10.0).defect().is_near(0.0, 1e-14)
  expect sample(7.0).defect().is_near(4.0, 1e-14)
}

test "a sliver's slope isn't lost in the rounding of its values" {
  slopes = Slopes { start: 3.0, middle: 3.0, end: 3.0 }
  expect Cubic { width: 1e-17, start: 1.0, end: 1.0, slopes }.slope(0.5, 1.0) == 3.0
}

test "a slope ignores a rise of up to 1e-20 of the scale, and no more" {
  scale = each(1e-6, 1.0, 1e6)
  slopes = Slopes { start: 0.0, middle: 0.0, end: 0.0 }
  level = Cubic { width: 1e-30, start: 0.0, end: 0.0, slopes }
  expect Cubic { ..level, end: 0.99e-20 * scale }.slope(0.5, scale) == 0.0
  expect Cubic { ..level, end: 1.01e-20 * scale }.slope(0.5, scale) > 1e10 * scale
}
