import ./cubic { Slopes }
import ./mesh { Mesh }

// A curve from 0 to 1 with these values, where the equations ask for the same slope everywhere.
fn curve_of(values: [F64], slope: F64) -> Curve {
  Curve {
    mesh: Mesh.new(0.0, 1.0, [], values.size - 1),
    dimension: 1,
    values: copy values,
    slopes: List.filled(values.size - 1, Slopes { start: slope, middle: slope, end: slope }),
  }
}

// Floats near 1e14 are 1/64 apart, so most of these pieces are level.
test "a line that's rounded to steps doesn't drift, and one that stays level does" {
  slope = each(1.0, -1.0)
  steps = List.filled_by(1001, i => 1e14 + slope * F64(i) / 1000.0)
  residuals = List.filled(1000, 0.0)
  expect not is_hidden(curve_of(steps, slope), residuals, [1.0], 1e-4)
  expect is_hidden(curve_of(List.filled(1001, 1e14), slope), residuals, [1.0], 1e-4)
}

test "an error that the residuals show or the tolerance allows isn't hidden" {
  level = curve_of([1.0, 1.0, 1.0], 1.0)
  expect not is_hidden(level, [0.75, 0.75], [1.0], 1e-4)
  expect not is_hidden(level, [0.75, 0.75], [1.0], 0.75)
}

// The equations ask for a level line, and each piece's error is small enough for it to ignore.
test "errors far below the scale drift if they add up, and not if they cancel" {
  scale = each(1e-6, 1.0, 1e6)
  error = each(0.9e-20, -0.9e-20) * scale
  residuals = List.filled(100, 0.0)
  climbing = curve_of(List.filled_by(101, i => error * F64(i)), 0.0)
  zigzag = curve_of(List.filled_by(101, i => error * F64(i % 2)), 0.0)
  expect is_hidden(climbing, residuals, [scale], 1e-19)
  expect not is_hidden(zigzag, residuals, [scale], 1e-25)
}
