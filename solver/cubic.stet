// One value of the solution over one piece of the mesh. A position `t` runs from 0 at the piece's
// start to 1 at its end.

// Where a value is nearly 0, solving leaves noise in it that's far more than its rounding. An error
// of this share of its scale is taken for such noise.
pub const negligible_share = 1e-20

// What the equations ask for at the three collocation points.
pub data Slopes { start: F64, middle: F64, end: F64 }

pub fn Slopes.is_finite(self) -> Bool {
  @start.is_finite() and @middle.is_finite() and @end.is_finite()
}

pub fn Slopes.steepest(self) -> F64 { max(@start.abs(), max(@middle.abs(), @end.abs())) }

// The cubic is fixed by its values and slopes at the two ends. It has the middle slope too once its
// defect is zero.
pub data Cubic { width: F64, start: F64, end: F64, slopes: Slopes }

pub spec fn Cubic.is_finite(self) -> Bool {
  @width.is_finite() and @start.is_finite() and @end.is_finite() and @slopes.is_finite()
}

// Hermite's cubic. It's one formula for every t, so it has no jump but its rounding.
pub spec fn Cubic.polynomial(self, t: F64) -> F64 {
  opaque

  rest = 1.0 - t
  rest * rest * (1.0 + 2.0 * t) * @start
    + t * t * (1.0 + 2.0 * rest) * @end
    + @width * t * rest * (rest * @slopes.start - t * @slopes.end)
}

// Written with these weights, the value at each end is exactly the stored one, so pieces join.
pub proof fn starts_exactly(cubic: Cubic, t: F64) {
  require cubic.is_finite(), t == 0.0
  claim cubic.polynomial(t) == cubic.start

  unfold cubic.polynomial(t)
  prove identical(1.0 - t, 1.0) and identical(1.0 + 2.0 * t, 1.0)
  prove t * t * 3.0 * cubic.end == 0.0 and t * cubic.slopes.end == 0.0 and cubic.width * t == 0.0
  prove (cubic.slopes.start - t * cubic.slopes.end).is_finite()
}

pub proof fn ends_exactly(cubic: Cubic) {
  require cubic.is_finite()
  claim cubic.polynomial(1.0) == cubic.end

  unfold cubic.polynomial(1.0)
}

pub fn Cubic.value(self, t: F64) -> F64 {
  claim identical(result, @polynomial(t))

  rest = 1.0 - t
  blend = rest * rest * (1.0 + 2.0 * t) * @start + t * t * (1.0 + 2.0 * rest) * @end
  blend + @width * t * rest * (rest * @slopes.start - t * @slopes.end)
}

// Returns how much more the cubic rises than its three slopes add up to, by Simpson's rule.
pub fn Cubic.defect(self) -> F64 {
  @end - @start - @width / 6.0 * (@slopes.start + 4.0 * @slopes.middle + @slopes.end)
}

// Returns the derivative of `value` with respect to x, for a value that has this scale.
pub fn Cubic.slope(self, t: F64, scale: F64) -> F64 {
  rest = 1.0 - t
  ends = (rest - t) * (rest * @slopes.start - t * @slopes.end)
  parabola = ends + 4.0 * t * rest * @slopes.middle

  // A defect that's only the noise in the two values says nothing about the slope. Divided by a
  // tiny width it would swamp it, and more so after each refinement. drift.stet sees to it that
  // such defects don't add up.
  defect = @defect()
  noise = 2.0 * F64.epsilon() * (@start.abs() + @end.abs()) + negligible_share * scale
  if defect.abs() <= noise { parabola } else { parabola + 6.0 * t * rest * defect / @width }
}
