// What one search for a solution, or for its check, is held to. These start as the user's options,
// but the work toward an accuracy may lower the scales and the tolerance.

// Each list of scales has one for each value and then each constant. Newton's method falls back on
// `lenient_scales` if it doesn't settle by `scales`. A check's points don't count toward
// `max_points`.
pub data Settings {
  scales: List<F64>,
  lenient_scales: List<F64>,
  tolerance: F64,
  condition_tolerance: F64,
  max_iterations: Size,
  max_points: Size,
} where lenient_scales.size == scales.size
