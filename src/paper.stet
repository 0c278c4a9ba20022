// Measurements of paper, in whole millimeters, so that sums are exact.

const max_mm = 1_000_000_000  // 1,000 km, which is far more than a reel holds

// A width or a length.
pub type Extent = Int where 1 <= it <= max_mm
