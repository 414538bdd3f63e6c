// Checks the integer kernel's answers against the floating reference.
import ./angles { LowerAxis, Target }
import ./kernel { Axes }
import ./reference

// The most that either axis may differ from the reference, in microradians.
pub const tolerance = 1.0

// Only a bug or a faulty processor can cause this.
pub data Disagreement { target: Target, axes: Axes, expected: reference.Angles }

pub fn Disagreement.message(self) -> Text {
  "at azimuth {@target.azimuth} and elevation {@target.elevation}, the kernel gave "
    + "{@axes.x} {@axes.y}, but the reference gave {@expected.x.to_fixed(3)} {@expected.y.to_fixed(3)}"
}

// Returns the larger of the two axes' errors, in microradians.
pub fn check(target: Target, lower_axis: LowerAxis, axes: Axes) -> F64 {
  expected = reference.convert(target, lower_axis)
  x_error = (F64(axes.x) - expected.x).abs()
  y_error = (F64(axes.y) - expected.y).abs()

  // Written this way round, a NaN fails too.
  if not (x_error <= tolerance and y_error <= tolerance) {
    fail Disagreement { target, axes, expected }
  }

  x_error.max_ignoring_nan(y_error)
}
