// Checks the integer kernel's answers against the floating reference.
import ./angles { LowerAxis, Target }
import ./block { AxesBlock, Lane, TargetBlock, lane_count }
import ./block_reference
import ./kernel { Axes }
import ./reference

// The most that either axis may differ from the reference, in microradians.
pub const tolerance = 1.0

// Only a bug or a faulty processor can cause this.
pub data Disagreement { target: Target, axes: Axes, expected: reference.Angles }

pub fn Disagreement.message(self) -> Text {
  "at azimuth {@target.azimuth} and elevation {@target.elevation}, the kernel gave "
    + "{@axes.x} {@axes.y}, but the reference gave {@expected.x.to_fixed(3)} {@expected.y.to_fixed(3)}"
}

// Returns the larger of the two axes' errors, in microradians.
pub fn check(target: Target, lower_axis: LowerAxis, axes: Axes) -> F64 {
  expected = reference.convert(target, lower_axis)
  x_error = (F64(axes.x) - expected.x).abs()
  y_error = (F64(axes.y) - expected.y).abs()

  // Written this way round, a NaN fails too.
  if not (x_error <= tolerance and y_error <= tolerance) {
    fail Disagreement { target, axes, expected }
  }

  x_error.max_ignoring_nan(y_error)
}

pub data LaneDisagreement { lane: Lane, disagreement: Disagreement }

// Checks every sample of a block, and returns the largest error, counting that of earlier blocks.
// The plain check measures again each sample whose error could be the largest.
pub simd fn check_block(
  targets: TargetBlock,
  lower_axis: LowerAxis,
  axes: AxesBlock,
  earlier_error: F64,
) -> F64 {
  expected = block_reference.convert(targets, lower_axis)
  var errors = [0.0; lane_count]
  for lane in 0..lane_count {
    x_error = (F64(axes.xs[lane]) - expected.xs[lane]).abs()
    y_error = (F64(axes.ys[lane]) - expected.ys[lane]).abs()
    errors[lane] = if x_error > y_error { x_error } else { y_error }
  }

  var worst_error = earlier_error
  suspects = block.lanes_where(lane => not is_surely_less(errors[lane], earlier_error))
  block.each_lane(suspects & block.first_lanes(targets.count), lane => {
    if is_surely_less(errors[lane], worst_error) or is_repeat(targets, axes, lane) { return }

    error = check(targets.at(lane), lower_axis, axes.at(lane)) catch disagreement {
      fail LaneDisagreement { lane, disagreement }
    }

    worst_error = worst_error.max_ignoring_nan(error)
  })

  worst_error
}

// Whether the plain check is sure to pass, and to find less than this error. It's false for a NaN.
inline fn is_surely_less(rough_error: F64, error: F64) -> Bool {
  rough_error < error.min_ignoring_nan(tolerance) - block_reference.slack
}

// Otherwise each sample of a track that stands still would tie for the largest error.
inline fn is_repeat(targets: TargetBlock, axes: AxesBlock, lane: Lane) -> Bool {
  lane > 0 and targets.at(lane) == targets.at(lane - 1) and axes.at(lane) == axes.at(lane - 1)
}
