// Checks the integer kernel's answers against the floating reference.
import ./angles { LowerAxis, Target }
import ./block { AxesBlock, Lane, TargetBlock, lane_count }
import ./block_reference { AnglesBlock }
import ./kernel { Axes }
import ./reference

// The most that either axis may differ from the reference, in microradians.
pub const error_bound = 1.0

// Both angles are within a microradian of the reference. Its block version may differ from the
// plain one by a thousandth, so that gets a thousandth less.
pub spec fn is_accurate(target: Target, lower_axis: LowerAxis, axes: Axes) -> Bool {
  is_within(1.0, axes, reference.convert(target, lower_axis))
    or is_within(0.999, axes, block_reference.convert_one(target, lower_axis))
}

// It's false if either expected angle is a NaN.
spec fn is_within(bound: F64, axes: Axes, expected: reference.Angles) -> Bool {
  (F64(axes.x) - expected.x).abs() <= bound and (F64(axes.y) - expected.y).abs() <= bound
}

// Only a bug or a faulty processor can cause this.
pub data Disagreement { target: Target, axes: Axes, expected: reference.Angles }

pub fn Disagreement.message(self) -> Text {
  "at azimuth {@target.azimuth} and elevation {@target.elevation}, the kernel gave "
    + "{@axes.x} {@axes.y}, but the reference gave {@expected.x.to_fixed(3)} {@expected.y.to_fixed(3)}"
}

// Returns the larger of the two axes' errors, in microradians.
pub fn check(target: Target, lower_axis: LowerAxis, axes: Axes) -> F64 {
  claim succeeds == is_within(1.0, axes, reference.convert(target, lower_axis))

  expected = reference.convert(target, lower_axis)
  x_error = (F64(axes.x) - expected.x).abs()
  y_error = (F64(axes.y) - expected.y).abs()

  // Written this way round, a NaN fails too.
  if not (x_error <= error_bound and y_error <= error_bound) {
    fail Disagreement { target, axes, expected }
  }

  x_error.max_ignoring_nan(y_error)
}

pub data LaneDisagreement { lane: Lane, disagreement: Disagreement }

// Checks every sample of a block, and returns the largest error, counting that of earlier blocks.
// The plain check measures again each sample whose error could be the largest.
pub simd fn check_block(
  targets: TargetBlock,
  lower_axis: LowerAxis,
  axes: AxesBlock,
  earlier_error: F64,
) -> F64 {
  // No sample gets through unmeasured, and none is refused that the plain check would pass.
  claim if succeeds {
    every lane in 0..targets.count { is_accurate(targets.at(lane), lower_axis, axes.at(lane)) }
  }

  claim if fails LaneDisagreement(found) {
    found.lane < targets.count
      and not is_within(
        1.0,
        axes.at(found.lane),
        reference.convert(targets.at(found.lane), lower_axis),
      )
  }

  expected = block_reference.convert(targets, lower_axis)
  var worst_error = earlier_error
  suspects = block.lanes_where(lane => not is_surely_less(axes, expected, lane, earlier_error))
  for lane in block.lanes_in(suspects & block.first_lanes(targets.count)) {
    invariant every other in 0..lane_count {
      if has_bit(_rest.left, other) {
        other < targets.count
      } else if other < targets.count {
        is_accurate(targets.at(other), lower_axis, axes.at(other))
      }
    }

    if is_surely_less(axes, expected, lane, worst_error) or is_repeat(targets, axes, lane) {
      continue
    }

    error = check(targets.at(lane), lower_axis, axes.at(lane)) catch disagreement {
      fail LaneDisagreement { lane, disagreement }
    }

    worst_error = worst_error.max_ignoring_nan(error)
  }

  worst_error
}

// Whether the plain check is sure to pass, and to find less than this error. It's false for a NaN.
inline fn is_surely_less(axes: AxesBlock, rough: AnglesBlock, lane: Lane, error: F64) -> Bool {
  claim if result {
    is_within(0.999, axes.at(lane), reference.Angles { x: rough.xs[lane], y: rough.ys[lane] })
  }

  bound = error.min_ignoring_nan(error_bound) - block_reference.slack
  ((F64(axes.xs[lane]) - rough.xs[lane]).abs() < bound)
    & ((F64(axes.ys[lane]) - rough.ys[lane]).abs() < bound)
}

// Otherwise each sample of a track that stands still would tie for the largest error.
inline fn is_repeat(targets: TargetBlock, axes: AxesBlock, lane: Lane) -> Bool {
  lane > 0 and targets.at(lane) == targets.at(lane - 1) and axes.at(lane) == axes.at(lane - 1)
}
