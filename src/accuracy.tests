import random
import ./block_kernel
import ./tracks

// The reference gives X = 0 and Y = 570,796.327 here.
const due_north = Target { azimuth: 0, elevation: 1_000_000 }

test "an answer within a microradian passes, with its error" {
  expect check(due_north, :north_south, Axes { x: 0, y: 570_796 }).is_near(0.327, 0.001)
  expect check(due_north, :north_south, Axes { x: 0, y: 570_797 }).is_near(0.673, 0.001)
  expect check(due_north, :north_south, Axes { x: 1, y: 570_796 }) == 1.0
}

test "an answer that's further off on either axis fails" {
  axes = each(
    Axes { x: 2, y: 570_796 },
    Axes { x: -2, y: 570_796 },
    Axes { x: 0, y: 570_795 },
    Axes { x: 0, y: 570_798 },
  )
  expect check(due_north, :north_south, axes) fails Disagreement { .. }
}

test "a disagreement gives both answers" {
  _ = check(due_north, :north_south, Axes { x: 7, y: 8 }) catch disagreement {
    expect disagreement.message()
      == "at azimuth 0 and elevation 1000000, the kernel gave 7 8, but the reference gave 0.000 570796.327"
    return
  }

  panic("the check passed")
}

test "blocks give exactly the largest error that the plain check finds" (seed: u64) {
  lower_axis = each(LowerAxis.all)
  var rng = random.new(seed), found = 0.0, plain = 0.0
  for _ in 0..20 {
    targets = TargetBlock.of(List.filled_by(rng.below(65), _ => tracks.any_target(edit rng)))
    axes = block_kernel.convert(targets, lower_axis)
    found = check_block(targets, lower_axis, axes, found)
    for lane in 0..targets.count {
      plain = plain.max_ignoring_nan(check(targets.at(lane), lower_axis, axes.at(lane)))
    }

    expect found == plain
  }
}

test "a wrong angle fails in any lane, even where only the plain reference covers it" {
  target =
    each(due_north, Target { azimuth: 9, elevation: 9 }, Target { ..due_north, azimuth: 1 << 40 })
  targets = TargetBlock.of([target; 64])
  var axes = block_kernel.convert(targets, :north_south)
  lane = each(0, 1, 37, 63)
  if each(true, false) { axes.xs[lane] += 2 } else { axes.ys[lane] -= 2 }
  _ = check_block(targets, :north_south, axes, each(0.0, 1.0, 5.0)) catch failure {
    expect failure.lane == lane and failure.disagreement.axes == axes.at(lane)
    return
  }

  panic("the check passed")
}

test "a NaN on either axis of the block reference leaves the lane to the plain check" {
  var rough = AnglesBlock { xs: [0.0; lane_count], ys: [0.0; lane_count] }
  expect is_surely_less(AxesBlock {}, rough, 5, 0.5)
  if each(true, false) { rough.xs[5] = F64.nan() } else { rough.ys[5] = F64.nan() }
  expect not is_surely_less(AxesBlock {}, rough, 5, 0.5)
}
