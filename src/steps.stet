// The angles that a controller can take, which are whole multiples of its step.
must only panic explicitly

import ./angles { right_angle }
import ./kernel { Axes, AxisAngle }

const largest_step = 100_000

// In microradians.
pub type Step = Int where 1 <= it <= largest_step

// Rounding can take an axis half a step past a right angle.
pub const farthest_angle = right_angle + largest_step / 2

pub type PoseAngle = Int where -farthest_angle <= it <= farthest_angle

// The angles that a mount is driven to, which may fall short of the `Axes` that are wanted.
pub data Pose { x: PoseAngle, y: PoseAngle }

pub spec fn Pose.is_in_steps(self, step: Step) -> Bool { is_step(@x, step) and is_step(@y, step) }

// It's a multiple of the step, and no more than half a step past a right angle.
pub spec fn is_step(angle: Int, step: Step) -> Bool {
  angle % step == 0 and angle.abs() <= right_angle + step / 2
}

pub spec fn Pose.is_rounded_from(self, wanted: Axes, step: Step) -> Bool {
  @x == nearest_multiple(wanted.x, step) and @y == nearest_multiple(wanted.y, step)
}

// A tie goes away from zero.
pub spec fn nearest_multiple(angle: Int, step: Step) -> Int {
  rest = angle.abs() % step
  size = if 2 * rest < step { angle.abs() - rest } else { angle.abs() - rest + step }
  if angle < 0 { -size } else { size }
}

pub inline fn Pose.nearest(wanted: Axes, step: Step) -> Pose {
  claim result.is_rounded_from(wanted, step) and result.is_in_steps(step)
  claim 2 * (result.x - wanted.x).abs() <= step and 2 * (result.y - wanted.y).abs() <= step

  Pose { x: rounded(wanted.x, step), y: rounded(wanted.y, step) }
}

pub inline fn rounded(angle: AxisAngle, step: Step) -> PoseAngle {
  claim result == nearest_multiple(angle, step) and is_step(result, step)

  size = rounded_down(angle.abs() + step / 2, step)
  if angle < 0 { -size } else { size }
}

pub type Distance = Int where 0 <= it <= 1 << 62

// Dividing would slow `drive` by a tenth, so this and `in_steps` skip that for the default step.
pub inline fn rounded_down(distance: Distance, step: Step) -> Distance {
  claim result % step == 0 and result <= distance < result + step

  if step > 1 { distance - distance % step } else { distance }
}

pub inline fn in_steps(angle: Int, step: Step) -> Int {
  claim result == angle / step

  if step > 1 { angle / step } else { angle }
}
