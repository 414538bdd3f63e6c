// How a mount follows a track, when its axes stop at their limits and can only turn so fast.
must only panic explicitly

part proofs/drive

import ./angles { half_turn }
import ./kernel { Axes, AxisAngle }
import ./mount { Limit, Mount }
import ./steps { Distance, Pose, PoseAngle, Step }
import ./time_parsing { Microseconds, Timestamp, second }

// The most microradians that an axis can turn in a second.
pub type Rate = Int where 1 <= it <= half_turn

pub data Drive { mount: Mount, x_rate: Rate, y_rate: Rate, step: Step = 1 }

// Where the axes are at a sample's time.
pub data Position { time: Timestamp, pose: Pose }

pub spec fn Drive.is_within_limits(self, pose: Pose) -> Bool {
  pose.x.abs() <= @mount.x_limit and pose.y.abs() <= @mount.y_limit
}

// Time goes forward, and neither axis turns faster than its rate.
pub spec fn Drive.is_within_rates(self, from: Position, to: Position) -> Bool {
  elapsed = to.time.microseconds - from.time.microseconds
  to.time.form == from.time.form
    and elapsed > 0
    and can_turn(to.pose.x - from.pose.x, @x_rate, elapsed)
    and can_turn(to.pose.y - from.pose.y, @y_rate, elapsed)
}

spec fn can_turn(angle: Int, rate: Int, microseconds: Int) -> Bool {
  angle.abs() * 1_000_000 <= rate * microseconds
}

// The first position is at its goals, and each later one is as near to them as it can get.
pub spec fn Drive.is_nearest(self, last: Position?, to: Position, wanted: Axes) -> Bool {
  x_goal = nearest_within(wanted.x, @mount.x_limit, @step)
  y_goal = nearest_within(wanted.y, @mount.y_limit, @step)
  from = last else return to.pose.x == x_goal and to.pose.y == y_goal
  elapsed = to.time.microseconds - from.time.microseconds
  is_farthest_turn(to.pose.x - from.pose.x, x_goal - from.pose.x, @x_rate, elapsed, @step)
    and is_farthest_turn(to.pose.y - from.pose.y, y_goal - from.pose.y, @y_rate, elapsed, @step)
}

// The step that's nearest to the angle, or else the last one before the limit.
spec fn nearest_within(angle: Int, limit: Limit, step: Step) -> Int {
  nearest = steps.nearest_multiple(angle, step)
  if nearest.abs() <= limit { nearest } else { angle.sign() * (limit - limit % step) }
}

// It goes all the way, or else part of it and couldn't go a step more.
spec fn is_farthest_turn(turn: Int, way: Int, rate: Int, microseconds: Int, step: Step) -> Bool {
  turn == way
    or ((0 <= turn < way or way < turn <= 0)
      and not can_turn(turn.abs() + step, rate, microseconds))
}

// `wanted` is what `convert` gives for the sample. Only the whole steps of a limit or a reach
// count, since rounding an angle afterward could take it past either.
pub inline fn Drive.follow(self, last: Position?, time: Timestamp, wanted: Axes) -> Position {
  proved require last is not some(from) or time.is_after(from.time)
  claim result.time == time and @is_nearest(last, result, wanted)
  claim if last is some(from) { @is_within_rates(from, result) }
  claim if last is not some(from) or @is_within_limits(from.pose) { @is_within_limits(result.pose) }
  claim if last is not some(from) or from.pose.is_in_steps(@step) { result.pose.is_in_steps(@step) }

  goal = Pose {
    x: goal_for(wanted.x, @mount.x_limit, @step),
    y: goal_for(wanted.y, @mount.y_limit, @step),
  }

  from = last else return Position { time, pose: goal }
  elapsed = time.microseconds - from.time.microseconds
  Position {
    time,
    pose: Pose {
      x: toward(from.pose.x, goal.x, reach(@x_rate, elapsed), @step),
      y: toward(from.pose.y, goal.y, reach(@y_rate, elapsed), @step),
    },
  }
}

inline fn goal_for(wanted: AxisAngle, limit: Limit, step: Step) -> PoseAngle {
  toward(0, steps.rounded(wanted, step), limit, step)
}

// Whether X stalls in a row, and whether Y does. This needs no times, since an axis only stands
// still short of its goal if it has no time to turn one step.
pub inline fn Drive.stalls(self, from: Pose, to: Pose, wanted: Axes) -> (Bool, Bool) {
  (
    to.x == from.x and not is_at_goal(to.x, wanted.x, @mount.x_limit, @step),
    to.y == from.y and not is_at_goal(to.y, wanted.y, @mount.y_limit, @step),
  )
}

// The first test settles most rows without dividing.
inline fn is_at_goal(angle: PoseAngle, wanted: AxisAngle, limit: Limit, step: Step) -> Bool {
  2 * (angle - wanted).abs() < step or angle == goal_for(wanted, limit, step)
}

// How far an axis can turn. Whole seconds are taken apart, since the plain product could overflow.
inline fn reach(rate: Rate, elapsed: Microseconds) -> Distance {
  claim result == rate * elapsed / second

  rate * (elapsed / second) + rate * (elapsed % second) / second
}

inline fn toward(from: PoseAngle, goal: PoseAngle, allowed: Distance, step: Step) -> PoseAngle {
  claim if steps.is_step(from, step) and steps.is_step(goal, step) { steps.is_step(result, step) }

  most = steps.rounded_down(allowed, step)
  goal.clamp(from - most, from + most)
}

pub table State | text: Str {
  ok            | "ok"
  slewing       | "slewing"
  held          | "held"
}

pub inline fn Drive.state_of(self, pose: Pose, wanted: Axes) -> State {
  claim (result is :held) == (wanted.x.abs() > @mount.x_limit or wanted.y.abs() > @mount.y_limit)
  claim (result is :ok) == (result is not :held and pose.is_rounded_from(wanted, @step))

  if @mount.flag(wanted) is not :ok { return :held }
  if pose == Pose.nearest(wanted, @step) { :ok } else { :slewing }
}
