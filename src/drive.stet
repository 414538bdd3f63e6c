// How a mount follows a track, when its axes stop at their limits and can only turn so fast.
must only panic explicitly

import ./kernel { Axes, AxisAngle }
import ./mount { Limit, Mount, largest_limit }
import ./timestamp { Microseconds, Timestamp, second }

// The most microradians that an axis can turn in a second.
pub type Rate = Int where 1 <= it <= largest_limit

pub data Drive { mount: Mount, x_rate: Rate, y_rate: Rate }

// Where the axes are at a sample's time.
pub data Position { time: Timestamp, axes: Axes }

// `wanted` is what `convert` gives for the sample.
pub inline fn Drive.follow(self, last: Position?, time: Timestamp, wanted: Axes) -> Position {
  require last is not some(from) or from.time.microseconds < time.microseconds

  goal = Axes { x: goal_for(wanted.x, @mount.x_limit), y: goal_for(wanted.y, @mount.y_limit) }
  from = last else return Position { time, axes: goal }
  elapsed = time.microseconds - from.time.microseconds
  Position {
    time,
    axes: Axes {
      x: toward(from.axes.x, goal.x, reach(@x_rate, elapsed)),
      y: toward(from.axes.y, goal.y, reach(@y_rate, elapsed)),
    },
  }
}

inline fn goal_for(wanted: AxisAngle, limit: Limit) -> AxisAngle { wanted.clamp(-limit, limit) }

type Reach = Int where 0 <= it <= 1 << 62

// How far an axis can turn. Whole seconds are taken apart, since the plain product could overflow.
inline fn reach(rate: Rate, elapsed: Microseconds) -> Reach {
  claim result == rate * elapsed / second

  rate * (elapsed / second) + rate * (elapsed % second) / second
}

inline fn toward(from: AxisAngle, goal: AxisAngle, most: Reach) -> AxisAngle {
  goal.clamp(from - most, from + most)
}

pub table State | text: Str {
  ok            | "ok"
  slewing       | "slewing"
  held          | "held"
}

pub inline fn state_of(axes: Axes, wanted: Axes, mount: Mount) -> State {
  claim (result is :held) == (wanted.x.abs() > mount.x_limit or wanted.y.abs() > mount.y_limit)
  claim (result is :ok) == (result is not :held and axes == wanted)

  if mount.flag(wanted) is not :ok { :held } else if axes == wanted { :ok } else { :slewing }
}
