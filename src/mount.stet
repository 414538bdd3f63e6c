// A mount's mechanical limits, and the keyholes that they leave in the sky.
import ./angles { Amount, LowerAxis, right_angle }
import ./kernel { AxisAngle, Axes }

// How far an axis can turn to either side of zero. Some mounts travel past the horizon, but a limit
// that's over half a turn is in the wrong unit.
pub type Limit = Amount

pub data Mount { lower_axis: LowerAxis, x_limit: Limit, y_limit: Limit }

pub table Flag | text: Str {
  ok           | "ok"
  keyhole_x    | "keyhole-x"
  keyhole_y    | "keyhole-y"
  keyhole_xy   | "keyhole-xy"
}

pub inline fn Mount.flag(self, axes: Axes) -> Flag {
  // The flag names exactly the axes that are past their limits.
  claim (result is :keyhole_x | :keyhole_xy) == (axes.x.abs() > @x_limit)
  claim (result is :keyhole_y | :keyhole_xy) == (axes.y.abs() > @y_limit)

  // A sample that's marked ok never drives an axis into either of its stops.
  claim if result is :ok {
    -@x_limit <= axes.x <= @x_limit and -@y_limit <= axes.y <= @y_limit
  }

  claim never panics

  flag_for(is_past(axes.x, @x_limit), is_past(axes.y, @y_limit))
}

// No angle is past a right angle, so this can compare in 32 bits, which suits a block's lanes.
inline fn is_past(angle: AxisAngle, limit: Limit) -> Bool {
  i32(angle).abs() > i32(min(limit, right_angle))
}

table flag_for(is_x_past: Bool, is_y_past: Bool) -> Flag {
  false | false => :ok
  true  | false => :keyhole_x
  false | true  => :keyhole_y
  true  | true  => :keyhole_xy
}
