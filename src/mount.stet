// A mount's mechanical limits, and the keyholes that they leave in the sky.
import ./angles { LowerAxis, Target }
import ./kernel { Axes }

// How far an axis can turn to either side of zero, in microradians.
pub type Limit = Int where it >= 0

pub data Mount { lower_axis: LowerAxis, x_limit: Limit, y_limit: Limit }

pub table Flag | text: Str {
  ok           | "ok"
  keyhole_x    | "keyhole-x"
  keyhole_y    | "keyhole-y"
  keyhole_xy   | "keyhole-xy"
}

pub data Pointing { axes: Axes, flag: Flag }

pub fn Mount.point_at(self, target: Target) -> Pointing {
  claim result.axes == kernel.convert(target, @lower_axis)

  // The flag names exactly the axes that are past their limits.
  claim (result.flag is :keyhole_x | :keyhole_xy) == (result.axes.x.abs() > @x_limit)
  claim (result.flag is :keyhole_y | :keyhole_xy) == (result.axes.y.abs() > @y_limit)

  // A sample that's marked ok never drives an axis into either of its stops.
  claim if result.flag is :ok {
    -@x_limit <= result.axes.x <= @x_limit and -@y_limit <= result.axes.y <= @y_limit
  }

  claim never panics

  axes = kernel.convert(target, @lower_axis)
  Pointing { axes, flag: flag_for(axes.x.abs() > @x_limit, axes.y.abs() > @y_limit) }
}

table flag_for(is_x_past: Bool, is_y_past: Bool) -> Flag {
  false | false => :ok
  true  | false => :keyhole_x
  false | true  => :keyhole_y
  true  | true  => :keyhole_xy
}
