// The conversion itself: azimuth and elevation to the two axis angles, in integers alone.
must only panic explicitly

import ./angles { LowerAxis, Target, fine_right_angle, right_angle }
import ./axis_ends
import ./circle { Component }
import ./estimate { Estimate }
import ./polar

pub type AxisAngle = Int where -right_angle <= it <= right_angle

// The two axis angles that a target wants, in microradians. Both are zero straight up. The angles
// that a mount is driven to are a `Pose`, and are never called `axes`.
pub data Axes { x: AxisAngle, y: AxisAngle }

// Rounds an estimate, unless that's so near a half that the plain conversion could round otherwise.
pub inline fn convert(target: Target, lower_axis: LowerAxis) -> Axes {
  tested claim same as plain_convert
  claim if margins_hold(target, lower_axis, spare: 0) {
    result == plain_convert(target, lower_axis)
  }

  claim never panics
  claim never allocates
  claim if target.elevation == right_angle { result == Axes { x: 0, y: 0 } }

  // The zenith is left to the plain conversion, which is proved to give zero there.
  if target.elevation < right_angle
      and estimate.axes(target, lower_axis) is some((x, y))
      and x.rounds_safely()
      and y.rounds_safely() {
    return Axes { x: rounded(x), y: rounded(y) }
  }

  plain_convert(target, lower_axis)
}

// This is all that's left to tests in showing that `convert` gives the plain answers.
pub fn margins_hold(target: Target, lower_axis: LowerAxis, spare: u8) -> Bool {
  some((x, y)) = estimate.axes(target, lower_axis) else return true
  (plain_x, plain_y) = unrounded(target, lower_axis)
  x.covers(plain_x, spare) and y.covers(plain_y, spare)
}

pub inline fn rounded(angle: Estimate) -> AxisAngle {
  size = polar.rounded_angle(angle.size)
  if angle.is_negative { -size } else { size }
}

// This defines the answers, which each faster conversion has to match.
pub fn plain_convert(target: Target, lower_axis: LowerAxis) -> Axes {
  claim never panics
  claim never allocates
  claim if target.elevation == right_angle { result == Axes { x: 0, y: 0 } }
  claim if axis_ends.is_along_lower_axis(target, lower_axis) { result.x == 0 }

  // Any X would do there, and only the azimuth's rounding would make it a right angle.
  if axis_ends.end_at(target, lower_axis) is some(end) {
    return Axes { x: 0, y: if end is :ahead { right_angle } else { -right_angle } }
  }

  Direction { across, along, up } = direction(target, lower_axis)

  // X turns the beam about the lower axis, and Y leans it out of that plane, toward the axis.
  x = polar.angle(across.abs(), up.abs())
  y = polar.angle(along.abs(), polar.hypotenuse(across.abs(), up.abs()))
  Axes { x: x * across.sign(), y: y * along.sign() }
}

// The plain conversion's angles before they're rounded. Only claims and tests call this.
pub fn unrounded(target: Target, lower_axis: LowerAxis) -> (Estimate, Estimate) {
  claim plain_convert(target, lower_axis) == Axes { x: rounded(result.0), y: rounded(result.1) }
  claim never panics

  if axis_ends.end_at(target, lower_axis) is some(end) {
    return (
      Estimate { size: 0, is_negative: false, margin: 0 },
      Estimate { size: fine_right_angle, is_negative: end is :behind, margin: 0 },
    )
  }

  Direction { across, along, up } = direction(target, lower_axis)
  beam = polar.hypotenuse(across.abs(), up.abs())
  (
    Estimate { size: polar.fine_angle(across.abs(), up.abs()), is_negative: across < 0, margin: 0 },
    Estimate { size: polar.fine_angle(along.abs(), beam), is_negative: along < 0, margin: 0 },
  )
}

// A unit vector in Q62, measured from the lower axis. It can't be `is vector`, which is for floats.
data Direction { across: Coordinate, along: Coordinate, up: Coordinate }

type Coordinate = Int where -(9 << 59) <= it <= 9 << 59

inline fn direction(target: Target, lower_axis: LowerAxis) -> Direction {
  claim if target.elevation == right_angle {
    polar.is_tiny(result.across.abs())
      and polar.is_tiny(result.along.abs())
      and polar.is_near_one(result.up)
  }

  bearing = circle.point_at(circle.phase_of(target.azimuth) -% heading(lower_axis))
  height = circle.point_at(circle.phase_of(target.elevation))
  Direction {
    across: product(bearing.sin, height.cos),
    along: product(bearing.cos, height.cos),
    up: height.sin,
  }
}

// The azimuth toward which a positive Y leans.
pub table heading(lower_axis: LowerAxis) -> circle.Phase {
  :north_south => 0
  :east_west   => circle.quarter_turn
}

inline fn product(a: Component, b: Component) -> Coordinate { Int((i128(a) * i128(b)) >> 62) }
