// Finds the targets that point along the lower axis, where any X would do.
//
// A `circle.Phase` is too coarse for this, since an Int can be just 6e-15 microradians from the
// edge of an end. So it works in decimals.
must only panic explicitly

part proofs/axis_ends

import ./angles { LowerAxis, Target, right_angle }
import ./circle

// A positive Y leans toward the end that's ahead.
pub type End = ahead | behind

// It's on the horizon, and within half a microradian of either end of the axis, in any turn.
pub spec fn is_along_lower_axis(target: Target, lower_axis: LowerAxis) -> Bool {
  // These are in units of 1e-30 microradians, so `half_turn` has the digits of pi.
  microradian = 1_000_000_000_000_000_000_000_000_000_000
  half_turn = 3_141_592_653_589_793_238_462_643_383_279_502_884
  first_end = if lower_axis is :north_south { 0 } else { half_turn / 2 }
  past_end = (target.azimuth * microradian - first_end).floor_mod(half_turn)
  target.elevation == 0 and 2 * min(past_end, half_turn - past_end) <= microradian
}

pub inline fn end_at(target: Target, lower_axis: LowerAxis) -> End? {
  claim (result is not none) == is_along_lower_axis(target, lower_axis) by {
    only_the_nearest_point_counts(target, lower_axis)
  }

  if target.elevation != 0 { return none }

  quarters = circle.rough_quarter_turns(target.azimuth)
  if is_clearly_off(target.azimuth, quarters) { return none }
  end = try end_toward(lower_axis, quarters.floor_mod(4))
  if is_at_compass_point(target.azimuth, quarters) { end } else { none }
}

// The compass points are numbered from north through east.
table end_toward(lower_axis: LowerAxis, compass_point: Int) -> End? {
  :north_south | 0 => :ahead
  :north_south | 2 => :behind
  :east_west   | 1 => :ahead
  :east_west   | 3 => :behind
  _            | _ => none
}

// A quick way to rule out most of the horizon. `right_angle` is 0.33 microradians short of a
// quarter turn, so an azimuth at the compass point is off by at most 0.33 for each quarter, and 0.5
// for its own rounding. That's less than 1 for each quarter, and with no quarters the azimuth is 0.
inline fn is_clearly_off(azimuth: Int, quarters: Int) -> Bool {
  proved require quarters == circle.rough_quarter_turns(azimuth)
  claim if result { not is_within_half_microradian(azimuth, quarters) }

  (azimuth - quarters * right_angle).abs() > quarters.abs()
}

// A quarter turn in microradians, to 30 decimals: up to the fifteenth, and then the rest.
const quarter_high: i128 = 1_570_796_326_794_896_619_231
const quarter_low: i128 = 321_691_639_751_442
const fifteen_places: i128 = 1_000_000_000_000_000

// Whether the azimuth is within half a microradian of that many quarter turns. It takes them off
// fifteen decimals at a time, since all thirty wouldn't fit in 128 bits.
inline fn is_at_compass_point(azimuth: Int, quarters: Int) -> Bool {
  proved require quarters == circle.rough_quarter_turns(azimuth)
  claim result == is_within_half_microradian(azimuth, quarters)

  high_rest = i128(azimuth) * fifteen_places - i128(quarters) * quarter_high
  rest = high_rest * fifteen_places - i128(quarters) * quarter_low
  rest.abs() <= fifteen_places * fifteen_places / 2
}
