// Why it's enough to look at the compass point that `circle.rough_quarter_turns` finds.
part of axis_ends

// Angles here are in units of 1e-30 microradians.
spec fn exact_quarter() -> Int { quarter_high * fifteen_places + quarter_low }

spec fn past_quarters(azimuth: Int, quarters: Int) -> Int {
  azimuth * fifteen_places * fifteen_places - quarters * exact_quarter()
}

spec fn is_within_half_microradian(azimuth: Int, quarters: Int) -> Bool {
  2 * past_quarters(azimuth, quarters).abs() <= fifteen_places * fifteen_places
}

// The count leaves at most 0.51 of a quarter turn over, so no other compass point is close.
proof fn rough_count_is_near(azimuth: Int) {
  require Int.min_value() <= azimuth <= Int.max_value()
  claim 100 * past_quarters(azimuth, circle.rough_quarter_turns(azimuth)).abs()
    <= 51 * exact_quarter()
}

proof fn only_the_nearest_point_counts(target: Target, lower_axis: LowerAxis) {
  spec quarters = circle.rough_quarter_turns(target.azimuth)
  claim is_along_lower_axis(target, lower_axis)
    == (target.elevation == 0
      and end_toward(lower_axis, quarters.floor_mod(4)) is not none
      and is_within_half_microradian(target.azimuth, quarters))

  rough_count_is_near(target.azimuth)
  first_end = Int(lower_axis is :east_west)
  halves = (quarters - first_end).floor_div(2)
  remainder_is(
    past_quarters(target.azimuth, first_end),
    2 * exact_quarter(),
    halves,
    past_quarters(target.azimuth, first_end + 2 * halves),
  )
}

proof fn remainder_is(angle: Int, half_turn: Int, halves: Int, rest: Int) {
  require rest == angle - halves * half_turn, rest.abs() < half_turn
  claim angle.floor_mod(half_turn) == if rest < 0 { rest + half_turn } else { rest }
}
