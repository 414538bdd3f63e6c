import ./angles { Elevation, Target }

fn flag_at(azimuth: Int, elevation: Elevation, x_limit: Limit, y_limit: Limit) -> Flag {
  axes = kernel.convert(Target { azimuth, elevation }, :north_south)
  Mount { lower_axis: :north_south, x_limit, y_limit }.flag(axes)
}

// At 1 radian up, one axis is at 570,796 or its negative. Reaching a limit isn't passing it.
test flag_at {
  1_570_796, 1_000_000, 570_796, 0 => :ok
  1_570_796, 1_000_000, 570_795, 0 => :keyhole_x
  4_712_389, 1_000_000, 570_796, 0 => :ok
  4_712_389, 1_000_000, 570_795, 0 => :keyhole_x
  0, 1_000_000, 0, 570_796         => :ok
  0, 1_000_000, 0, 570_795         => :keyhole_y
  3_141_593, 1_000_000, 0, 570_795 => :keyhole_y
  1_000, 10, 1_483_530, 1_483_530  => :keyhole_xy
  123_456, 1_570_796, 0, 0         => :ok
}
