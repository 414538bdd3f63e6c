import ./angles { Elevation, right_angle }

fn converts_to(azimuth: Int, elevation: Elevation, lower_axis: LowerAxis, x: F64, y: F64) -> Bool {
  found = convert(Target { azimuth, elevation }, lower_axis)
  (found.x - x).abs() <= 0.001 and (found.y - y).abs() <= 0.001
}

test "a tilt toward a compass point moves one axis" {
  expect converts_to(0, 1_000_000, :north_south, 0.0, 570_796.327)
  expect converts_to(0, 1_000_000, :east_west, -570_796.327, 0.0)
  expect converts_to(0, right_angle, :north_south, 0.0, 0.327)
}

test "X is zero along the lower axis, where any X would do" {
  expect converts_to(0, 0, :north_south, 0.0, 1_570_796.327)
  expect converts_to(3_141_593, 0, :north_south, 0.0, -1_570_795.980)
}

// The sines and cosines behind these were worked out in fractions, with 400 bits of pi.
test "agrees with exact arithmetic, in keyholes and after many turns" {
  expect converts_to(785_398, 785_398, :north_south, 615479.786, 523598.964)
  expect converts_to(785_398, 785_398, :east_west, -615479.940, 523598.776)
  expect converts_to(4_000_000, 200_000, :north_south, -1309088.888, -695297.968)
  expect converts_to(-1_000_000, 1_000_000, :east_west, -333931.992, -471977.768)
  expect converts_to(3_141_593, 1, :north_south, -333473.213, -1570795.268)
  expect converts_to(4_712_389, 1, :east_west, -19612.795, -1570795.327)
  expect converts_to(81_681_409, 1, :north_south, 6665.277, 1570795.327)
  expect converts_to(9_223_372_036_854_775_807, 500_000, :north_south, 7051.182, 1070782.746)
  expect converts_to(-9_223_372_036_854_775_808, 500_000, :east_west, -1070793.203, -3381.457)
  expect converts_to(319_643_684_331_728_461, 0, :north_south, 0.0, -1570796.327)
  expect converts_to(1_901_863_647_568_128_635, 0, :east_west, 0.0, 1570796.327)
  expect converts_to(-1_901_863_647_568_128_635, 0, :east_west, 0.0, -1570796.327)
  expect converts_to(1_901_863_647_568_128_636, 1, :east_west, 785398.163, 1570794.913)
}
