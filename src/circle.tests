fn is_accurate(microradians: Int) -> Bool {
  point = point_at(phase_of(microradians))
  radians = F64(microradians) / 1e6
  is_close(point.cos, radians.cos()) and is_close(point.sin, radians.sin())
}

// The bound is relative, since the small values are the ones that matter in a keyhole.
fn is_close(component: Component, exact: F64) -> Bool {
  (F64(component) / F64(one) - exact).abs() <= 2e-9 * exact.abs() + 2e-15
}

test "the compass points are exact" {
  expect point_at(0) == Point { cos: one, sin: 0 }
  expect point_at(quarter_turn) == Point { cos: 0, sin: one }
  expect point_at(2 * quarter_turn) == Point { cos: -one, sin: 0 }
  expect point_at(3 * quarter_turn) == Point { cos: 0, sin: -one }
}

test "sines and cosines are accurate over a turn each way" {
  for microradians in -6_300_000..6_300_000 by 97 { expect is_accurate(microradians) }
}

test "they stay accurate as they pass through zero" {
  for quarters in -4..=4 {
    for offset in -100..=100 { expect is_accurate(quarters * 1_570_796 + offset) }
  }
}

// These come from the continued fraction of pi. No Int is nearer to a compass point than the first,
// which falls 1.4e-19 radians short of due east.
test "an angle that almost meets a compass point stays on its own side" {
  expect point_at(phase_of(1_901_863_647_568_128_635)).cos > 0
  expect point_at(phase_of(-1_901_863_647_568_128_635)).cos > 0
  expect point_at(phase_of(319_643_684_331_728_461)).sin > 0
  expect point_at(phase_of(-319_643_684_331_728_461)).sin < 0
}
