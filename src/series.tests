// Packs the angles in blocks of this size, expects them back, and returns the planes that they
// took.
fn round_trip(angles: [LaneAngle], block_size: Count) -> Int {
  var series = Series()
  for some_angles in angles.chunks(block_size) {
    var lanes: [LaneAngle; lane_count] = [right_angle; lane_count]
    lanes[..some_angles.size].copy_from(some_angles)
    series.add(lanes, some_angles.size)
  }

  var cursor = series.cursor()
  for some_angles in angles.chunks(block_size) {
    expect series.next(edit cursor, some_angles.size)[..some_angles.size] == some_angles
  }

  series.planes.size
}

test "any angles come back" (angles: List<LaneAngle>) { _ = round_trip(angles, each(1, 2, 7, 64)) }

test "the widest swings come back" {
  swings =
    List<LaneAngle>.filled_by(200, index => if index % 2 == 0 { right_angle } else { -right_angle })
  expect round_trip(swings, lane_count) == 4 * 24
}

test "a straight line takes no planes, and a noisy one few" {
  expect round_trip(List<LaneAngle>.filled_by(200, index => i32(900_000 - 77 * index)), lane_count)
    == 0
  expect round_trip(List<LaneAngle>.filled_by(200, index => i32(770 * index / 100)), lane_count)
    == 4 * 2
}
