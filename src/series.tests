// Packs the angles, expects them back, and returns the planes that they
// took.
fn round_trip(angles: [Item]) -> Int {
  var series = Series()
  for some_angles in angles.chunks(lane_count) {
    var lanes: [Item; lane_count] = [right_angle; lane_count]
    lanes[..some_angles.size].copy_from(some_angles)
    series.add(lanes, some_angles.size)
  }

  var cursor = series.cursor()
  for some_angles in angles.chunks(lane_count) {
    expect series.next(edit cursor)[..some_angles.size] == some_angles
  }

  expect Series.of(angles).unpacked(angles.size) == angles
  series.planes.size
}

test "any angles come back" (angles: List<Item>) { _ = round_trip(angles.repeat(each(1, 30))) }

test "the widest swings come back" {
  swings =
    List<Item>.filled_by(200, index => if index % 2 == 0 { right_angle } else { -right_angle })
  expect round_trip(swings) == 4 * 24
}

test "a straight line takes no planes, and a noisy one few" {
  expect round_trip(List<Item>.filled_by(200, index => i32(900_000 - 77 * index))) == 0
  expect round_trip(List<Item>.filled_by(200, index => i32(770 * index / 100))) == 4 * 2
}
