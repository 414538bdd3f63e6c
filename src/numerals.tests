import ./angles { right_angle }

fn expect_decimal(angles: [LaneAngle; lane_count]) {
  numerals = Numerals.of(angles)
  for lane, angle in angles {
    expect numerals.words[lane].le_bytes()[..numerals.sizes[lane]] == "{angle}".bytes
  }
}

test "any angles are written in decimal" (angles: [LaneAngle; lane_count]) {
  expect_decimal(angles)
}

test "so is every angle with up to four digits, and those where a digit is gained" {
  for first in List.filled_by(160, index => 64 * index) + [99_990, 999_990, right_angle - 63] {
    for sign in [1, -1] {
      var angles: [LaneAngle; lane_count] = [0; lane_count]
      for lane in 0..lane_count { angles[lane] = i32(sign * (first + lane)) }
      expect_decimal(angles)
    }
  }
}
