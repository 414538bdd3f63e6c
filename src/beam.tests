import ./angles { right_angle }
import ./drive_model
import ./kernel { AxisAngle }
import ./steps { PoseAngle }

fn miss_between(x: PoseAngle, y: PoseAngle, wanted_x: AxisAngle, wanted_y: AxisAngle) -> Int {
  miss(Pose { x, y }, Axes { x: wanted_x, y: wanted_y })
}

// X counts for less as Y leans toward the lower axis.
test miss_between {
  7, 8, 7, 8                                   => 0
  0, 0, 1, 0                                   => 1
  0, 0, 3, -4                                  => 5
  500_000, 1_483_530, 500_000, 1_531_771       => 48_241
  0, 1_047_198, 1_000, 1_047_198               => 500
  -500_000, 1_570_796, 500_000, 1_570_796      => 0
  -1_570_796, 0, 1_570_796, 0                  => 3_141_592
  0, -1_570_796, 0, 1_570_796                  => 3_141_592
  -1_570_796, -1_570_796, 1_570_796, 1_570_796 => 3_141_593
  0, 1_600_000, 0, 1_570_796                   => 29_204
  1_600_000, 0, -1_541_593, 0                  => 3_141_592
  0, -1_600_000, 0, 1_570_796                  => 3_112_389
}

fn check_miss(a: Pose, b: Axes) {
  expected = drive_model.angle_between(a, b)
  expect (separation(a, b) - expected).abs() < 0.000_01
  expect (F64(miss(a, b)) - expected).abs() < 0.500_01
}

test "any miss is the angle between the two beams" (a: Pose, b: Axes) { check_miss(a, b) }

type Nudge = Int where -3 <= it <= 3

fn nudged(angle: Int, nudge: Nudge) -> AxisAngle {
  (angle + nudge).clamp(-right_angle, right_angle)
}

test "so is one between beams that are nearly the same, or nearly opposite" (
  a: Pose,
  x_nudge: Nudge,
  y_nudge: Nudge,
) {
  check_miss(a, Axes { x: nudged(a.x, x_nudge), y: nudged(a.y, y_nudge) })
  check_miss(
    Pose { x: right_angle, y: a.y },
    Axes { x: nudged(-right_angle, x_nudge), y: nudged(-a.y, y_nudge) },
  )
}
