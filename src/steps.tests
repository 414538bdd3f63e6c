test rounded {
  249, 100            => 200
  250, 100            => 300
  -249, 100           => -200
  -250, 100           => -300
  -49, 100            => 0
  436, 873            => 0
  437, 873            => 873
  -1, 2               => -2
  -7, 1               => -7
  1_570_796, 100      => 1_570_800
  -1_570_796, 100_000 => -1_600_000
}

test "any angles are rounded as floats are" (wanted: Axes, step: Step) {
  pose = Pose.nearest(wanted, step)
  expect F64(pose.x) == (F64(wanted.x) / F64(step)).round() * F64(step)
  expect F64(pose.y) == (F64(wanted.y) / F64(step)).round() * F64(step)
}
