import ./angles { Elevation, Target }

fn plan_for(targets: [(Int, Elevation)]) -> Plan {
  var plan = Plan(Mount { lower_axis: :north_south, x_limit: 1_000_000, y_limit: 900_000 })
  for index, (azimuth, elevation) in targets {
    plan.add(index + 1, Sample { time: none, target: Target { azimuth, elevation } })
  }

  plan
}

test "a clear track has no warnings" {
  plan = plan_for([(0, 1_000_000), (9, 1_570_796)])
  expect plan.rows == "0 570796 ok\n0 0 ok\n".bytes
  expect plan.summary() == "2 samples, 0 flagged, largest error 0.327 µrad"
}

test "each run of flagged samples gets one warning, with its peaks" {
  west = 4_712_389
  plan = plan_for([
    (west, 500_000),
    (west, 100_000),
    (0, 600_000),
    (west, 400_000),
    (0, 1_000_000),
    (0, 200_000),
  ])
  expect plan.rows.utf8() == """
    -1070796 0 keyhole-x
    -1470796 0 keyhole-x
    0 970796 keyhole-y
    -1170796 0 keyhole-x
    0 570796 ok
    0 1370796 keyhole-y

    """
  expect plan.summary() == """
    warning: keyhole at lines 1-4: X reaches -1470796 (limit 1000000), Y reaches 970796 (limit 900000)
    warning: keyhole at line 6: Y reaches 1370796 (limit 900000)
    6 samples, 5 flagged, largest error 0.327 µrad
    """
}
