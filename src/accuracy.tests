// The reference gives X = 0 and Y = 570,796.327 here.
const due_north = Target { azimuth: 0, elevation: 1_000_000 }

test "an answer within a microradian passes, with its error" {
  expect check(due_north, :north_south, Axes { x: 0, y: 570_796 }).is_near(0.327, 0.001)
  expect check(due_north, :north_south, Axes { x: 0, y: 570_797 }).is_near(0.673, 0.001)
  expect check(due_north, :north_south, Axes { x: 1, y: 570_796 }) == 1.0
}

test "an answer that's further off on either axis fails" {
  axes = each(
    Axes { x: 2, y: 570_796 },
    Axes { x: -2, y: 570_796 },
    Axes { x: 0, y: 570_795 },
    Axes { x: 0, y: 570_798 },
  )
  expect check(due_north, :north_south, axes) fails Disagreement { .. }
}

test "a disagreement gives both answers" {
  _ = check(due_north, :north_south, Axes { x: 7, y: 8 }) catch disagreement {
    expect disagreement.message()
      == "at azimuth 0 and elevation 1000000, the kernel gave 7 8, but the reference gave 0.000 570796.327"
    return
  }

  panic("the check passed")
}
