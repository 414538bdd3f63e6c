import ./angles { right_angle }

const narrow = Mount { lower_axis: :north_south, x_limit: 1_000, y_limit: 2_000 }
const slow = Drive { mount: narrow, x_rate: 3, y_rate: 10 }

fn at(microseconds: Microseconds) -> Timestamp { Timestamp { form: :seconds, microseconds } }

// Where the axes get to from (100, -100).
fn after(elapsed: Microseconds, x: AxisAngle, y: AxisAngle) -> (Int, Int) {
  start = Position { time: at(0), axes: Axes { x: 100, y: -100 } }
  axes = slow.follow(start, at(elapsed), Axes { x, y }).axes
  (axes.x, axes.y)
}

test after {
  1_000_000, 900, 900                    => (103, -90)
  1_000_000, -900, -900                  => (97, -110)
  1_000_000, 102, 900                    => (102, -90)
  999_999, 900, -900                     => (102, -109)
  333_333, 900, 900                      => (100, -97)
  333_334, -900, -100                    => (99, -100)
  999_999_999_999_999_999, -5_000, 5_000 => (-1_000, 2_000)
}

test "the first row is at its goals" {
  expect slow.follow(none, at(5), Axes { x: 1_001, y: -2_001 }).axes == Axes { x: 1_000, y: -2_000 }
  expect slow.follow(none, at(5), Axes { x: -999, y: 2_000 }).axes == Axes { x: -999, y: 2_000 }
}

test "the fastest axis crosses the sky in a second, and the longest wait doesn't overflow" {
  wide = Mount { lower_axis: :east_west, x_limit: largest_limit, y_limit: largest_limit }
  fast = Drive { mount: wide, x_rate: largest_limit, y_rate: largest_limit }
  start = Position { time: at(0), axes: Axes { x: right_angle, y: -right_angle } }
  wanted = Axes { x: -right_angle, y: right_angle }
  expect fast.follow(start, at(each(second, 999_999_999_999_999_999)), wanted).axes == wanted
}

test "a row is held whenever convert would flag it, even if it's still on its way" {
  expect state_of(Axes { x: 1_000, y: 5 }, Axes { x: 1_000, y: 5 }, narrow) is :ok
  expect state_of(Axes { x: 1_000, y: 4 }, Axes { x: 1_000, y: 5 }, narrow) is :slewing
  expect state_of(Axes { x: each(0, 1_000), y: 5 }, Axes { x: 1_001, y: 5 }, narrow) is :held
}
