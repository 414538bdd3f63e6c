import ./angles { right_angle }
import ./kernel { AxisAngle }

const narrow = Mount { lower_axis: :north_south, x_limit: 1_000, y_limit: 2_000 }
const slow = Drive { mount: narrow, x_rate: 3, y_rate: 10 }

fn at(microseconds: Microseconds) -> Timestamp { Timestamp { form: :seconds, microseconds } }

// Where the axes get to from (100, -100).
fn after(elapsed: Microseconds, x: AxisAngle, y: AxisAngle) -> (Int, Int) {
  start = Position { time: at(0), pose: Pose { x: 100, y: -100 } }
  pose = slow.follow(start, at(elapsed), Axes { x, y }).pose
  (pose.x, pose.y)
}

test after {
  1_000_000, 900, 900                    => (103, -90)
  1_000_000, -900, -900                  => (97, -110)
  1_000_000, 102, 900                    => (102, -90)
  999_999, 900, -900                     => (102, -109)
  333_333, 900, 900                      => (100, -97)
  333_334, -900, -100                    => (99, -100)
  999_999_999_999_999_999, -5_000, 5_000 => (-1_000, 2_000)
}

test "the first row is at its goals" {
  expect slow.follow(none, at(5), Axes { x: 1_001, y: -2_001 }).pose == Pose { x: 1_000, y: -2_000 }
  expect slow.follow(none, at(5), Axes { x: -999, y: 2_000 }).pose == Pose { x: -999, y: 2_000 }
}

test "the fastest axis crosses the sky in a second, and the longest wait doesn't overflow" {
  wide = Mount { lower_axis: :east_west, x_limit: half_turn, y_limit: half_turn }
  fast = Drive { mount: wide, x_rate: half_turn, y_rate: half_turn }
  start = Position { time: at(0), pose: Pose { x: right_angle, y: -right_angle } }
  wanted = Axes { x: -right_angle, y: right_angle }
  expect fast.follow(start, at(each(second, 999_999_999_999_999_999)), wanted).pose
    == Pose { x: wanted.x, y: wanted.y }
}

test "a row is held whenever convert would flag it, even if it's still on its way" {
  expect slow.state_of(Pose { x: 1_000, y: 5 }, Axes { x: 1_000, y: 5 }) is :ok
  expect slow.state_of(Pose { x: 1_000, y: 4 }, Axes { x: 1_000, y: 5 }) is :slewing
  expect slow.state_of(Pose { x: each(0, 1_000), y: 5 }, Axes { x: 1_001, y: 5 }) is :held
}

const stepped = Drive {
  mount: Mount { lower_axis: :north_south, x_limit: 1_060, y_limit: 2_000 },
  x_rate: 260,
  y_rate: 300,
  step: 100,
}

// Where the axes get to from (900, -100).
fn after_steps(elapsed: Microseconds, x: AxisAngle, y: AxisAngle) -> (Int, Int) {
  start = Position { time: at(0), pose: Pose { x: 900, y: -100 } }
  pose = stepped.follow(start, at(elapsed), Axes { x, y }).pose
  (pose.x, pose.y)
}

test "each axis goes to the nearest step" {
  expect after_steps(second, 849, -250) == (800, -300)
  expect after_steps(second, 850, 150) == (900, 200)
}

test "an axis stops a step short, if the nearest is past its limit" {
  wanted = Axes { x: each(1_050, 1_060, 5_000), y: -5_000 }
  expect stepped.follow(none, at(0), wanted).pose == Pose { x: 1_000, y: -2_000 }
  expect after_steps(9 * second, wanted.x, wanted.y) == (1_000, -2_000)
}

test "an axis stops a step short, if it can't reach the nearest in time" {
  expect after_steps(second, each(-900, 640, 649), 900) == (700, 200)
  expect after_steps(333_334, -900, 900) == (900, 0)
  expect after_steps(333_333, -900, 900) == (900, -100)
}

test "a row is ok at the nearest step, and held only by its unrounded angles" {
  pose = Pose { x: 1_000, y: 2_000 }
  expect stepped.state_of(pose, Axes { x: 1_049, y: 1_950 }) is :ok
  expect stepped.state_of(pose, Axes { x: each(949, 1_050, 1_060), y: 2_000 }) is :slewing
  expect stepped.state_of(pose, Axes { x: 1_000, y: 2_001 }) is :held
}
