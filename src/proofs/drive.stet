// Moving in whole steps is the same as rounding afterward, wherever rounding is safe. And an axis
// only stands still short of its goal if it stalls.
part of drive

// Each axis goes where it would with no step, rounded, unless that breaks its limit or its rate.
pub proof fn rounds_where_it_can(drive: Drive, last: Position?, time: Timestamp, wanted: Axes) {
  require last is not some(from)
    or (time.is_after(from.time)
      and drive.is_within_limits(from.pose)
      and from.pose.is_in_steps(drive.step))

  spec exact = Drive { ..drive, step: 1 }.follow(last, time, wanted).pose
  spec stepped = drive.follow(last, time, wanted).pose
  spec x = steps.nearest_multiple(exact.x, drive.step)
  spec y = steps.nearest_multiple(exact.y, drive.step)
  claim stepped.x == x
    or x.abs() > drive.mount.x_limit
    or (last is some(from)
      and not can_turn(x - from.pose.x, drive.x_rate, time.microseconds - from.time.microseconds))

  claim stepped.y == y
    or y.abs() > drive.mount.y_limit
    or (last is some(from)
      and not can_turn(y - from.pose.y, drive.y_rate, time.microseconds - from.time.microseconds))

  (x_limit, y_limit, step) = (drive.mount.x_limit, drive.mount.y_limit, drive.step)
  if last is some(from) {
    elapsed = time.microseconds - from.time.microseconds
    (x_reach, y_reach) = (reach(drive.x_rate, elapsed), reach(drive.y_rate, elapsed))
    axis_rounds(from.pose.x, wanted.x, x_limit, x_reach, step, exact.x, stepped.x)
    axis_rounds(from.pose.y, wanted.y, y_limit, y_reach, step, exact.y, stepped.y)
  } else {
    axis_rounds(0, wanted.x, x_limit, x_limit, step, exact.x, stepped.x)
    axis_rounds(0, wanted.y, y_limit, y_limit, step, exact.y, stepped.y)
  }
}

proof fn axis_rounds(
  from: Int,
  wanted: Int,
  limit: Limit,
  most: Distance,
  step: Step,
  exact: Int,
  stepped: Int,
) {
  spec (stop, turn) = (limit - limit % step, most - most % step)
  spec rounded = steps.nearest_multiple(exact, step)

  require from % step == 0 and from.abs() <= limit
  require exact == wanted.clamp(-limit, limit).clamp(from - most, from + most)
  require stepped
    == steps.nearest_multiple(wanted, step).clamp(-stop, stop).clamp(from - turn, from + turn)

  claim stepped == rounded or rounded.abs() > limit or (rounded - from).abs() > most

  stays_beside(wanted, rounded, step)
  stays_beside(exact, from + turn, step)
  stays_beside(exact, from - turn, step)
}

// Rounding never takes an angle across a multiple of the step.
proof fn stays_beside(angle: Int, multiple: Int, step: Step) {
  require multiple % step == 0
  claim if angle <= multiple { steps.nearest_multiple(angle, step) <= multiple }
  claim if angle >= multiple { steps.nearest_multiple(angle, step) >= multiple }
}

// An axis stalls just if it isn't at its goal in whole steps, and can't turn one in the time.
pub proof fn stalls_without_time(drive: Drive, from: Position, time: Timestamp, wanted: Axes) {
  require time.is_after(from.time)
  require drive.is_within_limits(from.pose) and from.pose.is_in_steps(drive.step)

  spec elapsed = time.microseconds - from.time.microseconds
  spec to = drive.follow(from, time, wanted).pose
  claim drive.stalls(from.pose, to, wanted).0
    == (to.x != nearest_within(wanted.x, drive.mount.x_limit, drive.step)
      and not can_turn(drive.step, drive.x_rate, elapsed))

  claim drive.stalls(from.pose, to, wanted).1
    == (to.y != nearest_within(wanted.y, drive.mount.y_limit, drive.step)
      and not can_turn(drive.step, drive.y_rate, elapsed))
}
