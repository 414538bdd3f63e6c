// The course that a mount is driven on: for each sample of a track, where its axes get to.
must only panic explicitly

import ./conversion { LineDisagreement, Piece }
import ./counts
import ./drive { Drive, Position }
import ./mount { Mount }
import ./reading { Joined }
import ./rows { Row, Rows }
import ./scanner { BadLine, Tally }
import ./time_order { Schedule }
import ./series { Series }
import ./steps { Pose, Step }
import ./track { Unit }

// Some lines of a track, converted and timed without knowing what came before them.
pub type TimedPiece { pub readonly piece: Piece, schedule: Schedule }
  claim @is_refused() or are_times_of(@schedule, @piece.rows.list)

pub spec fn TimedPiece.is_refused(self) -> Bool {
  @piece.is_refused() or @schedule.unreadable is not none
}

spec fn are_times_of(schedule: Schedule, rows: [Row]) -> Bool {
  schedule.entries.size == rows.size
    and every index, row in rows { schedule.entries[index].time.is_read_from(row.time) }
}

pub fn TimedPiece.read(text: [u8], unit: Unit, mount: Mount) -> TimedPiece {
  // So all that's proved of `convert`'s rows holds for these.
  claim any Piece.convert(its_text, its_unit, its_mount) returned piece {
    its_text == text and its_unit == unit and its_mount == mount and identical(result.piece, piece)
  }

  TimedPiece { piece: Piece.convert(text, unit, mount), schedule: Schedule.read(text) }
}

// The row that `convert` gives for a sample, and where `drive` takes the axes, for proofs.
pub spec data Move { row: Row, position: Position }

// The move is made at its row's time, and is toward its row's angles.
spec fn Move.is_right(self, drive: Drive, last: Position?) -> Bool {
  @position.time.is_read_from(@row.time)
    and drive.is_within_limits(@position.pose)
    and @position.pose.is_in_steps(drive.step)
    and (last is not some(from) or drive.is_within_rates(from, @position))
    and drive.is_nearest(last, @position, @row.axes)
}

spec fn are_right(moves: [Move], drive: Drive, start: Position?) -> Bool {
  every index, move in moves { move.is_right(drive, position_after(moves, index, start)) }
}

spec fn position_after(moves: [Move], count: Int, start: Position?) -> Position? {
  if 0 < count <= moves.size { moves[count - 1].position } else { start }
}

// A pose's angle, divided by the step. A series can't hold an angle that was rounded past 90°.
type StepCount = series.Item

// A piece's rows as `convert` gives them, and the poses that the mount gets to, all packed.
pub type Leg {
  pub readonly moves: ProofOnly<List<Move>>,
  pub readonly rows: Rows,
  pub readonly start: Pose?,  // in the row before, if there is one
  step: Step,
  x_steps: Series,  // of StepCounts
  y_steps: Series,  // of StepCounts
}
  claim @moves.size == @rows.list.size == @x_steps.items.size == @y_steps.items.size
  claim every index, move in @moves {
    move.row == @rows.list[index]
      and move.position.pose.x == @x_steps.items[index] * @step
      and move.position.pose.y == @y_steps.items[index] * @step
  }

pub fn Leg.unpack_poses(self) -> List<Pose> {
  claim result.size == @moves.size
  claim every index, move in @moves { result[index] == move.position.pose }

  (x_steps, y_steps) = (@x_steps.unpacked(@rows.count), @y_steps.unpacked(@rows.count))
  List.filled_by(@rows.count, index => Pose {
    x: x_steps[index] * @step,
    y: y_steps[index] * @step,
  })
}

// The pieces of a track so far, followed in order.
pub type Course {
  pub readonly drive: Drive,
  pub readonly tally: Tally = Tally(),
  pub readonly legs: List<Leg> = [],
  last: Position? = none,
}
  // Each move follows the one before, even from one leg to the next.
  claim are_right(@all_moves(), @drive, none)
  claim @last == position_after(@all_moves(), @all_moves().size, none)
  claim every move in @all_moves() { move.row.is_right(@drive.mount.lower_axis) }

pub spec fn Course.all_moves(self) -> [Move] { @legs.flat_map(leg => leg.moves) }

pub fn Course.new(drive: Drive) -> Course { Course { drive } }

pub Course is Joined {
  fn sample_count(self) -> Size { @tally.sample_count }
}

// Fails with the piece's first bad line, or an angle that disagreed with the reference.
pub fn Course.append(edit self, take timed: TimedPiece) {
  claim @drive == old @drive
  claim (fails LineDisagreement) == timed.piece.has_disagreement()
  claim if timed.is_refused() { fails }
  claim if succeeds {
    @all_moves().map(move => move.row)
      == (old self).all_moves().map(move => move.row) + timed.piece.rows.list
  }

  if timed.piece.mount != @drive.mount { panic("all of a track is for one mount") }
  bad_time = timed.schedule.first_bad_line(@last?.time)
    .map(bad => BadLine { ..bad, line_number: counts.add(@tally.line_count, bad.line_number) })

  timed.piece.fail_if_disagreed(@tally.line_count)
  @tally.append(timed.piece.tally) catch BadLine(bad) { fail if_before(bad_time, bad) else bad }
  if bad_time is some(bad) { fail bad }
  if timed.piece.rows.count == 0 { return }
  @legs.push(Leg.follow(@drive, edit @last, timed.schedule, timed.piece.rows))
}

// Of two problems with one line, the one that `convert` would report wins.
fn if_before(bad_time: BadLine?, other: BadLine) -> BadLine? {
  bad = try bad_time
  if bad.line_number < other.line_number { bad } else { none }
}

fn Leg.follow(drive: Drive, edit last: Position?, schedule: Schedule, take rows: Rows) -> Leg {
  proved require are_times_of(schedule, rows.list) and schedule.is_in_order(last?.time)
  proved require last is not some(from) or drive.is_within_limits(from.pose)
  proved require last is not some(from) or from.pose.is_in_steps(drive.step)
  claim result.moves.map(move => move.row) == rows.list
  claim are_right(result.moves, drive, old last)
  claim last == position_after(result.moves, result.moves.size, old last)

  start = last?.pose
  var x_steps = List<StepCount>(), y_steps = List<StepCount>()
  x_steps.reserve(rows.count)
  y_steps.reserve(rows.count)
  spec var moves: List<Move> = []
  for index, wanted in rows.unpack_axes() {
    // Each sample so far has a right move, and the next one starts where the last one ended.
    invariant moves.size == index and x_steps.size == index and y_steps.size == index
    invariant are_right(moves, drive, old last) and last == position_after(moves, index, old last)

    position = drive.follow(last, schedule.entries[index].time, wanted)
    x_steps.push(i32(steps.in_steps(position.pose.x, drive.step)))
    y_steps.push(i32(steps.in_steps(position.pose.y, drive.step)))
    last = position
    spec moves = moves + [Move { row: rows.list[index], position }]
  }

  Leg {
    moves: proof_only(moves),
    rows,
    start,
    step: drive.step,
    x_steps: Series.of(x_steps),
    y_steps: Series.of(y_steps),
  }
}
