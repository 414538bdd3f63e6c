// The course that a mount is driven on: for each sample of a track, where its axes get to.
must only panic explicitly

import ./block { LaneAngle }
import ./counts
import ./drive { Drive, Position }
import ./kernel { Axes }
import ./mount { Mount }
import ./plan { Piece }
import ./rows { Rows, axes_in }
import ./scanner { BadLine, Tally }
import ./schedule { Schedule }
import ./series { Series }
import ./track { Unit }

// Some lines of a track, converted and timed without knowing what came before them.
pub type TimedPiece { piece: Piece, schedule: Schedule }

pub fn TimedPiece.read(text: [u8], unit: Unit, mount: Mount) -> TimedPiece {
  TimedPiece { piece: Piece.convert(text, unit, mount), schedule: Schedule.read(text) }
}

// A piece's rows as `convert` gives them, and the angles that the axes get to, all packed.
pub type Leg { pub readonly rows: Rows, xs: Series, ys: Series }

pub fn Leg.unpack_axes(self) -> List<Axes> { axes_in(@xs, @ys, @rows.count) }

// The pieces of a track so far, followed in order.
pub type Course {
  pub readonly drive: Drive,
  pub readonly tally: Tally = Tally(),
  pub readonly legs: List<Leg> = [],
  last: Position? = none,
}

pub fn Course.new(drive: Drive) -> Course { Course { drive } }

// Fails with the piece's first bad line, or an angle that disagreed with the reference. But a line
// that's cut short is left in the tally.
pub fn Course.append(edit self, take timed: TimedPiece) {
  if timed.piece.mount != @drive.mount { panic("all of a track is for one mount") }
  bad_time = timed.schedule.first_bad_line(@last?.time)
    .map(bad => BadLine { ..bad, line_number: counts.add(@tally.line_count, bad.line_number) })

  timed.piece.add_to(edit @tally) catch BadLine(bad) { fail if_before(bad_time, bad) else bad }
  if @tally.bad_line is some(cut_short) {
    if if_before(bad_time, cut_short) is some(bad) { fail bad }
    return
  }

  if bad_time is some(bad) { fail bad }
  if timed.piece.rows.count == 0 { return }
  @legs.push(Leg.follow(@drive, edit @last, timed.schedule, timed.piece.rows))
}

// Of two problems with one line, the one that `convert` would report wins.
fn if_before(bad_time: BadLine?, other: BadLine) -> BadLine? {
  bad = try bad_time
  if bad.line_number < other.line_number { bad } else { none }
}

fn Leg.follow(drive: Drive, edit last: Position?, schedule: Schedule, take rows: Rows) -> Leg {
  var xs = List<LaneAngle>(), ys = List<LaneAngle>()
  for index, wanted in rows.unpack_axes() {
    position = drive.follow(last, schedule.entries[index].time, wanted)
    xs.push(i32(position.axes.x))
    ys.push(i32(position.axes.y))
    last = position
  }

  Leg { rows, xs: Series.of(xs), ys: Series.of(ys) }
}
