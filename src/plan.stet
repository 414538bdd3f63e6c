// A converted track: a row of axis angles for each sample, and the keyholes that it meets.
import ./conversion { LineDisagreement, Piece }
import ./counts
import ./keyholes { Keyhole }
import ./mount { Mount }
import ./reading { Joined }
import ./rows { Row, Rows, count_flagged }
import ./runs { Runs }
import ./scanner { Tally }

// The pieces of a track so far, joined in order.
pub type Plan {
  pub readonly mount: Mount,
  pub readonly tally: Tally = Tally(),
  pub readonly rows: List<Rows> = [],
  pub readonly flagged_count: Size = 0,
  pub readonly worst_error: F64 = 0.0,
  pub readonly keyholes: Runs<Keyhole> = Runs(),
}
  // Every row is accurate, and the count that sets the exit code is of these same rows.
  claim every row in @all_rows() { row.is_right(@mount.lower_axis) }
  claim @flagged_count == count_flagged(@all_rows(), @mount)

pub spec fn Plan.all_rows(self) -> [Row] { @rows.flat_map(rows => rows.list) }

pub fn Plan.new(mount: Mount) -> Plan { Plan { mount } }

pub Plan is Joined {
  fn sample_count(self) -> Size { @tally.sample_count }
}

pub fn Plan.is_clear(self) -> Bool {
  claim result == every row in @all_rows() { row.is_within_limits(@mount) }

  @flagged_count == 0
}

// Fails if the piece has a bad line, or an angle that disagreed with the reference.
pub fn Plan.append(edit self, take piece: Piece) {
  claim @mount == old @mount
  claim (fails LineDisagreement) == piece.has_disagreement()
  claim if piece.is_refused() { fails }
  claim if succeeds { @all_rows() == (old self).all_rows() + piece.rows.list }

  if piece.mount != @mount { panic("all of a track is for one mount") }
  lines_before = @tally.line_count
  piece.fail_if_disagreed(lines_before)
  @tally.append(piece.tally)
  if piece.rows.count == 0 { return }

  @keyholes.append(piece.keyholes.map(keyhole => keyhole.after(lines_before)))
  @flagged_count = counts.add(@flagged_count, piece.flagged_count)
  @worst_error = @worst_error.max_ignoring_nan(piece.worst_error)
  @rows.push(piece.into_rows())
}
