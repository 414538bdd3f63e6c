// A converted track: a row of axis angles for each sample, and the keyholes that it meets.
import ./accuracy { Disagreement }
import ./block { AxesBlock }
import ./block_kernel
import ./counts
import ./kernel { AxisAngle }
import ./mount { Mount }
import ./reading { Joined }
import ./rows { Row, Rows, block_rows }
import ./runs { Run, Runs }
import ./scanner { SampleBlock, Scanner, Tally }
import ./track { Unit, is_whole_lines, samples_in }

// Consecutive flagged samples. Each peak is the angle that's furthest from zero on that axis.
data Keyhole { first_line: Size, last_line: Size, x_peak: AxisAngle, y_peak: AxisAngle }

Keyhole is Run {
  fn extend(edit self, take later: Keyhole) {
    @last_line = later.last_line
    if later.x_peak.abs() > @x_peak.abs() { @x_peak = later.x_peak }
    if later.y_peak.abs() > @y_peak.abs() { @y_peak = later.y_peak }
  }
}

// A piece's lines are numbered from its own first one.
fn Keyhole.after(self, lines_before: Size) -> Keyhole {
  Keyhole {
    ..self,
    first_line: counts.add(lines_before, @first_line),
    last_line: counts.add(lines_before, @last_line),
  }
}

pub data LineDisagreement { line_number: Size, disagreement: Disagreement }

// Some lines of a track, converted without knowing what came before them.
pub type Piece {
  pub readonly mount: Mount,
  tally: Tally = Tally(),
  pub readonly rows: Rows = Rows(),
  flagged_count: Size = 0,
  worst_error: F64 = 0.0,
  keyholes: Runs<Keyhole> = Runs(),
  disagreement: LineDisagreement? = none,
}
  claim every row in @rows.list { row.is_right(@mount.lower_axis) }
  claim @flagged_count == count_flagged(@rows.list, @mount)

spec fn count_flagged(rows: [Row], mount: Mount) -> Int {
  rows.count(row => not row.is_within_limits(mount))
}

pub spec fn Piece.is_refused(self) -> Bool {
  @tally.bad_line is not none or @disagreement is not none
}

pub spec fn Piece.has_disagreement(self) -> Bool { @disagreement is not none }

pub fn Piece.convert(text: [u8], unit: Unit, mount: Mount) -> Piece {
  spec samples = samples_in(text)
  claim result.mount == mount

  // Unless it's refused, each of its samples has a row, in order, and there's no other row.
  claim result.is_refused()
    or (result.rows.list.size == samples.size
      and every index, row in result.rows.list { row.is_from(samples[index], unit) })

  // A track that stops in the middle of a line never gives a row.
  claim result.is_refused() or is_whole_lines(text)

  // An angle that fails its check isn't blamed on the track.
  claim if accuracy.check_block failed _ { result.has_disagreement() }

  var piece = Piece { mount }, scanner = Scanner(unit)
  while scanner.advance(text) {
    invariant piece.rows.count <= samples.size
      and scanner.unread(text) == samples[piece.rows.count..]
    invariant piece.rows.count % block.lane_count == 0 or scanner.unread(text).is_empty()
    invariant every index, row in piece.rows.list { row.is_from(samples[index], unit) }

    piece.add(text, scanner.samples) catch disagreement { return Piece { mount, disagreement } }
  }

  piece.tally = scanner.tally
  piece.rows.trim()
  piece
}

// Adds its lines to the tally of those before it. It fails as `Tally.append` does, or if an angle
// disagreed with the reference.
pub fn Piece.add_to(self, edit tally: Tally) {
  claim (fails LineDisagreement) == @has_disagreement()
  claim if @is_refused() { fails }

  if @disagreement is some(found) {
    fail LineDisagreement { ..found, line_number: counts.add(tally.line_count, found.line_number) }
  }

  tally.append(@tally)
}

fn Piece.add(edit self, text: [u8], samples: SampleBlock) {
  proved require @rows.count % block.lane_count == 0
  claim @mount == old @mount

  // The new rows' angles are the kernel's answers for their samples.
  claim if succeeds {
    @rows.list
      == old @rows.list
        + block_rows(text, samples, block_kernel.convert(samples.targets, @mount.lower_axis))
  }

  // No row is written until its angles have passed the check against the reference.
  claim before Rows.add(_, _, _, written) {
    accuracy.check_block(samples.targets, (old @mount).lower_axis, written, _) returned _
  }

  axes = block_kernel.convert(samples.targets, @mount.lower_axis)
  @worst_error = accuracy.check_block(
    samples.targets, @mount.lower_axis, axes, @worst_error,
  ) catch e {
    fail LineDisagreement {
      line_number: samples.line_numbers[e.lane],
      disagreement: e.disagreement,
    }
  }

  flagged = flagged_lanes(axes, samples.targets.count, @mount)
  @add_keyholes(samples, axes, flagged)
  proof flags_are_counted(block_rows(text, samples, axes), @mount, flagged)
  @rows.add(text, samples, axes)
  @flagged_count = counts.add(@flagged_count, flagged.count_ones())
}

simd fn flagged_lanes(axes: AxesBlock, count: block.Count, mount: Mount) -> u64 {
  claim every lane in 0..block.lane_count {
    has_bit(result, lane) == (lane < count and mount.flag(axes.at(lane)) is not :ok)
  }

  block.first_lanes(count) & block.lanes_where(lane => mount.flag(axes.at(lane)) is not :ok)
}

proof fn flags_are_counted(rows: [Row], mount: Mount, flagged: u64) {
  require rows.size <= 64
  require every lane in 0..64 {
    has_bit(flagged, lane) == (lane < rows.size and not rows[lane].is_within_limits(mount))
  }

  claim flagged.count_ones() == count_flagged(rows, mount)

  prove every n in 0..=64 {
    count_ones(flagged, n) == count_flagged(rows[..min(n, rows.size)], mount)
  }
}

simd fn Piece.add_keyholes(edit self, samples: SampleBlock, axes: AxesBlock, flagged: u64) {
  claim never panics

  count = samples.targets.count
  if count == 0 { return }

  if (flagged & 1) == 0 { @keyholes.add_gap() }

  // Each run of flagged lanes lasts until the next that's clear.
  for first in block.lanes_in(flagged & ~(flagged <<% 1)) {
    invariant every lane in 0..block.lane_count {
      has_bit(flagged, lane) or not has_bit(_rest.left, lane)
    }

    last = block.end_of_run(flagged, first) - 1
    @keyholes.add(Keyhole {
      first_line: samples.line_numbers[first],
      last_line: samples.line_numbers[last],
      x_peak: peak(axes.xs[first..=last]),
      y_peak: peak(axes.ys[first..=last]),
    })

    if last + 1 < count { @keyholes.add_gap() }
  }
}

// Returns the first of the angles that are furthest from zero.
inline fn peak(angles: [block.LaneAngle]) -> AxisAngle {
  require not angles.is_empty()
  claim angles.any(angle => angle == result) and angles.all(angle => angle.abs() <= result.abs())
  claim never panics

  var lowest: block.LaneAngle = 0, highest: block.LaneAngle = 0
  for index in 0..angles.size {
    invariant lowest <= 0 <= highest
      and every done in 0..index { lowest <= angles[done] <= highest }
    invariant (lowest == 0 or angles.has(lowest)) and (highest == 0 or angles.has(highest))

    lowest = min(lowest, angles[index])
    highest = max(highest, angles[index])
  }

  if highest != -lowest {
    return if highest > -lowest { highest } else { lowest }
  }

  angles.first_where(angle => angle.abs() == highest) else never
}

// The pieces of a track so far, joined in order.
pub type Plan {
  pub readonly mount: Mount,
  pub readonly tally: Tally = Tally(),
  pub readonly rows: List<Rows> = [],
  flagged_count: Size = 0,
  worst_error: F64 = 0.0,
  keyholes: Runs<Keyhole> = Runs(),
}
  // Every row is accurate, and the count that sets the exit code is of these same rows.
  claim every row in @all_rows() { row.is_right(@mount.lower_axis) }
  claim @flagged_count == count_flagged(@all_rows(), @mount)

pub spec fn Plan.all_rows(self) -> [Row] { @rows.flat_map(rows => rows.list) }

pub fn Plan.new(mount: Mount) -> Plan { Plan { mount } }

pub Plan is Joined {
  fn sample_count(self) -> Size { @tally.sample_count }
}

pub fn Plan.is_clear(self) -> Bool {
  claim result == every row in @all_rows() { row.is_within_limits(@mount) }

  @flagged_count == 0
}

// Fails if the piece has a bad line, or an angle that disagreed with the reference.
pub fn Plan.append(edit self, take piece: Piece) {
  claim @mount == old @mount
  claim (fails LineDisagreement) == piece.has_disagreement()
  claim if piece.is_refused() { fails }
  claim if succeeds { @all_rows() == (old self).all_rows() + piece.rows.list }

  if piece.mount != @mount { panic("all of a track is for one mount") }
  lines_before = @tally.line_count
  piece.add_to(edit @tally)
  if piece.rows.count == 0 { return }

  @keyholes.append(piece.keyholes.map(keyhole => keyhole.after(lines_before)))
  @flagged_count = counts.add(@flagged_count, piece.flagged_count)
  @worst_error = @worst_error.max_ignoring_nan(piece.worst_error)
  @rows.push(take piece.rows)
}

// A warning for each keyhole, and then a line about the whole track.
pub fn Plan.summary(self) -> Text {
  var text = ""
  @keyholes.for_each(keyhole => text.add("warning: {keyhole.describe(@mount)}\n"))
  text.add("{@tally.sample_count.with_noun("sample")}, {@flagged_count.with_commas()} flagged, ")
  text.add("largest error {@worst_error.to_fixed(3)} µrad")
  text
}

fn Keyhole.describe(self, mount: Mount) -> Text {
  lines = if @first_line == @last_line {
    "line {@first_line}"
  } else {
    "lines {@first_line}-{@last_line}"
  }

  var overruns = List<Text>()
  for (axis, peak, limit) in [("X", @x_peak, mount.x_limit), ("Y", @y_peak, mount.y_limit)] {
    if peak.abs() > limit { overruns.push("{axis} reaches {peak} (limit {limit})") }
  }

  "keyhole at {lines}: {overruns.join(", ")}"
}
