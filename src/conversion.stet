// Converts one piece of a track, and checks each of its angles against the reference.
import ./accuracy { Disagreement }
import ./block { AxesBlock }
import ./block_kernel
import ./counts
import ./keyholes { Keyhole }
import ./mount { Mount }
import ./rows { Row, Rows, block_rows, count_flagged }
import ./runs { Runs }
import ./scanner { SampleBlock, Scanner, Tally }
import ./track { Unit, is_whole_lines, samples_in }

pub data LineDisagreement { line_number: Size, disagreement: Disagreement }

// Some lines of a track, converted without knowing what came before them.
pub type Piece {
  pub readonly mount: Mount,
  pub readonly tally: Tally = Tally(),
  pub readonly rows: Rows = Rows(),
  pub readonly flagged_count: Size = 0,
  pub readonly worst_error: F64 = 0.0,
  pub readonly keyholes: Runs<Keyhole> = Runs(),
  disagreement: LineDisagreement? = none,
}
  claim every row in @rows.list { row.is_right(@mount.lower_axis) }
  claim @flagged_count == count_flagged(@rows.list, @mount)

pub spec fn Piece.is_refused(self) -> Bool {
  @tally.bad_line is not none or @disagreement is not none
}

pub spec fn Piece.has_disagreement(self) -> Bool { @disagreement is not none }

pub fn Piece.convert(text: [u8], unit: Unit, mount: Mount) -> Piece {
  spec samples = samples_in(text)
  claim result.mount == mount

  // Unless it's refused, each of its samples has a row, in order, and there's no other row.
  claim result.is_refused()
    or (result.rows.list.size == samples.size
      and every index, row in result.rows.list { row.is_from(samples[index], unit) })

  // A track that stops in the middle of a line never gives a row.
  claim result.is_refused() or is_whole_lines(text)

  // An angle that fails its check isn't blamed on the track.
  claim if accuracy.check_block failed _ { result.has_disagreement() }

  var piece = Piece { mount }, scanner = Scanner(unit)
  while scanner.advance(text) {
    invariant piece.rows.count <= samples.size
      and scanner.unread(text) == samples[piece.rows.count..]
    invariant piece.rows.count % block.lane_count == 0 or scanner.unread(text).is_empty()
    invariant every index, row in piece.rows.list { row.is_from(samples[index], unit) }

    piece.add(text, scanner.samples) catch disagreement { return Piece { mount, disagreement } }
  }

  piece.tally = scanner.tally
  piece.rows.trim()
  piece
}

// The failure has its line's number in the whole track.
pub fn Piece.fail_if_disagreed(self, lines_before: Size) {
  claim (fails LineDisagreement) == @has_disagreement()

  if @disagreement is some(found) {
    fail LineDisagreement { ..found, line_number: counts.add(lines_before, found.line_number) }
  }
}

pub fn Piece.into_rows(take self) -> Rows { take @rows }

fn Piece.add(edit self, text: [u8], samples: SampleBlock) {
  proved require @rows.count % block.lane_count == 0
  claim @mount == old @mount

  // The new rows' angles are the kernel's answers for their samples.
  claim if succeeds {
    @rows.list
      == old @rows.list
        + block_rows(text, samples, block_kernel.convert(samples.targets, @mount.lower_axis))
  }

  // No row is written until its angles have passed the check against the reference.
  claim before Rows.add(_, _, _, written) {
    accuracy.check_block(samples.targets, (old @mount).lower_axis, written, _) returned _
  }

  axes = block_kernel.convert(samples.targets, @mount.lower_axis)
  @worst_error = accuracy.check_block(
    samples.targets, @mount.lower_axis, axes, @worst_error,
  ) catch e {
    fail LineDisagreement {
      line_number: samples.line_numbers[e.lane],
      disagreement: e.disagreement,
    }
  }

  flagged = flagged_lanes(axes, samples.targets.count, @mount)
  keyholes.add_block(edit @keyholes, samples, axes, flagged)
  spec added = block_rows(text, samples, axes)
  prove every lane in 0..added.size { added[lane].axes == axes.at(lane) }
  proof flags_are_counted(added, @mount, flagged)
  @rows.add(text, samples, axes)
  @flagged_count = counts.add(@flagged_count, flagged.count_ones())
}

simd fn flagged_lanes(axes: AxesBlock, count: block.Count, mount: Mount) -> u64 {
  claim every lane in 0..block.lane_count {
    has_bit(result, lane) == (lane < count and mount.flag(axes.at(lane)) is not :ok)
  }

  block.first_lanes(count) & block.lanes_where(lane => mount.flag(axes.at(lane)) is not :ok)
}

proof fn flags_are_counted(rows: [Row], mount: Mount, flagged: u64) {
  require rows.size <= 64
  require every lane in 0..64 {
    has_bit(flagged, lane) == (lane < rows.size and not rows[lane].is_within_limits(mount))
  }

  claim flagged.count_ones() == count_flagged(rows, mount)

  prove every n in 0..=64 {
    count_ones(flagged, n) == count_flagged(rows[..min(n, rows.size)], mount)
  }
}
