// The rows of a piece of a track, which wait packed until the whole track has passed.
import ./accuracy
import ./angles { LowerAxis, Target, right_angle }
import ./block { AxesBlock, Lane, lane_count }
import ./counts
import ./decimals
import ./kernel { Axes }
import ./mount { Flag, Mount }
import ./numerals { Numerals }
import ./scanner { SampleBlock }
import ./series { Series }
import ./time_packing { PackedTimes }
import ./track { Columns, Unit }

// A sample and its angles, for proofs. Its time is empty if it has none.
pub spec data Row { time: List<u8>, target: Target, axes: Axes }

// Its angles are within a microradian of the reference's, and both zero at the zenith.
pub spec fn Row.is_right(self, lower_axis: LowerAxis) -> Bool {
  accuracy.is_accurate(@target, lower_axis, @axes)
    and (@target.elevation != right_angle or (@axes.x == 0 and @axes.y == 0))
}

pub spec fn Row.is_from(self, columns: Columns, unit: Unit) -> Bool {
  columns.is_whole_sample()
    and @time == columns.time()
    and decimals.is_reading(columns, unit, @target)
}

pub spec fn Row.is_within_limits(self, mount: Mount) -> Bool {
  -mount.x_limit <= @axes.x <= mount.x_limit and -mount.y_limit <= @axes.y <= mount.y_limit
}

pub spec fn count_flagged(rows: [Row], mount: Mount) -> Int {
  rows.count(row => not row.is_within_limits(mount))
}

// What's printed for a row.
pub spec fn Row.line(self, mount: Mount) -> [u8] {
  (if @time.is_empty() { [] } else { @time + [' '] }) + angles_and_flag(@axes, mount)
}

spec fn angles_and_flag(axes: Axes, mount: Mount) -> [u8] {
  signed_decimal(axes.x) + [' '] + signed_decimal(axes.y) + [' '] + flag_word(axes, mount) + ['\n']
}

spec fn flag_word(axes: Axes, mount: Mount) -> [u8] {
  if axes.x.abs() > mount.x_limit {
    if axes.y.abs() > mount.y_limit { "keyhole-xy".bytes } else { "keyhole-x".bytes }
  } else {
    if axes.y.abs() > mount.y_limit { "keyhole-y".bytes } else { "ok".bytes }
  }
}

pub spec fn block_rows(text: [u8], samples: SampleBlock, axes: AxesBlock) -> [Row] {
  range_list(0, samples.targets.count).map(lane => row_in(text, samples, axes, lane))
}

spec fn row_in(text: [u8], samples: SampleBlock, axes: AxesBlock, index: Int) -> Row {
  lane = index.clamp(0, lane_count - 1)
  Row {
    time: time_packing.word_at(text, samples.time_starts[lane], samples.time_sizes[lane]),
    target: samples.targets.at(lane),
    axes: axes.at(lane),
  }
}

pub type Rows {
  pub readonly list: ProofOnly<List<Row>> = proof_only([]),
  pub readonly count: Size = 0,
  times: PackedTimes = PackedTimes(),
  xs: Series = Series(),
  ys: Series = Series(),
}
  // The three columns hold the rows of the list.
  claim @list.size == @count and @times.words.size == @count
  claim @xs.items.size == @count and @ys.items.size == @count
  claim every index, row in @list {
    @times.words[index] == row.time
      and @xs.items[index] == row.axes.x
      and @ys.items[index] == row.axes.y
  }

pub fn Rows.new() -> Rows {
  claim result.list.is_empty()

  Rows {}
}

// Each call takes the same text, which the samples came from. Only the last block may be short.
pub fn Rows.add(edit self, text: [u8], samples: SampleBlock, axes: AxesBlock) {
  proved require @count % lane_count == 0
  claim @list == old @list + block_rows(text, samples, axes)

  count = samples.targets.count
  if count == 0 { return }

  @count = counts.add(@count, count)
  @times.add(text, samples.time_starts[..count], samples.time_sizes[..count])
  @xs.add(axes.xs, count)
  @ys.add(axes.ys, count)
  spec added = block_rows(text, samples, axes)
  prove every lane in 0..count { @times.words[old @count + lane] == added[lane].time }
  @list = proof_only(@list + added)
}

// Gives back the room that was kept for more rows.
pub fn Rows.trim(edit self) {
  claim @list == old @list

  @times.trim()
  @xs.trim()
  @ys.trim()
}

pub fn Rows.unpack_times(self) -> List<List<u8>> {
  claim result.size == @list.size and every index, row in @list { result[index] == row.time }

  @times.unpacked(@count)
}

pub fn Rows.unpack_axes(self) -> List<Axes> {
  claim result.size == @list.size and every index, row in @list { result[index] == row.axes }

  (xs, ys) = (@xs.unpacked(@count), @ys.unpacked(@count))
  List.filled_by(@count, index => Axes { x: xs[index], y: ys[index] })
}

// Apart from its time, this is the longest that a row is, and the most room that writing it takes.
const longest_row = " -1570796 -1570796 keyhole-xy\n".size
const row_room = 1 + angles_room

const angles_room = "-1570796 -1570796".size + ending_room

const ending_room = 16

// Returns a line of "[TIME] X Y FLAG" for each row.
pub simd fn Rows.text(self, mount: Mount) -> List<u8> {
  claim result == @list.flat_map(row => row.line(mount))
  claim never panics

  // Small stores are slow in memory that another core has read, so each block is made in scratch.
  times_room = min(@times.longest_size * lane_count, @times.total_size) + time_packing.overrun
  var text = List<u8>(), scratch = List.filled(times_room + lane_count * row_room, u8(0))
  text.reserve_exact(@times.total_size + @count * longest_row)

  var time_cursor = @times.cursor(), x_cursor = @xs.cursor(), y_cursor = @ys.cursor()
  for first in 0..@count by lane_count {
    invariant text == @list[..min(first, @count)].flat_map(row => row.line(mount))
    invariant x_cursor.position() == first and y_cursor.position() == first

    count = min(@count - first, lane_count)
    x_angles = @xs.next(edit x_cursor)
    y_angles = @ys.next(edit y_cursor)
    (xs, ys) = (Numerals.of(x_angles), Numerals.of(y_angles))
    var flags: [FlagIndex; lane_count] = [0; lane_count]
    for lane in 0..lane_count {
      flags[lane] = index_of(mount.flag(Axes { x: x_angles[lane], y: y_angles[lane] }))
    }

    var at: Size = 0
    for lane in 0..count {
      invariant @times.is_valid_cursor(time_cursor) and time_cursor.position == first + lane
      invariant at <= @times.words[first..first + lane].sum(word => word.size) + lane * row_room
      invariant at <= scratch.size
        and scratch[..at] == @list[first..first + lane].flat_map(row => row.line(mount))

      proof @times.sizes_are_bounded(first, lane + 1)
      spec (row, earlier) = (@list[first + lane], scratch[..at])
      time_end = @times.write_next(edit time_cursor, edit scratch, at)
      scratch[time_end] = ' '
      start = time_end + Int(time_end > at)
      prove scratch[..start] == earlier + (if row.time.is_empty() { [] } else { row.time + [' '] })
      at = start
        + write_angles_and_flag(edit scratch[start..start + angles_room], xs, ys, lane, flags[lane])
      prove scratch[start..at] == angles_and_flag(row.axes, mount) by {
        ending_is_right(row.axes, mount)
      }

      prove scratch[..at] == earlier + row.line(mount)
    }

    text.extend(scratch[..at])
  }

  text
}

// Each part is stored at its largest size, and then the next overwrites what it didn't need.
// Returns the size of all three.
inline fn write_angles_and_flag(
  edit out: [u8],
  xs: Numerals,
  ys: Numerals,
  lane: Lane,
  flag: FlagIndex,
) -> Size {
  require out.size == angles_room
  claim result <= angles_room
  claim out[..result] == xs.text(lane) + [' '] + ys.text(lane) + endings[Int(flag)].text()

  out.store_le64(0, xs.words[lane])
  y_at = Int(xs.sizes[lane]) + 1
  out[y_at - 1] = ' '
  out.store_le64(y_at, ys.words[lane])
  ending_at = y_at + Int(ys.sizes[lane])
  ending = endings[Int(flag)]
  out[ending_at..ending_at + ending_room].copy_from(ending.bytes)
  ending_at + ending.size
}

// The end of a row, from the space before its flag.
data Ending { bytes: [u8; ending_room], size: u8 } where size <= ending_room

spec fn Ending.text(self) -> [u8] { @bytes[..@size] }

proof fn ending_is_right(axes: Axes, mount: Mount) {
  claim endings[Int(index_of(mount.flag(axes)))].text() == [' '] + flag_word(axes, mount) + ['\n']
}

const endings = [ending(:ok), ending(:keyhole_x), ending(:keyhole_y), ending(:keyhole_xy)]

type FlagIndex = u32 where it < 4

inline fn index_of(flag: Flag) -> FlagIndex {
  u32(flag is :keyhole_x | :keyhole_xy) + 2 * u32(flag is :keyhole_y | :keyhole_xy)
}

fn ending(flag: Flag) -> Ending {
  text = " {flag.text}\n"
  var bytes = [u8(0); ending_room]
  bytes[..text.size].copy_from(text)
  Ending { bytes, size: u8(text.size) }
}
