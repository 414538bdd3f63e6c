// The rows of a piece of a track, which wait packed until the whole track has passed.
import ./block { AxesBlock, lane_count }
import ./counts
import ./kernel { Axes }
import ./mount { Flag, Mount }
import ./numerals { Numerals }
import ./scanner { SampleBlock }
import ./series { Series }
import ./times { Times }

pub type Rows {
  count: Size = 0,
  times: Times = Times(),
  xs: Series = Series(),
  ys: Series = Series(),
}
  claim @xs.angles.size == @count and @ys.angles.size == @count and @times.words.size == @count

pub fn Rows.new() -> Rows { Rows {} }

// Each call takes the same text, which the samples came from. Only the last block may be short.
pub fn Rows.add(edit self, text: [u8], samples: SampleBlock, axes: AxesBlock) {
  if @count % lane_count != 0 { panic("a short block is the last") }
  count = samples.targets.count
  if count == 0 { return }

  @count = counts.add(@count, count)
  @times.add(text, samples.time_starts[..count], samples.time_sizes[..count])
  @xs.add(axes.xs, count)
  @ys.add(axes.ys, count)
}

// Gives back the room that was kept for more rows.
pub fn Rows.trim(edit self) {
  @times.trim()
  @xs.trim()
  @ys.trim()
}

// Apart from its time, this is the longest that a row is, and the most room that writing it takes.
const longest_row = " -1570796 -1570796 keyhole-xy\n".size
const row_room = " -1570796 -1570796".size + ending_room

const ending_room = 16

// Returns a line of "[TIME] X Y FLAG" for each row.
pub simd fn Rows.text(self, mount: Mount) -> List<u8> {
  claim never panics

  // Small stores are slow in memory that another core has read, so each block is made in scratch.
  times_room = min(@times.longest_size * lane_count, @times.total_size) + times.overrun
  var text = List<u8>(), scratch = List.filled(times_room + lane_count * row_room, u8(0))
  text.reserve_exact(@times.total_size + @count * longest_row)

  var time_cursor = @times.cursor(), x_cursor = @xs.cursor(), y_cursor = @ys.cursor()
  gap = Int(@times.total_size > 0)
  for first in 0..@count by lane_count {
    invariant x_cursor.position() == first and y_cursor.position() == first

    count = min(@count - first, lane_count)
    x_angles = @xs.next(edit x_cursor)
    y_angles = @ys.next(edit y_cursor)
    (xs, ys) = (Numerals.of(x_angles), Numerals.of(y_angles))
    var flags: [FlagIndex; lane_count] = [0; lane_count]
    for lane in 0..lane_count {
      flags[lane] = index_of(mount.flag(Axes { x: x_angles[lane], y: y_angles[lane] }))
    }

    // Each part is stored at its largest size, and then the next overwrites what it didn't need.
    var at: Size = 0
    for lane in 0..count {
      invariant @times.is_valid_cursor(time_cursor) and time_cursor.position == first + lane
      invariant at <= @times.words[first..first + lane].sum(word => word.size) + lane * row_room

      proof @times.sizes_are_bounded(first, lane + 1)
      at = @times.write_next(edit time_cursor, edit scratch, at)
      edit row = scratch[at..at + row_room]
      row[0] = ' '
      row.store_le64(gap, xs.words[lane])
      y_at = gap + Int(xs.sizes[lane]) + 1
      row[y_at - 1] = ' '
      row.store_le64(y_at, ys.words[lane])
      ending_at = y_at + Int(ys.sizes[lane])
      ending = endings[Int(flags[lane])]
      row[ending_at..ending_at + ending_room].copy_from(ending.bytes)
      at += ending_at + ending.size
    }

    text.extend(scratch[..at])
  }

  text
}

// The end of a row, from the space before its flag.
data Ending { bytes: [u8; ending_room], size: u8 }

const endings = [ending(:ok), ending(:keyhole_x), ending(:keyhole_y), ending(:keyhole_xy)]

type FlagIndex = u32 where it < 4

inline fn index_of(flag: Flag) -> FlagIndex {
  u32(flag is :keyhole_x | :keyhole_xy) + 2 * u32(flag is :keyhole_y | :keyhole_xy)
}

fn ending(flag: Flag) -> Ending {
  text = " {flag.text}\n"
  var bytes = [u8(0); ending_room]
  bytes[..text.size].copy_from(text)
  Ending { bytes, size: u8(text.size) }
}
