// The rows of a piece of a track, which wait packed until the whole track has passed.
import ./block { AxesBlock, Count, lane_count }
import ./mount { Flag, Mount }
import ./numerals { Numerals }
import ./scanner { SampleBlock }
import ./series { Series }
import ./times { Times }

pub type Rows {
  counts: List<Count> = [],
  times: Times = Times(),
  xs: Series = Series(),
  ys: Series = Series(),
}

pub fn Rows.new() -> Rows { Rows {} }

// Each call takes the same text, which the samples came from.
pub fn Rows.add(edit self, text: [u8], samples: SampleBlock, axes: AxesBlock) {
  count = samples.targets.count
  @counts.push(count)
  @times.add(text, samples.time_starts[..count], samples.time_sizes[..count])
  @xs.add(axes.xs, count)
  @ys.add(axes.ys, count)
}

// Gives back the room that was kept for more rows.
pub fn Rows.trim(edit self) {
  @counts.shrink_to_fit()
  @times.trim()
  @xs.trim()
  @ys.trim()
}

// Apart from its time, a row takes at most this much room to write.
const row_room = 1 + 8 + 1 + 8 + ending_room

const ending_room = 16

// Returns a line of "[TIME] X Y FLAG" for each row.
pub simd fn Rows.text(self, mount: Mount) -> List<u8> {
  room = @times.total_size + @counts.sum() * row_room + times.overrun
  var out = List.filled(room, u8(0)), at: Size = 0
  var time_cursor = @times.cursor(), x_cursor = @xs.cursor(), y_cursor = @ys.cursor()
  for count in @counts {
    axes = AxesBlock { xs: @xs.next(edit x_cursor, count), ys: @ys.next(edit y_cursor, count) }
    (xs, ys) = (Numerals.of(axes.xs), Numerals.of(axes.ys))
    var flags = [Flag.ok; lane_count]
    for lane in 0..lane_count { flags[lane] = mount.flag(axes.at(lane)) }

    // Each part is stored at its largest size, and then the next overwrites what it didn't need.
    for lane in 0..count {
      time_size = @times.write_next(edit time_cursor, edit out, at)
      at += time_size
      edit row = out[at..at + row_room]
      row[0] = ' '
      x_at = Int(time_size > 0)
      row.store_le64(x_at, xs.words[lane])
      y_at = x_at + Int(xs.sizes[lane]) + 1
      row[y_at - 1] = ' '
      row.store_le64(y_at, ys.words[lane])
      ending_at = y_at + Int(ys.sizes[lane])
      ending = endings[Int(flags[lane])]
      row[ending_at..ending_at + ending_room].copy_from(ending.bytes)
      at += ending_at + ending.size
    }
  }

  out.truncate(at)
  out
}

// The end of a row, from the space before its flag.
data Ending { bytes: [u8; ending_room], size: u8 }

const endings = [ending(:ok), ending(:keyhole_x), ending(:keyhole_y), ending(:keyhole_xy)]

fn ending(flag: Flag) -> Ending {
  text = " {flag.text}\n"
  var bytes = [u8(0); ending_room]
  bytes[..text.size].copy_from(text)
  Ending { bytes, size: u8(text.size) }
}
