// Reads a track's text a block of samples at a time. The plain parser gets every line that has no
// layout or is in any doubt, so it alone refuses lines.
import ./block { Count, Lane, TargetBlock, lane_count }
import ./counts
import ./decimals { Decimals }
import ./layout { Layout, window_at, window_size }
import ./track { Problem, Unit }

// A sample's time is a range of the text, which is empty if it has none.
pub data SampleBlock {
  targets: TargetBlock = TargetBlock {},
  line_numbers: [Size; lane_count] = [0; lane_count],
  time_starts: [Size; lane_count] = [0; lane_count],
  time_sizes: [Size; lane_count] = [0; lane_count],
}

pub data BadLine { line_number: Size, problem: Problem }

// The first sample decides whether they all have times.
data FirstSample { line_number: Size, has_time: Bool }

// What was found in some of a track's lines, which are numbered from the first of them.
pub type Tally {
  pub readonly line_count: Size = 0,
  pub readonly sample_count: Size = 0,
  first_sample: FirstSample? = none,
  bad_line: BadLine? = none,
}

pub fn Tally.new() -> Tally { Tally {} }

// Adds the lines that come next, or fails with the first of them that's bad.
pub fn Tally.append(edit self, later: Tally) {
  if later.first_sample is some(FirstSample { line_number, has_time }) {
    if @first_sample is none {
      @first_sample = FirstSample { line_number: counts.add(@line_count, line_number), has_time }
    } else if @first_sample?.has_time != has_time {
      fail BadLine { line_number: counts.add(@line_count, line_number), problem: :mixed_columns }
    }
  }

  if later.bad_line is some(BadLine { line_number, problem }) {
    fail BadLine { line_number: counts.add(@line_count, line_number), problem }
  }

  @line_count = counts.add(@line_count, later.line_count)
  @sample_count = counts.add(@sample_count, later.sample_count)
}

// Passes the samples of some whole lines to `handle`, in blocks that are full apart from the last.
// It stops at a bad line, which is only reported when the tally is appended to another, since that
// knows how many lines came before.
pub fn scan<E>(text: [u8], unit: Unit, handle: fn(SampleBlock) fails E) -> Tally {
  var scanner = Scanner { parser: track.Parser(unit) }
  loop {
    has_more = scanner.advance(text) catch bad_line { return Tally { ..scanner.tally, bad_line } }
    if not has_more { return scanner.tally }
    handle(scanner.samples)
  }
}

type Scanner {
  parser: track.Parser,
  at: Size = 0,
  tally: Tally = Tally {},
  samples: SampleBlock = SampleBlock {},
  shape: Layout? = none,
  decimals: Decimals = Decimals {},
  plain_targets: TargetBlock = TargetBlock {},
}

// Puts the next samples in `samples`, or returns false at the end.
fn Scanner.advance(edit self, text: [u8]) -> Bool {
  var count: Count = 0, plain_lanes: u64 = 0
  while count < lane_count and @at < text.size {
    count = @read_ordinary_lines(text, count)
    if count == lane_count or @at >= text.size { break }

    // An earlier line of the block may be bad too, so finish the block and then come back.
    is_sample = @read_plain_line(text, count) catch bad_line {
      if count == 0 { fail bad_line }
      break
    }

    if is_sample {
      plain_lanes |= u64(1) << count
      count += 1
    }
  }

  @samples.targets.count = count
  doubtful = @decimals.to_targets(@parser.unit, edit @samples.targets)
  for lane in block.lanes_in(doubtful & ~plain_lanes & block.first_lanes(count)) {
    @reread(text, lane)
  }

  for lane in block.lanes_in(plain_lanes) { @samples.targets.set(lane, @plain_targets.at(lane)) }
  @tally.sample_count = counts.add(@tally.sample_count, count)
  count > 0
}

// Fills lanes from `first` on, until a line has no layout. Returns how many are then filled.
simd fn Scanner.read_ordinary_lines(edit self, text: [u8], first: Count) -> Count {
  first_sample = @tally.first_sample else return first
  var count = first
  while count < lane_count and @at + window_size <= text.size {
    if @shape is some(shape) {
      (from, start) = (count, @at)
      var at = start
      while count < lane_count
          and at + window_size <= text.size
          and shape.read(
            window_at(text, at),
            edit @decimals.digits.chunk(count, layout.digit_count),
          ) {
        at += shape.size
        count += 1
      }

      lines_before = @tally.line_count
      @tally.line_count = counts.add(lines_before, count - from)
      for lane in from..count {
        @samples.line_numbers[lane] = lines_before + 1 + (lane - from)
        @samples.time_starts[lane] = start + shape.time_start + (lane - from) * shape.size
        @samples.time_sizes[lane] = shape.time_size
        @decimals.signs[lane] = if shape.is_azimuth_negative { -1 } else { 1 }
      }

      @at = at
      if count == lane_count or at + window_size > text.size { break }
    }

    @shape = Layout.of(window_at(text, @at), @parser.unit, first_sample.has_time) else break
  }

  count
}

// Returns whether the line was a sample. A bad line isn't consumed.
fn Scanner.read_plain_line(edit self, text: [u8], lane: Lane) -> Bool {
  require @at <= text.size

  line = text[@at..].cut('\n').0
  line_number = counts.add(@tally.line_count, 1)
  parsed = @parser.parse(line) catch problem {
    @note_first_sample(line_number)
    fail BadLine { line_number, problem }
  }

  @note_first_sample(line_number)
  if parsed is some(sample) {
    @plain_targets.set(lane, sample.target)
    @samples.line_numbers[lane] = line_number
    @samples.time_starts[lane] = @at + line.size - line.trim_start().size
    @samples.time_sizes[lane] = sample.time?.size else 0
  }

  @at = min(@at + line.size + 1, text.size)
  @tally.line_count = line_number
  parsed is not none
}

fn Scanner.note_first_sample(edit self, line_number: Size) {
  if @tally.first_sample is none and @parser.has_times is some(has_time) {
    @tally.first_sample = FirstSample { line_number, has_time }
  }
}

// With no time, `time_starts` is the start of the line, so either way the rest of it is all there.
fn Scanner.reread(edit self, text: [u8], lane: Lane) {
  rest =
    text.slice(@samples.time_starts[lane], text.size) else panic("a lane's line is in the text")
  parsed = @parser.parse(rest.cut('\n').0) catch problem {
    fail BadLine { line_number: @samples.line_numbers[lane], problem }
  }

  @samples.targets.set(lane, parsed?.target else panic("a line with a layout is a sample"))
}
