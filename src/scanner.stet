// Reads a track's text a block of samples at a time. The plain parser gets every line that has no
// layout or is in any doubt, so the fast path refuses none. This module refuses just what the
// parser can't see: a last line with no line feed, and pieces that differ in whether they have
// times.
part proofs/scanner

import ./angles { Target }
import ./block { Count, Lane, TargetBlock, lane_count }
import ./counts
import ./decimals { Decimals }
import ./layout { Layout, window_at, window_size }
import ./time_packing
import ./track { Columns, Problem, Unit, columns_of, is_whole_lines, samples_in }

// A sample's time is a range of the text, which is empty if it has none.
pub data SampleBlock {
  targets: TargetBlock = TargetBlock {},
  line_numbers: [Size; lane_count] = [0; lane_count],
  time_starts: [Size; lane_count] = [0; lane_count],
  time_sizes: [Size; lane_count] = [0; lane_count],
}

// The lane has the time and the target that these columns give.
pub spec fn SampleBlock.has(self, lane: Lane, columns: Columns, text: [u8], unit: Unit) -> Bool {
  columns.is_whole_sample()
    and time_packing.word_at(text, @time_starts[lane], @time_sizes[lane]) == columns.time()
    and decimals.is_reading(columns, unit, @targets.at(lane))
}

pub data BadLine { line_number: Size, problem: Problem }

// The first sample decides whether they all have times.
data FirstSample { line_number: Size, has_time: Bool }

// What was found in some of a track's lines, which are numbered from the first of them.
pub type Tally {
  pub readonly line_count: Size = 0,
  pub readonly sample_count: Size = 0,
  first_sample: FirstSample? = none,
  pub readonly bad_line: BadLine? = none,
}

pub fn Tally.new() -> Tally { Tally {} }

// Adds the lines that come next, or fails with the first of them that's bad.
pub fn Tally.append(edit self, later: Tally) {
  claim if later.bad_line is not none { fails }

  if later.first_sample is some(FirstSample { line_number, has_time }) {
    if @first_sample is none {
      @first_sample = FirstSample { line_number: counts.add(@line_count, line_number), has_time }
    } else if @first_sample?.has_time != has_time {
      fail BadLine { line_number: counts.add(@line_count, line_number), problem: :mixed_columns }
    }
  }

  if later.bad_line is some(BadLine { line_number, problem }) {
    fail BadLine { line_number: counts.add(@line_count, line_number), problem }
  }

  @line_count = counts.add(@line_count, later.line_count)
  @sample_count = counts.add(@sample_count, later.sample_count)
}

// Reads some whole lines. It stops at a bad one, which is only reported when the tally is appended
// to another, since that knows how many lines came before.
pub type Scanner {
  pub readonly parser: track.Parser,
  pub readonly at: Size = 0,
  pub readonly tally: Tally = Tally {},
  pub readonly samples: SampleBlock = SampleBlock {},
  shape: Layout? = none,
  decimals: Decimals = Decimals {},
  line_starts: [Size; lane_count] = [0; lane_count],
  plain_lanes: u64 = 0,
  plain_targets: TargetBlock = TargetBlock {},
  pending: ProofOnly<List<Columns>> = proof_only([]),  // the samples from the block's first on
}
  claim if @shape is some(shape) { shape.unit == @parser.unit }

pub fn Scanner.new(unit: Unit) -> Scanner { Scanner { parser: track.Parser(unit) } }

pub spec fn Scanner.unread(self, text: [u8]) -> [Columns] { samples_from(text, @at) }

pub spec fn Scanner.is_between_lines(self, text: [u8]) -> Bool { starts_line(text, @at) }

// Puts the next samples in `samples`. Returns false at the end, or at a bad line. Each call takes
// the same text.
pub fn Scanner.advance(edit self, text: [u8]) -> Bool {
  spec unread = (old self).unread(text)
  proved require @is_between_lines(text)
  claim @parser.unit == old @parser.unit

  // No sample is skipped, repeated or moved, and only the last block is short.
  claim if result {
    count = @samples.targets.count
    0 < count <= unread.size
      and @is_between_lines(text)
      and @unread(text) == unread[count..]
      and (count == lane_count or @unread(text).is_empty())
      and every lane in 0..count { @samples.has(lane, unread[lane], text, @parser.unit) }
  }

  claim result or (unread.is_empty() and is_whole_lines(text)) or @tally.bad_line is not none

  @read_block(text) catch bad_line {
    @tally.bad_line = bad_line
    return false
  }

  @samples.targets.count > 0
}

fn Scanner.read_block(edit self, text: [u8]) {
  proved require @is_between_lines(text)
  claim @parser.unit == old @parser.unit
  claim if succeeds {
    @pending == (old self).unread(text)
      and @has_reached(text, @samples.targets.count)
      and (@samples.targets.count == lane_count or @at >= text.size)
      and every lane in 0..@samples.targets.count {
        @samples.has(lane, @pending[lane], text, @parser.unit)
      }
  }

  (@plain_lanes, @pending) = (0, proof_only(@unread(text)))
  var count: Count = 0
  while count < lane_count and @at < text.size {
    count = @read_ordinary_lines(text, count)
    if count == lane_count or @at >= text.size { break }

    // An earlier line of the block may be bad too, and that only shows as the block is finished.
    is_sample = @read_plain_line(text, count) catch bad_line {
      @finish_block(text, count)
      fail bad_line
    }

    if is_sample { count += 1 }
  }

  @finish_block(text, count)
}

fn Scanner.finish_block(edit self, text: [u8], count: Count) {
  proved require @is_filled(text, count)
  claim @parser.unit == old @parser.unit and @at == old @at and @pending == old @pending
  claim if succeeds {
    @samples.targets.count == count
      and every lane in 0..count { @samples.has(lane, @pending[lane], text, @parser.unit) }
  }

  @samples.targets.count = count
  doubtful = @decimals.to_targets(@parser.unit, edit @samples.targets)
  prove every lane in 0..count {
    if not has_bit(doubtful | @plain_lanes, lane) {
      decimals.is_reading(@pending[lane], @parser.unit, @samples.targets.at(lane))
    }
  } by {
    @decimals.give_a_reading(lane, @pending[lane], @parser.unit, @samples.targets.at(lane))
  }

  for lane in block.lanes_in((doubtful | @plain_lanes) & block.first_lanes(count)) {
    invariant every other in 0..lane_count {
      if has_bit(_rest.left, other) {
        other < count
      } else if other < count {
        decimals.is_reading(@pending[other], @parser.unit, @samples.targets.at(other))
      }
    }

    prove (old self).holds(text, lane)
    target = if ((@plain_lanes >> lane) & 1) != 0 {
      @plain_targets.at(lane)
    } else {
      @reread(text, lane)
    }

    @samples.targets.set(lane, target)
  }

  @tally.sample_count = counts.add(@tally.sample_count, count)
}

// Fills lanes from `first` on, until a line has no layout. Returns how many are then filled.
simd fn Scanner.read_ordinary_lines(edit self, text: [u8], first: Count) -> Count {
  proved require @is_filled(text, first)
  claim @is_filled(text, result) and @pending == old @pending and @parser.unit == old @parser.unit

  first_sample = @tally.first_sample else return first
  var count = first
  while count < lane_count and @at + window_size <= text.size {
    count = @read_alike_lines(text, count)
    if count == lane_count or @at + window_size > text.size { break }
    @shape = Layout.of(window_at(text, @at), @parser.unit, first_sample.has_time) else break
  }

  count
}

// The same, until a line doesn't fit the layout that it has.
inline fn Scanner.read_alike_lines(edit self, text: [u8], first: Count) -> Count {
  proved require @is_filled(text, first)
  claim @is_filled(text, result) and @pending == old @pending and @parser.unit == old @parser.unit

  shape = @shape else return first
  start = @at
  var count = first, at = start
  while count < lane_count and at + window_size <= text.size {
    invariant first <= count <= @pending.size and at == start + (count - first) * shape.size
    invariant starts_line(text, at) and samples_from(text, at) == @pending[count..]

    invariant every lane in first..count {
      fits(
        shape,
        text,
        start + (lane - first) * shape.size,
        digits_of(@decimals, lane),
        @pending[lane],
      )
    }

    is_alike =
      shape.read(window_at(text, at), edit @decimals.digits.chunk(count, layout.digit_count))
    if not is_alike { break }

    proof ordinary_line_comes_next(shape, text, at, digits_of(@decimals, count))
    at += shape.size
    count += 1
  }

  lines_before = @tally.line_count
  @tally.line_count = counts.add(lines_before, count - first)
  for lane in first..count {
    line_start = start + (lane - first) * shape.size
    @line_starts[lane] = line_start
    @samples.line_numbers[lane] = lines_before + 1 + (lane - first)
    @samples.time_starts[lane] = line_start + shape.time_start
    @samples.time_sizes[lane] = shape.time_size
    @decimals.signs[lane] = if shape.is_azimuth_negative { -1 } else { 1 }
  }

  @at = at
  prove every lane in 0..first { @holds(text, lane) }
  count
}

// Returns whether the line was a sample.
fn Scanner.read_plain_line(edit self, text: [u8], lane: Lane) -> Bool {
  require @at < text.size
  proved require @is_filled(text, lane)
  claim if succeeds and result { @is_filled(text, lane + 1) } else { @is_filled(text, lane) }
  claim @pending == old @pending and @parser.unit == old @parser.unit

  line_number = counts.add(@tally.line_count, 1)
  (line, some(_)) = text[@at..].cut('\n') else fail BadLine { line_number, problem: :cut_short }
  parsed = @parser.parse(line) catch problem {
    @note_first_sample(line_number)
    fail BadLine { line_number, problem }
  }

  @note_first_sample(line_number)
  proof line_comes_next(text, @at)
  if parsed is some(sample) {
    proof first_word_follows_blanks(line)
    @plain_lanes |= u64(1) << lane
    @plain_targets.set(lane, sample.target)
    @samples.line_numbers[lane] = line_number
    @samples.time_starts[lane] = @at + line.size - line.trim_start().size
    @samples.time_sizes[lane] = sample.time?.size else 0
  }

  @at += line.size + 1
  @tally.line_count = line_number
  parsed is not none
}

fn Scanner.note_first_sample(edit self, line_number: Size) {
  if @tally.first_sample is none and @parser.has_times is some(has_time) {
    @tally.first_sample = FirstSample { line_number, has_time }
  }
}

fn Scanner.reread(self, text: [u8], lane: Lane) -> Target {
  proved require @line_starts[lane] < text.size
    and not columns_at(text, @line_starts[lane]).words.is_empty()
  claim if succeeds {
    columns_at(text, @line_starts[lane]).parses_as(result, @parser.unit)
  }

  claim never panics

  var parser = track.Parser(@parser.unit)
  parsed = parser.parse(text[@line_starts[lane]..].cut('\n').0) catch problem {
    fail BadLine { line_number: @samples.line_numbers[lane], problem }
  }

  parsed?.target else never
}
