// The shape of an ordinary line of a track: where its time, digits and separators are.
//
// A planner gives long stretches of lines the same shape, so one comparison can check a whole line,
// and one shuffle can collect its digits.
must only panic explicitly

part proofs/layout

import masks
import ./block { end_of_run }
import ./decimals { digit_in, is_decimal }
import ./track { Unit, columns_of }

// A line with a layout is at most this long, with its line feed.
pub const window_size = 64

pub type Window = [u8; window_size]
pub type Offset = Int where 0 <= it <= window_size

// Each angle has eight digits before its point and eight after, and the azimuth comes first.
pub const digit_count = 32

// A line fits if no byte is more than its span above its lowest value.
pub type Layout {
  pub readonly size: Offset,
  pub readonly time_start: Offset,
  pub readonly time_size: Offset,
  pub readonly is_azimuth_negative: Bool,
  lowest: Window,
  spans: Window,
  digit_offsets: [u8; digit_count],
  pub readonly unit: ProofOnly<Unit>,
  form: ProofOnly<Form>,
  first_line: ProofOnly<Window>,
}
  // The limits were made from a line that has the form, and only let its time and digits differ.
  claim has_form(@first_line, @form, @unit) and has_limits(@first_line, @form, @lowest, @spans)
  claim has_offsets(@form, @digit_offsets)
  claim @size == @form.line_feed + 1 and @is_azimuth_negative == @form.azimuth.is_negative
  claim @time_start == @form.time.start and @time_size == @form.time.end - @form.time.start

// With no time, its word is empty.
data Form { time: Word, azimuth: Number, elevation: Number, line_feed: Offset }

// Returns none unless the window starts with a sample in ASCII, with no comment and plain decimals.
pub inline fn Layout.of(window: Window, unit: Unit, has_time: Bool) -> Layout? {
  claim if result is some(found) { found.unit == unit and (found.time_size > 0) == has_time }

  line_feed = masks.first_set_bit(masks.bitmask_x64(at => window[at] == '\n'))
  if line_feed == window_size { return none }

  line = (u64(1) << line_feed) - 1
  ink = line & masks.bitmask_x64(at => window[at] -% first_ink <= ink_span)
  blanks =
    masks.bitmask_x64(at => (window[at] == ' ') | (window[at] == '\t') | (window[at] == '\r'))
  if ink != (line & ~blanks) { return none }

  words = try words_in(ink, has_time)
  prove has_bit(ink, words.elevation.end - 1)

  time = words.time
  digits = masks.bitmask_x64(at => window[at] -% '0' <= 9)
  azimuth = try number_in(window, digits, words.azimuth, unit)
  elevation = try number_in(window, digits, words.elevation, unit)
  if elevation.is_negative { return none }

  spec form = Form { time, azimuth, elevation, line_feed }
  prove has_form(window, form, unit)

  var lowest = [u8(0); window_size], spans = [u8(0); window_size]
  for at in 0..window_size {
    is_time = (u8(at) >= u8(time.start)) & (u8(at) < u8(time.end))
    is_digit = window[at] -% '0' <= 9
    lowest[at] = if is_time { first_ink } else if is_digit { '0' } else { window[at] }
    span: u8 = if is_time { ink_span } else if is_digit { 9 } else { 0 }
    spans[at] = if u8(at) > u8(line_feed) { 255 } else { span }
  }

  Layout {
    size: line_feed + 1,
    time_start: time.start,
    time_size: max(time.end - time.start, 0),
    is_azimuth_negative: azimuth.is_negative,
    lowest,
    spans,
    digit_offsets: digit_offsets(azimuth, elevation, line_feed),
    unit: proof_only(unit),
    form: proof_only(form),
    first_line: proof_only(window),
  }
}

// A digit that's left out is read from the line feed, which is always at its lowest value.
inline fn digit_offsets(
  azimuth: Number,
  elevation: Number,
  line_feed: Offset,
) -> [u8; digit_count] {
  claim every index in 0..digit_count {
    result[index]
      == if index < 16 {
        offset_in(azimuth, index, line_feed)
      } else {
        offset_in(elevation, index - 16, line_feed)
      }
  }

  var offsets = [u8(0); digit_count]
  for index in 0..digit_count {
    start = if index < 16 { u8(azimuth.start) } else { u8(elevation.start) }
    point = if index < 16 { u8(azimuth.point) } else { u8(elevation.point) }
    end = if index < 16 { u8(azimuth.end) } else { u8(elevation.end) }
    at = point +% from_point[index]
    offsets[index] = if (at >= start) & (at < end) { at } else { u8(line_feed) }
  }

  offsets
}

// The printable characters after '#'.
const first_ink: u8 = '$'
const ink_span: u8 = '~' - '$'

// From -8 to 8, as bytes, for each angle.
const from_point: [u8; digit_count] = [
  248, 249, 250, 251, 252, 253, 254, 255, 1, 2, 3, 4, 5, 6, 7, 8,
  248, 249, 250, 251, 252, 253, 254, 255, 1, 2, 3, 4, 5, 6, 7, 8,
]

data Word { start: Offset, end: Offset }
data Words { time: Word, azimuth: Word, elevation: Word }

// Returns none unless the ink makes just the right number of words.
inline fn words_in(ink: u64, has_time: Bool) -> Words? {
  claim if result is some(words) {
    words.are_in_order()
      and (words.time.end > 0) == has_time
      and every at in 0..window_size { has_bit(ink, at) == words.cover(at) }
  }

  // Each word starts at one edge and ends at the next.
  var edges = ink ^ (ink <<% 1)
  time = if has_time { next_word(edit edges) } else { Word { start: 0, end: 0 } }
  azimuth = next_word(edit edges)
  elevation = next_word(edit edges)
  if elevation.start == window_size or edges != 0 { return none }

  words = Words { time, azimuth, elevation }
  proof words_are_the_ink(ink, words)
  words
}

inline fn next_word(edit edges: u64) -> Word {
  claim result.start < result.end or result.start == window_size
  claim result.start == masks.first_set_bit(old edges)
    and (edges == 0 or masks.first_set_bit(edges) > result.end)
  claim every at in 0..window_size {
    has_bit(old edges, at) == (at == result.start or at == result.end or has_bit(edges, at))
      and (at > result.end or not has_bit(edges, at))
  }

  start = masks.first_set_bit(edges)
  edges = masks.clear_first_set_bit(edges)
  end = masks.first_set_bit(edges)
  edges = masks.clear_first_set_bit(edges)
  Word { start, end }
}

// The digits run from start to end. With no fraction, the point is at the end.
data Number { is_negative: Bool, start: Offset, point: Offset, end: Offset }

inline fn number_in(window: Window, digits: u64, word: Word, unit: Unit) -> Number? {
  proved require every at in 0..window_size { has_bit(digits, at) == window[at].is_digit() }
  proved require word.start < word.end or word.start == window_size
  proved require word.end == window_size or not window[word.end].is_digit()
  claim if result is some(number) {
    number.first() == word.start and number.end == word.end and is_number(window, number, unit)
  }

  is_negative = try window.get(word.start) == '-'
  start = word.start + Int(is_negative)
  point = end_of_run(digits, start)
  if not (1 <= point - start <= (if unit is :degrees { 4 } else { 8 })) { return none }

  if point < word.end {
    if unit is :microradians or window[point] != '.' { return none }
    if point + 1 == word.end or end_of_run(digits, point + 1) != word.end { return none }
  }

  Number { is_negative, start, point, end: word.end }
}

// The bytes are one whole line, whose columns are a time at the layout's offset, if it has one, and
// two plain decimals with these digits.
pub spec fn Layout.describes(self, bytes: [u8], digits: [u8]) -> Bool {
  opaque

  line = bytes[..bytes.find_or_end('\n')]
  columns = columns_of(line)
  bytes.size == @size == line.size + 1
    and @time_start + @time_size <= line.size
    and columns.is_whole_sample()
    and columns.words.size == (if @time_size > 0 { 3 } else { 2 })
    and columns.time() == bytes[@time_start..@time_start + @time_size]
    and decimals.are_digits_of(columns, @unit, digits, @is_azimuth_negative)
}

// If the line fits, this stores the values of its digits and returns true.
pub inline fn Layout.read(self, window: Window, edit digits: [u8]) -> Bool {
  require digits.size == digit_count
  claim if result { @describes(window[..@size], digits) } else { digits == old digits }

  var values = [u8(0); window_size]
  for at in 0..window_size { values[at] = window[at] -% @lowest[at] }
  if masks.bitmask_x64(at => values[at] > @spans[at]) != 0 { return false }

  for index in 0..digit_count { digits[index] = values[Int(@digit_offsets[index] & 63)] }
  prove every at in 0..window_size { window[at] -% @lowest[at] <= @spans[at] }
  proof fitting_line_has_form(window, @first_line, @form, @unit, @lowest, @spans)
  proof columns_of_form(window, @form, @unit)
  proof digits_of_number(window, @form.azimuth, @unit, @form.line_feed)
  proof digits_of_number(window, @form.elevation, @unit, @form.line_feed)
  prove every index in 0..16 {
    digits[index] == digit_at(window, offset_in(@form.azimuth, index, @form.line_feed))
  }

  prove every index in 0..16 {
    digits[16 + index] == digit_at(window, offset_in(@form.elevation, index, @form.line_feed))
  }

  true
}

pub inline fn window_at(text: [u8], start: Size) -> Window {
  require start + window_size <= text.size
  claim result[..] == text[start..start + window_size]

  var window = [u8(0); window_size]
  for at in 0..window_size { window[at] = text[start + at] }
  window
}
