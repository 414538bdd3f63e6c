// The shape of an ordinary line of a track: where its time, digits and separators are.
//
// A planner gives long stretches of lines the same shape, so one comparison can check a whole line,
// and one shuffle can collect its digits.
must only panic explicitly

import masks
import ./track { Unit }

// A line with a layout is at most this long, with its line feed.
pub const window_size = 64

pub type Window = [u8; window_size]
pub type Offset = Int where 0 <= it <= window_size

// Each angle has eight digits before its point and eight after, and the azimuth comes first.
pub const digit_count = 32

// A line fits if no byte is more than its span above its lowest value.
pub type Layout {
  pub readonly size: Offset,
  pub readonly time_start: Offset,
  pub readonly time_size: Offset,
  pub readonly is_azimuth_negative: Bool,
  lowest: Window,
  spans: Window,
  digit_offsets: [u8; digit_count],
}

// Returns none unless the window starts with a sample in ASCII, with no comment and plain decimals.
pub inline fn Layout.of(window: Window, unit: Unit, has_time: Bool) -> Layout? {
  line_feed = masks.first_set_bit(masks.bitmask_x64(at => window[at] == '\n'))
  if line_feed == window_size { return none }

  line = (u64(1) << line_feed) - 1
  ink = line & masks.bitmask_x64(at => window[at] -% first_ink <= ink_span)
  blanks =
    masks.bitmask_x64(at => (window[at] == ' ') | (window[at] == '\t') | (window[at] == '\r'))
  if ink != (line & ~blanks) { return none }

  // Each word starts at one edge and ends at the next.
  var edges = ink ^ (ink <<% 1)
  if edges.count_ones() != (if has_time { 6 } else { 4 }) { return none }
  time = if has_time { next_word(edit edges) } else { Word { start: 0, end: 0 } }
  digits = masks.bitmask_x64(at => window[at] -% '0' <= 9)
  azimuth = try number_in(window, digits, next_word(edit edges), unit)
  elevation = try number_in(window, digits, next_word(edit edges), unit)
  if elevation.is_negative { return none }

  var lowest = [u8(0); window_size], spans = [u8(0); window_size]
  for at in 0..window_size {
    is_time = (u8(at) >= u8(time.start)) & (u8(at) < u8(time.end))
    is_digit = window[at] -% '0' <= 9
    lowest[at] = if is_time { first_ink } else if is_digit { '0' } else { window[at] }
    span: u8 = if is_time { ink_span } else if is_digit { 9 } else { 0 }
    spans[at] = if u8(at) > u8(line_feed) { 255 } else { span }
  }

  // A digit that's left out is read from the line feed, which is always at its lowest value.
  var digit_offsets = [u8(0); digit_count]
  for index in 0..digit_count {
    start = if index < 16 { u8(azimuth.start) } else { u8(elevation.start) }
    point = if index < 16 { u8(azimuth.point) } else { u8(elevation.point) }
    end = if index < 16 { u8(azimuth.end) } else { u8(elevation.end) }
    at = point +% from_point[index]
    digit_offsets[index] = if (at >= start) & (at < end) { at } else { u8(line_feed) }
  }

  Layout {
    size: line_feed + 1,
    time_start: time.start,
    time_size: max(time.end - time.start, 0),
    is_azimuth_negative: azimuth.is_negative,
    lowest,
    spans,
    digit_offsets,
  }
}

// The printable characters after '#'.
const first_ink: u8 = '$'
const ink_span: u8 = '~' - '$'

// From -8 to 8, as bytes, for each angle.
const from_point: [u8; digit_count] = [
  248, 249, 250, 251, 252, 253, 254, 255, 1, 2, 3, 4, 5, 6, 7, 8,
  248, 249, 250, 251, 252, 253, 254, 255, 1, 2, 3, 4, 5, 6, 7, 8,
]

data Word { start: Offset, end: Offset }

inline fn next_word(edit edges: u64) -> Word {
  start = masks.first_set_bit(edges)
  edges = masks.clear_first_set_bit(edges)
  end = masks.first_set_bit(edges)
  edges = masks.clear_first_set_bit(edges)
  Word { start, end }
}

// The digits run from start to end. With no fraction, the point is at the end.
data Number { is_negative: Bool, start: Offset, point: Offset, end: Offset }

inline fn number_in(window: Window, digits: u64, word: Word, unit: Unit) -> Number? {
  is_negative = try window.get(word.start) == '-'
  start = word.start + Int(is_negative)
  point = end_of_digits(digits, start)
  if not (1 <= point - start <= (if unit is :degrees { 4 } else { 8 })) { return none }

  if point < word.end {
    if unit is :microradians or window[point] != '.' { return none }
    if point + 1 == word.end or end_of_digits(digits, point + 1) != word.end { return none }
  }

  Number { is_negative, start, point, end: word.end }
}

inline fn end_of_digits(digits: u64, from: Offset) -> Offset {
  if from == window_size { from } else { masks.first_set_bit(~digits & (u64.max_value() <<% from)) }
}

// If the line fits, this stores the values of its digits and returns true.
pub inline fn Layout.read(self, window: Window, edit digits: [u8]) -> Bool {
  require digits.size == digit_count

  var values = [u8(0); window_size]
  for at in 0..window_size { values[at] = window[at] -% @lowest[at] }
  if masks.bitmask_x64(at => values[at] > @spans[at]) != 0 { return false }

  for index in 0..digit_count { digits[index] = values[Int(@digit_offsets[index] & 63)] }
  true
}

pub inline fn window_at(text: [u8], start: Size) -> Window {
  require start + window_size <= text.size

  var window = [u8(0); window_size]
  for at in 0..window_size { window[at] = text[start + at] }
  window
}
