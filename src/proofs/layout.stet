// Why a line that fits a layout has the columns that the plain parser would find.
part of layout

spec fn is_ink(byte: u8) -> Bool { first_ink <= byte <= '~' }
spec fn is_blank(byte: u8) -> Bool { byte is ' ' | '\t' | '\r' }

// Where a number starts, with its sign.
spec fn Number.first(self) -> Int { @start - Int(@is_negative) }

spec fn is_number(window: Window, number: Number, unit: Unit) -> Bool {
  Number { start, point, end, .. } = number
  0 <= number.first()
    and point <= end
    and 1 <= point - start <= (if unit is :degrees { 4 } else { 8 })
    and (not number.is_negative or window[start - 1] == '-')
    and (point == end or (unit is :degrees and point + 1 < end and window[point] == '.'))
    and every at in start..end { at == point or window[at].is_digit() }
}

spec fn Word.covers(self, at: Int) -> Bool { @start <= at < @end }

spec fn Words.cover(self, at: Int) -> Bool {
  @time.covers(at) or @azimuth.covers(at) or @elevation.covers(at)
}

spec fn Words.are_in_order(self) -> Bool {
  (@time.start == @time.end == 0 or @time.start < @time.end < @azimuth.start)
    and @azimuth.start < @azimuth.end < @elevation.start < @elevation.end
}

spec fn Number.word(self) -> Word { Word { start: max(@first(), 0), end: @end } }

spec fn Form.words(self) -> Words {
  Words { time: @time, azimuth: @azimuth.word(), elevation: @elevation.word() }
}

spec fn has_form(window: Window, form: Form, unit: Unit) -> Bool {
  form.words().are_in_order()
    and form.elevation.end <= form.line_feed < window_size
    and window[form.line_feed] == '\n'
    and not form.elevation.is_negative
    and is_number(window, form.azimuth, unit)
    and is_number(window, form.elevation, unit)
    and every at in 0..form.line_feed {
      if form.words().cover(at) { is_ink(window[at]) } else { is_blank(window[at]) }
    }
}

spec fn has_limits(window: Window, form: Form, lowest: Window, spans: Window) -> Bool {
  every at in 0..min(form.line_feed + 1, window_size) {
    if form.time.covers(at) {
      lowest[at] == first_ink and spans[at] == ink_span
    } else if window[at].is_digit() {
      lowest[at] == '0' and spans[at] == 9
    } else {
      lowest[at] == window[at] and spans[at] == 0
    }
  }
}

spec fn offset_in(number: Number, index: Int, line_feed: Int) -> Int {
  at = number.point + index - (if index < 8 { 8 } else { 7 })
  if number.start <= at < number.end { at } else { line_feed }
}

spec fn has_offsets(form: Form, offsets: [u8; digit_count]) -> Bool {
  every index in 0..16 {
    offsets[index] == offset_in(form.azimuth, index, form.line_feed)
      and offsets[16 + index] == offset_in(form.elevation, index, form.line_feed)
  }
}

spec fn digit_at(window: Window, at: Int) -> u8 {
  if window.get(at) is some(byte) and byte.is_digit() { byte - '0' } else { 0 }
}

proof fn words_are_the_ink(ink: u64, words: Words) {
  require words.are_in_order()
  require every at in 0..window_size {
    has_bit(ink ^ (ink <<% 1), at) == (words.cover(at) != words.cover(at - 1))
  }

  claim every at in 0..window_size { has_bit(ink, at) == words.cover(at) }
}

proof fn fitting_line_has_form(
  window: Window,
  first_line: Window,
  form: Form,
  unit: Unit,
  lowest: Window,
  spans: Window,
) {
  require has_form(first_line, form, unit), has_limits(first_line, form, lowest, spans)
  require every at in 0..window_size { window[at] -% lowest[at] <= spans[at] }
  claim has_form(window, form, unit) and has_limits(window, form, lowest, spans)
}

proof fn next_of_words(line: [u8], from: Int, start: Int, end: Int) {
  require 0 <= from <= start < end <= line.size, end == line.size or is_blank(line[end])
  require every at in from..start { is_blank(line[at]) }
  require every at in start..end { is_ink(line[at]) }
  claim line[from..].word_list() == [line[start..end]] + line[end..].word_list()
}

proof fn columns_of_form(window: Window, form: Form, unit: Unit) {
  (line, time) = (window[..form.line_feed], form.time)

  require has_form(window, form, unit)

  claim window[..form.line_feed + 1].find_or_end('\n') == form.line_feed
  claim not columns_of(line).runs_into_comment
  claim columns_of(line).words
    == (if time.end > 0 { [window[time.start..time.end]] } else { [] }) + [
      window[form.azimuth.first()..form.azimuth.end],
      window[form.elevation.first()..form.elevation.end],
    ]

  prove line.cut('#').0 == line
  if time.end > 0 { next_of_words(line, 0, time.start, time.end) }
  next_of_words(line, time.end, form.azimuth.first(), form.azimuth.end)
  next_of_words(line, form.azimuth.end, form.elevation.first(), form.elevation.end)
  prove line[form.elevation.end..].word_list().is_empty()
}

proof fn digits_of_number(window: Window, number: Number, unit: Unit, line_feed: masks.Lane64) {
  word = window[number.first()..number.end]

  require is_number(window, number, unit), window[line_feed] == '\n'

  claim is_decimal(word, unit) and (word[0] == '-') == number.is_negative
  claim every index in 0..16 {
    digit_in(word, index) == digit_at(window, offset_in(number, index, line_feed))
  }
}
