// How far a scanner has got, and what its lanes hold meanwhile.
part of scanner

spec fn samples_from(text: [u8], at: Size) -> [Columns] {
  opaque

  samples_in(text[min(at, text.size)..])
}

spec fn starts_line(text: [u8], at: Size) -> Bool {
  at == 0 or (at <= text.size and text[at - 1] == '\n')
}

spec fn columns_at(text: [u8], at: Int) -> Columns {
  columns_of(text[at.clamp(0, text.size)..].cut('\n').0)
}

spec fn Scanner.has_reached(self, text: [u8], count: Count) -> Bool {
  @is_between_lines(text) and count <= @pending.size and @unread(text) == @pending[count..]
}

spec fn Scanner.is_filled(self, text: [u8], count: Count) -> Bool {
  @has_reached(text, count)
    and (every lane in 0..count { @holds(text, lane) })
    and every lane in count..lane_count { not has_bit(@plain_lanes, lane) }
}

// A lane has its sample's time, and either its target or its digits.
spec fn Scanner.holds(self, text: [u8], lane: Lane) -> Bool {
  columns = @pending.get(lane) else return false
  columns.is_whole_sample()
    and time_packing.word_at(text, @samples.time_starts[lane], @samples.time_sizes[lane])
      == columns.time()
    and if has_bit(@plain_lanes, lane) {
      columns.parses_as(@plain_targets.at(lane), @parser.unit)
    } else {
      @line_starts[lane] < text.size
        and columns_at(text, @line_starts[lane]) == columns
        and decimals.are_digits_of(
          columns,
          @parser.unit,
          digits_of(@decimals, lane),
          @decimals.signs[lane] < 0,
        )
    }
}

spec fn digits_of(all: Decimals, lane: Lane) -> [u8] {
  all.digits[layout.digit_count * lane..layout.digit_count * (lane + 1)]
}

spec fn fits(shape: Layout, text: [u8], at: Int, digits: [u8], columns: Columns) -> Bool {
  0 <= at < text.size
    and columns_at(text, at) == columns
    and columns.is_whole_sample()
    and time_packing.word_at(text, at + shape.time_start, shape.time_size) == columns.time()
    and decimals.are_digits_of(columns, shape.unit, digits, shape.is_azimuth_negative)
}

proof fn line_comes_next(text: [u8], at: Size) {
  columns = columns_at(text, at)

  require at < text.size <= Size.max_items()

  claim samples_from(text, at)
    == (if columns.words.is_empty() { [] } else { [columns] })
      + samples_from(text, min(at + text[at..].find_or_end('\n') + 1, text.size))
}

proof fn ordinary_line_comes_next(shape: Layout, text: [u8], at: Size, digits: [u8]) {
  require at + shape.size <= text.size <= Size.max_items(),
    shape.describes(text[at..at + shape.size], digits)
  claim samples_from(text, at) == [columns_at(text, at)] + samples_from(text, at + shape.size)
  claim fits(shape, text, at, digits, columns_at(text, at)) and starts_line(text, at + shape.size)
}

proof fn first_word_follows_blanks(line: [u8]) {
  words = columns_of(line).words

  require not words.is_empty(), line.size <= Size.max_items()

  claim words[0].is_prefix_of(line.trim_start())
}
