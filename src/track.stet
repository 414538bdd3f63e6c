// Reads the lines of a planned track, each of which is "[TIME] AZIMUTH ELEVATION".
import ./angles { Elevation, Target }

// `time` is any one word here. `convert` only copies it to the row, and `drive` also parses it.
pub data Sample { time: Str?, target: Target }

pub type Unit = microradians | degrees

// One at the very start of a track is dropped before its lines are parsed.
pub const byte_order_mark = "\u{feff}"

pub table Problem  | message: Str {
  not_text         | "the line isn't printable UTF-8 text"
  bare_return      | "a line ends in a carriage return with no line feed"
  cut_short        | "the last line has no line feed, so the track may be cut short"
  joined_comment   | "a comment has no blank before it, so the line may be cut short"
  stray_mark       | "a byte-order mark can only be at the very start of a track"
  bad_columns      | "expected an azimuth and an elevation, with or without a time before them"
  mixed_columns    | "either every sample has a time, or none has"
  bad_microradians | "an angle isn't a whole number of microradians that fits 64 bits (for degrees, pass --degrees)"
  bad_degrees      | "an angle isn't a number of degrees"
  too_large        | "an angle is too large"
  below_horizon    | "the elevation is below the horizon"
  past_zenith      | "the elevation is past the zenith"
  bad_time         | "the time isn't like 75, 12:00:00 or 2027-01-07T12:00:00, with up to 6 decimals"
  bad_clock        | "the clock isn't from 00:00:00 to 23:59:59"
  bad_date         | "the date isn't a real one in the years 0001 to 9999"
  no_time          | "every sample needs a time before its azimuth and elevation"
  mixed_times      | "the time isn't in the same form as the ones before it"
  not_later        | "the time isn't later than the one before"
}

// The words of a line, up to any comment, and whether the last of them runs straight into its '#'.
pub spec data Columns { words: List<List<u8>>, runs_into_comment: Bool }

pub spec fn columns_of(line: [u8]) -> Columns {
  at = line.find_or_end('#')
  Columns {
    words: line.cut('#').0.word_list(),
    runs_into_comment: 0 < at < line.size and not line[at - 1].is_space(),
  }
}

// Only such a line may give a row.
pub spec fn Columns.is_whole_sample(self) -> Bool {
  2 <= @words.size <= 3 and not @runs_into_comment
}

// A track's samples, before they're parsed. Every line that has a word is one.
pub spec fn samples_in(text: [u8]) -> [Columns] {
  text.parts('\n').map(line => columns_of(line)).filter(columns => not columns.words.is_empty())
}

pub spec fn is_whole_lines(text: [u8]) -> Bool { text.is_empty() or text.last() == '\n' }

// So a track can be read in pieces of whole lines.
pub proof fn samples_of_pieces_add_up(first: [u8], rest: [u8]) {
  require is_whole_lines(first)
  claim samples_in(first + rest) == samples_in(first) + samples_in(rest)

  if not first.is_empty() {
    parts_join(first[..first.size - 1], '\n', rest)
    parts_join(first[..first.size - 1], '\n', [])
  }
}

pub spec fn Columns.time(self) -> [u8] {
  if @words.size == 3 { @words[0] } else { [] }
}

pub spec fn Columns.azimuth(self) -> [u8] { @words.get(@words.size - 2) else [] }
pub spec fn Columns.elevation(self) -> [u8] { @words.last() else [] }

pub spec fn Columns.parses_as(self, target: Target, unit: Unit) -> Bool {
  (azimuth, elevation) = (@azimuth(), @elevation())
  azimuth.size <= Size.max_items()
    and elevation.size <= Size.max_items()
    and parse_target(azimuth, elevation, unit) returns parsed
    and parsed == target
}

// has_times is set by the first sample.
pub type Parser { pub readonly unit: Unit, pub readonly has_times: Bool? }

pub fn Parser.new(unit: Unit) -> Parser { Parser { unit, has_times: none } }

// Returns none for a blank line or a comment.
pub fn Parser.parse(edit self, line: [u8]) -> Sample? {
  spec columns = columns_of(line)

  // Only a line with no words is skipped, and none is read by the wrong columns.
  claim if succeeds { (result is none) == columns.words.is_empty() }
  claim if succeeds and result is some(sample) {
    columns.is_whole_sample()
      and @has_times == (columns.words.size == 3)
      and (sample.time?.bytes else []) == columns.time()
      and columns.parses_as(sample.target, @unit)
  }

  claim @unit == old @unit and (old @has_times is none or @has_times == old @has_times)

  (before_comment, comment) = line.cut('#')
  if comment is not none and ends_in_word(before_comment) { fail Problem.joined_comment }
  if has_mark(before_comment) { fail Problem.stray_mark }
  if hides_a_line(comment else []) { fail Problem.bare_return }

  content = before_comment.utf8() else fail Problem.not_text
  var words = content.words()
  first = try words.next()
  second = words.next() else fail Problem.bad_columns
  third = words.next()
  if words.next() is not none { fail Problem.bad_columns }

  // Otherwise a line that has lost a column could have its time read as an azimuth.
  has_time = third is not none
  if @has_times is some(expected) and has_time != expected { fail Problem.mixed_columns }
  @has_times = has_time

  last = third else return Sample { time: none, target: parse_target(first, second, @unit) }
  if first.chars.any(char => char.is_unsafe_to_print()) { fail Problem.not_text }
  Sample { time: first, target: parse_target(second, last, @unit) }
}

// Whether a comment after this text would touch a word. A byte-order mark between them is skipped,
// since it came with the comment, at the start of a track that was added to this one.
inline fn ends_in_word(text: [u8]) -> Bool {
  // This is quicker, and settles nearly every line.
  if text.last() is some(byte) and byte.is_space() { return false }

  unmarked = text.strip_suffix(byte_order_mark) else text
  unmarked.last() is some(byte) and not byte.is_space()
}

// Looking for its first byte is quicker, and settles nearly every line.
inline fn has_mark(text: [u8]) -> Bool {
  text.has(byte_order_mark[0]) and text.contains(byte_order_mark)
}

// A comment runs to the line feed, so it would swallow any sample that follows a carriage return.
fn hides_a_line(comment: [u8]) -> Bool {
  rest = comment.cut('\r').1 else return false
  rest.split('\r').any(line => not line.cut('#').0.trim().is_empty())
}

pub fn parse_target(azimuth_text: [u8], elevation_text: [u8], unit: Unit) -> Target {
  azimuth = match unit {
    :microradians => parse_angle(azimuth_text, unit)
    // Whole turns come off first, because only in degrees is a turn an exact number.
    :degrees => from_degrees(parse_degrees(azimuth_text).floor_mod(360.0))
  }

  height = parse_angle(elevation_text, unit)
  elevation = Elevation.of(height)
    else fail if height < 0 { Problem.below_horizon } else { Problem.past_zenith }
  Target { azimuth, elevation }
}

// Returns the angle to the nearest microradian.
pub fn parse_angle(text: [u8], unit: Unit) -> Int {
  match unit {
    :microradians => text.to_int() else fail Problem.bad_microradians
    :degrees => from_degrees(parse_degrees(text))
  }
}

fn parse_degrees(text: [u8]) -> F64 { text.to_float() else fail Problem.bad_degrees }

fn from_degrees(degrees: F64) -> Int {
  (degrees.to_radians() * 1e6).round().to_int() else fail Problem.too_large
}
