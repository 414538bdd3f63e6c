// A track's times, packed. A time is any word, but most count up steadily, so a clock guesses each
// one from the last, and only the corrections to its guesses are stored.
import leb128
import masks
import ./block
import ./counts

// A longer time is never guessed.
const face_size = 32

type Face = [u8; face_size]
type Place = Int where 0 <= it < face_size
type Digit = u8 where it <= 9

// Each tick adds `stride` to the digit at `place`, and carries into the digits before it. Only the
// first `size` bytes of the face count.
data Clock {
  face: Face = [0; face_size],
  step: Face = [0; face_size],
  size: Size = 0,
  place: Place = 0,
  digit: Digit = 0,
  stride: Digit = 0,
}

inline fn Clock.new(face: Face, size: Size, place: Place, stride: Digit) -> Clock {
  var step = [u8(0); face_size]
  for at in 0..face_size {
    step[at] = if u8(at) == u8(place) { stride } else { 0 }
  }

  Clock { face, step, size, place, digit: Digit.of(face[place] -% '0') else 0, stride }
}

inline fn Clock.tick(edit self) {
  for at in 0..face_size { @face[at] +%= @step[at] }
  sum = @digit + @stride
  if sum <= 9 {
    @digit = sum
    return
  }

  // The carry turns nines to zeros, up to the nearest digit that has room.
  @digit = sum - 10
  has_room = masks.bitmask_x32(at => @face[at] -% '0' <= 8) & ((u32(1) << @place) - 1)
  after_stop = u8(32 - has_room.leading_zeros())
  for at in 0..face_size {
    rolls_over = (u8(at) >= after_stop) & (u8(at) < u8(@place)) & (@face[at] == '9')
    carried = if u8(at + 1) == after_stop { @face[at] +% 1 } else { @face[at] }
    wrapped = if u8(at) == u8(@place) { @face[at] -% 10 } else { carried }
    @face[at] = if rolls_over { '0' } else { wrapped }
  }
}

// A correction is the count of right guesses before it, the time's size, how many bytes of the
// guess it keeps, its other bytes, and the clock's new place and stride.
pub type Times {
  pub readonly total_size: Size = 0,
  pub readonly longest_size: Size = 0,
  corrections: List<u8> = [],
  right_guesses: Size = 0,
  clock: Clock = Clock {},
  last_start: Size = 0,
}

pub fn Times.new() -> Times { Times {} }

// Adds a block's times, which are ranges of the text. Each call takes the same text.
pub simd fn Times.add(edit self, text: [u8], starts: [Size], sizes: [Size]) {
  require starts.size == sizes.size <= block.lane_count

  var index: Size = 0
  while index < starts.size {
    run = @clock.follow(text, starts[index..], sizes[index..])
    @right_guesses = counts.add(@right_guesses, run)
    index += run
    if index > 0 { @last_start = starts[index - 1] }
    if index == starts.size { break }

    @correct(text, starts[index], sizes[index])
    @last_start = starts[index]
    index += 1
  }

  var added_size = 0
  for size in sizes { added_size += size }

  @total_size = Size.of(@total_size + added_size) else panic("the times are in the text")
}

// Ticks along with the times, and returns how many it guessed. It stops at its first wrong guess,
// or near the end of the text.
inline fn Clock.follow(edit self, text: [u8], starts: [Size], sizes: [Size]) -> Size {
  require starts.size == sizes.size

  var clock = Clock { ..self }, run: Size = 0
  counted = bytes_within(clock.size)
  while run < starts.size {
    clock.tick()
    start = starts[run]
    if sizes[run] != clock.size or clock.size > face_size or start + face_size > text.size { break }
    if (masks.bitmask_x32(at => clock.face[at] != text[start + at]) & counted) != 0 { break }
    run += 1
  }

  (@face, @digit) = (clock.face, clock.digit)
  run
}

// Unless its guess was right after all, this sets the clock to the time, and to keep on as it went
// from the last one.
simd fn Times.correct(edit self, text: [u8], start: Size, size: Size) {
  if max(@last_start, start + size) > text.size { panic("each time is in the text") }
  (last_face, face) = (face_at(text, @last_start), face_at(text, start))
  kept = min(differences(@clock.face, face, size).trailing_zeros(), min(size, @clock.size))
  if kept == size and size == @clock.size {
    @right_guesses = counts.add(@right_guesses, 1)
    return
  }

  place = 31 - (differences(last_face, face, size) | 1).leading_zeros()
  stride = if size > 0 and face[place].is_digit() and last_face[place].is_digit() {
    (face[place] + 10 - last_face[place]) % 10
  } else {
    0
  }

  for number in [@right_guesses, size, kept] { leb128.put(edit @corrections, u64(number)) }
  @corrections.extend(text[start + kept..start + size])
  @corrections.extend([u8(place), stride])
  @clock = Clock(face, size, place, stride)
  @right_guesses = 0
  @longest_size = max(@longest_size, size)
}

pub fn Times.trim(edit self) { @corrections.shrink_to_fit() }

inline fn face_at(text: [u8], start: Size) -> Face {
  require start <= text.size

  var face = [u8(0); face_size]
  if start + face_size <= text.size {
    for at in 0..face_size { face[at] = text[start + at] }
  } else {
    face = padded_face(text[start..])
  }

  face
}

fn padded_face(text: [u8]) -> Face {
  require text.size <= face_size

  var face = [u8(0); face_size]
  face[..text.size].copy_from(text)
  face
}

inline fn differences(a: Face, b: Face, size: Size) -> u32 {
  masks.bitmask_x32(at => a[at] != b[at]) & bytes_within(size)
}

inline fn bytes_within(size: Size) -> u32 { u32((u64(1) << min(size, face_size)) - 1) }

pub type Cursor { clock: Clock, right_guesses: Size, at: Int }

pub fn Times.cursor(self) -> Cursor {
  var at = 0
  right_guesses = @read_right_guesses(edit at)
  Cursor { clock: Clock {}, right_guesses, at }
}

// The room that `write_next` needs past the end of a time.
pub const overrun = face_size

// Writes the next time at `start`, and returns where it ends.
pub inline fn Times.write_next(self, edit cursor: Cursor, edit out: [u8], start: Size) -> Size {
  if start + overrun > out.size { panic("the caller leaves room") }
  cursor.clock.tick()
  edit room = out[start..start + face_size]
  for at in 0..face_size { room[at] = cursor.clock.face[at] }
  if cursor.right_guesses > 0 {
    cursor.right_guesses -= 1
  } else {
    cursor = @apply_correction(cursor.at, edit out[start..])
  }

  counts.add(start, cursor.clock.size)
}

// `out` starts with the clock's guess.
simd fn Times.apply_correction(self, from: Int, edit out: [u8]) -> Cursor {
  var at = from
  size = @read_size(edit at)
  kept = @read_size(edit at)
  if not (kept <= size <= out.size and 0 <= at <= @corrections.size - (size - kept) - 2) {
    panic("a correction is whole, and its time has room")
  }

  out[kept..size].copy_from(@corrections[at..at + size - kept])
  at += size - kept
  place = Place.of(@corrections[at]) else panic("a place was stored")
  stride = Digit.of(@corrections[at + 1]) else panic("a stride was stored")
  clock = Clock(face_at(out, 0), size, place, stride)
  at += 2
  right_guesses = @read_right_guesses(edit at)
  Cursor { clock, right_guesses, at }
}

fn Times.read_right_guesses(self, edit at: Int) -> Size {
  if at == @corrections.size { @right_guesses } else { @read_size(edit at) }
}

fn Times.read_size(self, edit at: Int) -> Size {
  number = leb128.read(@corrections, edit at) else panic("a correction is whole")
  Size.of(number) else panic("a size was stored")
}
