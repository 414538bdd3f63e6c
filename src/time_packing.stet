// A track's times, packed. A time is any word, but most count up steadily, so a clock guesses each
// one from the last, and only the corrections to its guesses are stored.
part proofs/time_packing

import leb128
import masks
import ./block
import ./counts

// A longer time is never guessed.
const face_size = 32

type Face = [u8; face_size]
type Place = Int where 0 <= it < face_size
type Digit = u8 where it <= 9

// Each tick adds `stride` to the digit at `place`, and carries into the digits before it. Only the
// first `size` bytes of the face count.
data Clock {
  face: Face = [0; face_size],
  step: Face = [0; face_size],
  size: Size = 0,
  place: Place = 0,
  digit: Digit = 0,
  stride: Digit = 0,
}

// It clears the rest of the face, so that packing and unpacking set their clocks exactly alike.
inline fn Clock.new(shown: Face, size: Size, place: Place, stride: Digit) -> Clock {
  claim is_set_to(result, shown[..min(size, face_size)], size, place, stride)

  var face = [u8(0); face_size], step = [u8(0); face_size]
  for at in 0..face_size {
    face[at] = if u8(at) < u8(min(size, face_size)) { shown[at] } else { 0 }
    step[at] = if u8(at) == u8(place) { stride } else { 0 }
  }

  digit = if place < size { Digit.of(shown[place] -% '0') else 0 } else { 0 }
  Clock { face, step, size, place, digit, stride }
}

// A wrong guess only costs a correction, so no proof depends on what this does to the face.
inline fn Clock.ticked(self) -> Clock {
  claim result.size == @size
  claim never panics

  var clock = Clock { ..self }
  clock.tick()
  clock
}

inline fn Clock.tick(edit self) {
  for at in 0..face_size { @face[at] +%= @step[at] }
  sum = @digit + @stride
  if sum <= 9 {
    @digit = sum
    return
  }

  // The carry turns nines to zeros, up to the nearest digit that has room.
  @digit = sum - 10
  has_room = masks.bitmask_x32(at => @face[at] -% '0' <= 8) & ((u32(1) << @place) - 1)
  after_stop = u8(32 - has_room.leading_zeros())
  for at in 0..face_size {
    rolls_over = (u8(at) >= after_stop) & (u8(at) < u8(@place)) & (@face[at] == '9')
    carried = if u8(at + 1) == after_stop { @face[at] +% 1 } else { @face[at] }
    wrapped = if u8(at) == u8(@place) { @face[at] -% 10 } else { carried }
    @face[at] = if rolls_over { '0' } else { wrapped }
  }
}

// A correction is the count of right guesses before it, the time's size, how many bytes of the
// guess it keeps, its other bytes, and the clock's new place and stride.
pub type PackedTimes {
  pub readonly words: ProofOnly<List<List<u8>>> = proof_only([]),
  pub readonly total_size: Size = 0,
  pub readonly longest_size: Size = 0,
  corrections: List<u8> = [],
  right_guesses: Size = 0,
  guess: Clock,
  last_start: Size = 0,
  stages: ProofOnly<List<Stage>> = proof_only([first_stage()]),
}
  // The corrections give exactly the words that were added.
  claim is_packing(@corrections, @stages, @words)
  claim is_last_stage(@stages, @guess, @corrections.size, @right_guesses)
  claim @total_size == @words.sum(word => word.size)
  claim @guess.size <= @longest_size and every word in @words { word.size <= @longest_size }

pub fn PackedTimes.new() -> PackedTimes {
  claim result.words.is_empty()

  PackedTimes { guess: Clock {}.ticked() }
}

pub proof fn PackedTimes.sizes_are_bounded(self, first: Int, count: Int) {
  size = @words[first..first + count].sum(word => word.size)

  require 0 <= first <= first + count <= @words.size, count <= block.lane_count

  claim size <= @total_size and size <= @longest_size * block.lane_count

  prove every n in 0..=count {
    @words[first..first + n].sum(word => word.size) <= @longest_size * n
  }
}

// A range of the text, or nothing if it's out of bounds.
pub spec fn word_at(text: [u8], start: Int, size: Int) -> [u8] {
  if 0 <= start <= start + size <= text.size { text[start..start + size] } else { [] }
}

// Adds a block's times, which are ranges of the text. Each call takes the same text.
pub simd fn PackedTimes.add(edit self, text: [u8], starts: [Size], sizes: [Size]) {
  require starts.size == sizes.size <= block.lane_count
  claim extends(@words, old @words, text, starts, sizes, starts.size)

  var index: Size = 0
  while index < starts.size {
    index += @follow(text, starts[index..], sizes[index..])
    if index > 0 { @last_start = starts[index - 1] }
    if index == starts.size { break }

    @add_one(text, starts[index], sizes[index])
    @last_start = starts[index]
    index += 1
  }
}

// The words are the earlier ones, and then the first `count` of these ranges.
pub spec fn extends(
  words: [List<u8>],
  earlier: [List<u8>],
  text: [u8],
  starts: [Size],
  sizes: [Size],
  count: Int,
) -> Bool {
  0 <= count <= starts.size == sizes.size
    and words.size == earlier.size + count
    and (every index in 0..earlier.size { words[index] == earlier[index] })
    and every index in 0..count {
      words[earlier.size + index] == word_at(text, starts[index], sizes[index])
    }
}

// Ticks along with the times, and returns how many it guessed. It stops before its first wrong
// guess, or near the end of the text.
inline fn PackedTimes.follow(edit self, text: [u8], starts: [Size], sizes: [Size]) -> Size {
  require starts.size == sizes.size <= block.lane_count
  claim extends(@words, old @words, text, starts, sizes, result)

  var guess = Clock { ..@guess }, run: Size = 0
  size = guess.size
  if size > face_size { return 0 }

  counted = bytes_within(size)
  while run < starts.size {
    invariant is_last_stage(@stages, guess, @corrections.size, @right_guesses + run)

    start = starts[run]
    if sizes[run] != size or start + face_size > text.size { break }
    wrong_bytes = masks.bitmask_x32(at => guess.face[at] != text[start + at])
    if (wrong_bytes & counted) != 0 { break }

    spec word = text[start..start + size]
    spec stage = Stage {
      clock: guess,
      end: @corrections.size,
      run: @right_guesses + run + 1,
      kept: 0,
    }

    prove word == guess.face[..size]
    (@stages, @words) = (proof_only(@stages + [stage]), proof_only(@words + [word]))
    guess = guess.ticked()
    run += 1
  }

  (@guess.face, @guess.digit) = (guess.face, guess.digit)
  @right_guesses = counts.add(@right_guesses, run)
  @total_size = counts.add(@total_size, run * size)
  run
}

// Unless its guess was right, this sets the clock to the time, and to keep on as it went from the
// last one.
simd fn PackedTimes.add_one(edit self, text: [u8], start: Size, size: Size) {
  spec word = word_at(text, start, size)
  claim @words == old @words + [word]

  if max(@last_start, start + size) > text.size { panic("each time is in the text") }
  (last_face, face) = (face_at(text, @last_start), face_at(text, start))
  kept = min(shared_size(@guess.face, face), min(size, @guess.size))
  prove word[..kept] == @guess.face[..kept]
  if kept == size and size == @guess.size {
    @right_guesses = counts.add(@right_guesses, 1)
  } else {
    place = 31 - ((differences(last_face, face) & bytes_within(size)) | 1).leading_zeros()
    stride = if size > 0 and face[place].is_digit() and last_face[place].is_digit() {
      (face[place] + 10 - last_face[place]) % 10
    } else {
      0
    }

    put_correction(
      edit @corrections,
      @right_guesses,
      text[start..start + size],
      kept,
      place,
      stride,
    )
    @guess = Clock(face, size, place, stride)
    @right_guesses = 0
    @longest_size = max(@longest_size, size)
  }

  @total_size = counts.add(@total_size, size)
  spec stage = Stage { clock: @guess, end: @corrections.size, run: @right_guesses, kept }
  (@stages, @words) = (proof_only(@stages + [stage]), proof_only(@words + [word]))
  @guess = @guess.ticked()
}

inline fn put_correction(
  edit out: List<u8>,
  run: Size,
  word: [u8],
  kept: Size,
  place: Place,
  stride: Digit,
) {
  require kept <= word.size
  claim out == old out + correction(run, word, kept, place, stride)

  leb128.put(edit out, u64(run))
  leb128.put(edit out, u64(word.size))
  leb128.put(edit out, u64(kept))
  out.extend(word[kept..])
  out.extend([u8(place), stride])
}

pub fn PackedTimes.trim(edit self) {
  claim @words == old @words

  @corrections.shrink_to_fit()
}

inline fn face_at(text: [u8], start: Size) -> Face {
  require start <= text.size
  claim every at in 0..min(face_size, text.size - start) { result[at] == text[start + at] }

  var face = [u8(0); face_size]
  if start + face_size <= text.size {
    for at in 0..face_size { face[at] = text[start + at] }
  } else {
    face = padded_face(text[start..])
  }

  face
}

fn padded_face(text: [u8]) -> Face {
  require text.size <= face_size

  var face = [u8(0); face_size]
  face[..text.size].copy_from(text)
  face
}

// How many bytes two faces start with that are the same.
inline fn shared_size(a: Face, b: Face) -> Size {
  claim result <= face_size and every at in 0..result { a[at] == b[at] }

  differences(a, b).trailing_zeros()
}

inline fn differences(a: Face, b: Face) -> u32 { masks.bitmask_x32(at => a[at] != b[at]) }

inline fn bytes_within(size: Size) -> u32 { u32((u64(1) << min(size, face_size)) - 1) }

// `position` is how many times come before the cursor.
pub type Cursor {
  pub readonly position: ProofOnly<Int>,
  clock: Clock,
  right_guesses: Size,
  at: Int,
}

pub spec fn PackedTimes.is_valid_cursor(self, cursor: Cursor) -> Bool {
  opaque

  if not (0 <= cursor.position < @stages.size) { return false }
  (stage, ahead) = (@stages[cursor.position], guesses_ahead(@stages, cursor.position))
  cursor.clock == stage.clock
    and cursor.right_guesses == ahead
    and (cursor.position + ahead == @words.size
      or cursor.at == stage.end + number(stage.run + ahead).size)
}

pub fn PackedTimes.cursor(self) -> Cursor {
  claim @is_valid_cursor(result) and result.position == 0
  claim never panics

  @cursor_after_correction(0, Clock {}, proof_only(0))
}

inline fn PackedTimes.cursor_after_correction(
  self,
  end: Int,
  clock: Clock,
  position: ProofOnly<Int>,
) -> Cursor {
  proved require 0 <= position <= @words.size
  proved require @stages[position].end == end
    and @stages[position].clock == clock
    and @stages[position].run == 0
  claim @is_valid_cursor(result) and result.position == position
  claim never panics

  spec ahead = guesses_ahead(@stages, position)
  proof end_of_guesses(@corrections, @stages, @words, position)

  var at = end
  right_guesses = if at == @corrections.size {
    @right_guesses
  } else {
    read_size(@corrections, edit at, proof_only(ahead))
  }

  Cursor { position, clock, right_guesses, at }
}

// The room that `write_next` needs past the end of a time.
pub const overrun = face_size

// Writes the next time at `start`, and returns where it ends.
pub inline fn PackedTimes.write_next(
  self,
  edit cursor: Cursor,
  edit out: [u8],
  start: Size,
) -> Size {
  proved require @is_valid_cursor(cursor) and 0 <= cursor.position < @words.size <= 1 << 56
  proved require start + @words[cursor.position].size + overrun <= out.size
  claim result == start + @words[old cursor.position].size
  claim out[..result] == (old out)[..start] + @words[old cursor.position]
  claim @is_valid_cursor(cursor) and cursor.position == old cursor.position + 1
  claim never panics

  spec position = cursor.position
  prove is_step(@corrections, @stages[position], @stages[position + 1], @words[position])
  cursor.clock = cursor.clock.ticked()
  edit room = out[start..start + face_size]
  for at in 0..face_size { room[at] = cursor.clock.face[at] }
  if cursor.right_guesses > 0 {
    cursor.right_guesses -= 1
    cursor.position = proof_only(position + 1)
  } else {
    cursor = @apply_correction(cursor.at, edit out[start..], cursor.position)
  }

  start + cursor.clock.size
}

// `count` is how many times were added.
pub simd fn PackedTimes.unpacked(self, count: Size) -> List<List<u8>> {
  proved require count == @words.size
  claim result == @words
  claim never panics

  var words = List<List<u8>>(), cursor = @cursor()
  var scratch = List.filled(@longest_size + overrun, u8(0))
  for index in 0..count {
    invariant @is_valid_cursor(cursor) and cursor.position == index and words == @words[..index]

    end = @write_next(edit cursor, edit scratch, 0)
    words.push(copy scratch[..end])
  }

  words
}

// `out` starts with the clock's guess.
simd fn PackedTimes.apply_correction(
  self,
  from: Int,
  edit out: [u8],
  position: ProofOnly<Int>,
) -> Cursor {
  proved require 0 <= position < @words.size <= 1 << 56 and @stages[position + 1].run == 0
  proved require from == @stages[position].end + number(@stages[position].run).size
  proved require @words[position].size + overrun <= out.size
  proved require every at in 0..face_size {
    out[at] == guess_after(@stages[position].clock).face[at]
  }

  claim result.clock.size == @words[position].size and out[..result.clock.size] == @words[position]
  claim @is_valid_cursor(result) and result.position == position + 1
  claim never panics

  spec (word, stage) = (@words[position], @stages[position + 1])
  proof parts_of_correction(@corrections, @stages[position], stage, word)
  var at = from
  size = read_size(@corrections, edit at, proof_only(word.size))
  kept = read_size(@corrections, edit at, proof_only(stage.kept))
  out[kept..size].copy_from(@corrections[at..at + size - kept])
  prove out[..size] == word
  at += size - kept
  face = face_at(out, 0)
  clock = Clock(face, size, Place(@corrections[at]), Digit(@corrections[at + 1]))
  @cursor_after_correction(at + 2, clock, proof_only(position + 1))
}

fn read_size(bytes: [u8], edit at: Int, stored: ProofOnly<Int>) -> Size {
  proved require has_number(bytes, at, stored)
  claim result == stored and at == old at + number(stored).size
  claim never panics

  Size(leb128.read(bytes, edit at) else never)
}
