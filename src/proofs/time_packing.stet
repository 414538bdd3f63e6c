// What a track's corrections mean.
part of time_packing

// The packing as it stood after some of the times. `end` is the corrections' size, and `run` the
// count of right guesses since the last of them.
spec data Stage { clock: Clock, end: Int, run: Int, kept: Int }

spec fn first_stage() -> Stage { Stage { clock: Clock {}, end: 0, run: 0, kept: 0 } }

spec fn is_last_stage(stages: [Stage], guess: Clock, end: Int, run: Int) -> Bool {
  stages.last() is some(stage)
    and guess_after(stage.clock) == guess
    and stage.end == end
    and stage.run == run
}

// Each word leads from one stage to the next.
spec fn is_packing(bytes: [u8], stages: [Stage], words: [List<u8>]) -> Bool {
  stages.size == words.size + 1 and stages[0] == first_stage() and every index in 0..words.size {
    is_step(bytes, stages[index], stages[index + 1], words[index])
  }
}

spec fn is_step(bytes: [u8], before: Stage, after: Stage, word: [u8]) -> Bool {
  guess = guess_after(before.clock)
  if after.run != 0 {
    after.run == before.run + 1
      and before.run >= 0
      and after.end == before.end
      and after.clock == guess
      and word.size == guess.size <= face_size
      and word == guess.face[..word.size]
  } else {
    (place, stride) = (after.clock.place, after.clock.stride)
    0 <= before.run <= 1 << 56
      and word.size <= 1 << 56
      and 0 <= after.kept <= min(word.size, face_size)
      and word[..after.kept] == guess.face[..after.kept]
      and 0 <= before.end <= after.end <= bytes.size
      and bytes[before.end..after.end] == correction(before.run, word, after.kept, place, stride)
      and is_set_to(after.clock, word[..min(word.size, face_size)], word.size, place, stride)
  }
}

spec fn guess_after(clock: Clock) -> Clock { clock.ticked() }

spec fn is_set_to(clock: Clock, shown: [u8], size: Int, place: Place, stride: Digit) -> Bool {
  clock.size == size
    and clock.place == place
    and clock.stride == stride
    and clock.digit == (Digit.of(clock.face[place] -% '0') else 0)
    and every at in 0..face_size {
      clock.face[at] == (shown.get(at) else 0)
        and clock.step[at] == if at == place { stride } else { 0 }
    }
}

spec fn correction(run: Int, word: [u8], kept: Int, place: Place, stride: Digit) -> [u8] {
  require 0 <= kept <= word.size

  number(run) + number(word.size) + number(kept) + word[kept..] + [u8(place), stride]
}

spec fn number(n: Int) -> [u8] { leb128.encoding(max(n, 0)) }

spec fn has_number(bytes: [u8], at: Int, n: Int) -> Bool {
  0 <= n <= 1 << 56
    and 0 <= at
    and at + number(n).size <= bytes.size
    and bytes[at..at + number(n).size] == number(n)
}

// How many of the times from this position on were guessed, before the next correction.
spec fn guesses_ahead(stages: [Stage], position: Int) -> Int {
  decreases stages.size - position
  claim result >= 0

  if 0 <= position < stages.size - 1 and stages[position + 1].run != 0 {
    1 + guesses_ahead(stages, position + 1)
  } else {
    0
  }
}

proof fn end_of_guesses(bytes: [u8], stages: [Stage], words: [List<u8>], position: Int) {
  last = position + guesses_ahead(stages, position)

  require is_packing(bytes, stages, words), 0 <= position <= words.size
  decreases words.size - position

  claim last <= words.size and (last == words.size or stages[last + 1].run == 0)
  claim stages[last].end == stages[position].end
    and stages[last].run == stages[position].run + last - position

  if last > position { end_of_guesses(bytes, stages, words, position + 1) }
}

proof fn parts_of_correction(bytes: [u8], before: Stage, after: Stage, word: [u8]) {
  size_at = before.end + number(before.run).size
  kept_at = size_at + number(word.size).size
  rest_at = kept_at + number(after.kept).size

  require is_step(bytes, before, after, word), after.run == 0

  claim has_number(bytes, before.end, before.run)
  claim has_number(bytes, size_at, word.size)
  claim has_number(bytes, kept_at, after.kept)
  claim after.end == rest_at + word.size - after.kept + 2
  claim bytes[rest_at..after.end - 2] == word[after.kept..]
  claim bytes[after.end - 2] == after.clock.place and bytes[after.end - 1] == after.clock.stride
}
