// Lists the times of a piece of a track, and checks that each is later than the one before, as
// `drive` needs.
must only panic explicitly

import ./counts
import ./scanner { BadLine }
import ./time_parsing { Timestamp }
import ./track { Columns, Problem, columns_of, samples_in }

pub data Entry { line_number: Size, time: Timestamp }

// It has an entry for each sample, up to the first whose time can't be read.
pub data Schedule { entries: List<Entry> = [], unreadable: BadLine? = none }

// The scanner drops a whole block at a bad line, so it would hide a bad time just before one.
pub fn Schedule.read(text: [u8]) -> Schedule {
  spec samples = samples_in(text)
  claim result.unreadable is not none
    or (result.entries.size == samples.size
      and every index, entry in result.entries { has_time(samples[index], entry.time) })

  var entries = List<Entry>(), line_number: Size = 0
  for line in text.split('\n') {
    line_number = counts.add(line_number, 1)
    found = time_in(line) catch problem {
      return Schedule { entries, unreadable: BadLine { line_number, problem } }
    }

    if found is some(time) { entries.push(Entry { line_number, time }) }
  }

  Schedule { entries }
}

pub spec fn has_time(columns: Columns, time: Timestamp) -> Bool {
  columns.words.size >= 3 and time.is_read_from(columns.words[0])
}

// Returns none for a blank line or a comment.
inline fn time_in(line: [u8]) -> Timestamp? {
  claim if succeeds {
    if result is some(time) {
      has_time(columns_of(line), time)
    } else {
      columns_of(line).words.is_empty()
    }
  }

  var words = line.cut('#').0.words()
  first = try words.next()
  if words.next() is none or words.next() is none { fail Problem.no_time }
  time_parsing.parse(first)
}

pub spec fn Schedule.is_in_order(self, earlier: Timestamp?) -> Bool {
  (@entries.is_empty() or earlier is not some(before) or @entries[0].time.is_after(before))
    and every index in 1..@entries.size { @entries[index].time.is_after(@entries[index - 1].time) }
}

// `earlier` is the time of the last sample before the piece.
pub fn Schedule.first_bad_line(self, earlier: Timestamp?) -> BadLine? {
  claim (result is none) == (@unreadable is none and @is_in_order(earlier))

  var last = earlier
  for Entry { line_number, time } in @entries {
    if last is some(before) and problem_with(before, time) is some(problem) {
      return BadLine { line_number, problem }
    }

    last = time
  }

  @unreadable
}

inline fn problem_with(before: Timestamp, time: Timestamp) -> Problem? {
  if time.form != before.form { return :mixed_times }
  if time.microseconds <= before.microseconds { :not_later } else { none }
}
