// Reads a sample's time as an exact number of microseconds.
must only panic explicitly

import time
import ./track { Problem }

pub const second = 1_000_000

// Twelve digits of seconds are more than the years 0001 to 9999 hold.
pub type Microseconds = Int where 0 <= it < 1_000_000_000_000 * second

pub type Form = seconds | clock | date_and_clock

// Each form counts from its own zero, so only times in the same form can be compared.
pub data Timestamp { form: Form, microseconds: Microseconds }

pub spec fn Timestamp.is_after(self, earlier: Timestamp) -> Bool {
  @form == earlier.form and @microseconds > earlier.microseconds
}

pub spec fn Timestamp.is_read_from(self, word: [u8]) -> Bool {
  word.size <= Size.max_items() and parse(word) returns parsed and parsed == self
}

type Seconds = Int where 0 <= it < 1_000_000_000_000

const seconds_per_day = 86_400
const first_day = -719_162  // 0001-01-01, counted from 1970

pub fn parse(word: [u8]) -> Timestamp {
  if word.get(10) == 'T' {
    (clock, decimals) = (word[11..].strip_suffix("Z") else word[11..]).cut('.')
    seconds = days_in(word[..10]) * seconds_per_day + seconds_in_clock(clock)
    return Timestamp { form: :date_and_clock, microseconds: with_decimals(seconds, decimals) }
  }

  (whole, decimals) = word.cut('.')
  if whole.get(2) == ':' {
    Timestamp { form: :clock, microseconds: with_decimals(seconds_in_clock(whole), decimals) }
  } else {
    Timestamp { form: :seconds, microseconds: with_decimals(plain_seconds(whole), decimals) }
  }
}

fn days_in(text: [u8]) -> Int {
  claim if succeeds { 0 <= result < 4_000_000 }

  date = time.Date.parse(text) else fail Problem.bad_date
  days = date.day_number() - first_day
  if days < 0 { fail Problem.bad_date }
  days
}

fn seconds_in_clock(text: [u8]) -> Int {
  claim if succeeds { 0 <= result < seconds_per_day }

  if text.size != 8 or text[2] != ':' or text[5] != ':' { fail Problem.bad_time }
  (hour, minute, seconds) = (two_digits(text, 0), two_digits(text, 3), two_digits(text, 6))
  if hour > 23 or minute > 59 or seconds > 59 { fail Problem.bad_clock }
  (hour * 60 + minute) * 60 + seconds
}

fn plain_seconds(digits: [u8]) -> Seconds {
  if digits.size > 12 { fail Problem.bad_time }
  number = digits.parse_digits(10) else fail Problem.bad_time
  Seconds.of(number) else fail Problem.bad_time
}

fn with_decimals(seconds: Seconds, decimals: [u8]?) -> Microseconds {
  digits = decimals else return seconds * second
  if not (1 <= digits.size <= 6) { fail Problem.bad_time }

  var fraction = 0
  for place, worth in [100_000, 10_000, 1_000, 100, 10, 1] {
    if place < digits.size { fraction += worth * digit(digits[place]) }
  }

  seconds * second + fraction
}

inline fn two_digits(text: [u8], at: Size) -> Int {
  require at + 2 <= text.size

  10 * digit(text[at]) + digit(text[at + 1])
}

inline fn digit(byte: u8) -> Int { byte.to_digit(10) else fail Problem.bad_time }
