// What a lane's digits add up to.
part of decimals

// A lane with no layout may hold anything, and then this wraps.
spec fn two_at(digits: [u8], at: Int) -> TwoDigits {
  i16((10 * Int(digits.get(at) else 0) + Int(digits.get(at + 1) else 0)) % 256)
}

spec fn four_at(digits: [u8], at: Int) -> WideFourDigits {
  i32(two_at(digits, at)) * 100 + i32(two_at(digits, at + 2))
}

spec fn eight_at(digits: [u8], at: Int) -> EightDigits {
  four_at(digits, at) * 10_000 + four_at(digits, at + 4)
}

spec fn number_at(digits: [u8], at: Int) -> Number {
  Number { whole: eight_at(digits, at), fraction: eight_at(digits, at + 8) }
}

spec fn number_of(word: [u8]) -> Number {
  number_at(range_list(0, 16).map(index => digit_in(word, index)), 0)
}

// The lane's digits and sign lead to this target, with no doubt.
pub spec fn Decimals.give(self, lane: Lane, unit: Unit, target: Target) -> Bool {
  (azimuth, elevation) =
    (number_at(@digits, digit_count * lane), number_at(@digits, digit_count * lane + 16))
  match unit {
    :microradians => target.elevation == elevation.whole
      and target.azimuth == if @signs[lane] < 0 { -azimuth.whole } else { azimuth.whole }
    :degrees => rounded_degrees(azimuth, @signs[lane] < 0, elevation) == (target, false)
  }
}

pub proof fn Decimals.give_a_reading(
  self,
  lane: Lane,
  columns: Columns,
  unit: Unit,
  target: Target,
) {
  require are_digits_of(
    columns,
    unit,
    @digits[digit_count * lane..digit_count * (lane + 1)],
    @signs[lane] < 0,
  )
  require @give(lane, unit, target)
  claim is_reading(columns, unit, target)

  same_digits_make_same_number(@digits, digit_count * lane, columns.azimuth())
  same_digits_make_same_number(@digits, digit_count * lane + 16, columns.elevation())
  if unit is :microradians { whole_number_is_parsed(columns.azimuth()) }
}

proof fn same_digits_make_same_number(digits: [u8], at: Int, word: [u8]) {
  require 0 <= at <= digits.size - 16,
    every index in 0..16 { digits[at + index] == digit_in(word, index) }
  claim number_at(digits, at) == number_of(word)
}

// The value of the first few of a word's eight places.
spec fn leading_value(word: [u8], count: Int) -> Int {
  if count <= 0 {
    0
  } else {
    10 * leading_value(word, count - 1) + digit_in(word, count - 1)
  }
}

proof fn whole_number_is_parsed(word: [u8]) {
  require is_decimal(word, :microradians)
  claim word.size <= 9
    and parsed_int(word)
      == some(if word[0] == '-' { -Int(number_of(word).whole) } else { Int(number_of(word).whole) })

  digits = word[Int(word[0] == '-')..]
  prove every count in 0..=8 {
    leading_value(word, count) == value_of_digits(digits[..max(digits.size - 8 + count, 0)], 10)
  }

  own = range_list(0, 16).map(index => digit_in(word, index))
  prove every index in 0..8 {
    two_at(own, index) == 10 * Int(digit_in(word, index)) + digit_in(word, index + 1)
  }
}
