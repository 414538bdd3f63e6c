// Why a word's bytes are an angle's digits.
part of numerals

spec fn first_bytes(word: u64, size: NumeralSize) -> [u8] {
  range_list(0, size).map(k => byte_of(word, k))
}

spec fn byte_of(word: u64, k: Int) -> u8 {
  if 0 <= k < 8 { u8.wrap(word >> (8 * k)) } else { 0 }
}

proof fn both_tens(a: u32, b: u32) {
  require a < 100, b < 100
  claim (((a + 0x1_0000 * b) * 103) >> 10) & 0x000f_000f == a / 10 + 0x1_0000 * (b / 10)
}

// Places count from the last digit.
spec fn digit_at(value: Int, place: Int) -> Int {
  if place <= 0 { value.floor_mod(10) } else { digit_at(value / 10, place - 1) }
}

proof fn decimal_digits(value: Int) {
  require value >= 0
  claim every k in 0..decimal(value).size {
    decimal(value)[k] == '0' + digit_at(value, decimal(value).size - 1 - k)
  }

  claim digit_at(value, decimal(value).size) == 0

  if value >= 10 { decimal_digits(value / 10) }
}

proof fn size_is_right(angle: LaneAngle) {
  claim size_of(angle) == decimal(angle.abs()).size + Int(angle < 0)
}

spec fn joined(upper: u32, lower: u32) -> u64 { u64(upper) | (u64(lower) << 32) }

proof fn digits_are_right(angle: LaneAngle) {
  (upper, lower) = (eight_digits(angle).0, eight_digits(angle).1)
  claim every k in 0..8 {
    byte_of(joined(upper, lower), k) == digit_at(angle.abs(), 7 - k)
  }

  value = Int(angle.abs())
  four_digits_are_right(u32(value / 10_000))
  four_digits_are_right(u32(value % 10_000))
  halves(upper, lower)
  prove every k in 0..4 { digit_at(value, k) == digit_at(value % 10_000, k) }
  prove every k in 4..8 { digit_at(value, k) == digit_at(value / 10_000, k - 4) }
}

proof fn four_digits_are_right(value: u32) {
  require value < 10_000
  claim every k in 0..4 { byte_of(four_digits(value), k) == digit_at(value, 3 - k) }
}

proof fn halves(upper: u32, lower: u32) {
  claim every k in 0..8 {
    byte_of(joined(upper, lower), k)
      == if k < 4 { byte_of(upper, k) } else { byte_of(lower, k - 4) }
  }
}

proof fn word_bytes(upper: u32, lower: u32, size: NumeralSize, is_negative: Bool, k: Int) {
  digit = byte_of(joined(upper, lower), k + 8 - size)

  require 0 <= k < size, digit <= 9

  claim if is_negative and k == 0 {
    digit != 0 or byte_of(word_of(upper, lower, size, is_negative), k) == '-'
  } else {
    byte_of(word_of(upper, lower, size, is_negative), k) == '0' + digit
  }
}

proof fn word_spells_angle(angle: LaneAngle) {
  (upper, lower) = (eight_digits(angle).0, eight_digits(angle).1)
  size = size_of(angle)
  word = word_of(upper, lower, size, angle < 0)
  claim first_bytes(word, size) == signed_decimal(angle)

  size_is_right(angle)
  digits_are_right(angle)
  decimal_digits(angle.abs())
  prove every k in 0..size { byte_of(word, k) == signed_decimal(angle)[k] } by {
    word_bytes(upper, lower, size, angle < 0, k)
  }
}
