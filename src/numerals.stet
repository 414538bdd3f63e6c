// Writes a block's angles in decimal. With its sign, an angle is at most eight bytes.
must only panic explicitly

part proofs/numerals

import ./block { Lane, LaneAngle, lane_count }

// A word's lowest byte is the first of its text.
pub data Numerals { words: [u64; lane_count], sizes: [NumeralSize; lane_count] }

pub type NumeralSize = u32 where 1 <= it <= 8

pub spec fn Numerals.text(self, lane: Lane) -> [u8] { first_bytes(@words[lane], @sizes[lane]) }

pub simd fn Numerals.of(angles: [LaneAngle; lane_count]) -> Numerals {
  claim every lane in 0..lane_count { result.text(lane) == signed_decimal(angles[lane]) }

  var sizes: [NumeralSize; lane_count] = [1; lane_count]
  var uppers = [u32(0); lane_count], lowers = [u32(0); lane_count]
  for lane in 0..lane_count {
    (uppers[lane], lowers[lane]) = eight_digits(angles[lane])
    sizes[lane] = size_of(angles[lane])
  }

  var words = [u64(0); lane_count]
  for lane in 0..lane_count {
    words[lane] = word_of(uppers[lane], lowers[lane], sizes[lane], is_negative: angles[lane] < 0)
  }

  prove every lane in 0..lane_count {
    first_bytes(words[lane], sizes[lane]) == signed_decimal(angles[lane])
  } by {
    word_spells_angle(angles[lane])
  }

  Numerals { words, sizes }
}

inline fn eight_digits(angle: LaneAngle) -> (u32, u32) {
  value = u32(angle.abs())
  upper = value / 10_000
  (four_digits(upper), four_digits(value - upper * 10_000))
}

// Returns a digit in each byte. Each product and shift is a division, the second for both halves.
inline fn four_digits(value: u32) -> u32 {
  require value < 10_000
  claim result
    == value / 1000
      + 0x100 * (value / 100 % 10)
      + 0x1_0000 * (value / 10 % 10)
      + 0x100_0000 * (value % 10)

  hundreds = (value * 5_243) >> 19
  prove hundreds == value / 100
  pairs = hundreds | ((value - hundreds * 100) << 16)
  prove pairs == hundreds + 0x1_0000 * (value % 100)
  tens = ((pairs * 103) >> 10) & 0x000f_000f
  prove tens == hundreds / 10 + 0x1_0000 * (value % 100 / 10) by {
    both_tens(hundreds, value % 100)
  }

  tens | ((pairs - tens * 10) << 8)
}

inline fn size_of(angle: LaneAngle) -> NumeralSize {
  value = u32(angle.abs())
  var size = 1 + u32(angle < 0)
  for power in [10, 100, 1_000, 10_000, 100_000, 1_000_000] { size += u32(value >= u32(power)) }
  size
}

// A negative angle keeps one leading zero, which becomes its sign.
inline fn word_of(upper: u32, lower: u32, size: NumeralSize, is_negative: Bool) -> u64 {
  digits = (u64(upper) | (u64(lower) << 32)) >> (64 - 8 * Int(size))
  digits ^ (if is_negative { 0x3030_3030_3030_302d } else { 0x3030_3030_3030_3030 })
}
