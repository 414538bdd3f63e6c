// Writes a block's angles in decimal. With its sign, an angle is at most eight bytes.
must only panic explicitly

import ./block { LaneAngle, lane_count }

// A word's lowest byte is the first of its text.
pub data Numerals {
  words: [u64; lane_count] = [0; lane_count],
  sizes: [NumeralSize; lane_count] = [1; lane_count],
}

pub type NumeralSize = u32 where 1 <= it <= 8

pub simd fn Numerals.of(angles: [LaneAngle; lane_count]) -> Numerals {
  var numerals = Numerals {}
  for lane in 0..lane_count {
    value = angles[lane].abs()
    size = 1
      + i32(angles[lane] < 0)
      + i32(value >= 10)
      + i32(value >= 100)
      + i32(value >= 1_000)
      + i32(value >= 10_000)
      + i32(value >= 100_000)
      + i32(value >= 1_000_000)
    upper = u32(value) / 10_000
    digits = u64(four_digits(upper)) | (u64(four_digits(u32(value) - upper * 10_000)) << 32)

    // A negative angle keeps one leading zero, which becomes its sign.
    word = (digits | 0x3030_3030_3030_3030) >> (64 - 8 * Int(size))
    numerals.words[lane] = if angles[lane] < 0 { word ^ ('0' ^ '-') } else { word }
    numerals.sizes[lane] = u32(size)
  }

  numerals
}

// Returns a digit in each byte. Each product and shift is a division, the second for both halves.
inline fn four_digits(value: u32) -> u32 {
  require value < 10_000

  hundreds = (value * 5_243) >> 19
  pairs = hundreds | ((value - hundreds * 100) << 16)
  tens = ((pairs * 103) >> 10) & 0x000f_000f
  tens | ((pairs - tens * 10) << 8)
}
