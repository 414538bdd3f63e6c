// Writes a block's angles in decimal. With its sign, an angle is at most eight bytes.
must only panic explicitly

import ./block { LaneAngle, lane_count }

// A word's lowest byte is the first of its text.
pub data Numerals { words: [u64; lane_count], sizes: [NumeralSize; lane_count] }

pub type NumeralSize = u32 where 1 <= it <= 8

pub simd fn Numerals.of(angles: [LaneAngle; lane_count]) -> Numerals {
  var sizes: [NumeralSize; lane_count] = [1; lane_count]
  var uppers = [u32(0); lane_count], lowers = [u32(0); lane_count]
  for lane in 0..lane_count {
    value = u32(angles[lane].abs())
    upper = value / 10_000
    uppers[lane] = four_digits(upper)
    lowers[lane] = four_digits(value - upper * 10_000)

    var size = 1 + u32(angles[lane] < 0)
    for power in [10, 100, 1_000, 10_000, 100_000, 1_000_000] { size += u32(value >= u32(power)) }
    sizes[lane] = size
  }

  // A negative angle keeps one leading zero, which becomes its sign.
  var words = [u64(0); lane_count]
  for lane in 0..lane_count {
    word = (u64(uppers[lane]) | (u64(lowers[lane]) << 32)) >> (64 - 8 * Int(sizes[lane]))
    words[lane] =
      word ^ (if angles[lane] < 0 { 0x3030_3030_3030_302d } else { 0x3030_3030_3030_3030 })
  }

  Numerals { words, sizes }
}

// Returns a digit in each byte. Each product and shift is a division, the second for both halves.
inline fn four_digits(value: u32) -> u32 {
  require value < 10_000

  hundreds = (value * 5_243) >> 19
  pairs = hundreds | ((value - hundreds * 100) << 16)
  tens = ((pairs * 103) >> 10) & 0x000f_000f
  tens | ((pairs - tens * 10) << 8)
}
