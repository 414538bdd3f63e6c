// Turns the digits of a block's lines into targets.
must only panic explicitly

part proofs/decimals

import math { pi }
import ./angles { Target, right_angle }
import ./block { Lane, TargetBlock, lane_count }
import ./layout { digit_count }
import ./track { Columns, Unit }

// Each azimuth's sign is 1 or -1.
pub data Decimals {
  digits: [u8; digit_count * lane_count] = [0; digit_count * lane_count],
  signs: [i32; lane_count] = [1; lane_count],
}

// The target is what the plain parser gives for these columns. Or else they're plain decimals in
// degrees, and it's their quick rounding, which wasn't in doubt. Only tests show that those agree.
pub spec fn is_reading(columns: Columns, unit: Unit, target: Target) -> Bool {
  opaque

  (azimuth, elevation) = (columns.azimuth(), columns.elevation())
  columns.parses_as(target, unit)
    or (unit is :degrees
      and is_decimal(azimuth, unit)
      and is_decimal(elevation, unit)
      and rounded_degrees(number_of(azimuth), azimuth[0] == '-', number_of(elevation))
        == (target, false))
}

// Both angles are plain decimals, only the azimuth may have a sign, and these are their digits.
pub spec fn are_digits_of(columns: Columns, unit: Unit, digits: [u8], is_negative: Bool) -> Bool {
  (azimuth, elevation) = (columns.azimuth(), columns.elevation())
  is_decimal(azimuth, unit)
    and is_decimal(elevation, unit)
    and is_negative == (azimuth[0] == '-')
    and elevation[0] != '-'
    and digits.size == digit_count
    and every index in 0..16 {
      digits[index] == digit_in(azimuth, index) and digits[16 + index] == digit_in(elevation, index)
    }
}

// It may have a minus sign, and in degrees a fraction. Its whole part is short enough to read here.
pub spec fn is_decimal(word: [u8], unit: Unit) -> Bool {
  (start, point) = (Int(word.first() == '-'), word.find_or_end('.'))
  1 <= point - start <= (if unit is :degrees { 4 } else { 8 })
    and (point == word.size or (unit is :degrees and point + 1 < word.size))
    and every at in start..word.size { at == point or word[at].is_digit() }
}

// The first eight are before the point, and the next eight after it.
pub spec fn digit_in(word: [u8], index: Int) -> u8 {
  at = word.find_or_end('.') + index - (if index < 8 { 8 } else { 7 })
  if word.get(at) is some(byte) and byte.is_digit() { byte - '0' } else { 0 }
}

// Sets every lane, and returns those that the plain parser has to read instead.
pub simd fn Decimals.to_targets(self, unit: Unit, edit targets: TargetBlock) -> u64 {
  claim targets.count == old targets.count
  claim every lane in 0..lane_count { has_bit(result, lane) or @give(lane, unit, targets.at(lane)) }

  var azimuths = Numbers {}, elevations = Numbers {}
  for first in 0..lane_count by 16 {
    invariant every lane in 0..first {
      azimuths.at(lane) == number_at(@digits, digit_count * lane)
        and elevations.at(lane) == number_at(@digits, digit_count * lane + 16)
    }

    eights = eights_from(@digits, digit_count * first)
    for k in 0..16 {
      azimuths.wholes[first + k] = eights[4 * k]
      azimuths.fractions[first + k] = eights[4 * k + 1]
      elevations.wholes[first + k] = eights[4 * k + 2]
      elevations.fractions[first + k] = eights[4 * k + 3]
    }
  }

  match unit {
    :microradians => from_microradians(azimuths, @signs, elevations, edit targets)
    :degrees => from_degrees(azimuths, @signs, elevations, edit targets)
  }
}

// These have room for any bytes as digits, since a lane with no layout may hold anything.
type TwoDigits = i16 where 0 <= it <= 255
type FourDigits = i16 where 0 <= it <= 255 * 101
type WideFourDigits = i32 where 0 <= it <= 255 * 101
type EightDigits = i32 where 0 <= it <= 255 * 101 * 10_001

// The digits before and after the point, for one angle in each lane.
data Numbers {
  wholes: [EightDigits; lane_count] = [0; lane_count],
  fractions: [EightDigits; lane_count] = [0; lane_count],
}

data Number { whole: EightDigits, fraction: EightDigits }

inline fn Numbers.at(self, lane: Lane) -> Number {
  Number { whole: @wholes[lane], fraction: @fractions[lane] }
}

inline fn eights_from(digits: [u8], start: Size) -> [EightDigits; 64] {
  require start + 512 <= digits.size
  claim every k in 0..64 { result[k] == eight_at(digits, start + 8 * k) }

  var eights: [EightDigits; 64] = [0; 64]
  for group in 0..4 {
    var fours: [FourDigits; 32] = [0; 32]
    for half in 0..2 {
      invariant every k in 0..16 * half { fours[k] == four_at(digits, start + 128 * group + 4 * k) }

      row = fours_from(digits, start + 128 * group + 64 * half)
      for k in 0..16 { fours[16 * half + k] = i16(row[k]) }
    }

    for k in 0..16 {
      eights[16 * group + k] = i32(fours[2 * k]) * 10_000 + i32(fours[2 * k + 1])
    }
  }

  eights
}

inline fn fours_from(digits: [u8], start: Size) -> [WideFourDigits; 16] {
  require start + 64 <= digits.size
  claim every k in 0..16 { result[k] == four_at(digits, start + 4 * k) }

  var twos: [TwoDigits; 32] = [0; 32], fours: [WideFourDigits; 16] = [0; 16]
  for k in 0..32 { twos[k] = two_from(digits, start + 2 * k) }

  for k in 0..16 { fours[k] = i32(twos[2 * k]) * 100 + i32(twos[2 * k + 1]) }
  fours
}

// Multiplying leaves ten times the first digit plus the second in the high byte.
inline fn two_from(digits: [u8], start: Size) -> TwoDigits {
  require start + 2 <= digits.size
  claim result == two_at(digits, start)

  i16((digits.load_le16(start) *% 0x0a01) >> 8)
}

inline fn from_microradians(
  azimuths: Numbers,
  signs: [i32; lane_count],
  elevations: Numbers,
  edit targets: TargetBlock,
) -> u64 {
  for lane in 0..lane_count {
    size = azimuths.wholes[lane]
    targets.azimuths[lane] = Int(if signs[lane] < 0 { -size } else { size })
    targets.elevations[lane] = u32(min(elevations.wholes[lane], right_angle))
  }

  block.lanes_where(lane => elevations.wholes[lane] > right_angle)
}

// Angles are counted here in steps of 1e-8 degrees. Any later digits add less than a step.
const steps_per_turn = 360e8
const microradians_per_step = pi / 180.0 / 100.0

// A step is under 0.0002 microradians, so nothing within one of these can round another way.
const surely_rounds_within = 0.4998

inline fn from_degrees(
  azimuths: Numbers,
  signs: [i32; lane_count],
  elevations: Numbers,
  edit targets: TargetBlock,
) -> u64 {
  claim targets.count == old targets.count
  claim every lane in 0..lane_count {
    rounded_degrees(azimuths.at(lane), signs[lane] < 0, elevations.at(lane))
      == (targets.at(lane), has_bit(result, lane))
  }

  var doubts = [0; lane_count]
  for lane in 0..lane_count {
    (target, is_in_doubt) = rounded_degrees(azimuths.at(lane), signs[lane] < 0, elevations.at(lane))
    targets.set(lane, target)
    doubts[lane] = Int(is_in_doubt)
  }

  block.lanes_where(lane => doubts[lane] != 0)
}

// Also returns whether the plain parser could round them otherwise, or refuse them.
inline fn rounded_degrees(
  azimuth_size: Number,
  is_negative: Bool,
  height: Number,
) -> (Target, Bool) {
  size = azimuth_size.steps()
  steps = if is_negative { -1.0 - size } else { size }
  within_turn = ((steps + 0.5) * (1.0 / steps_per_turn)).floor().mul_add(-steps_per_turn, steps)
  azimuth = within_turn * microradians_per_step
  elevation = height.steps() * microradians_per_step
  target = Target {
    azimuth: i32(azimuth.round_half_even().to_int_clamped(0, 7_000_000)),
    elevation: elevation.round_half_even().to_int_clamped(0, right_angle),
  }

  // The last step of a turn could be the first of the next.
  is_in_doubt = is_near_half(azimuth)
    | is_near_half(elevation)
    | (within_turn > steps_per_turn - 2.0)
    | (elevation > F64(right_angle) + 0.5)
  (target, is_in_doubt)
}

inline fn Number.steps(self) -> F64 { F64(@whole).mul_add(1e8, F64(@fraction)) }

inline fn is_near_half(microradians: F64) -> Bool {
  (microradians - microradians.round_half_even()).abs() > surely_rounds_within
}
