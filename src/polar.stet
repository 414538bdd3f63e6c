// The angle and length of a vector in integers, from one division and two tables of parabolas.
must only panic explicitly

import math { pi }
import ./angles { FineAngle, fine_right_angle, right_angle }

// Leaves room for a length that's made of two of the kernel's components.
pub type Length = Int where 0 <= it <= 15 << 59
pub type Side = Int where 0 <= it <= 9 << 59

pub type AcuteAngle = Int where 0 <= it <= right_angle

// The sizes of a Q62 direction's components at the zenith: under 0.35 millionths, and at least 7/8.
pub spec fn is_tiny(length: Int) -> Bool { length <= 1_600_000_000_000 }
pub spec fn is_near_one(length: Int) -> Bool { length >= 7 << 59 }

// Returns atan2(opposite, adjacent) in microradians. It's off by under 0.02 before it's rounded, if
// the longer side is at least 2^40 or the other is 0.
pub inline fn angle(opposite: Length, adjacent: Length) -> AcuteAngle {
  claim if is_tiny(opposite) and is_near_one(adjacent) { result == 0 }

  rounded_angle(fine_angle(opposite, adjacent))
}

pub inline fn fine_angle(opposite: Length, adjacent: Length) -> FineAngle {
  claim if is_tiny(opposite) and is_near_one(adjacent) { result < 512 }

  fine_angle_from(ratio(opposite, adjacent), is_steep: opposite > adjacent)
}

// Takes the shorter side over the longer in Q64, and whether the opposite side is the longer.
pub inline fn fine_angle_from(ratio: u64, is_steep: Bool) -> FineAngle {
  claim if ratio <= 7 << 40 and not is_steep { result < 512 }

  smaller_angle = arctangents.at(ratio)
  if is_steep { fine_right_angle - smaller_angle } else { smaller_angle }
}

pub inline fn rounded_angle(fine: FineAngle) -> AcuteAngle { (fine + 512) >> 10 }

// Returns the hypotenuse, to about one part in 10^8, plus 2^31.
pub inline fn hypotenuse(a: Side, b: Side) -> Length {
  claim if is_tiny(a) and is_near_one(b) { is_near_one(result) }

  (max(a, b) >> 30) * secants.at(ratio(a, b))
}

// The shorter side over the longer, in Q64. The added 1 keeps it below 1, and defines it for 0 / 0.
inline fn ratio(a: Length, b: Length) -> u64 {
  claim if is_tiny(a) and is_near_one(b) { result <= 7 << 40 }

  u64(min(a, b)).div_wide(0, u64(max(a, b)) + 1).0
}

// Over its own segment of a curve, this is start + slope * t + bend * t^2, for t from 0 to 1.
pub type Parabola { start: Start, slope: Slope, bend: Bend } where slope + bend >= 0

type Start = i32 where 0 <= it <= 1_550_000_000
type Slope = i32 where 0 <= it <= 1 << 23
type Bend = i32 where -(1 << 16) <= it <= 1 << 16

// t is in Q32.
pub inline fn Parabola.at(self, t: u32) -> Int {
  claim 0 <= result <= 1_560_000_000
  claim if t <= 7 << 15 { @start <= result <= @start + 480 }

  rise = Int(@slope) + ((Int(@bend) * Int(t)) >> 32)
  Int(@start) + ((rise * Int(t)) >> 32)
}

// A function of a ratio from 0 to 1, in 128 equal segments.
data Curve { segments: [Parabola; 128] }

inline fn Curve.at(self, ratio: u64) -> Int {
  claim 0 <= result <= 1_560_000_000
  claim if ratio <= 7 << 40 { @segments[0].start <= result <= @segments[0].start + 480 }

  @segments[Int(ratio >> 57)].at(u32((ratio >> 25) & 0xffff_ffff))
}

// The build works these out, so the floats below never run with the program.
const arctangents = fit_curve(ratio => ratio.atan() * 1e6 * 1024.0)
const secants = fit_curve(ratio => (1.0 + ratio * ratio).sqrt() * F64(1 << 30))

fn fit_curve(f: fn(F64) -> F64) -> Curve {
  var segments = [Parabola { start: 0, slope: 0, bend: 0 }; 128]
  for index in 0..128 {
    segments[index] = fit_parabola(t => f((F64(index) + t) / 128.0))
  }

  Curve { segments }
}

// Returns the parabola that meets f at 0, 1/2 and 1.
pub fn fit_parabola(f: fn(F64) -> F64) -> Parabola {
  (left, middle, right) = (f(0.0), f(0.5), f(1.0))
  start = Start.of(rounded(left)) else panic("each curve fits a Start")
  slope = Slope.of(rounded(4.0 * middle - 3.0 * left - right)) else panic("each rises gently")
  bend = Bend.of(rounded(2.0 * (left + right) - 4.0 * middle)) else panic("each bends gently")
  if slope + bend < 0 { panic("no curve falls") }
  Parabola { start, slope, bend }
}

// How far the arctangent's parabolas stray from it, in fine units, near an acute angle in radians.
// That goes by its third derivative.
pub fn fitting_error(radians: F64) -> F64 {
  smaller = radians.min_ignoring_nan(pi / 2.0 - radians)
  8.0 * smaller.cos().powi(3) * (3.0 * smaller).cos().abs()
}

fn rounded(value: F64) -> Int { value.round().to_int() else panic("each curve is finite") }
