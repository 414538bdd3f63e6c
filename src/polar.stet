// The angle and length of a vector in integers, from one division and two tables of parabolas.
must only panic explicitly

import ./angles { right_angle }

// Leaves room for a length that's made of two of the kernel's components.
pub type Length = Int where 0 <= it <= 15 << 59
pub type Side = Int where 0 <= it <= 9 << 59

pub type AcuteAngle = Int where 0 <= it <= right_angle

// The sizes of a Q62 direction's components at the zenith: under 0.35 millionths, and at least 7/8.
pub spec fn is_tiny(length: Int) -> Bool { length <= 1_600_000_000_000 }
pub spec fn is_near_one(length: Int) -> Bool { length >= 7 << 59 }

// Angles have 10 bits below the microradian until they're rounded.
const fine_right_angle = 1_608_495_439

// Returns atan2(opposite, adjacent) in microradians. It's off by under 0.02 before it's rounded, if
// the longer side is at least 2^40 or the other is 0.
pub inline fn angle(opposite: Length, adjacent: Length) -> AcuteAngle {
  claim if is_tiny(opposite) and is_near_one(adjacent) { result == 0 }

  smaller_angle = arctangents.at(ratio(opposite, adjacent))
  fine = if opposite > adjacent { fine_right_angle - smaller_angle } else { smaller_angle }
  (fine + 512) >> 10
}

// Returns the hypotenuse, to about one part in 10^8, plus 2^31.
pub inline fn hypotenuse(a: Side, b: Side) -> Length {
  claim if is_tiny(a) and is_near_one(b) { is_near_one(result) }

  (max(a, b) >> 30) * secants.at(ratio(a, b))
}

// The shorter side over the longer, in Q64. The added 1 keeps it below 1, and defines it for 0 / 0.
inline fn ratio(a: Length, b: Length) -> u64 {
  claim if is_tiny(a) and is_near_one(b) { result <= 7 << 40 }

  u64(min(a, b)).div_wide(0, u64(max(a, b)) + 1).0
}

// Over its own piece of a curve, this is start + slope * t + bend * t^2, for t from 0 to 1.
data Parabola { start: Start, slope: Slope, bend: Bend } where slope + bend >= 0

type Start = i32 where 0 <= it <= 1_520_000_000
type Slope = i32 where 0 <= it <= 1 << 23
type Bend = i32 where -(1 << 16) <= it <= 1 << 16

// A function of a ratio from 0 to 1, in 128 equal pieces.
data Curve { pieces: [Parabola; 128] }

inline fn Curve.at(self, ratio: u64) -> Int {
  claim 0 <= result <= 1_530_000_000
  claim if ratio <= 7 << 40 { @pieces[0].start <= result <= @pieces[0].start + 480 }

  piece = @pieces[Int(ratio >> 57)]
  t = Int((ratio >> 25) & 0xffff_ffff)
  rise = Int(piece.slope) + ((Int(piece.bend) * t) >> 32)
  Int(piece.start) + ((rise * t) >> 32)
}

// The build works these out, so the floats below never run with the program.
const arctangents = fit_curve(ratio => ratio.atan() * 1e6 * 1024.0)
const secants = fit_curve(ratio => (1.0 + ratio * ratio).sqrt() * F64(1 << 30))

fn fit_curve(f: fn(F64) -> F64) -> Curve {
  var pieces = [Parabola { start: 0, slope: 0, bend: 0 }; 128]
  for index in 0..128 {
    left = F64(index) / 128.0
    pieces[index] = fit_parabola(f(left), f(left + 1.0 / 256.0), f(left + 1.0 / 128.0))
  }

  Curve { pieces }
}

fn fit_parabola(left: F64, middle: F64, right: F64) -> Parabola {
  start = Start.of(rounded(left)) else panic("both curves fit a Start")
  slope = Slope.of(rounded(4.0 * middle - 3.0 * left - right)) else panic("both rise gently")
  bend = Bend.of(rounded(2.0 * (left + right) - 4.0 * middle)) else panic("both bend gently")
  if slope + bend < 0 { panic("neither curve falls") }
  Parabola { start, slope, bend }
}

fn rounded(value: F64) -> Int { value.round().to_int() else panic("both curves are finite") }
