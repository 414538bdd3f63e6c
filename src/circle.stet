// Sines and cosines in integers: a point from a table, rotated through the small angle that's left.
//
// Qn means a whole number of 2^-n. They're this fine because, in a keyhole, X is the angle between
// two components that are each about a millionth, and so need some 45 bits.
must only panic explicitly

import math { tau }

// An angle in Q64 turns, so that it wraps just as a circle does.
pub type Phase = u64

pub const quarter_turn: Phase = 1 << 62

// 1 in Q62.
pub const one = 1 << 62

// A sine or a cosine in Q62. The range leaves room for the rotation's terms, each at its largest.
pub type Component = Int where -one - (one >> 6) <= it <= one + (one >> 6)

pub data Point { cos: Component, sin: Component }

// Turns per microradian in Q128, which is 2^128 / (2,000,000 pi), as two halves.
const turns_high: u64 = 0x2ab_90b5_e672
const turns_low = 0x0050_6131_4184_4470

const tau_q56 = 452_751_216_129_820_178

// The error is under 2^-63 of a turn, for any Int.
pub inline fn phase_of(microradians: Int) -> Phase {
  // Whole turns wrap away.
  phase = u64.wrap(microradians) *% turns_high +% u64.wrap(high_product(microradians, turns_low))

  // Only 0 is exactly a compass point. An odd phase keeps any other angle on its own side of one.
  phase | u64(microradians != 0)
}

// A cheaper phase, whose error is under 2^-42 of a turn for any angle that fits in 32 bits.
pub inline fn rough_phase_of(microradians: Int) -> Phase { u64.wrap(microradians) *% turns_high }

// The nearest count of quarter turns, except that near a tie it may be either. The product is a
// phase that keeps its whole turns. A quarter turn is 2^62 of it, so adding half of one makes the
// shift round to the nearest.
pub inline fn rough_quarter_turns(microradians: Int) -> Int {
  Int((i128(microradians) * turns_high + quarter_turn / 2) >> 62)
}

// Each component's relative error is about 1e-9, plus a few units of rounding.
pub inline fn point_at(phase: Phase) -> Point {
  Spoke { cos, sin } = spokes[Int((phase +% (1 << 55)) >> 56)]

  // The angle from the nearest spoke, in Q64 radians, and then two terms of each Taylor series.
  angle = high_product(Int.wrap(phase <<% 8), tau_q56)
  square = high_product(angle, angle)
  sine = angle - high_product(angle, high_product(square, (1 << 64) / 6))
  versine = square >> 1

  Point {
    cos: cos - high_product(cos, versine) - high_product(sin, sine),
    sin: sin - high_product(sin, versine) + high_product(cos, sine),
  }
}

// Multiplies by a Q64 number, rounding down.
inline fn high_product(a: Int, b: Int) -> Int { Int((i128(a) * i128(b)) >> 64) }

type Unit = Int where -one <= it <= one
data Spoke { cos: Unit, sin: Unit }

// The build works this out, so the floats below never run with the program.
const spokes = all_spokes()

fn all_spokes() -> [Spoke; 256] {
  var wheel = [Spoke { cos: 0, sin: 0 }; 256]
  for index in 0..256 { wheel[index] = spoke(index) }
  wheel
}

// Mirroring the first quadrant makes the compass points exact.
fn spoke(index: Int) -> Spoke {
  (cos, sin) = (quadrant_sine(64 - index % 64), quadrant_sine(index % 64))
  match index / 64 {
    0 => Spoke { cos, sin }
    1 => Spoke { cos: -sin, sin: cos }
    2 => Spoke { cos: -cos, sin: -sin }
    else => Spoke { cos: sin, sin: -cos }
  }
}

fn quadrant_sine(index: Int) -> Unit {
  ((tau * F64(index) / 256.0).sin() * F64(one)).to_int(0, one) else panic("a sine is at most 1")
}
