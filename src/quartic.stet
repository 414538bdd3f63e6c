// Functions from 0..1 to 0..1, in 32-bit integers and with tables that fit in vector registers.
must only panic explicitly

import math { pi }

// In Q31.
pub type Fraction = i32 where it >= 0

pub const segment_count = 16

// Each segment is a polynomial in t, which runs from -1/2 to 1/2 across it. Its middle is measured
// from 1/2, which leaves room for the other terms on both sides.
pub type Curve {
  middles: [Middle; segment_count] = [0; segment_count],
  slopes: [Term; segment_count] = [0; segment_count],
  squares: [Term; segment_count] = [0; segment_count],
  cubes: [Term; segment_count] = [0; segment_count],
  fourths: [SmallTerm; segment_count] = [0; segment_count],
}

const half = 1 << 30

type Middle = i32 where -half <= it <= half
type Term = i32 where -(1 << 29) <= it <= 1 << 29
type SmallTerm = i32 where -(1 << 16) < it < 1 << 16

pub inline fn segment_of(x: u32) -> Int { Int(x >> 28) }

// x is in Q32. Rounding costs under two units, and can take the sum just outside a Fraction's
// range.
pub inline fn Curve.at(self, x: u32) -> Fraction {
  segment = segment_of(x)
  t = (i32(x & 0xfff_ffff) - (1 << 27)) * 16
  cube = @cubes[segment] + ((@fourths[segment] * (t >> 17)) >> 15)
  square = @squares[segment] + high_product(cube, t)
  slope = @slopes[segment] + high_product(square, t)
  (@middles[segment] + high_product(slope, t)).clamp(-half, half - 1) + half
}

inline fn high_product(a: i32, b: i32) -> i32 { i32((Int(a) * Int(b)) >> 32) }

// Has each segment meet f at its five Chebyshev points. Only the build calls this.
pub fn Curve.fit(f: fn(F64) -> F64) -> Curve {
  var curve = Curve {}
  (outer, inner) = ((0.1 * pi).cos() / 2.0, (0.3 * pi).cos() / 2.0)
  for segment in 0..segment_count {
    [far_left, left, middle, right, far_right] = [-outer, -inner, 0.0, inner, outer].map(t => {
      f((F64(segment) + 0.5 + t) / F64(segment_count)) * F64(1 << 31)
    }) else panic("there are five points")

    // The odd terms and the even ones each make a straight line in the square of t.
    (slope, cube) = line_through(
      (inner * inner, (right - left) / (2.0 * inner)),
      (outer * outer, (far_right - far_left) / (2.0 * outer)),
    )
    (square, fourth) = line_through(
      (inner * inner, ((right + left) / 2.0 - middle) / (inner * inner)),
      (outer * outer, ((far_right + far_left) / 2.0 - middle) / (outer * outer)),
    )

    curve.middles[segment] = Middle.of(rounded_up(middle - F64(half))) else panic("f is a fraction")
    curve.slopes[segment] = Term.of(rounded_up(slope)) else panic("f is gentle")
    curve.squares[segment] = Term.of(rounded_up(square)) else panic("f is gentle")
    curve.cubes[segment] = Term.of(rounded_up(cube)) else panic("f is gentle")
    curve.fourths[segment] = SmallTerm.of(rounded_up(fourth)) else panic("f is gentle")
  }

  curve
}

// Returns the line's height at 0, and its slope.
fn line_through(a: (F64, F64), b: (F64, F64)) -> (F64, F64) {
  slope = (b.1 - a.1) / (b.0 - a.0)
  (a.1 - slope * a.0, slope)
}

// The terms round up, since the products that are added to them round down.
fn rounded_up(value: F64) -> Int { value.ceil().to_int() else panic("f is finite") }

test "a fitted sine is within three units everywhere" {
  sines = Curve.fit(x => (x * pi / 2.0).sin())
  for x in 0..1 << 32 by 65_535 {
    exact = (F64(x) / F64(1 << 32) * pi / 2.0).sin() * F64(1 << 31)
    expect (F64(sines.at(u32(x))) - exact).abs() < 3.0
  }
}
