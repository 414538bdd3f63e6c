// A quick estimate of the axis angles, which stays within a known margin of the plain conversion.
//
// It keeps away from the keyholes' centers, and so gets by with 32-bit sines and 64-bit products.
must only panic explicitly

import ./angles { FineAngle, LowerAxis, Target }
import ./polar { Parabola }

// An axis angle before it's rounded. The plain conversion's size is within `margin` of this one.
pub data Estimate { size: FineAngle, is_negative: Bool, margin: u16 }

// Whether every size within the margin rounds to the same microradian.
pub inline fn Estimate.rounds_safely(self) -> Bool {
  ((@size + 512 + @margin) & 1023) >= 2 * Int(@margin)
}

// Whether the plain conversion's angle is inside the margin, with some units to spare, and on the
// same side of zero unless it rounds to zero. A margin of 512 or more promises nothing.
pub fn Estimate.covers(self, plain: Estimate, spare: u8) -> Bool {
  @margin >= 512
    or ((@size - plain.size).abs() + spare <= @margin
      and (@is_negative == plain.is_negative or plain.size < 512))
}

// Returns X and Y. Returns none within 3.6° of either end of the lower axis, and for an azimuth
// that's over 480° from zero.
pub inline fn axes(target: Target, lower_axis: LowerAxis) -> (Estimate, Estimate)? {
  if not (-table_end < target.azimuth < table_end) { return none }

  (sine, north) = sine_and_cosine(target.azimuth.abs())
  east = if target.azimuth < 0 { -sine } else { sine }
  (sideways, forward) = match lower_axis {
    :north_south => (east, north)
    :east_west => (-north, east)
  }

  // The direction, in Q62.
  (height, level) = sine_and_cosine(target.elevation)
  (across, along, up) = ((sideways * level).abs(), (forward * level).abs(), height.abs() << 31)

  // Y is the arcsine of `along`, which gets steep as that nears 1.
  shortfall = (1 << 62) - 1 - along
  if shortfall < 1 << 53 { return none }
  octave = shortfall.bit_width() - 54
  place = shortfall >> (octave + 14)
  segment = arcsines[octave][(place >> 32) & 127]

  ratio = u64(min(across, up)) / u64((max(across, up) >> 31) + 1)
  x = polar.fine_angle_from(ratio << 33, is_steep: across > up)
  y = segment.parabola.at(u32(0xffff_ffff - (place & 0xffff_ffff)))
  (
    Estimate { size: x, is_negative: sideways < 0, margin: segment.x_margin },
    Estimate { size: y, is_negative: forward < 0, margin: segment.y_margin },
  )
}

const table_end = 1 << 23

// In Q31, with room for a rotation's terms, each at its largest.
type Component = Int where -(129 << 24) <= it <= 129 << 24

// Takes a point from one table, and a small rotation from another. Each result is within one unit.
inline fn sine_and_cosine(microradians: Int) -> (Component, Component) {
  require 0 <= microradians < table_end

  (point, rotation) = (points[microradians >> 11], rotations[microradians & 2047])
  (sine, cosine) = (Int(point.sine), Int(point.cosine))
  (
    sine + ((cosine * Int(rotation.sine) - sine * Int(rotation.versine)) >> 39),
    cosine - ((sine * Int(rotation.sine) + cosine * Int(rotation.versine)) >> 39),
  )
}

data Point { sine: i32, cosine: i32 }                           // in Q31
data Rotation { sine: RotationSine, versine: RotationVersine }  // in Q39

type RotationSine = i32 where it >= 0
type RotationVersine = i32 where 0 <= it <= 1 << 21

// A segment of the arcsine, and the margins for any target whose Y is in it.
data Segment { parabola: Parabola, x_margin: u16, y_margin: u16 }

// The build works these out, so the floats below never run with the program.
const points = all_points()
const rotations = all_rotations()
const arcsines = all_arcsines()

// Each is offset by half a unit, to cancel the rotation's rounding down. An i32 stops a unit short
// of 1.
fn all_points() -> [Point; 4096] {
  var all = [Point { sine: 0, cosine: 0 }; 4096]
  for index in 0..4096 {
    radians = F64(index << 11) / 1e6
    all[index] = Point {
      sine: nearest_i32(radians.sin() * F64(1 << 31) + 0.5),
      cosine: nearest_i32(radians.cos() * F64(1 << 31) - 0.5),
    }
  }

  all
}

fn all_rotations() -> [Rotation; 2048] {
  var all = [Rotation { sine: 0, versine: 0 }; 2048]
  for index in 0..2048 {
    radians = F64(index) / 1e6
    all[index] = Rotation {
      sine: RotationSine.of(nearest_i32(radians.sin() * F64(1 << 39)))
        else panic("a rotation is forward"),
      versine: RotationVersine.of(nearest_i32((1.0 - radians.cos()) * F64(1 << 39)))
        else panic("a rotation is short"),
    }
  }

  all
}

fn nearest_i32(value: F64) -> i32 { i32(value.round().to_int_clamped(-(1 << 31), (1 << 31) - 1)) }

// Each doubling of the sine's shortfall from 1 gets 128 segments.
fn all_arcsines() -> [[Segment; 128]; 9] {
  var all = [[arcsine_segment(0.0, 0.0); 128]; 9]
  for octave in 0..9 {
    width = F64(1 << octave) / F64(1 << 16)
    for index in 0..128 {
      all[octave][index] = arcsine_segment(1.0 - F64(129 + index) * width, width)
    }
  }

  all
}

// Both margins allow for rounding on each side, and for the sines' error, which grows toward a
// keyhole. X uses the plain conversion's arctangents, so their error cancels. Y's margin has to
// cover it, and the error of the plain conversion's hypotenuse, which counts most at 45°.
fn arcsine_segment(start: F64, width: F64) -> Segment {
  y = (start + width).asin()
  from_sines = 1.25 / y.cos()
  Segment {
    parabola: polar.fit_parabola(t => (start + t * width).asin() * 1e6 * 1024.0),
    x_margin: margin(4.0 + from_sines),
    y_margin: margin(6.0 + from_sines + polar.fitting_error(y) + 2.5 * (2.0 * y).sin()),
  }
}

fn margin(units: F64) -> u16 {
  u16(units.ceil().to_int(0, 512) else panic("a margin is small"))
}
