// The kernel for a whole block at once. It estimates every lane in 32-bit integers, and leaves
// those that could round either way to the plain conversion.
must only panic explicitly

import math { pi }
import ./angles { LowerAxis, fine_right_angle, right_angle }
import ./block { AxesBlock, Lane, LaneAngle, LaneElevation, TargetBlock, lane_count }
import ./circle
import ./estimate as one_sample { Estimate }
import ./kernel
import ./polar
import ./quartic { Curve, Fraction, segment_count }

pub simd fn convert(targets: TargetBlock, lower_axis: LowerAxis) -> AxesBlock {
  tested claim every lane in 0..targets.count {
    result.at(lane) == kernel.plain_convert(targets.at(lane), lower_axis)
  }

  claim every lane in 0..targets.count {
    if margins_hold(targets, estimate(targets, lower_axis), lane, lower_axis, spare: 0) {
      result.at(lane) == kernel.plain_convert(targets.at(lane), lower_axis)
    }
  }

  claim every lane in 0..lane_count {
    if targets.elevations[lane] == right_angle { result.xs[lane] == 0 and result.ys[lane] == 0 }
  }

  claim never panics
  claim never allocates

  estimates = estimate(targets, lower_axis)
  var axes = AxesBlock {}
  for lane in 0..lane_count {
    quarter = estimates.quarters[lane]
    x = rounded(estimates.x_sizes[lane], is_negative: quarter >= 2)
    y = rounded(estimates.y_sizes[lane], is_negative: ((quarter + 1) & 2) != 0)

    // This way the rule about the zenith doesn't rest on the estimate's margins.
    is_zenith = targets.elevations[lane] == right_angle
    axes.xs[lane] = if is_zenith { 0 } else { x }
    axes.ys[lane] = if is_zenith { 0 } else { y }
  }

  doubtful = block.lanes_where(lane => {
    is_near_half(estimates.x_sizes[lane], estimates.x_margins[lane])
      | is_near_half(estimates.y_sizes[lane], estimates.y_margins[lane])
      | (estimates.quarters[lane] == unknown_quarter)
  })

  for lane in block.lanes_in(doubtful & block.first_lanes(targets.count)) {
    invariant every other in 0..targets.count {
      if not has_bit(_rest.left, other)
          and margins_hold(targets, estimates, other, lower_axis, spare: 0) {
        axes.at(other) == kernel.plain_convert(targets.at(other), lower_axis)
      }
    }

    axes.set(lane, kernel.plain_convert(targets.at(lane), lower_axis))
  }

  axes
}

// This is all that's left to tests in showing that a lane gets the plain answer.
pub fn margins_hold(
  targets: TargetBlock,
  estimates: Estimates,
  lane: Lane,
  lower_axis: LowerAxis,
  spare: u8,
) -> Bool {
  quarter = estimates.quarters[lane]
  x = Estimate {
    size: estimates.x_sizes[lane],
    is_negative: quarter >= 2,
    margin: u16(estimates.x_margins[lane]),
  }

  y = Estimate {
    size: estimates.y_sizes[lane],
    is_negative: quarter is 1 | 2,
    margin: u16(estimates.y_margins[lane]),
  }

  if quarter == unknown_quarter or x.margin >= 512 { return true }

  (plain_x, plain_y) = kernel.unrounded(targets.at(lane), lower_axis)
  x.covers(plain_x, spare) and y.covers(plain_y, spare)
}

inline fn rounded(size: FineSize, is_negative: Bool) -> LaneAngle {
  whole = (size + 512) >> 10
  if is_negative { -whole } else { whole }
}

inline fn is_near_half(size: FineSize, margin: Margin) -> Bool {
  ((size + 512 + margin) & 1023) < 2 * margin
}

type FineSize = i32 where 0 <= it <= fine_right_angle

// At 512 or more, every size is near a half.
type Margin = i32 where 0 <= it <= 1024
type MarginPart = i32 where 0 <= it <= 512

// Which quarter turn the bearing is in. It's unknown for an azimuth that needs over 32 bits.
type Quarter = u32 where it <= unknown_quarter

const unknown_quarter = 4

// The plain conversion's fine angles are within the margins of these sizes.
pub data Estimates {
  quarters: [Quarter; lane_count] = [0; lane_count],
  x_sizes: [FineSize; lane_count] = [0; lane_count],
  y_sizes: [FineSize; lane_count] = [0; lane_count],
  x_margins: [Margin; lane_count] = [0; lane_count],
  y_margins: [Margin; lane_count] = [0; lane_count],
}

// Each step has a loop of its own, so that the processor can overlap several vectors of lanes.
pub inline fn estimate(targets: TargetBlock, lower_axis: LowerAxis) -> Estimates {
  var estimates = Estimates {}

  // The angles from the lower axis and from the horizon, in Q32 right angles.
  var bearings = [u32(0); lane_count]
  heading = kernel.heading(lower_axis)
  for lane in 0..lane_count {
    azimuth = targets.azimuths[lane]
    phase = circle.rough_phase_of(azimuth) -% heading
    bearings[lane] = u32.wrap(phase >> 30)
    estimates.quarters[lane] = if azimuth == i32.wrap(azimuth) {
      u32(phase >> 62)
    } else {
      unknown_quarter
    }
  }

  // The sizes of the direction's components.
  var along: [Fraction; lane_count] = [0; lane_count]
  var across: [Fraction; lane_count] = [0; lane_count], up: [Fraction; lane_count] = [0; lane_count]
  for lane in 0..lane_count {
    bearing = if (estimates.quarters[lane] & 1) == 0 { bearings[lane] } else { ~bearings[lane] }
    height = right_angles(targets.elevations[lane])
    level = cosines.at(height)
    across[lane] = product(sines.at(bearing), level)
    along[lane] = product(cosines.at(bearing), level)
    up[lane] = sines.at(height)
  }

  var ratios = [u32(0); lane_count]
  for lane in 0..lane_count {
    ratios[lane] = ratio(min(across[lane], up[lane]), max(across[lane], up[lane]))
  }

  // Y's sine or its cosine, whichever is the smaller, since an arcsine gets steep toward 1.
  var y_sides = [u32(0); lane_count]
  for lane in 0..lane_count {
    longer = max(across[lane], up[lane])
    estimates.x_sizes[lane] = fine(arctangents.at(ratios[lane]), across[lane] > up[lane])
    estimates.x_margins[lane] =
      margins_by_ratio[quartic.segment_of(ratios[lane])] + margins_by_length[sixteenths(longer)]
    beam = high_product(q32(longer), q32(half_secants.at(ratios[lane])))
    y_sides[lane] = stretched(if along[lane] > half_root_two { beam } else { u32(along[lane]) })
  }

  for lane in 0..lane_count {
    estimates.y_sizes[lane] = fine(arcsines.at(y_sides[lane]), along[lane] > half_root_two)
    estimates.y_margins[lane] = margins_by_side[quartic.segment_of(y_sides[lane])]
  }

  estimates
}

const half_root_two = 1_518_500_250

// A microradian is 2734 and a bit of a right angle's 2^32 parts.
inline fn right_angles(elevation: LaneElevation) -> u32 {
  elevation * 2734 + high_product(elevation, 1_121_425_864)
}

// Returns the quotient in Q32. It's only right if the longer side is at least 1/16.
inline fn ratio(shorter: Fraction, longer: Fraction) -> u32 {
  // Doubling puts the longer side between 1 and 2, and the second doubling drops that 1.
  shift = Int(doublings[sixteenths(longer)])
  inverse = reciprocals.at((u32(longer) << shift) <<% 1)
  min(high_product(u32(shorter) << shift, q32(inverse)), 0x7fff_ffff) * 2
}

type Doublings = u32 where it <= 4

const doublings: [Doublings; 16] = [4, 4, 3, 3, 2, 2, 2, 2, 1, 1, 1, 1, 1, 1, 1, 1]

// Multiplies a Q31 side by 11/8, so that those up to 45° use all of the arcsine's segments. No
// side is longer, and the limit here only keeps the sum in range.
inline fn stretched(side: u32) -> u32 {
  kept = min(side, 1_560_000_000)
  kept * 2 + (kept >> 1) + (kept >> 2)
}

// Takes an angle of up to 45° in units of 2^20 microradians.
inline fn fine(smaller_angle: Fraction, is_steep: Bool) -> FineSize {
  if is_steep { fine_right_angle - (smaller_angle >> 1) } else { smaller_angle >> 1 }
}

inline fn sixteenths(length: Fraction) -> Int { Int(length >> 27) }
inline fn q32(fraction: Fraction) -> u32 { u32(fraction) * 2 }
inline fn product(a: Fraction, b: Fraction) -> Fraction { i32(high_product(u32(a), q32(b))) }
inline fn high_product(a: u32, b: u32) -> u32 { u32((u64(a) * u64(b)) >> 32) }

// The build works these out, so the floats below never run with the program.
const sines = Curve.fit(x => (x * pi / 2.0).sin())
const cosines = Curve.fit(x => (x * pi / 2.0).cos())
const reciprocals = Curve.fit(x => 1.0 / (1.0 + x))
const half_secants = Curve.fit(x => (1.0 + x * x).sqrt() / 2.0)
const arctangents = Curve.fit(x => x.atan() * 1e6 / F64(1 << 20))
const arcsines = Curve.fit(x => (x * 8.0 / 11.0).asin() * 1e6 / F64(1 << 20))

// The margins cover the error of the plain conversion's arctangents, and rounding on both sides.
const margins_by_ratio = fit_margins(x => 4.0 + polar.fitting_error(x.atan()))

// X also gets the sines' error, magnified as its sides get short. Under 1/16 it's always in doubt.
const margins_by_length = fit_margins(x => if x < 1.0 / 16.0 { 512.0 } else { 1.75 / x })

// Y also gets the error of both hypotenuses and of its own arcsine, which all grow toward 45°.
const margins_by_side = fit_margins(x => {
  5.0 + polar.fitting_error((x * 8.0 / 11.0).asin()) + 3.0 * x + 4.0 * x.powi(8)
})

// Takes the wider of the margins at each segment's two ends.
fn fit_margins(f: fn(F64) -> F64) -> [MarginPart; segment_count] {
  var margins: [MarginPart; segment_count] = [0; segment_count]
  for segment in 0..segment_count {
    widest = f(F64(segment) / F64(segment_count))
      .max_ignoring_nan(f(F64(segment + 1) / F64(segment_count)))
    margins[segment] = i32(widest.ceil().to_int(0, 512) else panic("a margin is at most a half"))
  }

  margins
}
