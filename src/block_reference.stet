// The floating reference for a whole block at once, with polynomials in place of library calls. It
// too shares no arithmetic with the integer kernel.
import ./angles { LowerAxis, Target }
import ./block { TargetBlock, lane_count }
import ./reference { Angles, quarter_turn }

// The most that an angle here differs from the plain reference's, in microradians.
pub const slack = 0.001

// The axis angles in microradians. A lane's Y is NaN where only the plain reference will do, which
// is at a keyhole's center and for an azimuth that needs over 32 bits.
pub data AnglesBlock { xs: [F64; lane_count], ys: [F64; lane_count] }

pub simd fn convert(targets: TargetBlock, lower_axis: LowerAxis) -> AnglesBlock {
  // A lane's angles depend only on its own target.
  claim every lane in 0..lane_count {
    identical(result.xs[lane], convert_one(targets.at(lane), lower_axis).x)
      and identical(result.ys[lane], convert_one(targets.at(lane), lower_axis).y)
  }

  var across = [0.0; lane_count], along = [0.0; lane_count], up = [0.0; lane_count]
  for lane in 0..lane_count {
    (across[lane], along[lane], up[lane]) = direction(targets.at(lane), lower_axis)
  }

  var xs = [0.0; lane_count], ys = [0.0; lane_count]
  for lane in 0..lane_count {
    angles = angles_of(across[lane], along[lane], up[lane], targets.azimuths[lane])
    (xs[lane], ys[lane]) = (angles.x, angles.y)
  }

  AnglesBlock { xs, ys }
}

pub spec fn convert_one(target: Target, lower_axis: LowerAxis) -> Angles {
  (across, along, up) = direction(target, lower_axis)
  angles_of(across, along, up, target.azimuth)
}

// Returns the components across the lower axis, along it, and up.
inline fn direction(target: Target, lower_axis: LowerAxis) -> (F64, F64, F64) {
  heading = match lower_axis {
    :north_south => 0.0
    :east_west => 1.0
  }

  azimuth = F64(i32.wrap(target.azimuth))
  elevation = F64(i32(target.elevation))
  halves = nearest_half_turns(azimuth, heading)
  bearing = less_quarter_turns(azimuth, halves.mul_add(2.0, heading))
  level = cosine(elevation)
  forward = if (halves * 0.5).floor() == halves * 0.5 { level } else { -level }
  (sine(bearing) * forward, cosine(bearing) * forward, sine(elevation))
}

// The tangent of half of each angle is never more than 1, and the two can share a division.
inline fn angles_of(across: F64, along: F64, up: F64, azimuth: Int) -> Angles {
  beam = across.mul_add(across, up * up).sqrt()
  inverse = 1.0 / ((beam + up) * (beam + 1.0))
  is_covered = (azimuth == i32.wrap(azimuth)) & (beam > 0.001)
  y = twice_arctangent(along * (beam + up) * inverse)
  Angles {
    x: twice_arctangent(across * (beam + 1.0) * inverse),
    y: if is_covered { y } else { F64.nan() },
  }
}

// Counts them from the lower axis, whose heading is in quarter turns.
inline fn nearest_half_turns(azimuth: F64, heading: F64) -> F64 {
  azimuth.mul_add(0.5 / quarter_turn[0], -0.5 * heading).round_half_even()
}

inline fn less_quarter_turns(azimuth: F64, quarters: F64) -> F64 {
  quarters.mul_add(-quarter_turn[1], quarters.mul_add(-quarter_turn[0], azimuth))
}

// These take up to a right angle either way, in microradians.
inline fn sine(angle: F64) -> F64 { odd_polynomial(sine_terms, angle * 1e-6) }
inline fn cosine(angle: F64) -> F64 { sine(quarter_turn[0] - angle.abs()) }

inline fn twice_arctangent(tangent: F64) -> F64 { odd_polynomial(arctangent_terms, tangent) * 2e6 }

inline fn odd_polynomial<n>(terms: [F64; n], x: F64) -> F64 {
  square = x * x
  var sum = terms[n - 1]
  for index in reverse 0..n - 1 { sum = sum.mul_add(square, terms[index]) }
  sum * x
}

// Chebyshev fits, each with a relative error under 1e-10.
const sine_terms = [
  0.9999999999829192, -0.1666666661681563, 0.008333330974208504, -0.00019840861179356296,
  2.752526981202703e-6, -2.388921774619148e-8,
]

const arctangent_terms = [
  0.9999999999293036, -0.3333333129089007, 0.19999901102199252, -0.142838132563088,
  0.11091922968521399, -0.08974171980832546, 0.0722827840836332, -0.05395668168787729,
  0.03382622021506982, -0.015828323632867135, 0.004732484542946271, -0.0006633955168694083,
]
