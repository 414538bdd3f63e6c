// The floating-point reference. It shares no arithmetic with the integer kernel that it checks.
import ./angles { LowerAxis, Target }

pub data Vector { east: F64, north: F64, up: F64 }
pub Vector is vector

// The two axis angles in microradians, not rounded.
pub data Angles { x: F64, y: F64 }

const microradians_per_radian = 1e6
const sine_of_half_microradian = (0.5 / microradians_per_radian).sin()

// A quarter turn in microradians, as the sum of three floats.
pub const quarter_turn = [1570796.3267948965, 1.1159560906804355e-10, 6.428300609896336e-27]

pub fn convert(target: Target, lower_axis: LowerAxis) -> Angles {
  Vector { east, north, up } = direction(target)
  (across, along) = match lower_axis {
    :north_south => (east, north)
    :east_west => (-north, east)
  }

  // Along the lower axis any X would do.
  is_x_free = target.elevation == 0 and across.abs() <= sine_of_half_microradian
  Angles {
    x: if is_x_free { 0.0 } else { across.atan2(up) * microradians_per_radian },
    y: along.atan2((across * across + up * up).sqrt()) * microradians_per_radian,
  }
}

fn direction(target: Target) -> Vector {
  elevation = F64(target.elevation) / microradians_per_radian
  on_horizon(target.azimuth) * elevation.cos()
    + Vector { east: 0.0, north: 0.0, up: elevation.sin() }
}

fn on_horizon(azimuth: Int) -> Vector {
  (quarters, rest) = split_quarter_turns(azimuth)
  radians = rest / microradians_per_radian
  (sine, cosine) = (radians.sin(), radians.cos())
  (east, north) = match quarters.floor_mod(4) {
    0 => (sine, cosine)
    1 => (cosine, -sine)
    2 => (-sine, -cosine)
    else => (-cosine, sine)
  }

  Vector { east, north, up: 0.0 }
}

// Returns a count of quarter turns, and the microradians that are left over. In a keyhole, X
// magnifies an error in azimuth a millionfold, so a large azimuth can't just be made a float.
fn split_quarter_turns(azimuth: Int) -> (Int, F64) {
  if -10_000_000 <= azimuth <= 10_000_000 { return (0, F64(azimuth)) }

  // A float holds each of these two parts exactly, and the first fused step is exact too.
  low = azimuth.floor_mod(1024)
  high = F64(azimuth - low)
  quarters = (high / quarter_turn[0]).round()
  var rest = quarters.mul_add(-quarter_turn[0], high) + F64(low)
  rest = quarters.mul_add(-quarter_turn[1], rest)
  rest = quarters.mul_add(-quarter_turn[2], rest)
  (quarters.to_int() else panic("an Int has fewer than 2^43 quarter turns"), rest)
}
