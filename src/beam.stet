// How far apart on the sky two settings of the axes point.
must only panic explicitly

import ./angles { Amount, half_turn }
import ./kernel { Axes }
import ./steps { Pose }

// The angle on the sky between two beams.
pub type Miss = Amount

// The largest miss that's still on target.
pub type Tolerance = Amount

pub fn miss(pose: Pose, wanted: Axes) -> Miss {
  claim if pose.x == wanted.x and pose.y == wanted.y { result == 0 }

  if pose.x == wanted.x and pose.y == wanted.y { return 0 }
  separation(pose, wanted).round().to_int(0, half_turn) else panic("an arctangent is in its range")
}

// X is like a longitude and Y like a latitude, however the lower axis lies. This is the haversine
// formula, arranged so that nothing cancels when the beams are close together or nearly opposite.
fn separation(a: Pose, b: Axes) -> F64 {
  (x_sine, x_cosine) = half_angle(a.x - b.x)
  (y_sine, y_cosine) = half_angle(a.y - b.y)
  (mean_sine, mean_cosine) = half_angle(a.y + b.y)
  sine = length(y_sine * x_cosine, mean_cosine * x_sine)
  cosine = length(y_cosine * x_cosine, mean_sine * x_sine)
  sine.atan2(cosine) * 2e6
}

// Returns the sine and cosine of half the angle.
inline fn half_angle(microradians: Int) -> (F64, F64) {
  radians = F64(microradians) / 2e6
  (radians.sin(), radians.cos())
}

inline fn length(a: F64, b: F64) -> F64 { (a * a + b * b).sqrt() }
