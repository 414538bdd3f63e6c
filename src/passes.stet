// Made-up passes of a satellite in a low circular orbit, to time the conversions on.
import math { tau }
import ./angles { Elevation, Target }
import ./reference { Vector }

const earth_radius_km = 6371.0
const orbit_radius_km = earth_radius_km + 550.0
const zenith = Vector { east: 0.0, north: 0.0, up: 1.0 }
const pass_count = 10

// The first pass is overhead, from keyhole to keyhole. The others turn, and sink toward the
// horizon.
pub fn generate(samples_per_pass: Size) -> List<Target> {
  var targets = List<Target>()
  for index in 0..pass_count {
    share = F64(index) / F64(pass_count)
    targets.append(pass(heading: share * tau, offset: share * 0.35, samples_per_pass))
  }

  targets
}

// offset is the angle, at the earth's center, between the station and the orbit's plane.
fn pass(heading: F64, offset: F64, sample_count: Size) -> List<Target> {
  forward = Vector { east: heading.sin(), north: heading.cos(), up: 0.0 }
  sideways = Vector { east: heading.cos(), north: -heading.sin(), up: 0.0 }
  culmination = zenith * offset.cos() + sideways * offset.sin()

  // The satellite is above the horizon for this much of its orbit on each side of culmination.
  reach = (earth_radius_km / (orbit_radius_km * offset.cos())).acos()
  List.filled_by(sample_count, index => {
    traveled = reach * ((2.0 * F64(index) + 1.0) / F64(sample_count) - 1.0)
    satellite = (culmination * traveled.cos() + forward * traveled.sin()) * orbit_radius_km
    target_toward(satellite - zenith * earth_radius_km)
  })
}

fn target_toward(sight: Vector) -> Target {
  elevation = Elevation.of(microradians(sight.up.atan2(sight.east.hypot(sight.north))))
    else panic("a pass stays above the horizon")
  Target { azimuth: microradians(sight.east.atan2(sight.north).floor_mod(tau)), elevation }
}

fn microradians(radians: F64) -> Int {
  (radians * 1e6).round().to_int() else panic("an angle is within a turn")
}

test "each pass rises, culminates and sets, and the first crosses the zenith" {
  passes = generate(101).chunks(101).list()
  expect passes.size == 10
  expect passes[0][50].elevation == 1_570_796
  for samples in passes {
    expect samples[0].elevation < 5_000 and samples[100].elevation < 5_000
    expect samples.find_max_by(target => target.elevation) == 50
  }
}
