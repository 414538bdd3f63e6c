// The angles that go into a conversion and come out of it, all in whole microradians.

// 90° is 1,570,796.327 microradians, so this is the nearest whole number.
pub const right_angle = 1_570_796

// 180° is 3,141,592.654 microradians, so this isn't quite two of `right_angle`.
pub const half_turn = 3_141_593

// The size of an angle, whichever way it turns.
pub type Amount = Int where 0 <= it <= half_turn

pub type Elevation = Int where 0 <= it <= right_angle

// Angles have 10 bits below the microradian until they're rounded.
pub const fine_right_angle = 1_608_495_439

pub type FineAngle = Int where 0 <= it <= fine_right_angle

// A place in the sky. Azimuth runs from north through east, and may be any number of turns.
pub data Target { azimuth: Int, elevation: Elevation }

// How the mount's lower axis, X, lies on the ground. It carries the upper axis, Y.
pub type LowerAxis =
  | north_south  // X tilts toward the east, and Y toward the north
  | east_west    // X tilts toward the south, and Y toward the east
