// The commands and their options. The comments on these types are the text of --help.
must only panic explicitly

import cli
import ./angles { Amount, LowerAxis, half_turn }
import ./beam { Tolerance }
import ./drive { Drive, Rate }
import ./mount { Limit, Mount }
import ./outcomes { bad_input }
import ./steps { Step }
import ./track { Unit }

// Converts azimuth and elevation to the axis angles of an X-Y mount, in integer microradians.
// Each line of a track is "[TIME] AZIMUTH ELEVATION".
pub type Command =
  // print each sample's X and Y, and warn of keyholes
  | convert(TrackOptions)
  // print rows that the mount can follow, and warn where they miss
  | drive(TrackOptions, DriveOptions)
  // time the integer conversion against the floating reference
  | bench(BenchOptions)

pub data TrackOptions {
  file: cli.FileOrDash?,  // the track, or else standard input
  degrees: Bool,  // read the track and the limits in degrees, not microradians
  lower_axis: LowerAxis = :north_south,  // how the X axis lies
  x_limit: Text?,  // how far X can turn either way (default: 85 degrees)
  y_limit: Text?,  // how far Y can turn either way (default: 85 degrees)
}

pub data DriveOptions {
  x_rate: Text,           // how far X can turn in a second, in the track's unit
  y_rate: Text,           // how far Y can turn in a second, in the track's unit
  tolerance: Text = "0",  // how far the beam may miss, in the track's unit
  step: Step = 1,         // round X and Y to multiples of N microradians, even with --degrees
}

pub data BenchOptions {
  file: cli.FileOrDash?,  // the track, or else a million samples of made-up passes
  degrees: Bool,          // read the track in degrees, not microradians
}

Command is cli.Cli
BenchOptions is cli.Cli { file as "TRACK" }

TrackOptions is cli.Cli {
  file as "TRACK",
  lower_axis as "--lower-axis",
  x_limit as "--x-limit ANGLE",
  y_limit as "--y-limit ANGLE"
}

DriveOptions is cli.Cli {
  x_rate as "--x-rate RATE",
  y_rate as "--y-rate RATE",
  tolerance as "--tolerance ANGLE",
  step as "--step N"
}

pub const default_limit = 1_483_530  // 85°

pub fn TrackOptions.unit(self) -> Unit { unit_for(@degrees) }
pub fn BenchOptions.unit(self) -> Unit { unit_for(@degrees) }

fn unit_for(is_in_degrees: Bool) -> Unit {
  if is_in_degrees { :degrees } else { :microradians }
}

pub fn TrackOptions.parse_mount(self) -> Mount {
  Mount {
    lower_axis: @lower_axis,
    x_limit: parse_limit("--x-limit", @x_limit, @unit()),
    y_limit: parse_limit("--y-limit", @y_limit, @unit()),
  }
}

pub fn DriveOptions.parse_drive(self, mount: Mount, unit: Unit) -> Drive {
  Drive {
    mount,
    x_rate: parse_rate("--x-rate", @x_rate, unit),
    y_rate: parse_rate("--y-rate", @y_rate, unit),
    step: @step,
  }
}

pub fn DriveOptions.parse_tolerance(self, unit: Unit) -> Tolerance {
  parse_amount("--tolerance", "a tolerance", @tolerance, unit)
}

fn parse_limit(option: Str, given: Str?, unit: Unit) -> Limit {
  text = given else return default_limit
  parse_amount(option, "a limit", text, unit)
}

fn parse_rate(option: Str, text: Str, unit: Unit) -> Rate {
  Rate.of(parse_amount(option, "a rate", text, unit))
    else fail bad_input("{option}: a rate can't round to 0 microradians a second")
}

// Reads an angle from 0° to 180°. `noun` is what a refusal calls it.
fn parse_amount(option: Str, noun: Str, text: Str, unit: Unit) -> Amount {
  too_large = bad_input("{option}: {noun} can't be over 180 degrees")
  angle = track.parse_angle(text, unit) catch e {
    fail if is_huge(text) { too_large } else { bad_input("{option}: {e.message}") }
  }

  if angle < 0 { fail bad_input("{option}: {noun} can't be negative") }
  Amount.of(angle) else fail too_large
}

// Whether it's a number that's over 180° in either unit, even one that doesn't fit in 64 bits.
fn is_huge(text: Str) -> Bool {
  number = text.parse_float() catch e { return e is :too_large and not text.starts_with("-") }
  number > F64(half_turn)
}
