// The command line: reads a track, and prints its axis angles.
must only panic explicitly

import cli
import io
import system
import ./angles { LowerAxis, Target }
import ./bench
import ./block { TargetBlock }
import ./passes
import ./mount { Limit, Mount }
import ./plan { Plan }
import ./track { Sample, Unit }

// Converts azimuth and elevation to the axis angles of an X-Y mount, in integer microradians.
// Each line of a track is "[TIME] AZIMUTH ELEVATION".
type Command =
  | convert(Convert)  // print each sample's X and Y, and warn of keyholes
  | bench(Bench)      // time the integer conversion against the floating reference

data Convert {
  file: cli.FileOrDash?,  // the track, or else standard input
  degrees: Bool,  // read the track and the limits in degrees, not microradians
  lower_axis: LowerAxis = :north_south,  // how the X axis lies
  x_limit: Text?,  // how far X can turn either way (default: 85 degrees)
  y_limit: Text?,  // how far Y can turn either way (default: 85 degrees)
}

data Bench {
  file: cli.FileOrDash?,  // the track, or else a million samples of made-up passes
  degrees: Bool,          // read the track in degrees, not microradians
}

Command is cli.Cli
Bench is cli.Cli { file as "TRACK" }

Convert is cli.Cli {
  file as "TRACK",
  lower_axis as "--lower-axis",
  x_limit as "--x-limit ANGLE",
  y_limit as "--y-limit ANGLE"
}

const default_limit = 1_483_530  // 85°

table Outcome  | exit_code: u8 {
  clear        | 0
  keyholes     | 1
  bad_input    | 2
  output_lost  | 3
  disagreement | 4
}

data Failure { outcome: Outcome, message: Text }

fn main() -> u8 {
  command = cli.read<Command>("xymount") catch e { return cli.report(e) }
  outcome = run(command) catch failure {
    return io.report(failure.outcome.exit_code, "xymount: {system.unquoted_line(failure.message)}")
  }

  outcome.exit_code
}

fn run(command: Command) -> Outcome {
  match command {
    :convert(options) => convert(options)
    :bench(options) => time_conversions(options)
  }
}

// Nothing is printed until the whole track has passed, so that a mount never gets half a pass.
fn convert(options: Convert) -> Outcome {
  unit = unit_for(options.degrees)
  var plan = Plan(Mount {
    lower_axis: options.lower_axis,
    x_limit: parse_limit("--x-limit", options.x_limit, unit),
    y_limit: parse_limit("--y-limit", options.y_limit, unit),
  })

  each_sample(options.file?.path(), unit, (line_number, sample) => {
    plan.add(line_number, sample) catch e {
      fail Failure { outcome: :disagreement, message: "line {line_number}: {e.message()}" }
    }
  })

  print(plan.rows)
  io.print_error(plan.summary())
  if plan.flagged_count > 0 { :keyholes } else { :clear }
}

fn time_conversions(options: Bench) -> Outcome {
  targets = if options.file is some(file) {
    read_targets(file.path(), unit_for(options.degrees))
  } else {
    passes.generate(samples_per_pass: 100_000)
  }

  blocks = targets.chunks(block.lane_count).map(some_targets => TargetBlock.of(some_targets))
  if blocks.is_empty() { panic("an empty track is refused as it's read") }
  report = bench.report(blocks) catch e {
    fail Failure { outcome: :disagreement, message: e.disagreement.message() }
  }

  print(report)
  :clear
}

fn read_targets(path: Path?, unit: Unit) -> List<Target> {
  var targets = List<Target>()
  each_sample(path, unit, (_, sample) => targets.push(sample.target))
  targets
}

fn unit_for(is_in_degrees: Bool) -> Unit {
  if is_in_degrees { :degrees } else { :microradians }
}

fn parse_limit(option: Str, given: Str?, unit: Unit) -> Limit {
  text = given else return default_limit
  angle = track.parse_angle(text, unit) catch e { fail bad_input("{option}: {e.message}") }
  Limit.of(angle) else fail bad_input("{option}: a limit can't be negative")
}

// Passes each sample to `handle` with its line number. With no path, it reads standard input.
fn each_sample(path: Path?, unit: Unit, handle: fn(Int, Sample) fails Failure) {
  var parser = track.Parser(unit), line_number = 0, is_empty = true
  io.reader_or_stdin(path).each_line(line => {
    line_number += 1
    if parser.parse(line) is some(sample) {
      is_empty = false
      handle(line_number, sample)
    }
  }) catch e {
    match e {
      track.Problem(problem) => fail bad_input("line {line_number}: {problem.message}")
      io.Error(error) => fail bad_input("{error}")
      Failure(failure) => fail failure
    }
  }

  // A planner that died leaves an empty pipe, which mustn't pass for a track with no keyholes.
  if is_empty { fail bad_input("the track has no samples") }
}

fn print(bytes: [u8]) {
  io.write_stdout(bytes) catch e {
    fail Failure { outcome: :output_lost, message: "the output is incomplete: {e}" }
  }
}

fn bad_input(message: Str) -> Failure { Failure { outcome: :bad_input, message } }
