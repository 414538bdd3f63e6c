// Runs the command that was asked for, and exits with the code for how it ended.
must only panic explicitly

import cli
import cores
import io
import system
import ./bench
import ./block { TargetBlock }
import ./command_line { BenchOptions, Command, DriveOptions, TrackOptions }
import ./course { Course, TimedPiece }
import ./drive { Drive }
import ./mount { Limit, Mount }
import ./outcomes { Failure, Outcome, bad_input, lost_output }
import ./passes
import ./pieces
import ./plan { LineDisagreement, Piece, Plan }
import ./reading { Joined }
import ./report { Page, Summary }
import ./scanner { BadLine, Scanner, Tally }
import ./track { Unit }

fn main() -> u8 {
  // The exit code says how a conversion ended, so no failure can pass for a converted track.
  claim every convert(_) returned outcome { result == code_for_rows(outcome) }
  claim every convert(_) failed failure { result == code_for_failure(failure) }
  claim every drive_mount(_, _) returned outcome { result == code_for_rows(outcome) }
  claim every drive_mount(_, _) failed failure { result == code_for_failure(failure) }

  // If an angle disagrees with the reference, any command exits with 4.
  claim if reading.join_pieces failed LineDisagreement(_) or bench.report failed _ { result == 4 }

  claim after cli.read<Command>(_, _, _, _, _) returned asked {
    (asked is not :convert(_) or convert called)
      and (asked is not :drive(_, _) or drive_mount called)
  }

  command = cli.read<Command>("xymount") catch e { return cli.report(e) }
  outcome = run(command) catch failure {
    return io.report(failure.outcome.exit_code, "xymount: {system.unquoted_line(failure.message)}")
  }

  outcome.exit_code
}

spec fn code_for_rows(outcome: Outcome) -> Int {
  if outcome is :clear { 0 } else { 1 }
}

spec fn code_for_failure(failure: Failure) -> Int {
  match failure.outcome {
    :bad_input => 2
    :output_lost => 3
    else => 4
  }
}

fn run(command: Command) -> Outcome {
  match command {
    :convert(options) => convert(options)
    :drive(options, driving) => drive_mount(options, driving)
    :bench(options) => time_conversions(options)
  }
}

// Nothing is printed until the whole track has passed, so that a mount never gets half a pass.
fn convert(options: TrackOptions) -> Outcome {
  claim never uses Stdout except [print_rows]
  claim before print_rows(printed) {
    any read_plan returned plan { identical(plan, printed) }
  }

  claim if succeeds { print_rows.calls.size == 1 and print_rows returned _ }
  claim if fails failure {
    failure.outcome is :output_lost
      or (failure.outcome is :bad_input | :disagreement and print_rows never called)
  }

  // The exit code is 0 just if every printed row is within both limits.
  claim if succeeds {
    every print_rows(plan) returned _ {
      result
        == if (every row in plan.all_rows() { row.is_within_limits(plan.mount) }) {
          :clear
        } else {
          :keyholes
        }
    }
  }

  plan = read_plan(options.file?.path(), options.unit(), options.parse_mount())
  _ = print_rows(plan) catch e { fail lost_output(e) }
  io.print_error(plan.summary())
  if plan.is_clear() { :clear } else { :keyholes }
}

fn read_plan(path: Path?, unit: Unit, mount: Mount) -> Plan {
  claim if succeeds { result.mount == mount }

  reading.read_track(path, Plan(mount), text => Piece.convert(text, unit, mount), Plan.append)
}

// Returns a record of what it printed.
fn print_rows(plan: Plan) -> Printer {
  claim never uses Stdout except [Printer.print]
  claim if succeeds {
    result.printed == plan.all_rows().flat_map(row => row.line(plan.mount))
  }

  var printer = Printer {}
  if plan.rows is [rows] {
    printer.print(rows.text(plan.mount))
    return printer
  }

  cores.fold(
    plan.rows,
    :in_order,
    printer,
    rows => rows.text(plan.mount),
    (edit so_far, take text) => so_far.print(text),
  )
}

// A proof can't follow standard output across cores, so this notes each write for it.
type Printer { printed: ProofOnly<List<u8>> = proof_only([]) }

fn Printer.print(edit self, bytes: [u8]) {
  claim if succeeds { io.printed() == bytes and @printed == old @printed + bytes }

  io.write_stdout(bytes)
  @printed = proof_only(@printed + bytes)
}

// As in `convert`, nothing is printed until the whole track has passed.
fn drive_mount(options: TrackOptions, driving: DriveOptions) -> Outcome {
  claim never uses Stdout except [print_course]
  claim before print_course(printed, _) {
    any read_course returned course { identical(course, printed) }
  }

  claim if succeeds { print_course.calls.size == 1 and print_course returned _ }
  claim if fails failure {
    failure.outcome is :output_lost
      or (failure.outcome is :bad_input | :disagreement and print_course never called)
  }

  // The exit code is 0 just if no printed miss is over the tolerance.
  claim if succeeds {
    every print_course(course, tolerance) returned _ {
      (result is :clear) == every move in course.all_moves() { report.miss_of(move) <= tolerance }
    }
  }

  drive = driving.parse_drive(options.parse_mount(), options.unit())
  tolerance = driving.parse_tolerance(options.unit())
  course = read_course(options.file?.path(), options.unit(), drive)
  printout = print_course(course, tolerance) catch e { fail lost_output(e) }
  is_clear = printout.summary.off_target_count == 0
  io.print_error((take printout.summary).into_text(course.tally.sample_count))
  if is_clear { :clear } else { :off_target }
}

fn read_course(path: Path?, unit: Unit, drive: Drive) -> Course {
  claim if succeeds { result.drive == drive }

  reading.read_track(
    path,
    Course(drive),
    text => TimedPiece.read(text, unit, drive.mount),
    Course.append,
  )
}

type Printout { printer: Printer = Printer {}, summary: Summary = Summary() }

fn print_course(course: Course, tolerance: Limit) -> Printout {
  claim never uses Stdout except [Printer.print]
  claim if succeeds {
    result.printer.printed
        == course.all_moves().flat_map(move => report.line_of(move, course.drive))
      and result.summary.off_target_count == report.count_off_target(course.all_moves(), tolerance)
  }

  cores.fold(
    course.legs,
    :in_order,
    Printout {},
    leg => Page.of(leg, course.drive, tolerance),
    (edit so_far, take page) => {
      so_far.printer.print(page.text)
      so_far.summary.add(page)
    },
  )
}

fn time_conversions(options: BenchOptions) -> Outcome {
  // Nothing is printed unless every angle has passed its check.
  claim never uses Stdout except [io.write_stdout]
  claim before io.write_stdout(_) { bench.report returned _ and bench.report never failed }

  blocks = if options.file is some(file) {
    read_targets(file.path(), options.unit())
  } else {
    passes.generate(samples_per_pass: 100_000).chunks(block.lane_count).map(TargetBlock.of)
  }

  if blocks.is_empty() { panic("an empty track is refused as it's read") }
  report = bench.report(blocks) catch e {
    fail Failure { outcome: :disagreement, message: e.disagreement.message() }
  }

  io.write_stdout(report) catch e { fail lost_output(e) }
  :clear
}

data Targets { tally: Tally = Tally(), blocks: List<TargetBlock> = [] }

Targets is Joined {
  fn sample_count(self) -> Size { @tally.sample_count }
}

fn Targets.scan(text: [u8], unit: Unit) -> Targets {
  claim result.tally.bad_line is not none or track.is_whole_lines(text)

  var scanner = Scanner(unit), blocks = List<TargetBlock>()
  while scanner.advance(text) { blocks.push(scanner.samples.targets) }
  Targets { tally: scanner.tally, blocks }
}

fn Targets.append(edit self, take later: Targets) {
  @tally.append(later.tally)
  @blocks.extend(later.blocks)
}

fn read_targets(path: Path?, unit: Unit) -> List<TargetBlock> {
  reading.read_track(path, Targets {}, text => Targets.scan(text, unit), Targets.append).blocks
}
