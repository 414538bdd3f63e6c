// Runs the command that was asked for, and exits with the code for how it ended.
must only panic explicitly

import cli
import io
import system
import ./bench
import ./bench_command
import ./command_line { Command }
import ./conversion { LineDisagreement }
import ./convert_command
import ./drive_command
import ./outcomes { Failure, Outcome }
import ./reading

fn main() -> u8 {
  // The exit code says how a command ended, so no failure can pass for a converted track.
  claim every convert_command.run(_) returned outcome { result == code_for_rows(outcome) }
  claim every convert_command.run(_) failed failure { result == code_for_failure(failure) }
  claim every drive_command.run(_, _) returned outcome { result == code_for_rows(outcome) }
  claim every drive_command.run(_, _) failed failure { result == code_for_failure(failure) }

  // If an angle disagrees with the reference, any command exits with 4.
  claim if reading.join_pieces failed LineDisagreement(_) or bench.report failed _ { result == 4 }

  claim after cli.read<Command>(_, _, _, _, _) returned asked {
    (asked is not :convert(_) or convert_command.run called)
      and (asked is not :drive(_, _) or drive_command.run called)
  }

  command = cli.read<Command>("xymount") catch e { return cli.report(e) }
  outcome = run(command) catch failure {
    return io.report(failure.outcome.exit_code, "xymount: {system.unquoted_line(failure.message)}")
  }

  outcome.exit_code
}

spec fn code_for_rows(outcome: Outcome) -> Int {
  if outcome is :clear { 0 } else { 1 }
}

spec fn code_for_failure(failure: Failure) -> Int {
  match failure.outcome {
    :bad_input => 2
    :output_lost => 3
    else => 4
  }
}

fn run(command: Command) -> Outcome {
  match command {
    :convert(options) => convert_command.run(options)
    :drive(options, driving) => drive_command.run(options, driving)
    :bench(options) => bench_command.run(options)
  }
}
