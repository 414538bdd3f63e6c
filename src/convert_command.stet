// The `convert` command, which prints each sample's axis angles and warns of keyholes.
must only panic explicitly

import cores
import io
import ./command_line { TrackOptions }
import ./conversion { Piece }
import ./convert_report
import ./mount { Mount }
import ./outcomes { Outcome, lost_output }
import ./plan { Plan }
import ./printer { Printer }
import ./reading
import ./track { Unit }

// Nothing is printed until the whole track has passed, so that a mount never gets half a pass.
pub fn run(options: TrackOptions) -> Outcome {
  claim never uses Stdout except [print_rows]
  claim before print_rows(printed) {
    any read_plan returned plan { identical(plan, printed) }
  }

  claim if succeeds { print_rows.calls.size == 1 and print_rows returned _ }
  claim if fails failure {
    failure.outcome is :output_lost
      or (failure.outcome is :bad_input | :disagreement and print_rows never called)
  }

  // The exit code is 0 just if every printed row is within both limits.
  claim if succeeds {
    every print_rows(plan) returned _ {
      result
        == if (every row in plan.all_rows() { row.is_within_limits(plan.mount) }) {
          :clear
        } else {
          :keyholes
        }
    }
  }

  plan = read_plan(options.file?.path(), options.unit(), options.parse_mount())
  _ = print_rows(plan) catch e { fail lost_output(e) }
  io.print_error(convert_report.summary(plan))
  if plan.is_clear() { :clear } else { :keyholes }
}

fn read_plan(path: Path?, unit: Unit, mount: Mount) -> Plan {
  claim if succeeds { result.mount == mount }

  reading.read_track(path, Plan(mount), text => Piece.convert(text, unit, mount), Plan.append)
}

// Returns a record of what it printed.
fn print_rows(plan: Plan) -> Printer {
  claim never uses Stdout except [Printer.print]
  claim if succeeds {
    result.printed == plan.all_rows().flat_map(row => row.line(plan.mount))
  }

  var printer = Printer()
  if plan.rows is [rows] {
    printer.print(rows.text(plan.mount))
    return printer
  }

  cores.fold(
    plan.rows,
    :in_order,
    printer,
    rows => rows.text(plan.mount),
    (edit so_far, take text) => so_far.print(text),
  )
}
