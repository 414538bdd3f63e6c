// The `drive` command, which prints rows that a mount can follow and warns where they miss.
must only panic explicitly

import cores
import io
import ./beam { Tolerance }
import ./command_line { DriveOptions, TrackOptions }
import ./course { Course, TimedPiece }
import ./drive { Drive }
import ./outcomes { Outcome, lost_output }
import ./printer { Printer }
import ./reading
import ./drive_report { Page, Summary }
import ./track { Unit }

// As in `convert`, nothing is printed until the whole track has passed.
pub fn run(options: TrackOptions, driving: DriveOptions) -> Outcome {
  claim never uses Stdout except [print_course]
  claim before print_course(printed, _) {
    any read_course returned course { identical(course, printed) }
  }

  claim if succeeds { print_course.calls.size == 1 and print_course returned _ }
  claim if fails failure {
    failure.outcome is :output_lost
      or (failure.outcome is :bad_input | :disagreement and print_course never called)
  }

  // The exit code is 0 just if no printed miss is over the tolerance.
  claim if succeeds {
    every print_course(course, tolerance) returned _ {
      (result is :clear)
        == every move in course.all_moves() { drive_report.miss_of(move) <= tolerance }
    }
  }

  drive = driving.parse_drive(options.parse_mount(), options.unit())
  tolerance = driving.parse_tolerance(options.unit())
  course = read_course(options.file?.path(), options.unit(), drive)
  printout = print_course(course, tolerance) catch e { fail lost_output(e) }
  is_clear = printout.summary.off_target_count == 0
  io.print_error((take printout.summary).into_text(course.tally.sample_count))
  if is_clear { :clear } else { :off_target }
}

fn read_course(path: Path?, unit: Unit, drive: Drive) -> Course {
  claim if succeeds { result.drive == drive }

  reading.read_track(
    path,
    Course(drive),
    text => TimedPiece.read(text, unit, drive.mount),
    Course.append,
  )
}

type Printout { printer: Printer = Printer(), summary: Summary = Summary() }

fn print_course(course: Course, tolerance: Tolerance) -> Printout {
  claim never uses Stdout except [Printer.print]
  claim if succeeds {
    result.printer.printed
        == course.all_moves().flat_map(move => drive_report.line_of(move, course.drive))
      and result.summary.off_target_count
        == drive_report.count_off_target(course.all_moves(), tolerance)
  }

  cores.fold(
    course.legs,
    :in_order,
    Printout {},
    leg => Page.of(leg, course.drive, tolerance),
    (edit so_far, take page) => {
      so_far.printer.print(page.text)
      so_far.summary.add(page)
    },
  )
}
