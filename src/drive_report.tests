import random
import ./convert_model { Printed }
import ./course { Course, TimedPiece }
import ./drive_model
import ./mount { Mount }
import ./scanner { BadLine }
import ./timed_tracks
import ./track { Unit }
import ./tracks { one_of }

fn printed_in_pieces(
  text: [u8],
  unit: Unit,
  drive: Drive,
  tolerance: Tolerance,
  lines_per_piece: Size,
) -> Printed {
  var course = Course(drive)
  for piece in tracks.cut_into_pieces(text, lines_per_piece) {
    course.append(TimedPiece.read(piece, unit, drive.mount)) catch BadLine(bad) {
      return refusal(bad)
    }
  }

  if course.legs.is_empty() {
    return Printed { rows: "", messages: "the track has no samples" }
  }

  var rows = "", summary = Summary()
  for leg in course.legs {
    page = Page.of(leg, drive, tolerance)
    rows.add(page.text.utf8_lossy())
    summary.add(page)
  }

  Printed { rows, messages: summary.into_text(course.tally.sample_count) }
}

fn refusal(bad: BadLine) -> Printed { Printed { rows: "", messages: "line {bad.line_number}: " } }

// Returns the rows and the summary for a track whose Y is wanted at these angles, a second apart.
fn printed_for(ys: [Int], tolerance: Tolerance, lines_per_piece: Size) -> (Text, Text) {
  mount = Mount { lower_axis: :north_south, x_limit: 0, y_limit: 250 }
  lines = List.filled_by(ys.size, index => "0{index}.0 0 {1_570_796 - ys[index]}\n")
  drive = Drive { mount, x_rate: 1, y_rate: 100 }
  printed = printed_in_pieces(lines.join(""), :microradians, drive, tolerance, lines_per_piece)
  (printed.rows, printed.messages)
}

test "each run that's off target gets one warning, wherever the track is cut" {
  (rows, summary) = printed_for([300, 250, 0, 0, 400, 250, 250, 0], 0, each(1..=8))
  expect rows == """
    00.0 0 250 held 50
    01.0 0 250 ok 0
    02.0 0 150 slewing 150
    03.0 0 50 slewing 50
    04.0 0 150 held 250
    05.0 0 250 ok 0
    06.0 0 250 ok 0
    07.0 0 150 slewing 150

    """
  expect summary == """
    warning: off target from 00.0 to 00.0: misses by up to 50
    warning: off target from 02.0 to 04.0: misses by up to 250
    warning: off target from 07.0 to 07.0: misses by up to 150
    8 samples, 5 off target
    """
}

test "a miss that equals the tolerance is on target, and ends a run" {
  expect printed_for([250, 0, 0, 201], 50, each(1..=4)).1 == """
    warning: off target from 01.0 to 01.0: misses by up to 150
    warning: off target from 03.0 to 03.0: misses by up to 51
    4 samples, 2 off target
    """
}

test "a track that's on target has only its summary" {
  expect printed_for([9], 0, 1) == ("00.0 0 9 ok 0\n", "1 sample, 0 off target")
}

test "tracks give the plain model's rows and warnings, wherever they're cut" {
  var rng = random.new(each(0..300))
  step = if each(false, true) { timed_tracks.any_step(edit rng) } else { 1 }
  unit = one_of(edit rng, Unit.all)
  (drive, text) = (timed_tracks.any_drive(edit rng, step), timed_tracks.any_track(edit rng, unit))
  tolerance = one_of(edit rng, [0, 0, 1, 500, 100_000])
  lines_per_piece = one_of(edit rng, [1, 7, 66, 130, 1000])
  expect printed_in_pieces(text, unit, drive, tolerance, lines_per_piece)
    == drive_model.print(text, unit, drive, tolerance)
}

test "an axis that stands still short of its goal is always named, and no other is" (
  ys: List<u8>,
  rate: u8,
  step: u8,
) {
  mount = Mount { lower_axis: :north_south, x_limit: 0, y_limit: 1_000 }
  drive = Drive { mount, x_rate: 1, y_rate: Int(rate) + 1, step: Int(step) + 1 }

  // Each of these is a whole step, so a row is only slewing if Y isn't at its goal.
  wanted = [0] + ys.map(y => Int(y) % 4 * drive.step)
  lines = List.filled_by(wanted.size, index => "{index} 0 {1_570_796 - wanted[index]}\n")
  printed = printed_in_pieces(lines.join(""), :microradians, drive, 0, each(1, 3))
  rows = printed.rows.lines().map(row => row.words().list())
  standing = List
    .filled_by(rows.size - 1, index => index + 1)
    .filter(index => rows[index][3] == "slewing" and rows[index][2] == rows[index - 1][2])

  warnings = printed.messages.lines().filter(line => line.contains("stalls"))
  expect warnings.map(line => "{line.cut_last(':').0}")
    == standing.first_items(1).map(index => "warning: Y first stalls at {index}")
}
