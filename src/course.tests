import ./track { Problem }
import ./tracks

const slow = Drive {
  mount: Mount { lower_axis: :north_south, x_limit: 1_000, y_limit: 2_500 },
  x_rate: 1_000,
  y_rate: 1_000,
}

fn course_in_pieces(text: [u8], lines_per_piece: Size) -> Course {
  var course = Course(slow)
  for piece in tracks.cut_into_pieces(text, lines_per_piece) {
    course.append(TimedPiece.read(piece, :microradians, slow.mount))
  }

  course
}

test "each piece starts from where the last one ended" {
  text = "7 0 1570796\n8 0 1569796\n# gap\n8.5 0 1568796\n0010 0 1567796\n11 0 1570796\n"
  legs = course_in_pieces(text, each(1..=6)).legs
  expect legs.flat_map(Leg.unpack_poses).map(pose => pose.y) == [0, 1_000, 1_500, 2_500, 1_500]
}

fn check_refusal(text: Str, line_number: Size, problem: Problem) {
  for lines_per_piece in 1..=4 {
    expect course_in_pieces(text, lines_per_piece) fails BadLine(bad)
      and bad == BadLine { line_number, problem }
  }
}

test "the first bad line of any kind is reported, wherever the track is cut" {
  check_refusal("1 0 9\n1 0 9\n2 0 -1\n", 2, :not_later)
  check_refusal("1 0 9\n2 0 -1\n2 0 9\n", 2, :below_horizon)
  check_refusal("1 0 9\n\n00:00:02 0 9\n0 9\n", 3, :mixed_times)
  check_refusal("# untimed\n0 9\n1 0 9\n", 2, :no_time)
  check_refusal("1 0 9\nnoon 0 9\n2 0 9", 2, :bad_time)
}

test "a line that convert would refuse too gets convert's reason" {
  check_refusal("1 0 9\n1 0 -1\n", 2, :below_horizon)
  check_refusal("1 0 9\n2 0 9\n0 9\n", 3, :mixed_columns)
  check_refusal("1 0 9\n\u{feff}2 0 9\n", 2, :stray_mark)
  check_refusal("10 0 9\n{each("1", "1 0 9", "12:")}", 2, :cut_short)
}
