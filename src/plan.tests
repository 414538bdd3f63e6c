import ./angles { Elevation, LowerAxis }
import ./convert_model { Printed }
import ./convert_report { summary }
import ./mount { Limit }
import ./scanner { BadLine }
import ./track { Unit }
import ./tracks

fn plan_for(targets: [(Int, Elevation)]) -> Plan {
  mount = Mount { lower_axis: :north_south, x_limit: 1_000_000, y_limit: 900_000 }
  text = targets.map(((azimuth, elevation)) => "{azimuth} {elevation}\n").join("")
  var plan = Plan(mount)
  plan.append(Piece.convert(text, :microradians, mount))
  plan
}

fn Plan.rows_text(self) -> Text { @rows.flat_map(rows => rows.text(@mount)).utf8_lossy() }

test "a clear track has no warnings" {
  plan = plan_for([(0, 1_000_000), (9, 1_570_796)])
  expect plan.rows_text() == "0 570796 ok\n0 0 ok\n"
  expect summary(plan) == "2 samples, 0 flagged, largest error 0.327 µrad"
}

test "each run of flagged samples gets one warning, with its peaks" {
  west = 4_712_389
  plan = plan_for([
    (west, 500_000),
    (west, 100_000),
    (0, 600_000),
    (west, 400_000),
    (0, 1_000_000),
    (0, 200_000),
  ])
  expect plan.rows_text() == """
    -1070796 0 keyhole-x
    -1470796 0 keyhole-x
    0 970796 keyhole-y
    -1170796 0 keyhole-x
    0 570796 ok
    0 1370796 keyhole-y

    """
  expect summary(plan) == """
    warning: keyhole at lines 1-4: X reaches -1470796 (limit 1000000), Y reaches 970796 (limit 900000)
    warning: keyhole at line 6: Y reaches 1370796 (limit 900000)
    6 samples, 5 flagged, largest error 0.327 µrad
    """
}

test "of two equal peaks, a warning gives the first" {
  (east, west) = (1_570_796, 4_712_389)
  expect summary(plan_for([(east, 9), (west, 9)])).contains("X reaches 1570787 ")
  expect summary(plan_for([(west, 9), (east, 9)])).contains("X reaches -1570787 ")
}

fn refusal(bad: BadLine) -> Printed {
  Printed { rows: "", messages: "line {bad.line_number}: {bad.problem.message}" }
}

fn printed_in_pieces(text: [u8], unit: Unit, mount: Mount, lines_per_piece: Size) -> Printed {
  var plan = Plan(mount)
  for piece in tracks.cut_into_pieces(text, lines_per_piece) {
    plan.append(Piece.convert(piece, unit, mount)) catch BadLine(bad) { return refusal(bad) }
  }

  if plan.tally.sample_count == 0 {
    return Printed { rows: "", messages: "the track has no samples" }
  }

  Printed { rows: plan.rows_text(), messages: summary(plan) }
}

test "tracks give the plain model's rows and warnings, wherever they're cut" {
  limits: List<Limit> = [1_483_530, 0, 1_520_000, 700_000, 3_141_593]
  for seed in 0..300 {
    unit = Unit.all[seed % 2]
    mount = Mount {
      lower_axis: LowerAxis.all[seed / 2 % 2],
      x_limit: limits[seed % 5],
      y_limit: limits[seed / 5 % 5],
    }

    text = tracks.any_track(u64(seed), unit)
    lines_per_piece = [1, 7, 66, 130, 1000, 1000, 1000][seed % 7]
    expect printed_in_pieces(text, unit, mount, lines_per_piece)
      == convert_model.print(text, unit, mount)
  }
}

test "a track that loses or gains its times is refused, though each piece is consistent" {
  (earlier, later) = each(("t 1 2\n", "1 2\n"), ("1 2\n", "t 1 2\n"))
  mount = Mount { lower_axis: :north_south, x_limit: 0, y_limit: 0 }
  expect printed_in_pieces("{earlier}{earlier}\n{later}", :microradians, mount, each(1, 2, 3, 4))
    == Printed { rows: "", messages: "line 4: either every sample has a time, or none has" }
}
