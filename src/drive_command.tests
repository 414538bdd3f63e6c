import random
import server/scenarios { CommandResult, run_command }
import ./drive_model
import ./mount { Mount }
import ./timed_tracks
import ./tool { cut_short_at, drive_in_degrees, refusal, with_tool }

fn stall_warning(axis: Str, time: Str) -> Text {
  "warning: {axis} first stalls at {time}: the samples are too close for it to turn one step\n"
}

// --- Following a track ---

test "drive holds an axis at its limit, and says when the beam is off the satellite"
    with scenarios {
  track_text = """
    # A pass that rises in the north.
    12:00:00 2.0 1.0
    12:00:30 2.0 3.0
    12:03:00 2.0 17.5
    12:06:00 2.0 90.0
    12:09:00 182.0 17.5

    """
  with_tool(() => {
    scenarios.write_file("pass.txt", track_text)
    expect run_command("drive --degrees --x-rate 2 --y-rate 2 pass.txt") == CommandResult {
      exit_code: 1,
      stdout: """
        12:00:00 1107038 1483530 held 48241
        12:00:30 587491 1483530 held 24346
        12:03:00 110239 1263437 ok 0
        12:06:00 0 0 ok 0
        12:09:00 -110237 -1263437 ok 0

        """,
      stderr: """
        warning: off target from 12:00:00 to 12:00:30: misses by up to 48241
        5 samples, 2 off target

        """,
    }
  })
}

test "drive turns no faster than its rates, and carries no remainder" with scenarios {
  track_text = """
    0 352 3
    1 8 3
    1.01 8 3
    1.02 8 3

    2.5 0 2 # in the keyhole
    20 8 3
    60 8 3

    """
  with_tool(() => {
    command = "drive --degrees --x-rate 5 --y-rate 1"
    expect run_command(command, input: track_text) == CommandResult {
      exit_code: 1,
      stdout: """
        0 -1210653 1421735 ok 0
        1 -1123387 1421735 slewing 273991
        1.01 -1122515 1421735 slewing 273939
        1.02 -1121643 1421735 slewing 273888
        2.5 -992490 1447565 held 108155
        20 534665 1421735 slewing 98530
        60 1210652 1421735 ok 0

        """,
      stderr: """
        warning: off target from 1 to 20: misses by up to 273991
        7 samples, 5 off target

        """,
    }
  })
}

test "a held or slewing row that's within the tolerance is on target" with scenarios {
  track_text = """
    7 0 1570796
    8 0 1569796
    8.5 0 1568796
    0010 0 1567796
    11 0 1568296

    """
  with_tool(() => {
    command = "drive --x-rate 1000 --y-rate 1000 --y-limit 2500 --tolerance 500"
    expect run_command(command, input: track_text) == CommandResult {
      exit_code: 0,
      stdout: """
        7 0 0 ok 0
        8 0 1000 ok 0
        8.5 0 1500 slewing 500
        0010 0 2500 held 500
        11 0 2500 ok 0

        """,
      stderr: """
        5 samples, 0 off target

        """,
    }
  })
}

test "one warning covers a run that's off target across comments and changes of state"
    with scenarios {
  track_text = "0 0 1570796\n1 0 1569741\n2 0 1568741\n# held\n\n3 0 1567796\n4 0 1568796\n"
  with_tool(() => {
    command = "drive --x-rate 1060 --y-rate 1060 --y-limit 2060 --step 100 --tolerance 50"
    expect run_command(command, input: track_text) == CommandResult {
      exit_code: 1,
      stdout: """
        0 0 0 ok 0
        1 0 1000 slewing 55
        2 0 2000 slewing 55
        3 0 2000 held 1000
        4 0 2000 ok 0

        """,
      stderr: """
        warning: off target from 1 to 3: misses by up to 1000
        5 samples, 3 off target

        """,
    }
  })
}

test "drive follows a pass that rises from either end of the lower axis" with scenarios {
  (lower_axis, azimuth) =
    each(("north-south", 180), ("north-south", 0), ("east-west", 90), ("east-west", 270))
  command =
    "{drive_in_degrees} --lower-axis {lower_axis} --x-limit 90 --y-limit 90 --tolerance 0.01"
  lines = List.filled_by(61, second => "{second} {azimuth} {F64(second) / 2.0}\n")
  with_tool(() => {
    printed = run_command(command, input: lines.join(""))
    expect printed.exit_code == 0 and printed.stderr == "61 samples, 0 off target\n"
    expect printed.stdout.starts_with(
      if azimuth == 180 {
        "0 0 -1570796 ok 0\n1 -40 -1562069 ok 0\n2 -20 -1553343 ok 0\n3 -13 -1544616 ok 0\n"
      } else {
        "0 0 "
      }
    )
  })
}

test "any track is driven as the plain model drives it" (seed: u64, tolerance: u16) with scenarios {
  var rng = random.new(seed)
  step = if each(false, true) { timed_tracks.any_step(edit rng) } else { 1 }
  drive = timed_tracks.any_drive(edit rng, step)
  track_text = timed_tracks.any_track(edit rng, :microradians)
  expected = drive_model.print(track_text, :microradians, drive, tolerance)
  Mount { lower_axis, x_limit, y_limit } = drive.mount
  command = "drive track --lower-axis {lower_axis.name.replace("_", "-")} --tolerance {tolerance} "
    + "--x-limit {x_limit} --y-limit {y_limit} --x-rate {drive.x_rate} --y-rate {drive.y_rate}"
    + (if step == 1 { "" } else { " --step {step}" })
  with_tool(() => {
    scenarios.write_file("track", track_text)
    printed = run_command(command)
    if expected.rows.is_empty() {
      expect printed.exit_code == 2 and printed.stdout.is_empty()
      expect printed.stderr.starts_with("xymount: {expected.messages}")
    } else {
      exit_code = u8(expected.messages.contains("warning: off target"))
      expect printed
        == CommandResult { exit_code, stdout: expected.rows, stderr: "{expected.messages}\n" }
    }
  })
}

// --- Times ---

test "drive counts the days between dates, for either kind of mount" with scenarios {
  track_text = """
    2028-02-28T23:59:59.5Z 0 1570796
    2028-03-01T00:00:00 800000 900000
    2028-03-03T00:00:00.999999Z 800000 900000
    2100-02-28T12:00:00 0 1570796
    2100-03-01T12:00:00 3141593 1270796

    """
  with_tool(() => {
    command = "drive --lower-axis east-west --x-limit 400000 --x-rate 3 --y-rate 1"
    expect run_command(command, input: track_text) == CommandResult {
      exit_code: 1,
      stdout: """
        2028-02-28T23:59:59.5Z 0 0 ok 0
        2028-03-01T00:00:00 -259201 86400 held 443156
        2028-03-03T00:00:00.999999Z -400000 259200 held 225432
        2100-02-28T12:00:00 0 0 ok 0
        2100-03-01T12:00:00 259200 0 slewing 40800

        """,
      stderr: """
        warning: off target from 2028-03-01T00:00:00 to 2028-03-03T00:00:00.999999Z: misses by up to 443156
        warning: off target from 2100-03-01T12:00:00 to 2100-03-01T12:00:00: misses by up to 40800
        5 samples, 3 off target

        """,
    }
  })
}

test "drive takes the shortest and the longest steps in time" with scenarios {
  track_text = """
    0 90 0
    0.000001 270 0
    999999999999.999999 270 0

    """
  with_tool(() => {
    command = "drive --degrees --x-rate 180 --y-rate 180 --x-limit 90 --y-limit 90"
    expect run_command(command, input: track_text) == CommandResult {
      exit_code: 1,
      stdout: """
        0 1570796 0 ok 0
        0.000001 1570793 0 slewing 3141589
        999999999999.999999 -1570796 0 ok 0

        """,
      stderr: """
        warning: off target from 0.000001 to 0.000001: misses by up to 3141589
        3 samples, 1 off target

        """,
    }
  })
}

test "drive refuses a time that isn't later, even if a worse line follows" with scenarios {
  same_time = "# two lines with the same time\n10.5 10 40\n10.500 10 41\n11 10 -1\n"
  past_midnight = "23:59:58 10 40\n23:59:59 10 41\n00:00:00 10 42\n"
  with_tool(() => {
    expect run_command(drive_in_degrees, input: each(same_time, past_midnight))
      == refusal("line 3: the time isn't later than the one before")
  })
}

test "drive gives convert's reason for a line whose date is bad too" with scenarios {
  track_text = "2027-02-28T12:00:00 10 44\n2027-02-29T12:00:00 10 -1\n"
  with_tool(() => {
    expect run_command(drive_in_degrees, input: track_text)
      == refusal("line 2: the elevation is below the horizon")
  })
}

test "drive refuses a track that's untimed, empty, missing or cut short" with scenarios {
  with_tool(() => {
    expect run_command(drive_in_degrees, input: "10 40\n")
      == refusal("line 1: every sample needs a time before its azimuth and elevation")
    expect run_command(drive_in_degrees, input: "# nothing\n")
      == refusal("the track has no samples")
    expect run_command("{drive_in_degrees} absent") == refusal("\"absent\": no such file or folder")
    expect run_command(drive_in_degrees, input: "10 10 40\n1") == cut_short_at(2)
  })
}

test "convert copies a zero-width space in a time, which drive can't read" with scenarios {
  with_tool(() => {
    text = "7\u{200b} 0 1000000\n"
    expect run_command("convert", input: text).stdout == "7\u{200b} 0 570796 ok\n"
    expect run_command("drive --x-rate 1 --y-rate 1", input: text)
      == refusal("line 1: {track.Problem.bad_time.message}")
  })
}

// --- Steps ---

test "a step is in microradians even with --degrees, and an ok row may miss a little"
    with scenarios {
  track_text = """
    12:03:00 2.0 17.5
    12:04:30 2.0 40.0
    12:06:00 2.0 90.0
    12:09:00 182.0 17.5

    """
  with_tool(() => {
    command = "drive --degrees --x-rate 2 --y-rate 2 --tolerance 0.01 --step 100 pass.txt"
    scenarios.write_file("pass.txt", track_text)
    expect run_command(command) == CommandResult {
      exit_code: 0,
      stdout: """
        12:03:00 110200 1263400 ok 39
        12:04:30 41600 871900 ok 44
        12:06:00 0 0 ok 0
        12:09:00 -110200 -1263400 ok 39

        """,
      stderr: """
        4 samples, 0 off target

        """,
    }
  })
}

test "an angle that's halfway between two steps goes away from zero" with scenarios {
  track_text = """
    0 0 1570546
    1 0 1570647
    2 0 1570596
    3 3141593 1570546
    4 3141593 1570747

    """
  with_tool(() => {
    command = "drive --x-rate 50000 --y-rate 50000 --step 100"
    expect run_command(command, input: track_text) == CommandResult {
      exit_code: 1,
      stdout: """
        0 0 300 ok 50
        1 0 100 ok 49
        2 0 200 ok 0
        3 0 -300 ok 50
        4 0 0 ok 49

        """,
      stderr: """
        warning: off target from 0 to 1: misses by up to 50
        warning: off target from 3 to 4: misses by up to 50
        5 samples, 4 off target

        """,
    }
  })
}

test "each row moves on from the rounded angles" with scenarios {
  track_text = """
    0 0 1570796
    1 0 1567756
    2 0 1567756
    3 0 1567756
    4 0 1570796

    """
  with_tool(() => {
    command = "drive --x-rate 1030 --y-rate 1030 --tolerance 50 --step 100"
    expect run_command(command, input: track_text) == CommandResult {
      exit_code: 1,
      stdout: """
        0 0 0 ok 0
        1 0 1000 slewing 2040
        2 0 2000 slewing 1040
        3 0 3000 ok 40
        4 0 2000 slewing 2000

        """,
      stderr: """
        warning: off target from 1 to 2: misses by up to 2040
        warning: off target from 4 to 4: misses by up to 2000
        5 samples, 3 off target

        """,
    }
  })
}

test "an odd step rounds both axes of an east-west mount" with scenarios {
  track_text = """
    2027-01-07T23:59:30Z 201 35
    2027-01-08T00:00:00Z 216 48
    2027-01-08T00:00:30Z 262 61

    """
  with_tool(() => {
    command =
      "drive --degrees --lower-axis east-west --x-rate 3 --y-rate 3 --tolerance 0.05 --step 873"
    expect run_command(command, input: track_text) == CommandResult {
      exit_code: 0,
      stdout: """
        2027-01-07T23:59:30Z 927126 -297693 ok 294
        2027-01-08T00:00:00Z 629433 -404199 ok 120
        2027-01-08T00:00:30Z 76824 -501102 ok 373

        """,
      stderr: """
        3 samples, 0 off target

        """,
    }
  })
}

test "a step of 1 rounds nothing" with scenarios {
  track_text = """
    0 352 3
    1 8 3
    2.5 0 2
    60 8 3

    """
  with_tool(() => {
    command = "drive --degrees --x-rate 5 --y-rate 1 --step 1"
    expect run_command(command, input: track_text) == CommandResult {
      exit_code: 1,
      stdout: """
        0 -1210653 1421735 ok 0
        1 -1123387 1421735 slewing 273991
        2.5 -992488 1447914 held 107819
        60 1210652 1421735 ok 0

        """,
      stderr: """
        warning: off target from 1 to 2.5: misses by up to 273991
        4 samples, 2 off target

        """,
    }
  })
}

test "rounding to a step never takes an axis past its limit" with scenarios {
  with_tool(() => {
    command = "drive --x-rate 9000 --y-rate 9000 --y-limit 1060 --step 100"
    expect run_command(command, input: "0 0 1568796\n1 0 1569741\n2 3141593 1568796\n").stdout
      == "0 0 1000 held 1000\n1 0 1000 slewing 55\n2 0 -1000 held 1000\n"
  })
}

test "rounding to a step never turns an axis faster than its rate" with scenarios {
  with_tool(() => {
    command = "drive --x-rate 1060 --y-rate 1060 --step 100"
    track_text = "0 0 1570796\n1 0 1569741\n2 0 1567796\n2.09 0 1567796\n"
    expect run_command(command, input: track_text).stdout
      == "0 0 0 ok 0\n1 0 1000 slewing 55\n2 0 2000 slewing 1000\n2.09 0 2000 slewing 1000\n"
  })
}

test "rounding to a step takes an axis past 90 degrees, just if its limit allows" with scenarios {
  with_tool(() => {
    command = "drive --degrees --x-rate 180 --y-rate 180 --x-limit 92 --y-limit 90 --step 100000"
    expect run_command(command, input: "0 90 0\n2 270 0\n4 0 0\n").stdout
      == "0 1600000 0 ok 29204\n2 -1600000 0 ok 29204\n4 0 1500000 slewing 70796\n"
  })
}

// --- Stalls ---

test "an axis that can't turn a step between samples gets a warning that says so" with scenarios {
  track_text = """
    0.000 0 1570796
    0.002 0 1570766
    0.004 0 1570736
    0.006 0 1570706
    0.010 0 1570646

    """
  with_tool(() => {
    command = "drive --x-rate 35000 --y-rate 35000 --step 100 --tolerance 71"
    expect run_command(command, input: track_text) == CommandResult {
      exit_code: 1,
      stdout: """
        0.000 0 0 ok 0
        0.002 0 0 ok 30
        0.004 0 0 slewing 60
        0.006 0 0 slewing 90
        0.010 0 100 slewing 50

        """,
      stderr: """
        warning: off target from 0.006 to 0.006: misses by up to 90
        warning: Y first stalls at 0.004: the samples are too close for it to turn one step
        5 samples, 1 off target

        """,
    }
  })
}

test "an axis can stall with a step of 1, and that doesn't change the exit code" with scenarios {
  track_text = """
    0 1570796 1570796
    0.5 1570796 1570796
    1.5 1570796 1570795
    2 1570796 1570793
    5 1570796 1570793

    """
  with_tool(() => {
    printed = run_command("drive --x-rate 1 --y-rate 1 --tolerance 5", input: track_text)
    expect printed == CommandResult {
      stdout: "0 0 0 ok 0\n0.5 0 0 ok 0\n1.5 1 0 ok 0\n2 1 0 slewing 2\n5 3 0 ok 0\n",
      stderr: "{stall_warning("X", "2")}5 samples, 0 off target\n",
    }
  })
}

test "X's stall is listed before Y's, and an axis that's at its last step has none" with scenarios {
  // Y is wanted at 2000, and then at 500. Only then does X have anywhere to go.
  track_text = "0 0 1568796\n0.01 0 1568796\n00.020 0 1570296\n0.03 1570796 1570296\n"
  with_tool(() => {
    command = "drive --x-rate 9000 --y-rate 9000 --y-limit 1060 --step 100 --tolerance 2000"
    expect run_command(command, input: track_text).stderr
      == "{stall_warning("X", "0.03")}{stall_warning("Y", "00.020")}4 samples, 0 off target\n"
  })
}

test "both axes' stalls come after the runs that are off target, with their times as written"
    with scenarios {
  track_text = """
    23:59:59 0 1570796
    23:59:59.01 0 1570496
    23:59:59.020 1570796 1570296
    23:59:59.5 1570796 1570296

    """
  with_tool(() => {
    command = "drive --x-rate 9000 --y-rate 9000 --step 100 --tolerance 400"
    expect run_command(command, input: track_text) == CommandResult {
      exit_code: 1,
      stdout: """
        23:59:59 0 0 ok 0
        23:59:59.01 0 0 slewing 300
        23:59:59.020 0 0 slewing 500
        23:59:59.5 500 0 ok 0

        """,
      stderr: """
        warning: off target from 23:59:59.020 to 23:59:59.020: misses by up to 500
        warning: X first stalls at 23:59:59.020: the samples are too close for it to turn one step
        warning: Y first stalls at 23:59:59.01: the samples are too close for it to turn one step
        4 samples, 1 off target

        """,
    }
  })
}
