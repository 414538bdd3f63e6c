import server/scenarios { CommandResult, run_command }
import ./command_line { default_limit }
import ./convert_model
import ./tool { refusal, with_tool }
import ./tracks

test "a track with keyholes is printed whole, with warnings" with scenarios {
  with_tool(() => {
    expect run_command("convert pass") == CommandResult {
      exit_code: 1,
      stdout: """
        12:00:00 0 1520796 keyhole-y
        12:03:00 0 570796 ok
        12:05:00 0 0 ok
        12:09:00 -1520796 0 keyhole-x

        """,
      stderr: """
        warning: keyhole at line 2: Y reaches 1520796 (limit 1483530)
        warning: keyhole at line 6: X reaches -1520796 (limit 1483530)
        4 samples, 2 flagged, largest error 0.327 µrad

        """,
    }
  })
}

test "a clear track on standard input exits with 0" with scenarios {
  with_tool(() => {
    expect run_command(each("convert", "convert -"), input: "0 1000000\r\n") == CommandResult {
      stdout: "0 570796 ok\n",
      stderr: "1 sample, 0 flagged, largest error 0.327 µrad\n",
    }
  })
}

test "convert takes any words as times, in any order, and any 64-bit azimuth" with scenarios {
  track_text = "set\t9223372036854775807 500000\r\nrise -1000000 1000000\r\nrise -9223372036854775808 1570796\r\n"
  with_tool(() => {
    expect run_command("convert --lower-axis east-west", input: track_text) == CommandResult {
      stdout: "set -1070793 3381 ok\nrise -333932 -471978 ok\nrise 0 0 ok\n",
      stderr: "3 samples, 0 flagged, largest error 0.421 µrad\n",
    }
  })
}

test "one warning covers a keyhole across comments, blank lines and changes of flag"
    with scenarios {
  track_text = "4712389 500000\n# still low\n\n0 600000\n200000 40000\n0 670796\n3141593 670795\n"
  with_tool(() => {
    command = "convert --x-limit 1000000 --y-limit 900000"
    expect run_command(command, input: track_text) == CommandResult {
      exit_code: 1,
      stdout: """
        -1070796 0 keyhole-x
        0 970796 keyhole-y
        1372010 1366888 keyhole-xy
        0 900000 ok
        0 -900001 keyhole-y

        """,
      stderr: """
        warning: keyhole at lines 1-5: X reaches 1372010 (limit 1000000), Y reaches 1366888 (limit 900000)
        warning: keyhole at line 7: Y reaches -900001 (limit 900000)
        5 samples, 4 flagged, largest error 0.437 µrad

        """,
    }
  })
}

test "X is 0 on the horizon at either end of the lower axis, and not just beside it"
    with scenarios {
  with_tool(() => {
    north_south = "0 0\n180 0\n-180 0\n540 0\n179.9999 0\n180 5\n"
    printed = run_command("convert --degrees", input: north_south)
    expect printed.exit_code == 1 and printed.stderr.contains("5 flagged")
    expect printed.stdout == """
      0 1570796 keyhole-y
      0 -1570796 keyhole-y
      0 -1570796 keyhole-y
      0 -1570796 keyhole-y
      1570796 -1570795 keyhole-xy
      -4 -1483530 ok

      """

    east_west = "1570796 0\n4712389 0\n-1570796 0\n1570797 0\n1570796 1\n3141593 0\n"
    turned = run_command("convert --lower-axis east-west --y-limit 1570796", input: east_west)
    expect turned.exit_code == 1
    expect turned.stdout == """
      0 1570796 ok
      0 -1570796 ok
      0 -1570796 ok
      1570796 1570796 keyhole-x
      -315854 1570795 ok
      1570796 0 keyhole-x

      """
  })
}

test "any track is printed as the plain model prints it" (seed: u64, unit: Unit) with scenarios {
  track_text = tracks.any_track(seed, unit)
  mount = Mount { lower_axis: :north_south, x_limit: default_limit, y_limit: default_limit }
  expected = convert_model.print(track_text, unit, mount)
  with_tool(() => {
    scenarios.write_file("track", track_text)
    printed =
      run_command(if unit is :degrees { "convert --degrees track" } else { "convert track" })
    if expected.rows.is_empty() {
      expect printed == refusal(expected.messages)
    } else {
      exit_code = u8(expected.rows.contains("keyhole"))
      expect printed
        == CommandResult { exit_code, stdout: expected.rows, stderr: "{expected.messages}\n" }
    }
  })
}
