import random
import server/scenarios { CommandResult, run_command }
import ./tool { drive_in_degrees, refusal, with_tool }

type DigitCount = Int where 1 <= it <= 400

// Returns a whole number with that many digits.
fn any_number(seed: u64, digit_count: DigitCount) -> Text {
  var rng = random.new(seed), number = "{1 + rng.below(9)}"
  for _ in 1..digit_count { number.add_int(rng.below(10)) }
  number
}

fn over_half_a_turn(option: Str) -> CommandResult {
  refusal("{option}: a limit can't be over 180 degrees")
}

test "each option reaches the mount" with scenarios {
  with_tool(() => {
    expect run_command("convert --lower-axis east-west", input: "0 1000000\n").stdout
      == "-570796 0 ok\n"
    expect run_command("convert --x-limit 0 --y-limit 570796", input: "0 1000000\n").stdout
      == "0 570796 ok\n"
    expect run_command("convert --y-limit 570795", input: "0 1000000\n").stdout
      == "0 570796 keyhole-y\n"
    expect run_command("convert --degrees --x-limit 59.9", input: "90 30\n0 30\n77 90\n").stdout
      == "1047197 0 keyhole-x\n0 1047197 ok\n0 0 ok\n"
  })
}

test "bad options and missing tracks are refused" with scenarios {
  with_tool(() => {
    expect run_command("convert absent") == refusal("\"absent\": no such file or folder")
    expect run_command("convert", input: "# nothing\n") == refusal("the track has no samples")
    expect run_command("convert pass --x-limit -1")
      == refusal("--x-limit: a limit can't be negative")
    expect run_command("convert pass --degrees --y-limit far")
      == refusal("--y-limit: an angle isn't a number of degrees")
    expect run_command("convert pass --lower-axis up").exit_code == 2
  })
}

// --- Limits ---

test "a limit in the wrong unit is refused, and doesn't turn its flags off" with scenarios {
  with_tool(() => {
    expect run_command("convert --degrees --y-limit 1483530", input: "0 2\n0 45\n")
      == over_half_a_turn("--y-limit")
    expect run_command("convert --x-limit 3141594", input: "0 1000000\n")
      == over_half_a_turn("--x-limit")
  })
}

test "a huge negative limit isn't said to be over 180 degrees" with scenarios {
  with_tool(() => {
    expect run_command("convert pass --degrees --x-limit=-1e300")
      == refusal("--x-limit: an angle is too large")
    expect run_command("convert pass --degrees --x-limit=-1e999")
      == refusal("--x-limit: an angle isn't a number of degrees")
  })
}

test "a mount may travel past the horizon" with scenarios {
  with_tool(() => {
    printed = run_command("convert --degrees --x-limit 180 --y-limit 92", input: "90 0\n0 2\n")
    expect printed.exit_code == 0 and printed.stdout == "1570796 0 ok\n0 1535889 ok\n"
  })
}

test "a limit of any size is either applied, or refused for being over 180 degrees" (
  seed: u64,
  longest: DigitCount,
) with scenarios {
  // Each sample takes its axis to 88°.
  (option, sample) = each(("--x-limit", "90 2\n"), ("--y-limit", "0 2\n"))
  with_tool(() => {
    for digit_count in [1, 2, 3, 4, 7, 19, 20, longest] {
      limit = any_number(seed, digit_count)
      printed = run_command("convert --degrees {option} {limit}", input: sample)
      if limit.to_int() is some(degrees) and degrees <= 180 {
        expect printed.exit_code == u8(degrees < 88)
      } else {
        expect printed == over_half_a_turn(option)
      }

      // At the zenith, both axes are at zero.
      at_zenith = run_command("convert {option} {limit}", input: "0 1570796\n")
      if limit.to_int() is some(microradians) and microradians <= 3_141_593 {
        expect at_zenith.stdout == "0 0 ok\n"
      } else {
        expect at_zenith == over_half_a_turn(option)
      }
    }
  })
}

test "a limit is rounded to whole microradians before it's compared with 180 degrees"
    with scenarios {
  with_tool(() => {
    for limit in ["3141593", "180.00004 --degrees"] {
      expect run_command("convert --y-limit {limit}", input: "0 0\n").stdout == "0 1570796 ok\n"
    }

    for limit in ["3141594", "180.00005 --degrees", "1e300 --degrees", "1e999 --degrees"] {
      expect run_command("convert --y-limit {limit}", input: "0 0\n")
        == over_half_a_turn("--y-limit")
    }
  })
}

// --- Rates, the tolerance and the step ---

test "each refusal of a rate or a tolerance names its option" with scenarios {
  (others, option, noun) = each(
    ("--y-rate 2", "--x-rate", "a rate"),
    ("--x-rate 2", "--y-rate", "a rate"),
    ("--x-rate 2 --y-rate 2", "--tolerance", "a tolerance"),
  )

  command = "drive pass {others} {option}"
  with_tool(() => {
    expect run_command("{command} -1") == refusal("{option}: {noun} can't be negative")
    expect run_command("{command} fast --degrees")
      == refusal("{option}: an angle isn't a number of degrees")
    for amount in ["3141594", "180.00005 --degrees", "1e999 --degrees"] {
      expect run_command("{command} {amount}")
        == refusal("{option}: {noun} can't be over 180 degrees")
    }

    for amount in ["1", "3141593", "0.00003 --degrees", "180.00004 --degrees"] {
      expect run_command("drive {others} {option} {amount}", input: "0 0 45\n").stdout
        .starts_with("0 0 ")
    }
  })
}

test "both rates are required, and neither may round to 0" with scenarios {
  (other, option) = each(("--x-rate", "--y-rate"), ("--y-rate", "--x-rate"))
  with_tool(() => {
    for amount in ["0.00002", "0"] {
      expect run_command("drive --degrees {other} 2 {option} {amount}", input: "0 10 40\n1 10 41\n")
        == refusal("{option}: a rate can't round to 0 microradians a second")
    }

    missing = run_command("drive pass {other} 2")
    expect missing.exit_code == 2 and missing.stdout.is_empty() and missing.stderr.contains(option)
  })
}

test "a step that isn't a whole number from 1 to 100000 is refused" with scenarios {
  with_tool(() => {
    expect run_command("{drive_in_degrees} --step 0.01", input: "0 10 40\n")
      == refusal("--step has to be an integer (see --help)")
    for step in [0, 100_001, -100] {
      expect run_command(
        "drive --x-rate 30000 --y-rate 30000 --step {step}",
        input: "0 0 1000000\n",
      ) == refusal("--step must be 1 to 100000 (see --help)")
    }
  })
}

test "only drive takes a step" with scenarios {
  with_tool(() => {
    expect run_command("{each("convert", "bench")} pass --step 100")
      == refusal("unknown option --step (see --help)")
  })
}
