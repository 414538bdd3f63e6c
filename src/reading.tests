// Which tracks the commands refuse, and why.
import sim
import server/scenarios { CommandResult, run_command }
import ./angles { Target }
import ./changing_track { answers_as_it_changes }
import ./tool { cut_short_at, drive_in_degrees, refusal, with_tool }

table Line   | text: Str {
  blank      | ""
  comment    | "# 0 50000"
  clear      | "0 1000000"
  commented  | "0 1200000 # rising"
  in_keyhole | " 0 50000"
}

table Ending | text: Str {
  lf         | "\n"
  cr_lf      | "\r\n"
  cr_cr_lf   | "\r\r\n"
  cr         | "\r"
}

fn joined_at(line_number: Int) -> CommandResult {
  refusal("line {line_number}: a comment has no blank before it, so the line may be cut short")
}

fn stray_mark_at(line_number: Int) -> CommandResult {
  refusal("line {line_number}: a byte-order mark can only be at the very start of a track")
}

// Its lines are long, so that a few of them fill several pieces.
fn long_track(first_time: Int, line_count: Int) -> Text {
  List.filled_by(line_count, index => "{first_time + index} 0 9 #{" ".repeat(100_000)}\n").join("")
}

// --- Bad lines ---

test "a bad line anywhere means that no row is printed" with scenarios {
  with_tool(() => {
    expect run_command("convert", input: "0 1000000\n# setting\n0 -5\n0 7\n")
      == refusal("line 3: the elevation is below the horizon")
  })
}

test "a sample that has lost its time is reported before a later bad line" with scenarios {
  with_tool(() => {
    expect run_command("convert --degrees", input: "12:00:00 10 44\n\n12 45\n12:00:02 10 91\n")
      == refusal("line 3: either every sample has a time, or none has")
  })
}

// --- Line endings ---

test "a comment doesn't swallow the samples after a carriage return" with scenarios {
  with_tool(() => {
    expect run_command("convert", input: "0 1000000 # rising\r0 50000\r0 40000\r\n")
      == refusal("line 1: a line ends in a carriage return with no line feed")
  })
}

test "a later line's comment doesn't swallow a sample either" with scenarios {
  with_tool(() => {
    expect run_command("convert --degrees", input: "10 44\n10 45 # rising\r10 46\n")
      == refusal("line 2: a line ends in a carriage return with no line feed")
  })
}

test "however its lines end, each sample gets its row or the track is refused" (
  lines: List<(Line, Ending)>,
) with scenarios {
  all_lines = [(Line.clear, Ending.lf)] + lines
  rows = all_lines.map(((line, _)) => match line {
    :blank | :comment => ""
    :clear => "0 570796 ok\n"
    :commented => "0 370796 ok\n"
    :in_keyhole => "0 1520796 keyhole-y\n"
  })

  text = all_lines.map(((line, ending)) => "{line.text}{ending.text}").join("")
  with_tool(() => {
    printed = run_command("convert", input: text)
    if printed.exit_code == 2 {
      expect printed.stdout.is_empty() and lines.any(((_, ending)) => ending is :cr)
    } else {
      expect printed.stdout == rows.join("")
    }
  })
}

// --- Tracks that are cut short ---

test "a track that stops in the middle of a line is refused" with scenarios {
  with_tool(() => {
    expect run_command("convert --degrees", input: "12:00:00 10 44\n12:00:01 10 4")
      == cut_short_at(2)

    scenarios.write_file("pass.txt", "12:00:00 10 44\n12:00:01 10 45\n# second pa")
    expect run_command("bench --degrees pass.txt") == cut_short_at(3)
  })
}

test "an empty track has no samples, but one that stops after its byte-order mark is cut short"
    with scenarios {
  command = each("convert -", "bench -")
  with_tool(() => {
    expect run_command(command, input: "") == refusal("the track has no samples")
    expect run_command(command, input: "\u{feff}\n") == refusal("the track has no samples")
    expect run_command(command, input: "\u{feff}") == cut_short_at(1)
  })
}

test "a bad line before the cut is still the one that's reported" with scenarios {
  with_tool(() => {
    expect run_command("convert --degrees", input: "10 -1\n10 4")
      == refusal("line 1: the elevation is below the horizon")
  })
}

test "wherever a line is cut, either command refuses the track by that line's number" (
  earlier: List<Line>,
  last: Line,
  has_returns: Bool,
) with scenarios {
  ending = if has_returns { "\r" } else { "" }
  whole_lines = earlier.map(line => "{line.text}{ending}\n").join("")
  last_line = "{last.text}{ending}"
  with_tool(() => {
    for size in 1..=last_line.size {
      text = "{whole_lines}{last_line.first_bytes(size)}"
      scenarios.write_file("track", text)
      for command in ["convert track", "convert -", "bench track", "bench -"] {
        expect run_command(command, input: text) == cut_short_at(earlier.size + 1)
      }
    }
  })
}

// --- Comments ---

test "a cut sample that runs into a comment is refused" with scenarios {
  with_tool(() => {
    expect run_command(drive_in_degrees, input: "0 10 44\n60 10 4# second pass\n3600 10 45\n")
      == joined_at(2)

    scenarios.write_file("joined.txt", "# first pass\n174533 767945\n174533 7853#\n174533 -1\n")
    expect run_command("convert joined.txt") == joined_at(3)
  })
}

test "a # may follow a blank or the opening byte-order mark, or be inside a comment"
    with scenarios {
  with_tool(() => {
    text = "\u{feff}#pass#1\n10 44\t#rising\n ## top\n10 45 #at 45#2\n"
    printed = run_command("convert --degrees", input: text)
    expect printed.exit_code == 0 and printed.stdout == "177917 787245 ok\n171934 770319 ok\n"
  })
}

// The lines around it have its shape, so that the scanner's fast path sees it too.
test "wherever a sample is cut and a comment is added to it, every command refuses that line" (
  target: Target,
  earlier_count: u8,
  has_mark: Bool,
) with scenarios {
  lines = List.filled_by(Int(earlier_count) + 9, index => {
    "{index.zero_pad(3)}.5 {target.azimuth} {target.elevation}\n"
  })

  (earlier, later) = (lines[..earlier_count].join(""), lines[Int(earlier_count) + 1..].join(""))
  line = lines[earlier_count].trim_end()
  comment = if has_mark { "\u{feff}# second pass" } else { "#" }
  with_tool(() => {
    for size in 1..=line.size {
      if line[size - 1] == ' ' { continue }
      text = "{earlier}{line.first_bytes(size)}{comment}\n{later}"
      for command in ["convert", "bench -", "drive --x-rate 9 --y-rate 9"] {
        expect run_command(command, input: text) == joined_at(Int(earlier_count) + 1)
      }
    }
  })
}

// --- Byte-order marks ---

test "two tracks that were joined with their byte-order marks are refused" with scenarios {
  with_tool(() => {
    scenarios.write_file("joined.txt", "\u{feff}12:00:00 10 44\n\u{feff}12:00:01 10 45\n")
    expect run_command("convert --degrees joined.txt") == stray_mark_at(2)
  })
}

test "a byte-order mark may start a track, or be in a comment" with scenarios {
  with_tool(() => {
    text = "\u{feff}12:00:00 10 44 # from \u{feff}plan A\r\n12:00:01 10 45\r\n"
    scenarios.write_file("pass.txt", text)
    printed = run_command("convert --degrees pass.txt")
    expect printed.exit_code == 0
    expect printed.stdout == "12:00:00 177917 787245 ok\n12:00:01 171934 770319 ok\n"
  })
}

test "wherever else a byte-order mark is put, either command refuses its line" (
  lines: List<Line>,
  has_times: Bool,
  starts_with_mark: Bool,
) with scenarios {
  var text = if starts_with_mark { "\u{feff}" } else { "" }
  start = text.size
  for line in lines.first_items(2) + [Line.commented] {
    if has_times and line is not :blank | :comment { text.add("t1 ") }
    text.add("{line.text}\n")
  }

  with_tool(() => {
    unmarked = run_command("convert", input: text)
    expect unmarked.exit_code <= 1
    for at in start..text.size {
      (before, after) = (text[..at], text[at..])
      marked = "{before}\u{feff}{after}"
      scenarios.write_file("track", marked)
      is_in_comment = before.split('\n').last()?.has('#') else false
      if at == 0 or is_in_comment {
        expect run_command("convert track") == unmarked
      } else {
        for command in ["convert track", "bench -"] {
          expect run_command(command, input: marked) == stray_mark_at(before.count("\n") + 1)
        }
      }
    }
  })
}

// --- Files that change ---

test "a track that's planned again while it's read isn't cut to its old size" with scenarios {
  with_tool(() => {
    scenarios.write_file("track", "0 1000000\n")
    (printed, _) = sim.pause_at_file_operation(
      each(1..=8),
      1m,
      () => run_command("convert track"),
      _ => scenarios.write_file("track", "100 1200000\n"),
    )

    expect printed.stdout is "0 570796 ok\n" | "39 370796 ok\n"
      or printed == refusal("\"track\": it has changed since it was read")
  })
}

test "a good track that's overwritten or cut as it's read is reported as changed" with scenarios {
  command = each("convert", "drive --x-rate 9 --y-rate 9")
  after = each(long_track(10, 6), long_track(20, 2))
  with_tool(() => {
    answers = answers_as_it_changes(command, long_track(20, 6), after)
    expect answers.filter(answer => answer.exit_code == 2)
      == [refusal("\"track\": it has changed since it was read")]
  })
}
