import system { FakeDisk }
import tasks
import server/scenarios { CommandResult, run_command, start_command }
import ./changing_track { answers_as_it_changes }
import ./scanner { BadLine }

// Prints each piece of a file or of standard input, and then a bar. It exits with 2 at a piece with
// a '?', which is a bad line, and with 4 if the file has changed. A '!' is some other failure.
fn show_pieces() -> u8 {
  args = Env.args()
  piece_size = PieceSize.of(args[0].to_int() else 0) else panic("the test gives a size")
  path: Path? = if args.size > 1 { "{args[1]}" } else { none }
  shown = fold(
    path,
    "",
    lines => lines.utf8_lossy(),
    (edit all, take piece) => {
      if piece.has('!') { fail Stopped { at: all.size } }
      if piece.has('?') { fail BadLine { line_number: 1, problem: :bad_columns } }
      if not piece.is_empty() { all.add("{piece}|") }
    },
    piece_size,
  ) catch e {
    return match e {
      BadLine(_) => 2
      io.Error(error) => if error.reason is :changed { 4 } else { 1 }
      Stopped(_) => 1
    }
  }

  io.write_stdout(shown) catch _ { return 3 }
  0
}

data Stopped { at: Int }

type Part = line_feed | letter | mark | long_run

table part_text(part: Part) -> Text {
  :line_feed => "\n"
  :letter    => "a"
  :mark      => "\u{feff}"
  :long_run  => "b".repeat(300)
}

fn unmarked(text: Str) -> Str {
  if text == "\u{feff}" { text } else { text.trim_prefix("\u{feff}") }
}

type SmallSize = Int where 1 <= it <= 400

test "the pieces are whole lines, which add up to the text" (parts: List<Part>, size: SmallSize)
    with scenarios {
  text = parts.first_items(30).map(part_text).join("")
  scenarios.run(show_pieces, autostart: false, files: [("track", text)], () => {
    for shown in [run_command("{size} track"), run_command("{size}", input: text)] {
      expect shown.exit_code == 0
      expect shown.stdout.replace("|", "") == unmarked(text)
      expect not shown.stdout.trim_suffix("|").replace("\n|", "").has('|')
    }
  })
}

test "so are those of a pipe, however its bytes arrive" (
  parts: List<Part>,
  size: SmallSize,
  burst: SmallSize,
) with scenarios {
  text = parts.first_items(30).map(part_text).join("")
  scenarios.run(show_pieces, autostart: false, () => {
    process = start_command("{size}")
    for bytes in text.bytes.chunks(burst) {
      process.type_bytes(bytes)
      _ = tasks.sleep(1ms)
    }

    process.close_input()
    expect process.wait_for_exit(1m) == 0
    expect process.stdout().replace("|", "") == unmarked(text)
    expect not process.stdout().trim_suffix("|").replace("\n|", "").has('|')
  })
}

test "whichever read fails or core runs first, it's the whole file in order or nothing"
    with scenarios {
  text = List.filled_by(8, index => "{index}\n").join("")
  scenarios.run(show_pieces, autostart: false, files: [("track", text)], () => {
    shown = simulate(only: [:error], () => run_command("3 track"))
    whole = "0\n1\n|2\n|3\n4\n|5\n|6\n7\n|"
    match shown.exit_code {
      0 => expect shown.stdout == whole
      1 => expect shown.stdout.is_empty()
      else =>
        expect shown.exit_code == 3 and whole.starts_with(shown.stdout) and shown.stdout != whole
    }
  })
}

test "a line belongs to the piece in which it begins" with scenarios {
  scenarios.run(
    show_pieces,
    autostart: false,
    files: [("track", "abc\nd\nefghijklm\nn\no")],
    () => {
      expect run_command("4 track") == CommandResult { stdout: "abc\n|d\nefghijklm\n|n\no|" }
    },
  )
}

test "a failure in any piece ends the whole fold" with scenarios {
  text = "{"a\n".repeat(each(0, 7, 60))}!\n{"a\n".repeat(each(0, 60))}"
  scenarios.run(show_pieces, autostart: false, files: [("track", text)], () => {
    expect run_command("4 track") == CommandResult { exit_code: 1 }
    expect run_command("4", input: text) == CommandResult { exit_code: 1 }
  })
}

test "a file that has become shorter is refused as changed"
    with Fs, Disk, FileInfo, FileControl = FakeDisk.new() {
  io.save("track", "1 2\n3 4\n")
  var buffer = List<u8>()
  expect read_lines(io.open("track"), 9, 4, 4, edit buffer) fails io.Error { reason: :changed, .. }
}

type LineSize = Int where 0 <= it <= 6
type TinySize = Int where 1 <= it <= 20
type Change = rewritten | replaced(List<LineSize>) | added_to(List<LineSize>) | cut_short

fn lines_of(letter: Str, sizes: [LineSize]) -> Text {
  sizes.first_items(4).map(size => "{letter.repeat(size)}\n").join("")
}

type Reading = whole(Text) | bad_line | changed | stopped

// Returns how it ends for a change before each of the file operations in turn. Answers that repeat
// are left out.
fn readings(before: Str, after: Str, piece_size: Int) -> List<Reading> {
  answers = answers_as_it_changes("{piece_size}", before, after)
  var found: List<Reading> = answers.map(shown => match shown.exit_code {
    0 => Reading.whole(shown.stdout.replace("|", ""))
    2 => :bad_line
    4 => :changed
    else => :stopped
  })

  found.dedup()
  found
}

fn reading_at_rest(text: Str) -> Reading {
  if text.has('?') { :bad_line } else { :whole(text) }
}

test "a file that changes in any way is called changed, unless that's before or after its reading" (
  sizes: List<LineSize>,
  change: Change,
  piece_size: TinySize,
  is_bad_before: Bool,
  is_bad_after: Bool,
) with scenarios {
  (old_letter, new_letter) =
    (if is_bad_before { "?" } else { "a" }, if is_bad_after { "?" } else { "b" })
  before = "{lines_of(old_letter, sizes)}a"
  after = match change {
    :rewritten => before.replace(old_letter, new_letter).replace("a", "b")
    :replaced(others) => lines_of(new_letter, others)
    :added_to(more) => "{before}a{lines_of(new_letter, more)}"
    :cut_short => before.first_bytes(before.size / 2)
  }

  scenarios.run(show_pieces, autostart: false, () => {
    expect readings(before, after, piece_size)
      == [reading_at_rest(after), :changed, reading_at_rest(before)]
  })
}

// So a disagreement with the reference keeps its own exit code.
test "a change doesn't hide a failure that's no fault of the file's" with scenarios {
  scenarios.run(show_pieces, autostart: false, () => {
    expect readings("!\na\n", "!\nb\n", each(1, 20)) == [:stopped]
  })
}
