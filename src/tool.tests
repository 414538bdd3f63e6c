// Runs the real main on a simulated machine, for the tests of whole commands.
import server/scenarios { CommandResult }
import ./main

const pass = """
  # time azimuth elevation
  12:00:00 0 50000
  12:03:00 0 1000000

  12:05:00 2000000 1570796
  12:09:00 4712389 50000

  """

pub const drive_in_degrees = "drive --degrees --x-rate 2 --y-rate 2"

pub fn with_tool(scene: fn()) {
  scenarios.run(main.main, autostart: false, files: [("pass", pass)], scene)
}

pub fn refusal(message: Str) -> CommandResult {
  CommandResult { exit_code: 2, stderr: "xymount: {message}\n" }
}

pub fn cut_short_at(line_number: Int) -> CommandResult {
  refusal("line {line_number}: the last line has no line feed, so the track may be cut short")
}
