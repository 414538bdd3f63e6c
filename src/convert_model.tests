// A plain version of `convert`, which takes a track a line at a time.
import ./accuracy
import ./kernel { Axes }
import ./mount { Mount }
import ./track { Unit }

// What `convert` prints: its rows and summary, or else no rows and why.
pub data Printed { rows: Text, messages: Text }

data Flagged { line_number: Int, axes: Axes }

pub fn print(text: [u8], unit: Unit, mount: Mount) -> Printed {
  var parser = track.Parser(unit), rows = "", sample_count = 0, worst_error = 0.0
  var runs: List<List<Flagged>> = [[]]
  lines = (text.strip_prefix("\u{feff}") else text).split('\n').list()
  for index, line in lines[..lines.size - 1] {
    parsed = parser.parse(line) catch problem {
      return Printed { rows: "", messages: "line {index + 1}: {problem.message}" }
    }

    sample = parsed else continue
    axes = kernel.plain_convert(sample.target, mount.lower_axis)
    error = accuracy.check(sample.target, mount.lower_axis, axes) catch e { panic("{e.message()}") }
    worst_error = worst_error.max_ignoring_nan(error)
    sample_count += 1

    past = (if axes.x.abs() > mount.x_limit { "x" } else { "" })
      + (if axes.y.abs() > mount.y_limit { "y" } else { "" })
    if sample.time is some(time) { rows.add("{time} ") }
    if past.is_empty() {
      rows.add("{axes.x} {axes.y} ok\n")
      runs.push([])
    } else {
      rows.add("{axes.x} {axes.y} keyhole-{past}\n")
      runs[runs.size - 1].push(Flagged { line_number: index + 1, axes })
    }
  }

  if not text.is_empty() and text.last() != '\n' {
    reason = "the last line has no line feed, so the track may be cut short"
    return Printed { rows: "", messages: "line {lines.size}: {reason}" }
  }

  if sample_count == 0 {
    return Printed { rows: "", messages: "the track has no samples" }
  }

  warnings = runs.filter(run => not run.is_empty()).map(run => warning(run, mount)).join("")
  counts = "{sample_count.with_noun("sample")}, {runs.sum(run => run.size).with_commas()} flagged"
  Printed { rows, messages: "{warnings}{counts}, largest error {worst_error.to_fixed(3)} µrad" }
}

fn warning(run: [Flagged], mount: Mount) -> Text {
  (first, last) = (run[0].line_number, run[run.size - 1].line_number)
  var x = 0, y = 0, overruns = List<Text>()
  for flagged in run {
    if flagged.axes.x.abs() > x.abs() { x = flagged.axes.x }
    if flagged.axes.y.abs() > y.abs() { y = flagged.axes.y }
  }

  if x.abs() > mount.x_limit { overruns.push("X reaches {x} (limit {mount.x_limit})") }
  if y.abs() > mount.y_limit { overruns.push("Y reaches {y} (limit {mount.y_limit})") }
  lines = if first == last { "line {first}" } else { "lines {first}-{last}" }
  "warning: keyhole at {lines}: {overruns.join(", ")}\n"
}
