// A converted track: a row of axis angles for each sample, and the keyholes that it meets.
import ./accuracy
import ./kernel { AxisAngle, Axes }
import ./mount { Mount, Pointing }
import ./track { Sample }

// Consecutive flagged samples. Each peak is the angle that's furthest from zero on that axis.
data Keyhole { first_line: Int, last_line: Int, x_peak: AxisAngle, y_peak: AxisAngle }

pub type Plan {
  mount: Mount,
  pub readonly rows: List<u8> = [],
  pub readonly sample_count: Int = 0,
  pub readonly flagged_count: Int = 0,
  worst_error: F64 = 0.0,
  keyholes: List<Keyhole> = [],
  is_in_keyhole: Bool = false,
}

pub fn Plan.new(mount: Mount) -> Plan { Plan { mount } }

pub fn Plan.add(edit self, line_number: Int, sample: Sample) {
  // No row is written until its angles have passed the check against the reference.
  claim before write_row(_, _, written) {
    accuracy.check(sample.target, old @mount.lower_axis, written.axes) returned _
  }

  // Its angles and its flag are the mount's answer for this sample.
  claim before write_row(_, _, written) { written == (old @mount).point_at(sample.target) }
  claim if succeeds { write_row.calls.size == 1 }

  pointing = @mount.point_at(sample.target)
  error = accuracy.check(sample.target, @mount.lower_axis, pointing.axes)
  write_row(edit @rows, sample.time, pointing)

  @sample_count += 1
  @worst_error = @worst_error.max_ignoring_nan(error)
  is_flagged = pointing.flag is not :ok
  if is_flagged { @add_to_keyhole(line_number, pointing.axes) }
  @is_in_keyhole = is_flagged
}

fn write_row(edit rows: List<u8>, time: Str?, pointing: Pointing) {
  if time is some(label) {
    rows.extend(label)
    rows.push(' ')
  }

  rows.extend_number(pointing.axes.x, 10)
  rows.push(' ')
  rows.extend_number(pointing.axes.y, 10)
  rows.push(' ')
  rows.extend(pointing.flag.text)
  rows.push('\n')
}

fn Plan.add_to_keyhole(edit self, line_number: Int, axes: Axes) {
  @flagged_count += 1
  if @is_in_keyhole and edit @keyholes.last() is some(keyhole) {
    keyhole.last_line = line_number
    if axes.x.abs() > keyhole.x_peak.abs() { keyhole.x_peak = axes.x }
    if axes.y.abs() > keyhole.y_peak.abs() { keyhole.y_peak = axes.y }
  } else {
    @keyholes.push(Keyhole {
      first_line: line_number,
      last_line: line_number,
      x_peak: axes.x,
      y_peak: axes.y,
    })
  }
}

// A warning for each keyhole, and then a line about the whole track.
pub fn Plan.summary(self) -> Text {
  var text = ""
  for keyhole in @keyholes { text.add("warning: {keyhole.describe(@mount)}\n") }
  text.add("{@sample_count.with_noun("sample")}, {@flagged_count.with_commas()} flagged, ")
  text.add("largest error {@worst_error.to_fixed(3)} µrad")
  text
}

fn Keyhole.describe(self, mount: Mount) -> Text {
  lines = if @first_line == @last_line {
    "line {@first_line}"
  } else {
    "lines {@first_line}-{@last_line}"
  }

  var overruns = List<Text>()
  for (axis, peak, limit) in [("X", @x_peak, mount.x_limit), ("Y", @y_peak, mount.y_limit)] {
    if peak.abs() > limit { overruns.push("{axis} reaches {peak} (limit {limit})") }
  }

  "keyhole at {lines}: {overruns.join(", ")}"
}
