// A plain version of `drive`, which takes a track a line at a time.
import ./angles { LowerAxis }
import ./beam { Tolerance }
import ./convert_model { Printed }
import ./drive { Drive }
import ./kernel { Axes }
import ./reference { Vector }
import ./steps { Pose }
import ./track { Unit }

data Sample { time: Text, microseconds: Int, wanted: Axes }
data Miss { time: Text, size: Int }

// A refusal gives only its line, and not the reason, which other tests check.
pub fn print(text: [u8], unit: Unit, drive: Drive, tolerance: Tolerance) -> Printed {
  samples = read_samples(text, unit, drive.mount.lower_axis) catch e {
    return Printed { rows: "", messages: "line {e.line_number}: " }
  }

  if samples.is_empty() {
    return Printed { rows: "", messages: "the track has no samples" }
  }

  var rows = "", x = 0, y = 0, runs: List<List<Miss>> = [[]]
  var x_stalls = List<Text>(), y_stalls = List<Text>()
  for index, Sample { time, microseconds, wanted } in samples {
    x_goal = min(max(wanted.x, -drive.mount.x_limit), drive.mount.x_limit)
    y_goal = min(max(wanted.y, -drive.mount.y_limit), drive.mount.y_limit)
    elapsed: Int? = if index == 0 { none } else { microseconds - samples[index - 1].microseconds }
    x = next_angle(x, x_goal, drive.mount.x_limit, drive.x_rate, elapsed, drive.step)
    y = next_angle(y, y_goal, drive.mount.y_limit, drive.y_rate, elapsed, drive.step)
    if stalls(x, x_goal, drive.mount.x_limit, drive.x_rate, elapsed, drive.step) {
      x_stalls.push(time)
    }

    if stalls(y, y_goal, drive.mount.y_limit, drive.y_rate, elapsed, drive.step) {
      y_stalls.push(time)
    }

    is_held = (x_goal, y_goal) != (wanted.x, wanted.y)
    is_there = (x, y) == (rounded(wanted.x, drive.step), rounded(wanted.y, drive.step))
    state = if is_held { "held" } else if is_there { "ok" } else { "slewing" }
    size = angle_between(Pose { x, y }, wanted).round().to_int() else panic("it's finite")
    rows.add("{time} {x} {y} {state} {size}\n")
    if size > tolerance { runs[runs.size - 1].push(Miss { time, size }) } else { runs.push([]) }
  }

  warnings = runs.filter(run => not run.is_empty()).map(run => warning(run)).join("")
    + stall_warning("X", x_stalls)
    + stall_warning("Y", y_stalls)
  counts = "{samples.size.with_noun("sample")}, {runs.sum(run => run.size).with_commas()}"
  Printed { rows, messages: "{warnings}{counts} off target" }
}

// It's worked out in microradians and then rounded, unless that would break the limit or the rate.
// Then it's rounded the other way.
fn next_angle(from: Int, goal: Int, limit: Int, rate: Int, elapsed: Int?, step: Int) -> Int {
  exact = if elapsed is some(time) { from + turn(goal - from, rate, time) } else { goal }
  nearest = rounded(exact, step)
  is_too_fast = elapsed is some(time) and turn(nearest - from, rate, time) != nearest - from
  if nearest.abs() > limit or is_too_fast {
    nearest + (exact - nearest).sign() * step
  } else {
    nearest
  }
}

// It isn't where it would be with all the time that it needs, and has no time for one step.
fn stalls(angle: Int, goal: Int, limit: Int, rate: Int, elapsed: Int?, step: Int) -> Bool {
  elapsed is some(time)
    and angle != next_angle(angle, goal, limit, rate, none, step)
    and turn(step, rate, time) < step
}

fn rounded(angle: Int, step: Int) -> Int {
  step * ((F64(angle) / F64(step)).round().to_int() else panic("it's finite"))
}

fn turn(distance: Int, rate: Int, elapsed: Int) -> Int {
  distance.sign() * Int(min(i128(distance.abs()), i128(rate) * i128(elapsed) / 1_000_000))
}

// The angle between two beams in microradians, from the chords between their unit vectors.
pub fn angle_between(a: Pose, b: Axes) -> F64 {
  (u, v) = (beam_of(a.x, a.y), beam_of(b.x, b.y))
  length_of(u - v).atan2(length_of(u + v)) * 2e6
}

fn beam_of(x_angle: Int, y_angle: Int) -> Vector {
  (x, y) = (F64(x_angle) / 1e6, F64(y_angle) / 1e6)
  Vector { east: y.cos() * x.sin(), north: y.sin(), up: y.cos() * x.cos() }
}

fn length_of(v: Vector) -> F64 { (v.east * v.east + v.north * v.north + v.up * v.up).sqrt() }

fn warning(run: [Miss]) -> Text {
  "warning: off target from {run[0].time} to {run[run.size - 1].time}: "
    + "misses by up to {run.map(miss => miss.size).max() else 0}\n"
}

fn stall_warning(axis: Str, times: [Text]) -> Text {
  first = times.first() else return ""
  "warning: {axis} first stalls at {first}: the samples are too close for it to turn one step\n"
}

data Refused { line_number: Int }

fn read_samples(text: [u8], unit: Unit, lower_axis: LowerAxis) -> List<Sample> {
  var parser = track.Parser(unit), samples = List<Sample>()
  lines = (text.strip_prefix("\u{feff}") else text).split('\n').list()
  for index, line in lines[..lines.size - 1] {
    refused = Refused { line_number: index + 1 }
    parsed = parser.parse(line) catch _ { fail refused }
    sample = parsed else continue
    time = sample.time else fail refused
    microseconds = microseconds_in(time) else fail refused
    if samples.last() is some(last)
        and (microseconds <= last.microseconds or form_of(time) != form_of(last.time)) {
      fail refused
    }

    wanted = kernel.plain_convert(sample.target, lower_axis)
    samples.push(Sample { time, microseconds, wanted })
  }

  if not text.is_empty() and text.last() != '\n' { fail Refused { line_number: lines.size } }
  samples
}

fn form_of(time: Str) -> (Bool, Bool) { (time.has(':'), time.has('T')) }

// Judges a time by its pattern, in which every digit is a 9.
fn microseconds_in(time: Str) -> Int? {
  (whole, rest) = (if time.has('T') { time.trim_suffix("Z") } else { time }).cut('.')
  decimals = rest else "0"
  if decimals.size > 6 or not is_digits(decimals) { return none }

  pattern = whole.bytes.map(byte => if byte.is_digit() { u8('9') } else { byte }).utf8_lossy()
  numbers = whole.split_in(ascii_set("-T:")).filter_map(part => part.to_int())
  seconds = match (pattern[..], numbers[..]) {
    ("99:99:99", [h, m, s]) => try clock_seconds(h, m, s)
    ("9999-99-99T99:99:99", [year, month, day, h, m, s]) =>
      86_400 * (try days_before(year, month, day)) + (try clock_seconds(h, m, s))
    (_, [number]) if is_digits(whole) and whole.size <= 12 => number
    else => return none
  }

  seconds * 1_000_000 + (try decimals.pad_end(6, '0').to_int())
}

fn is_digits(text: Str) -> Bool {
  not text.is_empty() and text.bytes.all(byte => byte.is_digit())
}

fn clock_seconds(h: Int, m: Int, s: Int) -> Int? {
  if h < 24 and m < 60 and s < 60 { h * 3_600 + m * 60 + s } else { none }
}

fn days_before(year: Int, month: Int, day: Int) -> Int? {
  is_leap = year % 400 == 0 or (year % 4 == 0 and year % 100 != 0)
  sizes = [31, 28 + Int(is_leap), 31, 30, 31, 30, 31, 31, 30, 31, 30, 31]
  if year < 1 or not (1 <= month <= 12) or not (1 <= day <= sizes[month - 1]) { return none }
  years = year - 1
  365 * years + years / 4 - years / 100 + years / 400 + sizes[..month - 1].sum() + day - 1
}
