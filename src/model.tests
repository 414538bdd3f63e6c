// A plain version of `convert`, which takes a track a line at a time, and tracks to try it on.
import random
import ./accuracy
import ./angles { Target, right_angle }
import ./kernel { Axes }
import ./mount { Mount }
import ./reference { Vector }
import ./steps { Pose }
import ./track { Unit }

// What `convert` prints: its rows and summary, or else no rows and why.
pub data Printed { rows: Text, messages: Text }

data Flagged { line_number: Int, axes: Axes }

pub fn convert(text: [u8], unit: Unit, mount: Mount) -> Printed {
  var parser = track.Parser(unit), rows = "", sample_count = 0, worst_error = 0.0
  var runs: List<List<Flagged>> = [[]]
  lines = (text.strip_prefix("\u{feff}") else text).split('\n').list()
  for index, line in lines[..lines.size - 1] {
    parsed = parser.parse(line) catch problem {
      return Printed { rows: "", messages: "line {index + 1}: {problem.message}" }
    }

    sample = parsed else continue
    axes = kernel.plain_convert(sample.target, mount.lower_axis)
    error = accuracy.check(sample.target, mount.lower_axis, axes) catch e { panic("{e.message()}") }
    worst_error = worst_error.max_ignoring_nan(error)
    sample_count += 1

    past = (if axes.x.abs() > mount.x_limit { "x" } else { "" })
      + (if axes.y.abs() > mount.y_limit { "y" } else { "" })
    if sample.time is some(time) { rows.add("{time} ") }
    if past.is_empty() {
      rows.add("{axes.x} {axes.y} ok\n")
      runs.push([])
    } else {
      rows.add("{axes.x} {axes.y} keyhole-{past}\n")
      runs[runs.size - 1].push(Flagged { line_number: index + 1, axes })
    }
  }

  if not text.is_empty() and text.last() != '\n' {
    reason = "the last line has no line feed, so the track may be cut short"
    return Printed { rows: "", messages: "line {lines.size}: {reason}" }
  }

  if sample_count == 0 {
    return Printed { rows: "", messages: "the track has no samples" }
  }

  warnings = runs.filter(run => not run.is_empty()).map(run => warning(run, mount)).join("")
  counts = "{sample_count.with_noun("sample")}, {runs.sum(run => run.size).with_commas()} flagged"
  Printed { rows, messages: "{warnings}{counts}, largest error {worst_error.to_fixed(3)} µrad" }
}

fn warning(run: [Flagged], mount: Mount) -> Text {
  (first, last) = (run[0].line_number, run[run.size - 1].line_number)
  var x = 0, y = 0, overruns = List<Text>()
  for flagged in run {
    if flagged.axes.x.abs() > x.abs() { x = flagged.axes.x }
    if flagged.axes.y.abs() > y.abs() { y = flagged.axes.y }
  }

  if x.abs() > mount.x_limit { overruns.push("X reaches {x} (limit {mount.x_limit})") }
  if y.abs() > mount.y_limit { overruns.push("Y reaches {y} (limit {mount.y_limit})") }
  lines = if first == last { "line {first}" } else { "lines {first}-{last}" }
  "warning: keyhole at {lines}: {overruns.join(", ")}\n"
}

// The angle between two beams in microradians, from the chords between their unit vectors.
pub fn angle_between(a: Pose, b: Axes) -> F64 {
  (u, v) = (beam_of(a.x, a.y), beam_of(b.x, b.y))
  length_of(u - v).atan2(length_of(u + v)) * 2e6
}

fn beam_of(x_angle: Int, y_angle: Int) -> Vector {
  (x, y) = (F64(x_angle) / 1e6, F64(y_angle) / 1e6)
  Vector { east: y.cos() * x.sin(), north: y.sin(), up: y.cos() * x.cos() }
}

fn length_of(v: Vector) -> F64 { (v.east * v.east + v.north * v.north + v.up * v.up).sqrt() }

// Half are anywhere in the sky, and half are around the keyholes, where the margins are widest.
pub fn any_target(edit rng: random.Rng) -> Target {
  if rng.below(2) == 0 {
    Target { azimuth: rng.below(17_000_000) - 8_500_000, elevation: rng.below(right_angle + 1) }
  } else {
    compass_point = (rng.below(11) - 5) * right_angle
    Target { azimuth: compass_point + rng.below(400_000) - 200_000, elevation: rng.below(200_000) }
  }
}

// Returns stretches of smooth or jumping samples, each in a style of its own. In one track of
// three, a few bytes are then damaged.
pub fn any_track(seed: u64, unit: Unit) -> List<u8> {
  var rng = random.new(seed), text = if rng.below(8) == 0 { "\u{feff}" } else { "" }
  has_times = rng.below(4) > 0
  for _ in 0..1 + rng.below(4) { add_stretch(edit text, edit rng, unit, has_times) }

  var bytes = text.into_bytes()
  if rng.below(12) == 0 { bytes.pop() }
  if rng.below(3) == 0 and not bytes.is_empty() {
    damage = concat(["\n \t\r#.-+e09:/~\u{7f}\u{0}\u{b}\u{c}", [0xff]])
    for _ in 0..1 + rng.below(3) {
      bytes[rng.below(bytes.size)] = damage[rng.below(damage.size)]
    }
  }

  bytes
}

fn add_stretch(edit text: Text, edit rng: random.Rng, unit: Unit, has_times: Bool) {
  indent = one_of(edit rng, ["", "", "", "  "])
  gap = one_of(edit rng, [" ", " ", "\t", "   "])
  ending = one_of(edit rng, ["\n", "\n", "\n", "\r\n", " \n", " # note\n", "\n\n"])
  (clock_style, tick) = (rng.below(6), one_of(edit rng, [10, 10, 50, 25, 1000, 1, 0]))
  places = one_of(edit rng, [5, 5, 0, 1, 6, 8, 9, 14])
  turns = one_of(edit rng, [0, 0, 0, -1, 1, -3, 500, 1 << 35])
  noise = one_of(edit rng, [1, 1, 3, 1000, 1_000_000])

  var azimuth = turns * 6_283_185 + rng.below(4) * right_angle + rng.below(300_000) - 150_000
  var elevation = one_of(edit rng, [0, 80_000, 700_000, right_angle - 2_000])
  var ms = rng.below(200_000)
  (turning, rising) = (rng.below(400) - 200, rng.below(400) - 200)
  for _ in 0..rng.below(200) {
    text.add(indent)
    if has_times { text.add("{time_text(ms, clock_style)}{gap}") }
    text.add(
      "{angle_text(azimuth, unit, places)}{gap}{angle_text(elevation, unit, places)}{ending}"
    )
    azimuth += turning + rng.below(noise) - noise / 2
    elevation = (elevation + rising + rng.below(noise) - noise / 2).clamp(0, right_angle)
    ms += tick
  }
}

pub fn one_of<T: Copy>(edit rng: random.Rng, choices: [T]) -> T { choices[rng.below(choices.size)] }

fn time_text(ms: Int, style: Int) -> Text {
  clock = "12:{(ms / 60_000).zero_pad(2)}:{(ms / 1000 % 60).zero_pad(2)}.{(ms % 1000).zero_pad(3)}"
  match style {
    0 => "{ms}"
    1 => "é{clock}"
    2 => "a-rather-long-name-for-a-pass/{clock}Z"
    else => "2027-01-07T{clock}"
  }
}

pub fn angle_text(microradians: Int, unit: Unit, places: Int) -> Text {
  match unit {
    :microradians => "{microradians}"
    :degrees => (F64(microradians) / 1e6).to_degrees().to_fixed(places)
  }
}
