// Compares the quick rounding of degrees with the plain parser, on both sides of every point where
// an angle starts to round to the next microradian. Both only rise between those points.
import cores
import /src/angles { right_angle }
import /src/scanner { Scanner, Tally }
import /src/track { Parser }

const microradians_per_turn = 6_283_185
const steps_per_degree = 100_000_000
const stretch_size = 4096

// Returns an angle at one end of a step of 1e-8 degrees. The quick reading only sees the step.
fn degrees_text(step: Int, is_at_top: Bool) -> Text {
  (sign, size) = if step < 0 { ("-", -1 - step) } else { ("", step) }
  rest = if is_at_top == (step >= 0) { "999999" } else { "000000" }
  "{sign}{size / steps_per_degree}.{(size % steps_per_degree).zero_pad(8)}{rest}"
}

// Returns the last step that starts short of this many microradians and a half.
fn step_before_half(microradians: Int) -> Int {
  (((F64(microradians) + 0.5) / 1e6).to_degrees() * F64(steps_per_degree)).floor().to_int()
    else panic("it's within a turn")
}

data Mismatch { line: Text }

fn compare(text: Str) {
  var scanner = Scanner(:degrees)
  var parser = Parser(:degrees)
  var lines = text.split('\n')
  var tally = Tally()
  while scanner.advance(text) {
    for lane in 0..scanner.samples.targets.count {
      line = lines.next() else panic("each sample has a line")
      if parser.parse(line)?.target != scanner.samples.targets.at(lane) { fail Mismatch { line } }
    }
  }

  tally.append(scanner.tally)
  if tally.sample_count != text.count("\n") { panic("each line is a sample") }
}

// The other angle is 0, since any doubt about it would send the line to the plain parser.
fn check_stretch(first: Int) {
  turns = [0, -1, 0, 26, 0, -27][first / stretch_size % 6]
  var azimuths = "", elevations = ""
  for microradians in first..min(first + stretch_size, microradians_per_turn) {
    for offset in -1..=1 {
      (step, is_at_top) = (step_before_half(microradians) + offset, offset <= 0)
      azimuths.add("{degrees_text(step + turns * 360 * steps_per_degree, is_at_top)} 0\n")
      if microradians < right_angle { elevations.add("0 {degrees_text(step, is_at_top)}\n") }
    }
  }

  compare(azimuths)
  compare(elevations)
}

fn main() {
  firsts =
    List.filled_by(microradians_per_turn.ceil_div(stretch_size), index => index * stretch_size)
  _ = cores.map(firsts, check_stretch)
}
