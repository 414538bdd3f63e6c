// Finds the stretches of a track in which an axis would pass its limit.
import ./block { AxesBlock }
import ./counts
import ./kernel { AxisAngle }
import ./runs { Run, Runs }
import ./scanner { SampleBlock }

// Consecutive flagged samples. Each peak is the angle that's furthest from zero on that axis.
pub data Keyhole { first_line: Size, last_line: Size, x_peak: AxisAngle, y_peak: AxisAngle }

pub Keyhole is Run {
  fn extend(edit self, take later: Keyhole) {
    @last_line = later.last_line
    if later.x_peak.abs() > @x_peak.abs() { @x_peak = later.x_peak }
    if later.y_peak.abs() > @y_peak.abs() { @y_peak = later.y_peak }
  }
}

// A piece's lines are numbered from its own first one.
pub fn Keyhole.after(self, lines_before: Size) -> Keyhole {
  Keyhole {
    ..self,
    first_line: counts.add(lines_before, @first_line),
    last_line: counts.add(lines_before, @last_line),
  }
}

// Adds a block's keyholes to those that were found before it. `flagged` is a set of its lanes.
pub simd fn add_block(
  edit found: Runs<Keyhole>,
  samples: SampleBlock,
  axes: AxesBlock,
  flagged: u64,
) {
  claim never panics

  count = samples.targets.count
  if count == 0 { return }

  if (flagged & 1) == 0 { found.add_gap() }

  // Each run of flagged lanes lasts until the next that's clear.
  for first in block.lanes_in(flagged & ~(flagged <<% 1)) {
    invariant every lane in 0..block.lane_count {
      has_bit(flagged, lane) or not has_bit(_rest.left, lane)
    }

    last = block.end_of_run(flagged, first) - 1
    found.add(Keyhole {
      first_line: samples.line_numbers[first],
      last_line: samples.line_numbers[last],
      x_peak: peak(axes.xs[first..=last]),
      y_peak: peak(axes.ys[first..=last]),
    })

    if last + 1 < count { found.add_gap() }
  }
}

// Returns the first of the angles that are furthest from zero.
inline fn peak(angles: [block.LaneAngle]) -> AxisAngle {
  require not angles.is_empty()
  claim angles.any(angle => angle == result) and angles.all(angle => angle.abs() <= result.abs())
  claim never panics

  var lowest: block.LaneAngle = 0, highest: block.LaneAngle = 0
  for index in 0..angles.size {
    invariant lowest <= 0 <= highest
      and every done in 0..index { lowest <= angles[done] <= highest }
    invariant (lowest == 0 or angles.has(lowest)) and (highest == 0 or angles.has(highest))

    lowest = min(lowest, angles[index])
    highest = max(highest, angles[index])
  }

  if highest != -lowest {
    return if highest > -lowest { highest } else { lowest }
  }

  angles.first_where(angle => angle.abs() == highest) else never
}
