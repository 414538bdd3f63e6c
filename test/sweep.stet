// Tests what isn't proved of the kernels, at every elevation and at every azimuth in their tables.
import cores
import random
import /src/angles { LowerAxis, Target, right_angle }
import /src/block { TargetBlock, lane_count }
import /src/block_kernel
import /src/block_reference
import /src/kernel
import /src/reference

const azimuth_reach = 1 << 23
const stretch_size = 1 << 16

// Each steps through one angle, and draws the other.
table Sweep                        | step_count: Int {
  every_azimuth                    | 2 * azimuth_reach
  every_elevation                  | right_angle + 1
  every_elevation_beside_a_keyhole | right_angle + 1
  many_turns                       | 1 << 20
}

fn target_at(sweep: Sweep, step: Int, edit rng: random.Rng) -> Target {
  // Half of these are low down, where the keyholes are.
  elevation = rng.below(if rng.below(2) == 0 { 200_000 } else { right_angle + 1 })
  match sweep {
    :every_azimuth => Target { azimuth: step - azimuth_reach, elevation }
    :every_elevation => Target { azimuth: rng.below(4 * right_angle), elevation: step }
    :every_elevation_beside_a_keyhole => Target {
      azimuth: rng.below(5) * right_angle + rng.below(2_000) - 1_000,
      elevation: step,
    }
    :many_turns => Target { azimuth: rng.below(1 << 33) - (1 << 32), elevation }
  }
}

data Fault { rule: Text, target: Target, lower_axis: LowerAxis }

fn check_block(targets: TargetBlock, lower_axis: LowerAxis) {
  axes = block_kernel.convert(targets, lower_axis)
  estimates = block_kernel.estimate(targets, lower_axis)
  rough = block_reference.convert(targets, lower_axis)
  for lane in 0..targets.count {
    target = targets.at(lane)
    plain = kernel.plain_convert(target, lower_axis)
    exact = reference.convert(target, lower_axis)
    half_slack = block_reference.slack / 2.0
    for (rule, holds) in [
      ("accuracy", F64(plain.x).is_near(exact.x, 0.53) and F64(plain.y).is_near(exact.y, 0.53)),
      ("one sample's margins", kernel.margins_hold(target, lower_axis, spare: 2)),
      (
        "a block's margins",
        block_kernel.margins_hold(targets, estimates, lane, lower_axis, spare: 2),
      ),
      ("one sample's answer", kernel.convert(target, lower_axis) == plain),
      ("a block's answer", axes.at(lane) == plain),
      (
        "the block reference",
        rough.ys[lane].is_nan()
          or (rough.xs[lane].is_near(exact.x, half_slack)
            and rough.ys[lane].is_near(exact.y, half_slack)),
      ),
    ] {
      if not holds { fail Fault { rule, target, lower_axis } }
    }
  }
}

fn check_stretch(sweep: Sweep, first: Int) {
  var rng = random.new(u64(first))
  end = min(first + stretch_size, sweep.step_count)
  for start in first..end by lane_count {
    targets = TargetBlock.of(
      List.filled_by(min(end - start, lane_count), lane => target_at(sweep, start + lane, edit rng))
    )
    for lower_axis in LowerAxis.all { check_block(targets, lower_axis) }
  }
}

fn main() {
  for sweep in Sweep.all {
    firsts = List.filled_by(sweep.step_count.ceil_div(stretch_size), index => index * stretch_size)
    _ = cores.map(firsts, first => check_stretch(sweep, first))
  }
}
