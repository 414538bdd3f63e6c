import random
import ./angles { Elevation, Target }
import ./tracks

fn expect_plain_answers(targets: [Target], lower_axis: LowerAxis) {
  for some_targets in targets.chunks(lane_count) {
    axes = convert(TargetBlock.of(some_targets), lower_axis)
    for lane, target in some_targets {
      expect axes.at(lane) == kernel.plain_convert(target, lower_axis)
    }
  }
}

test "any targets get the plain answers" (targets: List<Target>, lower_axis: LowerAxis) {
  expect_plain_answers(targets, lower_axis)
}

// A margin that's too narrow only changes one answer in thousands, so look at the margin itself.
test "an estimate stays two units inside its margin, and settles most lanes" {
  lower_axis = each(LowerAxis.all)
  var rng = random.new(3), settled_count = 0
  for _ in 0..1_500 {
    targets = List.filled_by(lane_count, _ => tracks.any_target(edit rng))
    expect_plain_answers(targets, lower_axis)
    targets_block = TargetBlock.of(targets)
    found = estimate(targets_block, lower_axis)
    for lane in 0..lane_count {
      if found.x_margins[lane] >= 512 { continue }
      expect found.quarters[lane] != unknown_quarter and found.y_margins[lane] < 512
      expect margins_hold(targets_block, found, lane, lower_axis, spare: 2)
      settled_count += Int(not is_near_half(found.x_sizes[lane], found.x_margins[lane]))
    }
  }

  expect settled_count > 85_000
}

// These are where a sine reaches 0 or 1, a ratio reaches 1, or an azimuth outgrows 32 bits.
test "the ends of the curves get the plain answers" {
  elevations: List<Elevation> = [0, 1, 2, 62_500, 615_480, 785_398, right_angle - 1, right_angle]
  var targets = List<Target>()
  for center in List.filled_by(9, eighths => eighths * 785_398) + [1 << 31, 1 << 32] {
    for azimuth in center - 40..=center + 40 {
      for elevation in elevations {
        targets.extend([Target { azimuth, elevation }, Target { azimuth: -azimuth, elevation }])
      }
    }
  }

  expect_plain_answers(targets, each(LowerAxis.all))
}

test "the zenith converts to zero in every lane" (azimuth: Int, lower_axis: LowerAxis) {
  zeniths = List.filled_by(lane_count, lane => {
    Target { azimuth: azimuth >> lane, elevation: right_angle }
  })

  expect convert(TargetBlock.of(zeniths), lower_axis) == AxesBlock {}
}
