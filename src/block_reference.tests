import random
import ./tracks

// Returns how many of the targets it covered.
fn expect_near_plain(targets: [Target], lower_axis: LowerAxis) -> Int {
  var covered_count = 0
  for some_targets in targets.chunks(lane_count) {
    found = convert(TargetBlock.of(some_targets), lower_axis)
    for lane, target in some_targets {
      if found.ys[lane].is_nan() { continue }
      plain = reference.convert(target, lower_axis)
      expect found.xs[lane].is_near(plain.x, slack / 2.0)
      expect found.ys[lane].is_near(plain.y, slack / 2.0)
      covered_count += 1
    }
  }

  covered_count
}

test "any target is near the plain reference, or left to it" (targets: List<Target>) {
  _ = expect_near_plain(targets, each(LowerAxis.all))
}

test "nearly all of the sky is covered" {
  var rng = random.new(4)
  targets = List.filled_by(100_000, _ => tracks.any_target(edit rng))
  expect expect_near_plain(targets, each(LowerAxis.all)) > 99_990
}

test "it holds at the rim of a keyhole's center, after many turns too" {
  var targets = List<Target>()
  for quarters in [0, 1, 2, 3, -1, 7, 1366, -1367] {
    center = (F64(quarters) * quarter_turn[0]).to_int() else panic("it's small")
    for azimuth in center - 1_200..=center + 1_200 by 50 {
      for elevation in 0..=1_200 by 50 { targets.push(Target { azimuth, elevation }) }
    }
  }

  expect expect_near_plain(targets, each(LowerAxis.all)) > 5_000
}
