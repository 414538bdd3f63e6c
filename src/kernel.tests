import random
import ./accuracy
import ./angles { Elevation }
import ./block { TargetBlock }
import ./block_kernel
import ./reference
import ./tracks

// Rounding takes 0.5 of this. It's tighter than the 1 that we promise, so that drift shows early.
const expected_error = 0.53

fn is_accurate(azimuth: Int, elevation: Elevation) -> Bool {
  target = Target { azimuth, elevation }
  LowerAxis.all.all(lower_axis => {
    axes = convert(target, lower_axis)
    exact = reference.convert(target, lower_axis)
    (F64(axes.x) - exact.x).abs() <= expected_error
      and (F64(axes.y) - exact.y).abs() <= expected_error
  })
}

fn axes_at(azimuth: Int, elevation: Elevation, lower_axis: LowerAxis) -> (Int, Int) {
  axes = convert(Target { azimuth, elevation }, lower_axis)
  (axes.x, axes.y)
}

// North, east, south and west at 1 radian up, and then the northern horizon.
test axes_at {
  0, 1_000_000, :north_south         => (0, 570_796)
  1_570_796, 1_000_000, :north_south => (570_796, 0)
  3_141_593, 1_000_000, :north_south => (0, -570_796)
  4_712_389, 1_000_000, :north_south => (-570_796, 0)
  0, 1_000_000, :east_west           => (-570_796, 0)
  1_570_796, 1_000_000, :east_west   => (0, 570_796)
  0, 0, :north_south                 => (0, 1_570_796)
  0, 0, :east_west                   => (-1_570_796, 0)
}

test "any target is accurate" (azimuth: Int, elevation: Elevation) {
  expect is_accurate(azimuth, elevation)
}

test "targets all over the sky are accurate" {
  var rng = random.new(1)
  for _ in 0..100_000 {
    expect is_accurate(rng.below(14_000_000) - 7_000_000, rng.below(right_angle + 1))
  }
}

test "every target deep in a keyhole is accurate" {
  for quarters in -8..=8 {
    for offset in -30..=30 {
      for elevation in 0..=30 {
        expect is_accurate(quarters * right_angle + offset, elevation)
      }
    }
  }
}

// The convergents of a quarter turn in microradians, each nearer to a compass point than the last.
const near_compass_points = [
  76_969_020, 81_681_409, 158_650_429, 240_331_838, 4_003_959_837, 4_244_291_675, 8_248_251_512,
  730_090_424_731, 4_388_790_799_898, 22_674_044_424_221, 27_062_835_224_119, 49_736_879_648_340,
  325_484_113_114_159, 15_672_974_309_127_972, 15_998_458_422_242_131, 303_645_225_909_486_330,
  319_643_684_331_728_461, 1_582_219_963_236_400_174, 1_901_863_647_568_128_635,
]

test "the azimuths that come nearest to a keyhole's center are accurate" {
  for azimuth in near_compass_points {
    for multiple in -4..=4 {
      for offset in -1..=1 {
        for elevation in 0..=2 { expect is_accurate(azimuth * multiple + offset, elevation) }
      }
    }
  }
}

test "the ends of both ranges are accurate" {
  azimuth = each(Int.min_value(), -1, 0, 1, Int.max_value())
  expect is_accurate(azimuth, each(0, 1, right_angle - 1, right_angle))
}

// This uses the mount's geometry forward, and none of the reference's formulas.
test "a mount at those angles points at the target" (azimuth: u32, elevation: Elevation) {
  axes = convert(Target { azimuth, elevation }, :north_south)
  (x, y) = (F64(axes.x) / 1e6, F64(axes.y) / 1e6)
  (bearing, height) = (F64(azimuth) / 1e6, F64(elevation) / 1e6)
  expect (y.cos() * x.sin() - height.cos() * bearing.sin()).abs() < 1e-6
  expect (y.sin() - height.cos() * bearing.cos()).abs() < 1e-6
  expect (y.cos() * x.cos() - height.sin()).abs() < 1e-6
}

// A margin that's too narrow only changes one answer in thousands, so look at the margin itself.
test "an estimate stays two units inside its margin, and settles most targets" {
  lower_axis = each(LowerAxis.all)
  var rng = random.new(2), settled_count = 0
  for _ in 0..100_000 {
    target = tracks.any_target(edit rng)
    some((x, y)) = estimate.axes(target, lower_axis) else continue
    expect x.margin < 512 and y.margin < 512 and margins_hold(target, lower_axis, spare: 2)
    expect convert(target, lower_axis) == plain_convert(target, lower_axis)
    settled_count += Int(x.rounds_safely() and y.rounds_safely())
  }

  expect settled_count > 90_000
}

test "the estimate agrees at the compass points and at the ends of its tables" {
  lower_axis = each(LowerAxis.all)
  for center in [0, 1_570_796, 3_141_593, 4_712_389, 6_283_185, 7_853_982, 1 << 23] {
    for azimuth in center - 40..=center + 40 {
      for elevation in [0, 1, 62_000, 63_000, 785_398, right_angle - 1, right_angle] {
        for target in [Target { azimuth, elevation }, Target { azimuth: -azimuth, elevation }] {
          expect convert(target, lower_axis) == plain_convert(target, lower_axis)
        }
      }
    }
  }
}

// As many as fit in a 64-bit azimuth.
type QuarterTurns = Int where -5_871_781_006_564 <= it <= 5_871_781_006_564

// Just one whole azimuth is within half a microradian of a compass point. On the horizon, X is 0
// there if the lower axis points that way, and else a right angle, as it is to either side.
fn check_compass_point(quarters: QuarterTurns) {
  nearest = i128(quarters).mul_div(
    1_570_796_326_794_896_619_231_321_691_639_751_442,
    1_000_000_000_000_000_000_000_000_000_000,
    :half_even,
  ) else panic("it fits")

  for lower_axis in LowerAxis.all {
    is_end = (quarters % 2 == 0) == (lower_axis is :north_south)
    for offset in -1..=1 {
      target = Target { azimuth: Int(nearest) + offset, elevation: 0 }
      axes = convert(target, lower_axis)
      expect axes.x.abs() == if is_end and offset == 0 { 0 } else { right_angle }
      expect (reference.convert(target, lower_axis).x == 0.0) == (axes.x == 0)

      targets = TargetBlock.of([target])
      in_block = block_kernel.convert(targets, lower_axis)
      expect in_block.at(0) == axes
      expect accuracy.check_block(targets, lower_axis, in_block, 0.0) <= expected_error
      expect is_accurate(target.azimuth, 1)
    }
  }
}

test "in any turn, X is 0 on the horizon just at the ends of the lower axis" (
  quarters: QuarterTurns,
) {
  check_compass_point(quarters)
}

// These are all that come within 1e-12 of halfway between two azimuths. The first is 6e-15 from it.
const hardest_compass_points: List<QuarterTurns> = [
  3_530_546_262_388, 4_741_310_264_777, 2_319_782_259_999, 1_109_018_257_610, 101_745_744_779,
  1_312_509_747_168, 5_748_582_777_608, 2_523_273_749_557, 4_537_818_775_219, 3_734_037_751_946,
  3_327_054_772_830, 4_944_801_754_335, 2_116_290_770_441,
]

test "the kernel and the reference agree on the compass points that are hardest to round" {
  check_compass_point(each(hardest_compass_points) * each(1, -1))
}
