// Samples side by side, one in each lane, so that vector instructions can work on them together.
must only panic explicitly

import masks
import ./angles { Target, right_angle }
import ./kernel { Axes }

// A set of lanes is the bits of a u64.
pub const lane_count = 64

pub type Lane = masks.Lane64
pub type Count = Int where 0 <= it <= lane_count
pub type LaneElevation = u32 where it <= right_angle
pub type LaneAngle = i32 where -right_angle <= it <= right_angle

// Only the first `count` lanes are samples. The rest are worked on too, and then ignored.
pub data TargetBlock {
  count: Count = 0,
  azimuths: [Int; lane_count] = [0; lane_count],
  elevations: [LaneElevation; lane_count] = [0; lane_count],
}

pub data AxesBlock {
  xs: [LaneAngle; lane_count] = [0; lane_count],
  ys: [LaneAngle; lane_count] = [0; lane_count],
}

pub fn TargetBlock.of(targets: [Target]) -> TargetBlock {
  require targets.size <= lane_count

  var block = TargetBlock { count: targets.size }
  for lane, target in targets { block.set(lane, target) }
  block
}

pub inline fn TargetBlock.at(self, lane: Lane) -> Target {
  Target { azimuth: @azimuths[lane], elevation: @elevations[lane] }
}

pub inline fn TargetBlock.set(edit self, lane: Lane, target: Target) {
  @azimuths[lane] = target.azimuth
  @elevations[lane] = u32(target.elevation)
}

pub inline fn AxesBlock.at(self, lane: Lane) -> Axes { Axes { x: @xs[lane], y: @ys[lane] } }

pub inline fn AxesBlock.set(edit self, lane: Lane, axes: Axes) {
  @xs[lane] = i32(axes.x)
  @ys[lane] = i32(axes.y)
}

// The set of the lowest `count` bits.
pub inline fn first_lanes(count: Count) -> u64 {
  claim every lane in 0..lane_count { has_bit(result, lane) == (lane < count) }

  if count == lane_count { u64.max_value() } else { (u64(1) << count) - 1 }
}

// Tests 16 lanes at a time, since numbers of 32 bits or more are slow to pack into one mask.
pub inline fn lanes_where(is_in: fn(Lane) -> Bool) -> u64 {
  claim every lane in 0..lane_count { has_bit(result, lane) == is_in(lane) }

  var lanes: u64 = 0
  for first in 0..lane_count by 16 {
    lanes |= u64(masks.bitmask_x16(offset => is_in(first + offset))) << first
  }

  lanes
}

// The first lane from `from` on that isn't in the set, or the count of lanes if there's none.
pub inline fn end_of_run(set: u64, from: Count) -> Count {
  claim from <= result and not has_bit(set, result)
  claim every lane in from..result { has_bit(set, lane) }

  if from == lane_count { from } else { masks.first_set_bit(~set & (u64.max_value() <<% from)) }
}

// Iterates over a set's lanes in order.
pub data Lanes { left: u64 }

pub inline fn lanes_in(set: u64) -> Lanes { Lanes { left: set } }

pub Lanes is Iterator {
  inline fn next(edit self) -> Lane? {
    if @left == 0 { return none }
    lane = masks.first_set_bit(@left)
    @left = masks.clear_first_set_bit(@left)
    lane
  }
}
