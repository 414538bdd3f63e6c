// One axis's angles, packed. A pass is smooth, so each angle is stored as its distance from the
// line through the two before it, in just as many bits as its block needs.
import masks
import ./angles { right_angle }
import ./block { Count, LaneAngle, lane_count }

// A block with a width of n has n planes, each of which holds one bit of every lane.
pub type Series {
  start: Trend = Trend {},
  end: Trend = Trend {},
  widths: List<Width> = [],
  planes: List<u64> = [],
}

type Width = u8 where it <= 32

// The two values that came before. At the start they're made up, to lead straight into the series.
data Trend { earlier: Value = 0, later: Value = 0 }

type Value = i32 where -5 * right_angle <= it <= 5 * right_angle

pub fn Series.new() -> Series { Series {} }

pub simd fn Series.add(edit self, angles: [LaneAngle; lane_count], count: Count) {
  if @widths.is_empty() {
    slope = if count > 1 { angles[1] - angles[0] } else { 0 }
    @start = Trend { earlier: angles[0] - 2 * slope, later: angles[0] - slope }
    @end = @start
  }

  var values: [Value; lane_count + 2] = [0; lane_count + 2]
  (values[0], values[1]) = (@end.earlier, @end.later)
  for lane in 0..lane_count { values[lane + 2] = angles[lane] }
  @end = Trend { earlier: values[count], later: values[count + 1] }

  // The lowest bit of a code is its sign.
  var codes = [u32(0); lane_count], all_bits: u32 = 0
  for lane in 0..lane_count {
    bend = values[lane + 2] - 2 * values[lane + 1] + values[lane]
    codes[lane] = if i32(lane) < i32(count) { u32.wrap((bend * 2) ^ (bend >> 31)) } else { 0 }
    all_bits |= codes[lane]
  }

  width = 32 - all_bits.leading_zeros()
  @widths.push(u8(width))
  for bit in 0..width {
    probe = u32(1) << bit
    @planes.push(masks.bitmask_x64(lane => (codes[lane] & probe) != 0))
  }
}

pub fn Series.trim(edit self) {
  @widths.shrink_to_fit()
  @planes.shrink_to_fit()
}

pub type Cursor { block_index: Size, plane_index: Size, last: i32, slope: i32 }

pub fn Series.cursor(self) -> Cursor {
  Cursor {
    block_index: 0,
    plane_index: 0,
    last: @start.later,
    slope: @start.later - @start.earlier,
  }
}

// Returns the next block's angles. It needs the count that the block was added with.
pub simd fn Series.next(self, edit cursor: Cursor, count: Count) -> [LaneAngle; lane_count] {
  width = @widths[cursor.block_index]
  var codes = [u32(0); lane_count]
  for bit in 0..width {
    (plane, value) = (@planes[cursor.plane_index + bit], u32(1) << bit)
    for lane in 0..lane_count {
      codes[lane] |= if ((plane >> lane) & 1) != 0 { value } else { 0 }
    }
  }

  var values = [i32(0); lane_count]
  for lane in 0..lane_count { values[lane] = i32(codes[lane] >> 1) ^ -i32(codes[lane] & 1) }

  var last = Int(cursor.last), slope = Int(cursor.slope)
  for lane in 0..count {
    slope += values[lane]
    last += slope
    values[lane] = i32(last)
  }

  cursor = Cursor {
    block_index: cursor.block_index + 1,
    plane_index: cursor.plane_index + width,
    last: i32(last),
    slope: i32(slope),
  }

  var angles: [LaneAngle; lane_count] = [0; lane_count]
  for lane in 0..lane_count { angles[lane] = values[lane] }
  angles
}
