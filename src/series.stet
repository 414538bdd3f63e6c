// One axis's angles, packed. A pass is smooth, so each angle is stored as its distance from the
// line through the two before it, in just as many bits as its block needs. The differences
// are taken modulo 2^32, and the sums that undo them are too.
import ./angles { right_angle }
import ./block { Count, LaneAngle, lane_count }

// A block with a width of n has n planes, each of which holds one bit of every lane.
pub type Series {
  start: Trend = Trend {},
  end: Trend = Trend {},
  widths: List<Width> = [],
  planes: List<u64> = [],
}

type Width = u8 where it <= 32

// The two values that came before. At the start they're made up, to lead straight into the series.
data Trend { earlier: i32 = 0, later: i32 = 0 }

pub fn Series.new() -> Series { Series {} }

// Only the last block may have fewer angles than lanes.
pub simd fn Series.add(edit self, angles: [LaneAngle; lane_count], count: Count) {
  if @widths.is_empty() {
    slope = if count > 1 { angles[1] - angles[0] } else { 0 }
    @start = Trend { earlier: angles[0] - 2 * slope, later: angles[0] - slope }
    @end = @start
  }

  var values = [i32(0); lane_count + 2]
  (values[0], values[1]) = (@end.earlier, @end.later)
  for lane in 0..lane_count { values[lane + 2] = angles[lane] }
  @end = Trend { earlier: values[lane_count], later: values[lane_count + 1] }

  // The lowest bit of a code is its sign.
  var codes = [u32(0); lane_count], all_bits: u32 = 0
  for lane in 0..lane_count {
    bend = (values[lane + 2] -% values[lane + 1]) -% (values[lane + 1] -% values[lane])
    codes[lane] = if i32(lane) < i32(count) { u32.wrap((bend <<% 1) ^ (bend >> 31)) } else { 0 }
    all_bits |= codes[lane]
  }

  width = 32 - all_bits.leading_zeros()
  @widths.push(u8(width))
  for bit in 0..width {
    probe = u32(1) << bit
    @planes.push(block.lanes_where(lane => (codes[lane] & probe) != 0))
  }
}

pub fn Series.trim(edit self) {
  @widths.shrink_to_fit()
  @planes.shrink_to_fit()
}

pub type Cursor { block_index: Size, plane_index: Size, last: i32, slope: i32 }

pub fn Series.cursor(self) -> Cursor {
  Cursor {
    block_index: 0,
    plane_index: 0,
    last: @start.later,
    slope: @start.later -% @start.earlier,
  }
}

// Returns the next block's angles. It needs the count that the block was added with.
pub inline fn Series.next(self, edit cursor: Cursor, count: Count) -> [LaneAngle; lane_count] {
  width = @widths.get(cursor.block_index) else panic("the block was added")
  if cursor.plane_index + width > @planes.size { panic("its planes were stored") }

  var codes = [u32(0); lane_count]
  for bit in 0..width {
    (plane, value) = (@planes[cursor.plane_index + bit], u32(1) << bit)
    for lane in 0..lane_count {
      codes[lane] |= if ((plane >> lane) & 1) != 0 { value } else { 0 }
    }
  }

  var values = [i32(0); lane_count]
  for lane in 0..lane_count { values[lane] = i32(codes[lane] >> 1) ^ -i32(codes[lane] & 1) }

  slopes = running_sums(values, cursor.slope)
  sums = running_sums(slopes, cursor.last)
  cursor.block_index += 1
  cursor.plane_index += width
  cursor.slope = slopes[lane_count - 1]
  cursor.last = sums[lane_count - 1]

  // The spare lanes of the last block run on in a straight line, so only they may leave the range.
  strays = block.lanes_where(lane => (sums[lane] < -right_angle) | (sums[lane] > right_angle))
  if (strays & block.first_lanes(count)) != 0 { panic("an angle comes back as it was stored") }

  var angles: [LaneAngle; lane_count] = [0; lane_count]
  for lane in 0..lane_count { angles[lane] = sums[lane].clamp(-right_angle, right_angle) }
  angles
}

// Each step doubles how far back a lane's sum reaches.
inline fn running_sums(values: [i32; lane_count], start: i32) -> [i32; lane_count] {
  var sums = [i32(0); lane_count], carried = start
  for first in 0..lane_count by 16 {
    var row = [i32(0); 16]
    for k in 0..16 { row[k] = values[first + k] }
    for step in 0..4 {
      var earlier = [i32(0); 16]
      for k in 0..16 {
        earlier[k] = if k >= 1 << step { row[k - (1 << step)] } else { 0 }
      }

      for k in 0..16 { row[k] +%= earlier[k] }
    }

    for k in 0..16 { sums[first + k] = row[k] +% carried }
    carried +%= row[15]
  }

  sums
}
