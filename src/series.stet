// One axis's angles, packed. A pass is smooth, so each angle is stored as its distance from the
// line through the two before it, in just as many bits as its block needs.
part proofs/series

import ./angles { right_angle }
import ./block { Count, LaneAngle, lane_count }

// A block with a width of n has n planes, each of which holds one bit of every lane.
pub type Series {
  pub readonly angles: ProofOnly<List<LaneAngle>> = proof_only([]),
  start: Trend = Trend {},
  end: Trend = Trend {},
  widths: List<Width> = [],
  planes: List<u64> = [],
}
  // The planes hold exactly the angles that were added.
  claim @widths.size == (@angles.size + 63) / 64 and @planes.size == @widths.sum()
  claim every index in 0..@widths.size {
    holds_block(@start, @angles, index, planes_of(@widths, @planes, index))
  }
  claim if @angles.size % 64 == 0 {
    @end.earlier == angle_at(@start, @angles, @angles.size - 2)
      and @end.later == angle_at(@start, @angles, @angles.size - 1)
  }

type Width = u8 where it <= 32

// The two values that came before. At the start they're made up, to lead straight into the series.
data Trend { earlier: Value = 0, later: Value = 0 }

type Value = i32 where -5 * right_angle <= it <= 5 * right_angle

// The lowest bit of a code is its sign.
inline fn code_of(bend: i32) -> u32 {
  claim bend_of(result) == bend

  u32.wrap((bend <<% 1) ^ (bend >> 31))
}

inline fn bend_of(code: u32) -> i32 { i32(code >> 1) ^ -i32(code & 1) }

pub fn Series.new() -> Series {
  claim result.angles.is_empty()

  Series {}
}

pub fn Series.of(angles: [LaneAngle]) -> Series {
  claim result.angles == angles

  var series = Series()
  for first in 0..angles.size by lane_count {
    count = min(angles.size - first, lane_count)
    var lanes: [LaneAngle; lane_count] = [0; lane_count]
    lanes[..count].copy_from(angles[first..first + count])
    series.add(lanes, count)
  }

  series.trim()
  series
}

// Only the last block may have fewer angles than lanes.
pub simd fn Series.add(edit self, angles: [LaneAngle; lane_count], count: Count) {
  proved require @angles.size % lane_count == 0 and count > 0
  claim @angles == old @angles + angles[..count]

  if @widths.is_empty() {
    slope = if count > 1 { angles[1] - angles[0] } else { 0 }
    @start = Trend { earlier: angles[0] - 2 * slope, later: angles[0] - slope }
    @end = @start
  }

  var values: [Value; lane_count + 2] = [0; lane_count + 2]
  (values[0], values[1]) = (@end.earlier, @end.later)
  for lane in 0..lane_count { values[lane + 2] = angles[lane] }
  @end = Trend { earlier: values[lane_count], later: values[lane_count + 1] }

  var codes = [u32(0); lane_count]
  for lane in 0..lane_count {
    bend = (values[lane + 2] - values[lane + 1]) - (values[lane + 1] - values[lane])
    codes[lane] = if i32(lane) < i32(count) { code_of(bend) } else { 0 }
  }

  @widths.push(add_planes(edit @planes, codes))
  @angles = proof_only(@angles + angles[..count])
  prove every k in 0..count + 2 {
    values[k] == angle_at(@start, @angles, (old @angles).size + k - 2)
  }

  prove planes_of(@widths, @planes, (old @widths).size) == @planes[(old @planes).size..]
  prove holds_block(@start, @angles, (old @widths).size, @planes[(old @planes).size..])
  prove every index in 0..(old @widths).size {
    planes_of(@widths, @planes, index) == planes_of(old @widths, old @planes, index)
  }
}

// Returns how many planes the codes need.
inline fn add_planes(edit planes: List<u64>, codes: [u32; lane_count]) -> Width {
  claim planes.size == (old planes).size + result and planes[..(old planes).size] == old planes
  claim every lane in 0..lane_count { code_in(planes[(old planes).size..], lane) == codes[lane] }

  var all_bits: u32 = 0
  for lane in 0..lane_count { all_bits |= codes[lane] }

  width = 32 - all_bits.leading_zeros()
  for bit in 0..width {
    probe = u32(1) << bit
    planes.push(block.lanes_where(lane => (codes[lane] & probe) != 0))
    prove every lane in 0..lane_count {
      code_in(planes[(old planes).size..], lane) == low_bits(codes[lane], bit + 1)
    } by {
      next_bit(codes[lane], bit)
    }
  }

  prove every lane in 0..lane_count { low_bits(codes[lane], width) == codes[lane] } by {
    all_bits_kept(codes[lane], all_bits)
  }

  u8(width)
}

pub fn Series.trim(edit self) {
  claim @angles == old @angles

  @widths.shrink_to_fit()
  @planes.shrink_to_fit()
}

pub type Cursor { block_index: Size, plane_index: Size, last: i32, slope: i32 }

// How many angles come before the cursor.
pub spec fn Cursor.position(self) -> Int { lane_count * @block_index }

pub spec fn Series.is_valid_cursor(self, cursor: Cursor) -> Bool {
  position = cursor.position()
  cursor.block_index <= @widths.size
    and cursor.plane_index == @widths[..cursor.block_index].sum()
    and cursor.last == angle_at(@start, @angles, position - 1)
    and cursor.slope == cursor.last - angle_at(@start, @angles, position - 2)
}

pub fn Series.cursor(self) -> Cursor {
  claim @is_valid_cursor(result) and result.position() == 0

  Cursor {
    block_index: 0,
    plane_index: 0,
    last: @start.later,
    slope: @start.later - @start.earlier,
  }
}

// Returns the next block's angles. Any lanes past the end of the series are spare.
pub inline fn Series.next(self, edit cursor: Cursor) -> [LaneAngle; lane_count] {
  spec position = (old cursor).position()
  proved require @is_valid_cursor(cursor) and cursor.position() < @angles.size
  claim every lane in 0..lane_count {
    if position + lane < @angles.size { result[lane] == @angles[position + lane] }
  }

  claim cursor.position() == position + lane_count
  claim cursor.position() >= @angles.size or @is_valid_cursor(cursor)
  claim never panics

  width = @widths[cursor.block_index]
  bends = bends_in(@planes[cursor.plane_index..cursor.plane_index + width])
  prove holds_block(
    @start,
    @angles,
    cursor.block_index,
    @planes[cursor.plane_index..cursor.plane_index + width],
  )
  slopes = running_sums(bends, cursor.slope)
  sums = running_sums(slopes, cursor.last)
  spec count = min(@angles.size - position, 64)

  prove every lane in 0..count { sums[lane] == @angles[position + lane] }
  cursor.block_index += 1
  cursor.plane_index += width
  cursor.slope = slopes[lane_count - 1]
  cursor.last = sums[lane_count - 1]

  // The spare lanes of the last block run on in a straight line, so only they may leave the range.
  var angles: [LaneAngle; lane_count] = [0; lane_count]
  for lane in 0..lane_count { angles[lane] = sums[lane].clamp(-right_angle, right_angle) }
  angles
}

// The series doesn't store how many angles its last block has.
pub simd fn Series.unpacked(self, count: Size) -> List<LaneAngle> {
  proved require count == @angles.size
  claim result == @angles
  claim never panics

  var angles = List<LaneAngle>(), cursor = @cursor()
  for first in 0..count by lane_count {
    invariant angles == @angles[..min(first, count)] and cursor.position() == first

    angles.extend(@next(edit cursor)[..min(count - first, lane_count)])
  }

  angles
}

inline fn bends_in(planes: [u64]) -> [i32; lane_count] {
  require planes.size <= 32
  claim every lane in 0..lane_count { result[lane] == bend_of(code_in(planes, lane)) }

  var codes = [u32(0); lane_count]
  for bit, plane in planes {
    invariant every lane in 0..lane_count { codes[lane] == code_in(planes[..bit], lane) }

    value = u32(1) << bit
    for lane in 0..lane_count {
      codes[lane] |= if ((plane >> lane) & 1) != 0 { value } else { 0 }
    }
  }

  var bends = [i32(0); lane_count]
  for lane in 0..lane_count { bends[lane] = bend_of(codes[lane]) }
  bends
}

// The sums are modulo 2^32.
inline fn running_sums(values: [i32; lane_count], start: i32) -> [i32; lane_count] {
  claim every lane in 0..lane_count {
    result[lane] == (if lane == 0 { start } else { result[lane - 1] }) +% values[lane]
  }

  var sums = [i32(0); lane_count], carried = start
  for first in 0..lane_count by 16 {
    invariant carried == if first == 0 { start } else { sums[first - 1] }

    var row = [i32(0); 16]
    for k in 0..16 { row[k] = values[first + k] }
    row = row_sums(row)
    for k in 0..16 { sums[first + k] = row[k] +% carried }
    carried +%= row[15]
  }

  sums
}

// Each step doubles how far back a lane's sum reaches.
inline fn row_sums(values: [i32; 16]) -> [i32; 16] {
  claim every k in 0..16 {
    result[k] == (if k == 0 { 0 } else { result[k - 1] }) +% values[k]
  }

  var row = values
  for step in 0..4 {
    invariant every k in 0..16 {
      row[k] == wrapped(values[..k + 1].sum() - values[..max(k + 1 - (1 << step), 0)].sum())
    }

    var earlier = [i32(0); 16]
    for k in 0..16 {
      earlier[k] = if k >= 1 << step { row[k - (1 << step)] } else { 0 }
    }

    for k in 0..16 { row[k] +%= earlier[k] }
  }

  row
}
