// One axis's angles or counts of steps, packed. A pass is smooth, so each item is stored as its
// distance from the line through the two before it, in just as many bits as its block needs.
part proofs/series

import ./angles { right_angle }
import ./block { Count, lane_count }

// It has the range of a wanted angle, which a count of steps fits too.
pub type Item = block.LaneAngle

// A block with a width of n has n planes, each of which holds one bit of every lane.
pub type Series {
  pub readonly items: ProofOnly<List<Item>> = proof_only([]),
  start: Trend = Trend {},
  end: Trend = Trend {},
  widths: List<Width> = [],
  planes: List<u64> = [],
}
  // The planes hold exactly the items that were added.
  claim @widths.size == (@items.size + 63) / 64 and @planes.size == @widths.sum()
  claim every index in 0..@widths.size {
    holds_block(@start, @items, index, planes_of(@widths, @planes, index))
  }
  claim if @items.size % 64 == 0 {
    @end.earlier == item_at(@start, @items, @items.size - 2)
      and @end.later == item_at(@start, @items, @items.size - 1)
  }

type Width = u8 where it <= 32

// The two values that came before. At the start they're made up, to lead straight into the series.
data Trend { earlier: Value = 0, later: Value = 0 }

type Value = i32 where -5 * right_angle <= it <= 5 * right_angle

// The lowest bit of a code is its sign.
inline fn code_of(bend: i32) -> u32 {
  claim bend_of(result) == bend

  u32.wrap((bend <<% 1) ^ (bend >> 31))
}

inline fn bend_of(code: u32) -> i32 { i32(code >> 1) ^ -i32(code & 1) }

pub fn Series.new() -> Series {
  claim result.items.is_empty()

  Series {}
}

pub fn Series.of(items: [Item]) -> Series {
  claim result.items == items

  var series = Series()
  for first in 0..items.size by lane_count {
    count = min(items.size - first, lane_count)
    var lanes: [Item; lane_count] = [0; lane_count]
    lanes[..count].copy_from(items[first..first + count])
    series.add(lanes, count)
  }

  series.trim()
  series
}

// Only the last block may have fewer items than lanes.
pub simd fn Series.add(edit self, items: [Item; lane_count], count: Count) {
  proved require @items.size % lane_count == 0 and count > 0
  claim @items == old @items + items[..count]

  if @widths.is_empty() {
    slope = if count > 1 { items[1] - items[0] } else { 0 }
    @start = Trend { earlier: items[0] - 2 * slope, later: items[0] - slope }
    @end = @start
  }

  var values: [Value; lane_count + 2] = [0; lane_count + 2]
  (values[0], values[1]) = (@end.earlier, @end.later)
  for lane in 0..lane_count { values[lane + 2] = items[lane] }
  @end = Trend { earlier: values[lane_count], later: values[lane_count + 1] }

  var codes = [u32(0); lane_count]
  for lane in 0..lane_count {
    bend = (values[lane + 2] - values[lane + 1]) - (values[lane + 1] - values[lane])
    codes[lane] = if i32(lane) < i32(count) { code_of(bend) } else { 0 }
  }

  @widths.push(add_planes(edit @planes, codes))
  @items = proof_only(@items + items[..count])
  prove every k in 0..count + 2 {
    values[k] == item_at(@start, @items, (old @items).size + k - 2)
  }

  prove planes_of(@widths, @planes, (old @widths).size) == @planes[(old @planes).size..]
  prove holds_block(@start, @items, (old @widths).size, @planes[(old @planes).size..])
  prove every index in 0..(old @widths).size {
    planes_of(@widths, @planes, index) == planes_of(old @widths, old @planes, index)
  }
}

// Returns how many planes the codes need.
inline fn add_planes(edit planes: List<u64>, codes: [u32; lane_count]) -> Width {
  claim planes.size == (old planes).size + result and planes[..(old planes).size] == old planes
  claim every lane in 0..lane_count { code_in(planes[(old planes).size..], lane) == codes[lane] }

  var all_bits: u32 = 0
  for lane in 0..lane_count { all_bits |= codes[lane] }

  width = 32 - all_bits.leading_zeros()
  for bit in 0..width {
    probe = u32(1) << bit
    planes.push(block.lanes_where(lane => (codes[lane] & probe) != 0))
    prove every lane in 0..lane_count {
      code_in(planes[(old planes).size..], lane) == low_bits(codes[lane], bit + 1)
    } by {
      next_bit(codes[lane], bit)
    }
  }

  prove every lane in 0..lane_count { low_bits(codes[lane], width) == codes[lane] } by {
    all_bits_kept(codes[lane], all_bits)
  }

  u8(width)
}

pub fn Series.trim(edit self) {
  claim @items == old @items

  @widths.shrink_to_fit()
  @planes.shrink_to_fit()
}

pub type Cursor { block_index: Size, plane_index: Size, last: i32, slope: i32 }

// How many items come before the cursor.
pub spec fn Cursor.position(self) -> Int { lane_count * @block_index }

pub spec fn Series.is_valid_cursor(self, cursor: Cursor) -> Bool {
  position = cursor.position()
  cursor.block_index <= @widths.size
    and cursor.plane_index == @widths[..cursor.block_index].sum()
    and cursor.last == item_at(@start, @items, position - 1)
    and cursor.slope == cursor.last - item_at(@start, @items, position - 2)
}

pub fn Series.cursor(self) -> Cursor {
  claim @is_valid_cursor(result) and result.position() == 0

  Cursor {
    block_index: 0,
    plane_index: 0,
    last: @start.later,
    slope: @start.later - @start.earlier,
  }
}

// Returns the next block's items. Any lanes past the end of the series are spare.
pub inline fn Series.next(self, edit cursor: Cursor) -> [Item; lane_count] {
  spec position = (old cursor).position()
  proved require @is_valid_cursor(cursor) and cursor.position() < @items.size
  claim every lane in 0..lane_count {
    if position + lane < @items.size { result[lane] == @items[position + lane] }
  }

  claim cursor.position() == position + lane_count
  claim cursor.position() >= @items.size or @is_valid_cursor(cursor)
  claim never panics

  width = @widths[cursor.block_index]
  bends = bends_in(@planes[cursor.plane_index..cursor.plane_index + width])
  prove holds_block(
    @start,
    @items,
    cursor.block_index,
    @planes[cursor.plane_index..cursor.plane_index + width],
  )
  slopes = running_sums(bends, cursor.slope)
  sums = running_sums(slopes, cursor.last)
  spec count = min(@items.size - position, 64)

  prove every lane in 0..count { sums[lane] == @items[position + lane] }
  cursor.block_index += 1
  cursor.plane_index += width
  cursor.slope = slopes[lane_count - 1]
  cursor.last = sums[lane_count - 1]

  // The spare lanes of the last block run on in a straight line, so only they may leave the range.
  var items: [Item; lane_count] = [0; lane_count]
  for lane in 0..lane_count { items[lane] = sums[lane].clamp(-right_angle, right_angle) }
  items
}

// The series doesn't store how many items its last block has.
pub simd fn Series.unpacked(self, count: Size) -> List<Item> {
  proved require count == @items.size
  claim result == @items
  claim never panics

  var items = List<Item>(), cursor = @cursor()
  for first in 0..count by lane_count {
    invariant items == @items[..min(first, count)] and cursor.position() == first

    items.extend(@next(edit cursor)[..min(count - first, lane_count)])
  }

  items
}

inline fn bends_in(planes: [u64]) -> [i32; lane_count] {
  require planes.size <= 32
  claim every lane in 0..lane_count { result[lane] == bend_of(code_in(planes, lane)) }

  var codes = [u32(0); lane_count]
  for bit, plane in planes {
    invariant every lane in 0..lane_count { codes[lane] == code_in(planes[..bit], lane) }

    value = u32(1) << bit
    for lane in 0..lane_count {
      codes[lane] |= if ((plane >> lane) & 1) != 0 { value } else { 0 }
    }
  }

  var bends = [i32(0); lane_count]
  for lane in 0..lane_count { bends[lane] = bend_of(codes[lane]) }
  bends
}

// The sums are modulo 2^32.
inline fn running_sums(values: [i32; lane_count], start: i32) -> [i32; lane_count] {
  claim every lane in 0..lane_count {
    result[lane] == (if lane == 0 { start } else { result[lane - 1] }) +% values[lane]
  }

  var sums = [i32(0); lane_count], carried = start
  for first in 0..lane_count by 16 {
    invariant carried == if first == 0 { start } else { sums[first - 1] }

    var row = [i32(0); 16]
    for k in 0..16 { row[k] = values[first + k] }
    row = row_sums(row)
    for k in 0..16 { sums[first + k] = row[k] +% carried }
    carried +%= row[15]
  }

  sums
}

// Each step doubles how far back a lane's sum reaches.
inline fn row_sums(values: [i32; 16]) -> [i32; 16] {
  claim every k in 0..16 {
    result[k] == (if k == 0 { 0 } else { result[k - 1] }) +% values[k]
  }

  var row = values
  for step in 0..4 {
    invariant every k in 0..16 {
      row[k] == wrapped(values[..k + 1].sum() - values[..max(k + 1 - (1 << step), 0)].sum())
    }

    var earlier = [i32(0); 16]
    for k in 0..16 {
      earlier[k] = if k >= 1 << step { row[k - (1 << step)] } else { 0 }
    }

    for k in 0..16 { row[k] +%= earlier[k] }
  }

  row
}
