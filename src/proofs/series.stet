// What a series' planes mean.
part of series

spec fn planes_of(widths: [Width], planes: [u64], index: Int) -> [u64] {
  require 0 <= index < widths.size

  first = widths[..index].sum()
  if 0 <= first and first + widths[index] <= planes.size {
    planes[first..first + widths[index]]
  } else {
    []
  }
}

// The planes give the bend at each of the block's items.
spec fn holds_block(start: Trend, items: [Item], index: Int, planes: [u64]) -> Bool {
  every lane in 0..lane_count {
    at = 64 * index + lane
    if at < items.size {
      bend_of(code_in(planes, lane))
        == item_at(start, items, at)
          - 2 * item_at(start, items, at - 1)
          + item_at(start, items, at - 2)
    }
  }
}

// The made-up values are at -2 and -1.
spec fn item_at(start: Trend, items: [Item], at: Int) -> Int {
  if 0 <= at < items.size {
    Int(items[at])
  } else if at == -1 {
    Int(start.later)
  } else {
    Int(start.earlier)
  }
}

spec fn code_in(planes: [u64], lane: Int) -> u32 {
  decreases planes.size

  if planes.size == 0 or planes.size > 32 { return 0 }
  top = planes.size - 1
  code_in(planes[..top], lane) | (if has_bit(planes[top], lane) { u32(1) << top } else { 0 })
}

spec fn low_bits(code: u32, count: Int) -> u32 {
  if 0 <= count < 32 { code & ((u32(1) << count) - 1) } else { code }
}

proof fn next_bit(code: u32, bit: Int) {
  require 0 <= bit < 32
  claim low_bits(code, bit + 1)
    == low_bits(code, bit) | (if (code & (u32(1) << bit)) != 0 { u32(1) << bit } else { 0 })
}

proof fn all_bits_kept(code: u32, all_bits: u32) {
  require code <= all_bits
  claim low_bits(code, 32 - all_bits.leading_zeros()) == code
}

spec fn wrapped(sum: Int) -> Int { (sum + (1 << 31)).floor_mod(1 << 32) - (1 << 31) }
