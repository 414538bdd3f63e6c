// Times the integer kernel against the floating reference.
import extra/timing
import ./accuracy
import ./angles { Target }
import ./block { AxesBlock, TargetBlock }
import ./block_kernel
import ./block_reference
import ./kernel
import ./reference

// A round is a whole track, so a long one has no time for the library's usual hundred.
const options = timing.Options { time_per_case: 1s, rounds: 20 }

// Checks every sample both ways, and then times each conversion alone, with no reading or printing.
pub fn report(blocks: [TargetBlock]) -> Text {
  require blocks.size >= 1
  claim if accuracy.check_block failed _ { fails }

  var worst_error = 0.0
  for targets in blocks {
    for axes in [fixed_block(targets), block_kernel.convert(targets, :north_south)] {
      worst_error = accuracy.check_block(targets, :north_south, axes, worst_error)
    }
  }

  // The library copies its inputs, so it's given the blocks' positions.
  inputs = timing.inputs(List.filled_by(blocks.size, index => index))
  var times = timing.run(options, (edit bench) => {
    bench.time("floating", inputs, index => one_at_a_time(block_at(blocks, index), floating))
    bench.time("fixed", inputs, index => one_at_a_time(block_at(blocks, index), fixed))
    bench.time("block floating", inputs, index => {
      block_reference.convert(block_at(blocks, index), :north_south)
    })

    bench.time("block fixed", inputs, index => {
      block_kernel.convert(block_at(blocks, index), :north_south)
    })
  })

  sample_count = blocks.sum(targets => targets.count)
  for edit case in times.cases { scale(edit case, F64(blocks.size) / F64(sample_count)) }
  "{sample_count.with_noun("sample")}, largest error {worst_error.to_fixed(3)} µrad\n"
    + "{times.comparison_text("floating").replace_first("  a call", "a sample")}\n"
}

fn fixed_block(targets: TargetBlock) -> AxesBlock {
  var axes = AxesBlock {}
  for lane in 0..targets.count { axes.set(lane, fixed(targets.at(lane))) }
  axes
}

fn block_at(blocks: [TargetBlock], index: Int) -> read TargetBlock {
  blocks.get(index) else panic("each input is a block's position")
}

// A counted loop would be vectorized, and so would time several samples at once.
inline fn one_at_a_time<T>(targets: TargetBlock, convert: fn(Target) -> T) -> List<T> {
  var results = List<T>()
  results.reserve(targets.count)
  for lane in block.lanes_in(block.first_lanes(targets.count)) {
    results.push(convert(targets.at(lane)))
  }

  results
}

inline fn floating(target: Target) -> reference.Angles { reference.convert(target, :north_south) }
inline fn fixed(target: Target) -> kernel.Axes { kernel.convert(target, :north_south) }

fn scale(edit case: timing.Case, factor: F64) {
  for edit time in case.samples_ns { time *= factor }
  case.overhead_ns *= factor
}
