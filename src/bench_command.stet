// The `bench` command, which times the conversions on a track or on made-up passes.
must only panic explicitly

import io
import ./bench
import ./block { TargetBlock }
import ./command_line { BenchOptions }
import ./outcomes { Failure, Outcome, lost_output }
import ./passes
import ./reading { Joined }
import ./scanner { Scanner, Tally }
import ./track { Unit }

pub fn run(options: BenchOptions) -> Outcome {
  // Nothing is printed unless every angle has passed its check.
  claim never uses Stdout except [io.write_stdout]
  claim before io.write_stdout(_) { bench.report returned _ and bench.report never failed }

  blocks = if options.file is some(file) {
    read_targets(file.path(), options.unit())
  } else {
    passes.generate(samples_per_pass: 100_000).chunks(block.lane_count).map(TargetBlock.of)
  }

  if blocks.is_empty() { panic("an empty track is refused as it's read") }
  report = bench.report(blocks) catch e {
    fail Failure { outcome: :disagreement, message: e.disagreement.message() }
  }

  io.write_stdout(report) catch e { fail lost_output(e) }
  :clear
}

fn read_targets(path: Path?, unit: Unit) -> List<TargetBlock> {
  reading.read_track(path, Targets {}, text => Targets.scan(text, unit), Targets.append).blocks
}

data Targets { tally: Tally = Tally(), blocks: List<TargetBlock> = [] }

Targets is Joined {
  fn sample_count(self) -> Size { @tally.sample_count }
}

fn Targets.scan(text: [u8], unit: Unit) -> Targets {
  claim result.tally.bad_line is not none or track.is_whole_lines(text)

  var scanner = Scanner(unit), blocks = List<TargetBlock>()
  while scanner.advance(text) { blocks.push(scanner.samples.targets) }
  Targets { tally: scanner.tally, blocks }
}

fn Targets.append(edit self, take later: Targets) {
  @tally.append(later.tally)
  @blocks.extend(later.blocks)
}
