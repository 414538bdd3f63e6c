// Times the integer kernel against the floating reference.
import extra/timing
import ./accuracy
import ./angles { Target }
import ./kernel
import ./reference

// A round is a whole track, so a long one has no time for the library's usual hundred.
const options = timing.Options { time_per_case: 2s, rounds: 20 }

// Checks every sample, and then times each conversion alone, with no reading or printing.
pub fn report(targets: [Target]) -> Text {
  require targets.size >= 1

  var worst_error = 0.0
  for target in targets {
    error = accuracy.check(target, :north_south, kernel.convert(target, :north_south))
    worst_error = worst_error.max_ignoring_nan(error)
  }

  inputs = timing.inputs(targets)
  times = timing.run(options, (edit bench) => {
    bench.time("floating", inputs, target => reference.convert(target, :north_south))
    bench.time("fixed", inputs, target => kernel.convert(target, :north_south))
  })

  "{targets.size.with_noun("sample")}, largest error {worst_error.to_fixed(3)} µrad\n"
    + "{times.comparison_text("floating")}\n"
}
