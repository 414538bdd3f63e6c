data Found { line_number: Int, time: Text, target: Target }

// The samples, or else the first bad line.
type Reading = samples(List<Found>) | refused(BadLine)

fn scanned(text: [u8], unit: Unit) -> Reading {
  var found = List<Found>(), total = Tally(), scanner = Scanner(unit)
  while scanner.advance(text) {
    samples = scanner.samples
    for lane in 0..samples.targets.count {
      time = text[samples.time_starts[lane]..][..samples.time_sizes[lane]].utf8_lossy()
      found.push(Found {
        line_number: samples.line_numbers[lane],
        time,
        target: samples.targets.at(lane),
      })
    }
  }

  total.append(scanner.tally) catch bad_line { return :refused(bad_line) }
  :samples(found)
}

fn parsed(text: [u8], unit: Unit) -> Reading {
  var parser = track.Parser(unit), found = List<Found>()
  for index, line in text.lines() {
    sample = parser.parse(line) catch problem {
      return :refused(BadLine { line_number: index + 1, problem })
    }

    if sample is some(track.Sample { time, target }) {
      found.push(Found { line_number: index + 1, time: time else "", target })
    }
  }

  :samples(found)
}

// The first line and the last 64 bytes never have a layout.
fn in_the_middle(line: [u8], of_many: Str) -> List<u8> {
  concat([of_many.repeat(3), line, of_many.repeat(20)])
}

test "any one byte can be changed, and the line still reads as the plain parser reads it" {
  (line, unit) = each(
    ("12:00.5 -188.79667 12.34567\n", Unit.degrees),
    (" 7\t89 \r\n", Unit.degrees),
    ("t -6283185 1570796\n", Unit.microradians),
  )
  for at in 0..line.size {
    for byte in 0..256 {
      var changed = copy line.bytes
      changed[at] = u8(byte)
      text = in_the_middle(changed, line)
      expect scanned(text, unit) == parsed(text, unit)
    }
  }
}

test "awkward angles read as the plain parser reads them" {
  angles = """
    0 -0 -0.0 +5 007 .5 5. 1e1 - -. 1.2.3 90 90.00000 90.00000993 90.00000994 90.1 360 -360 720.5
    359.99999999 359.999999999999999999 -0.000000000000000001 -359.999999999999999999 9999.99999999
    10000.5 0.0000286478 0.0000286479 0.00002864788975654116 1570796 1570797 99999999 100000000
    """.words()
    .list()
  unit = each(Unit.all)
  for azimuth in angles {
    for elevation in angles {
      text = in_the_middle("{azimuth} {elevation}\n", "1 2\n")
      expect scanned(text, unit) == parsed(text, unit)
    }
  }
}

test "degrees on either side of half a microradian round as the plain parser rounds them" {
  var text = ""
  for step in 0..4_000 {
    half = (F64(step * 389) + 0.5 + F64(step % 41 - 20) * 2e-5) / 1e6
    places = 7 + step / 1_000 * 2
    text.add(
      "{(half.to_degrees() - 360.0 * F64(step % 2)).to_fixed(places)} {half.to_degrees().to_fixed(places)}\n"
    )
  }

  expect scanned(text, :degrees) is :samples(_)
  expect scanned(text, :degrees) == parsed(text, :degrees)
}

test "lines near the longest that can have a layout are read whole" {
  for size in 55..70 {
    text = "{"t".repeat(size)} 1 2\n".repeat(5)
    expect scanned(text, :microradians) == parsed(text, :microradians)
  }
}

test "the first bad line is reported, though a later one is noticed sooner" {
  text = in_the_middle("1 1570797\n1 2\noops\n", "1 2\n")
  expect scanned(text, :microradians) == :refused(BadLine { line_number: 4, problem: :past_zenith })
}

test "ordinary lines don't need the plain parser" {
  line = each("2027-01-07T12:00:00.010 188.79667 12.34567\n", "  t\t-5.123456789012 7\r\n")
  text = line.repeat(100)
  var scanner = Scanner { parser: track.Parser(:degrees) }
  expect scanner.read_plain_line(text, 0)
  expect scanner.read_ordinary_lines(text, 0) == lane_count
  expect scanner.decimals.to_targets(:degrees, edit scanner.samples.targets) == 0
}
