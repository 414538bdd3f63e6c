import ./angles { right_angle }

fn parsed(line: Str, unit: Unit = :microradians) -> Sample? {
  var parser = Parser(unit)
  parser.parse(line)
}

fn untimed(azimuth: Int, elevation: Elevation) -> Sample {
  Sample { time: none, target: Target { azimuth, elevation } }
}

test "any target reads back, with or without a time" (target: Target) {
  expect parsed("{target.azimuth} {target.elevation}") == Sample { time: none, target }
  expect parsed(" 12:00:00.5\t{target.azimuth}  {target.elevation} # rising")
    == Sample { time: "12:00:00.5", target }
}

test "blank lines and comments hold no sample" {
  expect parsed(each("", " \t", "# 1 2", "  # note")) is none
}

test "a carriage return is only a blank, unless it would hide a sample in a comment" {
  // `paste` makes these of two files whose lines end in CR LF.
  expect parsed("# azimuth\r\t# elevation\r") is none
  expect parsed("1\r\t2 # rising\r") == untimed(1, 2)

  expect parsed(each("# pass\r1 2", "# pass\r# rising\r\r1 2 # low\r")) fails :bare_return
}

test "degrees are rounded to the nearest microradian" {
  expect parsed("180 90", :degrees) == untimed(3_141_593, right_angle)
  expect parsed("0.00003 45.0", :degrees) == untimed(1, 785_398)
  expect parsed("-90 -0.00001", :degrees) == untimed(4_712_389, 0)
  expect parsed("3600 1e1", :degrees) == untimed(0, 174_533)
}

test "an elevation outside the sky is refused" {
  expect parsed("0 -1") fails :below_horizon
  expect parsed("0 1570797") fails :past_zenith
  expect parsed("0 -0.001", :degrees) fails :below_horizon
  expect parsed("0 90.001", :degrees) fails :past_zenith
  expect parsed("0 1e300", :degrees) fails :too_large
}

test "a malformed line is refused" {
  expect parsed("5") fails :bad_columns
  expect parsed("t 1 2 3") fails :bad_columns
  expect parsed("12.5 30") fails :bad_microradians
  expect parsed("9223372036854775808 0") fails :bad_microradians
  expect parsed("nan 30", :degrees) fails :bad_degrees
  expect parsed("\u{1b}[2J 1 2") fails :not_text
}

test "a line that has lost or gained a column is refused" {
  (first, second) = each(("10 20 30", "11 20"), ("20 30", "11 20 30"))
  var parser = Parser(:microradians)
  _ = parser.parse(first)
  expect parser.parse(second) fails :mixed_columns
}
