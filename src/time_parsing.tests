fn microseconds_in(word: Str) -> Int { parse(word).microseconds }

test microseconds_in {
  "0"                           => 0
  "0075"                        => 75_000_000
  "1.5"                         => 1_500_000
  "1.000001"                    => 1_000_001
  "1234567890.1"                => 1_234_567_890_100_000
  "999999999999.999999"         => 999_999_999_999_999_999
  "00:00:00"                    => 0
  "01:02:03.04"                 => 3_723_040_000
  "23:59:59.999999"             => 86_399_999_999
  "0001-01-01T00:00:00"         => 0
  "0001-01-02T00:00:01.25Z"     => 86_401_250_000
  "9999-12-31T23:59:59.999999Z" => 315_537_897_599_999_999
}

test "each form is told from the others" {
  expect parse("75.5").form is :seconds
  expect parse("12:00:00.5").form is :clock
  expect parse(each("2027-01-07T12:00:00", "2027-01-07T12:00:00.5Z")).form is :date_and_clock
}

test "anything else is refused" {
  for word in [
    "",
    "t1",
    "-1",
    "+1",
    "1e3",
    "1_000",
    "0x10",
    "1,5",
    "75Z",
    "٣",
    "75\u{200b}",
    "0000000000001",
    "1.",
    ".5",
    "1.2.3",
    "1.0000000",
    "1.-5",
    "12:00",
    "1:00:00",
    "12:0:000",
    "12:00:+0",
    "12:00:00.",
    "12:00:00Z",
    "12:00-00",
    "T12:00:00",
    "2027-01-07",
    "2027-01-07T",
    "2027-01-07T12:00",
    "2027-01-07T43200",
    "2027-01-07t12:00:00",
    "2027-01-07T12:00:00z",
    "2027-01-07T12:00:00ZZ",
    "2027-01-07T12:00:00.Z",
    "2027-01-07T12:00:00Z.5",
    "2027-01-07T12:00:00+00:00",
    "2027-1-7T12:00:00",
    "10000-01-01T00:00:00",
  ] {
    expect parse(word) fails :bad_time
  }
}

test "a clock stops short of midnight, and has no leap second" {
  clock = each("24:00:00", "12:60:00", "23:59:60", "23:59:60.5")
  expect parse(each(clock, "2016-12-31T{clock}")) fails :bad_clock
}

test "a date has to be written in full, from the year 0001" {
  date = each("0000-12-31", "+027-01-07", "-001-01-07", "2027/01/07", "2027-+1-07", "2027-001-7")
  expect parse("{date}T12:00:00") fails :bad_date
}

type Year = Int where 1 <= it <= 9999

// Expects just the year's real dates to be read, each a day after the last.
fn check_calendar(year: Year) {
  is_leap = year % 4 == 0 and (year % 100 != 0 or year % 400 == 0)
  month_sizes = [0, 31, 28 + Int(is_leap), 31, 30, 31, 30, 31, 31, 30, 31, 30, 31, 0]
  var days = 365 * (year - 1) + (year - 1) / 4 - (year - 1) / 100 + (year - 1) / 400
  for month, size in month_sizes {
    for day in 0..=32 {
      word = "{year.zero_pad(4)}-{month.zero_pad(2)}-{day.zero_pad(2)}T00:00:00"
      if 1 <= day <= size {
        expect microseconds_in(word) == days * 86_400_000_000
        days += 1
      } else {
        expect parse(word) fails :bad_date
      }
    }
  }
}

test "any year has the Gregorian calendar" (year: Year) { check_calendar(year) }

test "a century is a leap year only once in 400 years" {
  check_calendar(each(1, 4, 100, 400, 1582, 1900, 2000, 2027, 2028, 2100, 9999))
}
