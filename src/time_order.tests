fn first_problem(text: Str, earlier: Timestamp? = none) -> (Int, Problem)? {
  Schedule.read(text).first_bad_line(earlier).map(bad => (bad.line_number, bad.problem))
}

test "each sample has an entry, by its line" {
  entries = Schedule.read("# pass\n 1 0 0\r\n\n2.5\t0 0 # 3 0 0\n").entries
  expect entries.map(entry => (entry.line_number, entry.time.microseconds))
    == [(2, 1_000_000), (4, 2_500_000)]
}

test first_problem {
  "1 0 0\n1.000001 0 0\n02 0 0\n"                       => none
  "2027-01-07T23:59:59Z 0 0\n2027-01-08T00:00:00 0 0\n" => none
  "1 0 0\n2 0 # 0\n"                                    => (2, :no_time)
  "1 0 0\nnoon 0 0\n"                                   => (2, :bad_time)
  "10.5 0 0\n\n10.500 0 0\n"                            => (3, :not_later)
  "23:59:59 0 0\n00:00:00 0 0\n"                        => (2, :not_later)
  "1 0 0\n00:00:02 0 0\n"                               => (2, :mixed_times)
  "00:00:01 0 0\n0001-01-01T00:00:02 0 0\n"             => (2, :mixed_times)
  "2 0 0\n1 0 0\nnoon 0 0\n"                            => (2, :not_later)
  "2 0 0\nnoon 0 0\n1 0 0\n"                            => (2, :bad_time)
}

test "a piece's first time has to follow the last piece's" {
  expect first_problem("\n5 0 0\n", time_parsing.parse("4.999999")) is none
  expect first_problem("\n5 0 0\n", time_parsing.parse("5")) == (2, :not_later)
  expect first_problem("\n5 0 0\n", time_parsing.parse("00:00:04")) == (2, :mixed_times)
}
