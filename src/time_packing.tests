// Packs the times, expects them back, and returns how many bytes they took.
fn round_trip(words: [Text]) -> Int {
  var text = "", starts = List<Size>(), packed = PackedTimes()
  for word in words {
    starts.push(text.size)
    text.add("{word} 19\n")
  }

  sizes = words.map(word => Size(word.size))
  for from in 0..words.size by 64 {
    packed.add(text, starts[from..].first_items(64), sizes[from..].first_items(64))
  }

  var cursor = packed.cursor(), out = List.filled(packed.total_size + overrun, u8('9')), at = 0
  for word in words {
    end = packed.write_next(edit cursor, edit out, at)
    expect out[at..end] == word.bytes
    at = end
  }

  expect packed.unpacked(words.size) == words.map(word => copy word.bytes)
  packed.corrections.size
}

test "any words come back" (words: List<Text>) { _ = round_trip(words) }

test "counts come back, with any stride and at any length" (start: u16, stride: u8) {
  prefix = "9".repeat(each(0, 1, 26, 27, 28, 29, 40))
  suffix = each("", "0Z")
  _ = round_trip(List.filled_by(150, index => "{prefix}{Int(start) + index * stride}{suffix}"))
}

test "a steady clock is only corrected when its minute changes" {
  tick = each(10, 20, 50, 100, 1000)
  stamps = List.filled_by(120_000 / tick, index => {
    ms = index * tick
    "2027-01-07T12:0{ms / 60_000}:{(ms / 1000 % 60).zero_pad(2)}.{(ms % 1000).zero_pad(3)}"
  })

  expect round_trip(stamps) < 70
}

test "a track with no times takes no bytes" { expect round_trip(List.filled(200, "")) == 0 }

// README.md's figures for memory rest on these two tests.
fn bytes_for_spacing(start: u16, milliseconds: Int) -> Int {
  round_trip(List.filled_by(1_000, index => {
    time = Int(start) + index * milliseconds
    "{time / 1_000}.{(time % 1_000).zero_pad(3)}"
  }))
}

// Each time that they gain a digit costs two corrections.
test "seconds whose spacing has one digit that isn't 0 take almost no room" (start: u16) {
  expect bytes_for_spacing(start, each(1..=9) * each(1, 10, 100, 1_000, 10_000)) < 200
}

// A correction is 5 bytes and the part of the time that's wrong, which here has up to 9.
test "seconds at any other spacing take at most a correction each" {
  expect bytes_for_spacing(0, each(125, 250, 333, 1_500, 15_000, 99_999)) <= 14_000
}
