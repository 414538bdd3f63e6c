// Counts of a track's bytes, lines and samples.

pub inline fn add(a: Size, b: Size) -> Size {
  claim result == a + b

  Size.of(a + b) else panic("a track is under 2^56 bytes")
}
