// Targets and tracks to try `convert` on, and ways to damage a track or cut it up.
import random
import ./angles { Target, right_angle }
import ./track { Unit }

// Half are anywhere in the sky, and half are around the keyholes, where the margins are widest.
pub fn any_target(edit rng: random.Rng) -> Target {
  if rng.below(2) == 0 {
    Target { azimuth: rng.below(17_000_000) - 8_500_000, elevation: rng.below(right_angle + 1) }
  } else {
    compass_point = (rng.below(11) - 5) * right_angle
    Target { azimuth: compass_point + rng.below(400_000) - 200_000, elevation: rng.below(200_000) }
  }
}

// Returns stretches of smooth or jumping samples, each in a style of its own. It may be damaged.
pub fn any_track(seed: u64, unit: Unit) -> List<u8> {
  var rng = random.new(seed), text = if rng.below(8) == 0 { "\u{feff}" } else { "" }
  has_times = rng.below(4) > 0
  for _ in 0..1 + rng.below(4) { add_stretch(edit text, edit rng, unit, has_times) }

  maybe_damaged(text, edit rng, strays: "\n \t\r#.-+e09:/~\u{7f}\u{0}\u{b}\u{c}")
}

fn add_stretch(edit text: Text, edit rng: random.Rng, unit: Unit, has_times: Bool) {
  indent = one_of(edit rng, ["", "", "", "  "])
  gap = one_of(edit rng, [" ", " ", "\t", "   "])
  ending = one_of(edit rng, ["\n", "\n", "\n", "\r\n", " \n", " # note\n", "\n\n"])
  (clock_style, tick) = (rng.below(6), one_of(edit rng, [10, 10, 50, 25, 1000, 1, 0]))
  places = one_of(edit rng, [5, 5, 0, 1, 6, 8, 9, 14])
  turns = one_of(edit rng, [0, 0, 0, -1, 1, -3, 500, 1 << 35])
  noise = one_of(edit rng, [1, 1, 3, 1000, 1_000_000])

  var azimuth = turns * 6_283_185 + rng.below(4) * right_angle + rng.below(300_000) - 150_000
  var elevation = one_of(edit rng, [0, 80_000, 700_000, right_angle - 2_000])
  var ms = rng.below(200_000)
  (turning, rising) = (rng.below(400) - 200, rng.below(400) - 200)
  for _ in 0..rng.below(200) {
    text.add(indent)
    if has_times { text.add("{time_text(ms, clock_style)}{gap}") }
    text.add(
      "{angle_text(azimuth, unit, places)}{gap}{angle_text(elevation, unit, places)}{ending}"
    )
    azimuth += turning + rng.below(noise) - noise / 2
    elevation = (elevation + rising + rng.below(noise) - noise / 2).clamp(0, right_angle)
    ms += tick
  }
}

pub fn one_of<T: Copy>(edit rng: random.Rng, choices: [T]) -> T { choices[rng.below(choices.size)] }

fn time_text(ms: Int, style: Int) -> Text {
  clock = "12:{(ms / 60_000).zero_pad(2)}:{(ms / 1000 % 60).zero_pad(2)}.{(ms % 1000).zero_pad(3)}"
  match style {
    0 => "{ms}"
    1 => "é{clock}"
    2 => "a-rather-long-name-for-a-pass/{clock}Z"
    else => "2027-01-07T{clock}"
  }
}

pub fn angle_text(microradians: Int, unit: Unit, places: Int) -> Text {
  match unit {
    :microradians => "{microradians}"
    :degrees => (F64(microradians) / 1e6).to_degrees().to_fixed(places)
  }
}

// One track in twelve loses its last byte. In one of three, a few bytes are replaced by some of the
// `strays`, or by one that isn't UTF-8.
pub fn maybe_damaged(take text: Text, edit rng: random.Rng, strays: Str) -> List<u8> {
  var bytes = text.into_bytes()
  if rng.below(12) == 0 { bytes.pop() }
  if rng.below(3) == 0 and not bytes.is_empty() {
    damage = concat([strays, [0xff]])
    for _ in 0..1 + rng.below(3) { bytes[rng.below(bytes.size)] = one_of(edit rng, damage) }
  }

  bytes
}

// As in `pieces.fold`, the pieces are whole lines, without a byte-order mark that starts the track.
pub fn cut_into_pieces(text: [u8], lines_per_piece: Size) -> List<List<u8>> {
  lines = (text.strip_prefix("\u{feff}") else text).split_inclusive('\n')
  lines.chunks(lines_per_piece).map(piece => concat(piece))
}
