// Tracks and mounts to try `drive` on.
import random
import time
import ./angles { LowerAxis, right_angle }
import ./drive { Drive, Rate }
import ./mount { Limit, Mount }
import ./steps { Step }
import ./time_parsing { Form }
import ./track { Unit }
import ./tracks { angle_text, one_of }

pub fn any_step(edit rng: random.Rng) -> Step {
  steps: List<Step> = [2, 3, 100, 873, 100_000, 1 + rng.below(100_000)]
  one_of(edit rng, steps)
}

pub fn any_drive(edit rng: random.Rng, step: Step) -> Drive {
  limits: List<Limit> = [1_483_530, 1_483_530, 0, 700_000, right_angle, 3_141_593]
  rates: List<Rate> = [1, 999, 17_453, 34_907, 1_000_001, 3_141_593]
  Drive {
    mount: Mount {
      lower_axis: one_of(edit rng, LowerAxis.all),
      x_limit: one_of(edit rng, limits),
      y_limit: one_of(edit rng, limits),
    },
    x_rate: one_of(edit rng, rates),
    y_rate: one_of(edit rng, rates),
    step,
  }
}

// The target drifts and sometimes jumps. The track may be damaged.
pub fn any_track(edit rng: random.Rng, unit: Unit) -> List<u8> {
  form = one_of(edit rng, Form.all)
  var text: Text = one_of(edit rng, ["", "", "\u{feff}", "# pass\n"])
  var now = rng.below(80_000) * 1_000_000, target = tracks.any_target(edit rng)
  if form is :date_and_clock { now += rng.below(3_000_000) * 86_400_000_000 }
  for _ in 0..1 + rng.below(4) {
    longest_tick = if form is :clock { 7_000_000 } else { 40 * 86_400_000_000 }
    tick = one_of(edit rng, [1, 333_333, 10_000, 500_000, 1_000_000, longest_tick])
    ending = one_of(edit rng, ["\n", "\n", "\n", "\r\n", " # note\n", "\n\n"])
    (is_padded, zone) = (rng.below(2) == 0, one_of(edit rng, ["", "Z"]))
    (turning, rising) = (rng.below(4_000) - 2_000, rng.below(4_000) - 2_000)
    for _ in 0..rng.below(100) {
      text.add("{time_text(now, form, is_padded, zone)} {angle_text(target.azimuth, unit, 5)} ")
      text.add("{angle_text(target.elevation, unit, 5)}{ending}")
      now += tick
      target.azimuth += turning
      target.elevation = (target.elevation + rising).clamp(0, right_angle)
      if rng.below(40) == 0 { target = tracks.any_target(edit rng) }
    }
  }

  tracks.maybe_damaged(text, edit rng, strays: "\n \t\r#.-+:TZ0000669\u{b}\u{c}")
}

fn time_text(microseconds: Int, form: Form, is_padded: Bool, zone: Str) -> Text {
  (seconds, fraction) = (microseconds / 1_000_000, ".{(microseconds % 1_000_000).zero_pad(6)}")
  decimals = if is_padded { fraction[..] } else { fraction.trim_end_chars("0").trim_suffix(".") }
  clock = [seconds / 3_600 % 24, seconds / 60 % 60, seconds % 60].map(n => n.zero_pad(2)).join(":")
  match form {
    :seconds => "{seconds.zero_pad(if is_padded { 12 } else { 1 })}{decimals}"
    :clock => "{clock}{decimals}"
    :date_and_clock =>
      "{time.Date.from_day_number(seconds / 86_400 - 719_162)}T{clock}{decimals}{zone}"
  }
}
