// What `convert` prints after its rows.
import ./keyholes { Keyhole }
import ./mount { Mount }
import ./plan { Plan }

// A warning for each keyhole, and then a line about the whole track.
pub fn summary(plan: Plan) -> Text {
  var text = ""
  plan.keyholes.for_each(keyhole => text.add(warning_for(keyhole, plan.mount)))
  samples = plan.tally.sample_count.with_noun("sample")
  text.add("{samples}, {plan.flagged_count.with_commas()} flagged, ")
  text.add("largest error {plan.worst_error.to_fixed(3)} µrad")
  text
}

fn warning_for(keyhole: Keyhole, mount: Mount) -> Text {
  lines = if keyhole.first_line == keyhole.last_line {
    "line {keyhole.first_line}"
  } else {
    "lines {keyhole.first_line}-{keyhole.last_line}"
  }

  var overruns = List<Text>()
  for (axis, peak, limit) in [
    ("X", keyhole.x_peak, mount.x_limit),
    ("Y", keyhole.y_peak, mount.y_limit),
  ] {
    if peak.abs() > limit { overruns.push("{axis} reaches {peak} (limit {limit})") }
  }

  "warning: keyhole at {lines}: {overruns.join(", ")}\n"
}
