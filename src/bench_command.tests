import server/scenarios { run_command }
import ./tool { refusal, with_tool }

test "bench checks the track, and times both conversions" with scenarios {
  with_tool(() => {
    timed = run_command("bench pass")
    expect timed.exit_code == 0
    expect timed.stdout.starts_with("4 samples, largest error 0.")
    expect timed.stdout.contains("\nfloating ") and timed.stdout.contains("\nfixed ")
    expect timed.stdout.contains("\nblock floating ") and timed.stdout.contains("\nblock fixed ")
    expect run_command("bench --degrees -", input: "0.5 45\n").stdout.starts_with("1 sample,")
    expect run_command("bench -", input: "") == refusal("the track has no samples")
  })
}

test "bench refuses a track of only comments and blank lines" with scenarios {
  with_tool(() => {
    expect run_command("bench --degrees -", input: "# no pass tonight\n\n")
      == refusal("the track has no samples")
  })
}
