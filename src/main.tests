// What the exit code says when a read or a write fails. Each command's module has its other tests.
import server/scenarios { run_command, start_command }
import ./tool { with_tool }

const commands_with_rows = ["convert pass", "drive pass --x-rate 9 --y-rate 9"]

test "lost output isn't reported as a converted track" with scenarios {
  command = each(commands_with_rows)
  with_tool(() => {
    process = start_command(command)
    process.close_output()
    expect process.wait_for_exit(1m) == 3
  })
}

test "whichever read or write fails, the exit code says whether the rows are all there"
    with scenarios {
  command = each(commands_with_rows)
  with_tool(() => {
    whole = run_command(command).stdout
    printed = simulate(only: [:error], () => run_command(command))
    match printed.exit_code {
      1 => expect printed.stdout == whole
      2 => expect printed.stdout.is_empty() and printed.stderr.starts_with("xymount: \"pass\": ")
      else => expect printed.exit_code == 3
        and printed.stderr.starts_with("xymount: the output is incomplete")
    }
  })
}
