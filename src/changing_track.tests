// Runs a command on a track that changes while it's read.
import sim
import server/scenarios { CommandResult, run_command }

// Returns what the command gives if the track changes before each of its file operations in turn.
// Answers that repeat are left out.
pub fn answers_as_it_changes(command: Str, before: Str, after: Str) -> List<CommandResult> {
  var answers = List<CommandResult>(), operation = 1
  loop {
    scenarios.write_file("track", before)
    (answer, change) = sim.pause_at_file_operation(
      operation,
      1m,
      () => run_command("{command} track"),
      _ => scenarios.write_file("track", after),
    )

    answers.push(answer)
    if change is none { break }
    operation += 1
  }

  answers.dedup()
  answers
}
