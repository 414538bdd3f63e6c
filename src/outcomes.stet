// The ways in which a command can end, and their exit codes.
must only panic explicitly

import io

pub table Outcome | exit_code: u8 {
  clear           | 0
  keyholes        | 1
  off_target      | 1
  bad_input       | 2
  output_lost     | 3
  disagreement    | 4
}

pub data Failure { outcome: Outcome, message: Text }

pub fn bad_input(message: Str) -> Failure { Failure { outcome: :bad_input, message } }

pub fn lost_output(error: io.Error) -> Failure {
  Failure { outcome: :output_lost, message: "the output is incomplete: {error}" }
}
