// Reads a whole track for any command, and words the reason if it can't be used.
must only panic explicitly

import io
import ./conversion { LineDisagreement }
import ./outcomes { Failure, bad_input }
import ./pieces
import ./scanner { BadLine }

// What a command joins a track's pieces into.
pub trait Joined { sample_count(self) -> Size }

// Runs `work` on each piece, on all cores, and `append`s the results to `empty` in order. With no
// path, it reads standard input.
pub fn read_track<S: Joined + Copy + Owned, R: Copy + Owned>(
  path: Path?,
  take empty: S,
  work: concurrent fn([u8]) -> R,
  append: concurrent fn(edit S, take R) fails BadLine | LineDisagreement,
) -> S {
  whole = join_pieces(path, empty, work, append) catch e {
    fail match e {
      io.Error(error) => bad_input("{error}")
      BadLine(bad) => bad_input("line {bad.line_number}: {bad.problem.message}")
      LineDisagreement(found) => Failure {
        outcome: :disagreement,
        message: "line {found.line_number}: {found.disagreement.message()}",
      }
    }
  }

  // A planner that died may leave an empty pipe, which mustn't pass for a whole track.
  if whole.sample_count() == 0 { fail bad_input("the track has no samples") }
  whole
}

// This exists for main's claim that a disagreement exits with 4. A claim can't ask how
// `pieces.fold` failed, since its failure is generic.
fn join_pieces<S: Copy + Owned, R: Copy + Owned>(
  path: Path?,
  take empty: S,
  work: concurrent fn([u8]) -> R,
  append: concurrent fn(edit S, take R) fails BadLine | LineDisagreement,
) -> S {
  pieces.fold(path, empty, work, append)
}
