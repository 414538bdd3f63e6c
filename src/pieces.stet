// Reads a track in pieces of whole lines.
import io
import streams
import system

const piece_size = 256 * 1024

// Runs `work` on each piece, and passes the results to `add` in order. With no path, it reads
// standard input.
pub fn fold<S: Owned, R: Owned, E>(
  path: Path?,
  take initial: S,
  work: fn([u8]) -> R,
  add: fn(edit S, take R) fails E,
) -> S {
  var total = initial, input = io.reader_or_stdin(path), is_first = true
  var lines = streams.LineReader.new_batching(system.no_limit, piece_size)
  while lines.next(() => input.next()) catch streams.LineTooLong(_) {
    panic("lines have no limit")
  } {
    text = lines.line_with_ending()
    add(edit total, work(if is_first { text.strip_prefix("\u{feff}") else text } else { text }))
    is_first = false
  }

  total
}
