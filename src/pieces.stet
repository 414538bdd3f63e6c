// Reads a track in pieces of whole lines, and works on them on all cores.
import cores
import io
import ./counts
import ./scanner { BadLine }
import ./track { byte_order_mark }

// A piece and what's made from it fit in one core's cache.
const usual_piece_size = 256 * 1024

// Runs `work` on each piece, and passes the results to `add` in order. With no path, it reads
// standard input. It fails if a file changes meanwhile, since its pieces might then not fit
// together. That's reported in place of a bad line or a failed read, which it may have caused.
pub fn fold<S: Copy + Owned, R: Copy + Owned, E: Copy>(
  path: Path?,
  take initial: S,
  work: concurrent fn([u8]) -> R,
  add: concurrent fn(edit S, take R) fails E | BadLine,
  piece_size: PieceSize = usual_piece_size,
) -> S {
  opened = if path is some(name) { io.open(name) } else { io.open_stdin() }
  file = take opened else return fold_stream(io.stdin(), initial, work, add, piece_size)
  before = file.stat()
  if before.kind != :file {
    return fold_stream(file.into_reader(), initial, work, add, piece_size)
  }

  total = fold_file(file, initial, work, add, piece_size) catch e {
    if e is BadLine(_) | io.Error(_) { refuse_if_changed(file, before) }
    fail e
  }

  refuse_if_changed(file, before)
  total
}

fn refuse_if_changed(file: io.File, before: io.Stat) {
  now = file.stat()
  if now.size != before.size or now.modified != before.modified { fail file.error(:changed) }
}

fn fold_file<S: Owned, R: Copy + Owned, E: Copy>(
  file: io.File,
  take initial: S,
  work: concurrent fn([u8]) -> R,
  add: concurrent fn(edit S, take R) fails E | BadLine,
  piece_size: PieceSize,
) -> S {
  file_size = file.size()
  if file_size <= piece_size {
    return fold_stream(file.reader(), initial, work, add, piece_size)
  }

  // Each core reads its own pieces, up to the size that the file has now. It takes several at a
  // time, to reuse its buffer, unless that would leave other cores idle.
  share = piece_size * (file_size / piece_size / 64).clamp(1, 8)
  cores.fold(
    List<Size>.filled_by(file_size.ceil_div(share), index => index * share),
    :in_order,
    initial,
    first => {
      var buffer = List<u8>(), results = List<R>()
      for start in first..min(first + share, file_size) by piece_size {
        (from, to) = read_lines(file, file_size, start, piece_size, edit buffer)
        results.push(work(without_mark(buffer[from..to], is_first: start == 0)))
      }

      results
    },
    (edit total, take results) => {
      for each_result in take results { add(edit total, each_result) }
    },
  )
}

pub type PieceSize = Int where 1 <= it <= 1 << 30

// Where the first line begins that isn't before `at`, or else the end of the text.
spec fn next_line(text: [u8], at: Int) -> Int {
  if at <= 0 {
    0
  } else if at > text.size {
    text.size
  } else {
    min(at + text[at - 1..].find_or_end('\n'), text.size)
  }
}

// Reads the lines that begin in the piece at `start`, and returns where they are in the buffer.
fn read_lines(
  file: io.File,
  file_size: Size,
  start: Size,
  piece_size: PieceSize,
  edit buffer: List<u8>,
) -> (Size, Size) {
  require start < file_size

  claim if succeeds { result.0 <= result.1 <= buffer.size }

  // So each piece ends just where the next one starts, as long as the file doesn't change.
  claim never uses files except [files.read]
  claim every contents: List<u8> {
    if succeeds and contents.size == file_size and io.holds(file.name, contents) {
      buffer[result.0..result.1]
        == contents[next_line(contents, start)..next_line(contents, start + piece_size)]
    }
  }

  end = min(start + piece_size, file_size)

  // The byte before a line shows that it begins there, and the last line usually ends soon.
  offset = max(start - 1, 0)
  var size = min(end + 256, file_size) - offset, searched = end - 1 - offset
  read_range(file, offset, 0, size, edit buffer)
  from = if start == 0 { 0 } else { buffer[..size].find_or_end('\n') + 1 }
  if offset + from >= end { return (0, 0) }

  loop {
    invariant 0 <= from <= searched <= size <= min(buffer.size, file_size - offset)
    invariant every contents: List<u8> {
      if contents.size == file_size and io.holds(file.name, contents) {
        buffer[..size] == contents[offset..offset + size]
          and offset + from == next_line(contents, start)
          and offset + searched >= end - 1
          and every at in end - 1..offset + searched { contents[at] != '\n' }
      }
    }

    if buffer[searched..size].find('\n') is some(at) { return (from, searched + at + 1) }
    if offset + size == file_size { return (from, size) }
    (searched, size) = (size, min(size + piece_size, file_size - offset))
    read_range(file, offset, searched, size, edit buffer)
  }
}

// Fills a range of a buffer that starts at `offset` in the file.
fn read_range(file: io.File, offset: Size, from: Size, to: Size, edit buffer: List<u8>) {
  require from <= to

  claim buffer.size >= to
  claim from > (old buffer).size or buffer[..from] == (old buffer)[..from]
  claim every contents: List<u8> {
    if succeeds and from < to and io.holds(file.name, contents) {
      offset + to <= contents.size and buffer[from..to] == contents[offset + from..offset + to]
    }
  }

  buffer.grow_to(to, 0)

  // The file has become shorter.
  if file.read_at(offset + from, edit buffer[from..to]) < to - from { fail file.error(:changed) }
}

fn fold_stream<S: Owned, R: Copy + Owned, E: Copy>(
  take input: io.Reader,
  take initial: S,
  work: concurrent fn([u8]) -> R,
  add: concurrent fn(edit S, take R) fails E | BadLine,
  piece_size: PieceSize,
) -> S {
  // A short track is done sooner than other cores could start.
  var stream = Stream { input, piece_size }, total = initial
  while stream.size_so_far <= piece_size {
    is_first = stream.size_so_far == 0
    lines = stream.next() else return total
    add(edit total, work(without_mark(lines, is_first)))
  }

  cores.fold_stream(stream, Stream.next, :in_order, total, (take lines) => work(lines), add).0
}

type Stream {
  input: io.Reader,
  piece_size: PieceSize,
  unfinished_line: List<u8> = [],
  size_so_far: Size = 0,
  has_ended: Bool = false,
  received: ProofOnly<List<u8>> = proof_only([]),  // during the last call of `next`
}

// The first pieces are whatever has arrived, so that a line that's typed wrongly is refused at
// once.
fn Stream.next(edit self) -> List<u8>? {
  // No byte is lost or moved, and no line is cut or left behind.
  claim if succeeds {
    (result else []) + @unfinished_line == old @unfinished_line + @received
      and if @has_ended {
        @unfinished_line.is_empty()
      } else {
        result is some(lines) and lines.last() == '\n'
      }
  }

  @received = proof_only([])
  least_size = min(@size_so_far / 16, @piece_size / 2)
  var lines = @unfinished_line.take(), whole_size = 0
  lines.reserve(2 * least_size)
  while whole_size <= least_size and not @has_ended {
    if @input.next() is some(chunk) {
      if chunk.find_last('\n') is some(at) { whole_size = lines.size + at + 1 }
      lines.extend(chunk)
      @received = proof_only(@received + chunk)
    } else {
      @has_ended = true
    }
  }

  if not @has_ended { @unfinished_line = lines.split_off(whole_size) }
  if lines.is_empty() { return none }
  @size_so_far = counts.add(@size_so_far, lines.size)
  lines
}

// A track may start with a byte-order mark. One with nothing after it is kept, so that a track
// that's cut short there doesn't pass for an empty one.
fn without_mark(lines: [u8], is_first: Bool) -> [u8] {
  if is_first and lines.strip_prefix(byte_order_mark) is some(rest) and not rest.is_empty() {
    rest
  } else {
    lines
  }
}
