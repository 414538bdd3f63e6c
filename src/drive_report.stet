// What `drive` prints: its rows, and warnings of those that are off target and of axes that stall.
must only panic explicitly

import ./beam { Miss, Tolerance }
import ./counts
import ./course { Leg, Move }
import ./drive { Drive, State }
import ./kernel { Axes }
import ./runs { Run, Runs }
import ./steps { Pose }

// What's printed for a move.
pub spec fn line_of(move: Move, drive: Drive) -> [u8] {
  pose = move.position.pose
  move.row.time
    + [' ']
    + signed_decimal(pose.x)
    + [' ']
    + signed_decimal(pose.y)
    + [' ']
    + state_word(move, drive)
    + [' ']
    + signed_decimal(miss_of(move))
    + ['\n']
}

spec fn state_word(move: Move, drive: Drive) -> [u8] {
  if not move.row.is_within_limits(drive.mount) {
    "held".bytes
  } else if move.position.pose.is_rounded_from(move.row.axes, drive.step) {
    "ok".bytes
  } else {
    "slewing".bytes
  }
}

pub spec fn miss_of(move: Move) -> Int { beam.miss(move.position.pose, move.row.axes) }

pub spec fn count_off_target(moves: [Move], tolerance: Int) -> Int {
  moves.count(move => miss_of(move) > tolerance)
}

// Consecutive rows that are off target.
data OffTarget { first_time: Text, last_time: Text, worst_miss: Miss }

OffTarget is Run {
  fn extend(edit self, take later: OffTarget) {
    @worst_miss = max(@worst_miss, later.worst_miss)
    @last_time = take later.last_time
  }
}

// The time of the first row in which each axis stalls.
data Stalls { x: Text? = none, y: Text? = none }

// A leg's rows as text, made without knowing what came before them.
pub type Page {
  pub readonly text: List<u8>,
  pub readonly off_target_count: Size,
  runs: Runs<OffTarget>,
  stalls: Stalls,
}

pub fn Page.of(leg: Leg, drive: Drive, tolerance: Tolerance) -> Page {
  claim result.text == leg.moves.flat_map(move => line_of(move, drive))
  claim result.off_target_count == count_off_target(leg.moves, tolerance)
  claim never panics except [beam.miss]

  times = leg.rows.unpack_times()
  wanted = leg.rows.unpack_axes()
  poses = leg.unpack_poses()
  misses = List<Miss>.filled_by(times.size, index => beam.miss(poses[index], wanted[index]))

  var text = List<u8>(), off_target_count: Size = 0
  for index, time in times {
    invariant text == leg.moves[..index].flat_map(move => line_of(move, drive))
    invariant off_target_count == count_off_target(leg.moves[..index], tolerance)

    state = drive.state_of(poses[index], wanted[index])
    add_line(edit text, time, poses[index], state, misses[index])
    if misses[index] > tolerance { off_target_count += 1 }
  }

  Page {
    text,
    off_target_count,
    runs: runs_in(times, misses, tolerance),
    stalls: stalls_in(times, wanted, poses, leg.start, drive),
  }
}

inline fn add_line(edit text: List<u8>, time: [u8], pose: Pose, state: State, miss: Miss) {
  text.extend(time)
  text.push(' ')
  text.extend_number(pose.x, 10)
  text.push(' ')
  text.extend_number(pose.y, 10)
  text.push(' ')
  text.extend(state.text)
  text.push(' ')
  text.extend_number(miss, 10)
  text.push('\n')
}

fn runs_in(times: [List<u8>], misses: [Miss], tolerance: Tolerance) -> Runs<OffTarget> {
  require times.size == misses.size

  var found = Runs<OffTarget>(), first: Size = 0, worst_miss: Miss = 0
  if misses.first() is some(miss) and miss <= tolerance { found.add_gap() }
  for index, miss in misses {
    if miss <= tolerance {
      (first, worst_miss) = (index + 1, 0)
      continue
    }

    worst_miss = max(worst_miss, miss)
    if misses.get(index + 1) is some(next) and next > tolerance { continue }
    (first_time, last_time) = (times[first].utf8_lossy(), times[index].utf8_lossy())
    found.add(OffTarget { first_time, last_time, worst_miss })
    if index + 1 < misses.size { found.add_gap() }
  }

  found
}

fn stalls_in(
  times: [List<u8>],
  wanted: [Axes],
  poses: [Pose],
  start: Pose?,
  drive: Drive,
) -> Stalls {
  require times.size == wanted.size == poses.size

  // A track's first row is at its goals, so it may as well follow itself.
  var stalls = Stalls {}, from = start else poses.first() else return Stalls {}
  for index, to in poses {
    (x_stalls, y_stalls) = drive.stalls(from, to, wanted[index])
    from = to
    if x_stalls and stalls.x is none { stalls.x = times[index].utf8_lossy() }
    if y_stalls and stalls.y is none { stalls.y = times[index].utf8_lossy() }
  }

  stalls
}

// The pages so far, apart from their text.
pub type Summary {
  pub readonly off_target_count: Size = 0,
  warnings: Text = "",
  runs: Runs<OffTarget> = Runs(),  // that have no warning yet
  stalls: Stalls = Stalls {},
}

pub fn Summary.new() -> Summary { Summary {} }

pub fn Summary.add(edit self, take page: Page) {
  claim @off_target_count == old @off_target_count + page.off_target_count

  @off_target_count = counts.add(@off_target_count, page.off_target_count)
  @runs.append(take page.runs)
  @warn_of_closed_runs()
  if @stalls.x is none { @stalls.x = page.stalls.x }
  if @stalls.y is none { @stalls.y = page.stalls.y }
}

// A warning takes less memory than its run.
fn Summary.warn_of_closed_runs(edit self) {
  for run in @runs.take_closed() {
    @warnings.add("warning: off target from {run.first_time} to {run.last_time}: ")
    @warnings.add("misses by up to {run.worst_miss}\n")
  }
}

// The warnings, and then a line about the whole track.
pub fn Summary.into_text(take self, sample_count: Size) -> Text {
  var summary = self
  summary.runs.add_gap()
  summary.warn_of_closed_runs()
  take summary.warnings
    + stall_warning("X", summary.stalls.x)
    + stall_warning("Y", summary.stalls.y)
    + "{sample_count.with_noun("sample")}, {summary.off_target_count.with_commas()} off target"
}

fn stall_warning(axis: Str, first_time: Str?) -> Text {
  time = first_time else return ""
  "warning: {axis} first stalls at {time}: the samples are too close for it to turn one step\n"
}
