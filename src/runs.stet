// Runs of consecutive rows that share a warning. A run may cross blocks and pieces, so it stays
// open until a gap, which is a row that needs no warning.
must only panic explicitly

// What a warning says about a run. `extend` takes in the rows that come straight after it.
pub trait Run { extend(edit self, take later: Self) }

// The runs in some consecutive rows.
pub type Runs<T> { closed: List<T> = [], open: T? = none, starts_with_gap: Bool = false }

pub fn Runs.new<T>() -> Runs<T> { Runs {} }

// The next rows all need a warning.
pub inline fn Runs.add<T: Run>(edit self, take run: T) {
  if edit @open is some(earlier) { earlier.extend(run) } else { @open = run }
}

// The next row doesn't, or there are no more.
pub inline fn Runs.add_gap(edit self) {
  if @open.take() is some(run) {
    @closed.push(run)
  } else if @closed.is_empty() {
    @starts_with_gap = true
  }
}

// Adds the runs in the rows that come next, of which there may be none.
pub fn Runs.append<T: Run>(edit self, take later: Runs<T>) {
  if later.starts_with_gap { @add_gap() }

  // Only the first can be the rest of an earlier run.
  var closed = take later.closed
  if not closed.is_empty() {
    @add(closed.remove(0))
    @add_gap()
    @closed.append(closed)
  }

  if take later.open is some(run) { @add(run) }
}

pub fn Runs.for_each(self, visit: fn(T)) {
  for run in @closed { visit(run) }
  if @open is some(run) { visit(run) }
}

pub fn Runs.map(self, change: fn(T) -> T) -> Runs<T> {
  Runs { closed: @closed.map(change), open: @open.map(change), starts_with_gap: @starts_with_gap }
}

// Hands over the runs that have ended. What's left can be added to, but not appended to others.
pub fn Runs.take_closed(edit self) -> List<T> { @closed.take() }
