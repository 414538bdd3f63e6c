// The numbers of a run's rows.
data Numbers { rows: List<Int> }

Numbers is Run {
  fn extend(edit self, take later: Numbers) { @rows.extend(later.rows) }
}

test "the runs are the same wherever the rows are cut, even with pieces that have none" (
  pieces: List<List<Bool>>,
) {
  var joined = Runs<Numbers>(), expected: List<List<Int>> = [[]], number = 0
  for piece in pieces {
    var found = Runs<Numbers>()
    for needs_warning in piece {
      number += 1
      if needs_warning {
        found.add(Numbers { rows: [number] })
        expected[expected.size - 1].push(number)
      } else {
        found.add_gap()
        expected.push([])
      }
    }

    joined.append(found)
  }

  joined.add_gap()
  expect joined.closed.map(run => run.rows) == expected.filter(rows => not rows.is_empty())
}
