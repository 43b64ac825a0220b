import ./helpers { minute }

const due = minute(60)
const hold_ends = minute(120)

// This is r1, and there are two stations.
fn heard_from(reconcilers: ReconcilerCount, words: [(NodeId, Moment)]) -> Heard {
  var heard = Heard.new(0, reconcilers, 2)
  for (node, at) in words { heard.note(Mark { node, at, upto: 0 }) }
  heard
}

test "word from every station is a ground, if it was all given after the deadline" {
  now = each(minute(61), minute(500))
  expect heard_from(3, [(3, due + 1us), (4, due + 1us)]).ground(due, hold_ends, now)
    == :every_station
  expect heard_from(3, [(3, due + 1us), (4, due)]).ground(due, hold_ends, now) is none
  expect heard_from(3, [(3, due + 1us)]).ground(due, hold_ends, now) is none
}

test "word from most reconcilers is a ground, if it was given after the hold" {
  now = minute(121)
  expect heard_from(3, [(1, hold_ends + 1us), (3, now)]).ground(due, hold_ends, now)
    == :most_reconcilers([4])
  expect heard_from(3, [(1, hold_ends), (2, hold_ends)]).ground(due, hold_ends, now) is none
}

test "exactly half of the reconcilers isn't enough, and nobody counts twice" {
  now = minute(130)
  expect heard_from(2, [(0, now)]).ground(due, hold_ends, now) is none
  expect heard_from(4, [(1, minute(125)), (1, now)]).ground(due, hold_ends, now) is none
  expect heard_from(4, [(1, now), (2, now)]).ground(due, hold_ends, now) is not none
}

test "a lone reconciler is a majority once the hold is over" {
  expect heard_from(1, []).ground(due, hold_ends, hold_ends) is none
  expect heard_from(1, []).ground(due, hold_ends, hold_ends + 1us) == :most_reconcilers([1, 2])
}

test "word that's overtaken or repeated changes nothing" {
  var heard = heard_from(1, [(1, minute(70))])
  expect not heard.note(Mark { node: 1, at: each(minute(50), minute(70)), upto: 0 })
  expect heard.silent_stations(due) == [2]
}
