import ../helpers { minute, settings_of }
import ./protocol { ReconcilerCount }

const due = minute(60)
const hold_ends = minute(120)

fn r1_of(reconcilers: ReconcilerCount) -> NodeSettings { settings_of(0, reconcilers, stations: 2) }

fn heard_from(reconcilers: ReconcilerCount, words: [(NodeId, Moment)]) -> Heard {
  var heard = Heard.new(r1_of(reconcilers).node_count())
  for (node, at) in words { heard.note(Mark { node, at, upto: 0 }) }
  heard
}

fn ground_from(reconcilers: ReconcilerCount, words: [(NodeId, Moment)], now: Moment) -> Ground? {
  heard_from(reconcilers, words).ground(r1_of(reconcilers), due, hold_ends, now)
}

test "word from every station is a ground, if it was all given after the deadline" {
  now = each(minute(61), minute(500))
  expect ground_from(3, [(3, due + 1us), (4, due + 1us)], now) == :every_station
  expect ground_from(3, [(3, due + 1us), (4, due)], now) is none
  expect ground_from(3, [(3, due + 1us)], now) is none
}

test "word from most reconcilers is a ground, if it was given after the hold" {
  now = minute(121)
  expect ground_from(3, [(1, hold_ends + 1us), (3, now)], now) == :most_reconcilers([4])
  expect ground_from(3, [(1, hold_ends), (2, hold_ends)], now) is none
}

test "exactly half of the reconcilers isn't enough, and nobody counts twice" {
  now = minute(130)
  expect ground_from(2, [(0, now)], now) is none
  expect ground_from(4, [(1, minute(125)), (1, now)], now) is none
  expect ground_from(4, [(1, now), (2, now)], now) is not none
}

test "a lone reconciler is a majority once the hold is over" {
  expect ground_from(1, [], hold_ends) is none
  expect ground_from(1, [], hold_ends + 1us) == :most_reconcilers([1, 2])
}

test "word that's overtaken or repeated changes nothing" {
  var heard = heard_from(1, [(1, minute(70))])
  expect not heard.note(Mark { node: 1, at: each(minute(50), minute(70)), upto: 0 })
  expect heard.silent_stations(r1_of(1), due) == [2]
}
