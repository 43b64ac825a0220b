import ../helpers { back, batch_of, settings_of }

// Returns a batch of the facts from `start` up to `upto` in some log.
fn part(start: Size, upto: Size) -> Batch {
  batch_of(List.filled_by(upto - start, at => Fact.report(:returned(back(start + at)))), start)
}

test "just the part of a peer's batch that was taken in before is skipped" {
  var peers = Peers.new(settings_of(0, reconcilers: 3))
  expect peers.take_in(1, part(0, 3)) == 0
  expect peers.take_in(1, part(1, 5)) == 2
  expect peers.take_in(1, part(0, 2)) == 2  // This one was overtaken.
  expect peers.take_in(1, part(3, 6)) == 2
  expect peers.take_in(2, part(0, 3)) == 0
}

test "none of a station's batch is skipped" {
  var peers = Peers.new(settings_of(0, reconcilers: 1))
  expect peers.take_in(1, part(2, 3)) == 0
  expect peers.take_in(1, part(0, 3)) == 0
}
