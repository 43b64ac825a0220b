import random
import ../helpers { Sample, back, minute, undock }

fn history_of(reports: [Report]) -> History {
  var history = History.new()
  for report in reports { _ = history.add(report) }
  history
}

test "a late report rebuilds a wrong pairing" {
  ann = undock("ann", 0)
  bob = undock("bob", 20)
  var history = history_of([:undocked(ann), :returned(back(30))])
  expect trips_in(history.list()) == [Trip { start: ann, ending: :returned(back(30)) }]

  expect history.add(:undocked(bob))
  bobs_trip = Trip { start: bob, ending: :returned(back(30)) }
  expect trips_in(history.list())
    == [Trip { start: ann, ending: :taken_again(minute(20)) }, bobs_trip]

  expect history.add(:returned(back(10)))
  expect trips_in(history.list()) == [Trip { start: ann, ending: :returned(back(10)) }, bobs_trip]
  expect not history.add(:returned(back(10)))
}

test "a return waits for its undock" {
  var history = history_of([:returned(back(10))])
  expect trips_in(history.list()).is_empty()
  expect trip_from(history, undock("ann", 0)) is none
  expect history.add(:undocked(undock("ann", 0)))
  expect trip_from(history, undock("ann", 0))?.ending == :returned(back(10))
}

test "a bicycle can be taken at the instant that it's returned" {
  history =
    history_of([:undocked(undock("bob", 10)), :returned(back(10)), :undocked(undock("ann", 0))])

  expect trips_in(history.list()).map(trip => trip.ending) == [:returned(back(10)), :still_out]
}

test "the order of arrival and repeats make no difference" (samples: List<Sample>, seed: u8) {
  reports = samples.map(sample => sample.report())
  var shuffled = reports + reports, rng = random.new(seed)
  rng.shuffle(edit shuffled)
  expect trips_in(history_of(shuffled).list()) == trips_in(history_of(reports).list())
}

test "a report changes no trip but the one before it" (samples: List<Sample>, late: Sample) {
  var history = history_of(samples.map(sample => sample.report()))
  trips = trips_in(history.list())
  before = trip_before(history, late.report())
  _ = history.add(late.report())
  for trip in trips {
    if trip != before { expect trip_from(history, trip.start) == trip }
  }
}
