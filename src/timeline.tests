import random
import ./helpers { Sample, back, minute, undock }

fn timeline_of(reports: [Report]) -> Timeline {
  var timeline = Timeline.new()
  for report in reports { _ = timeline.add(report) }
  timeline
}

test "a late report rebuilds a wrong pairing" {
  ann = undock("ann", 0)
  bob = undock("bob", 20)
  var timeline = timeline_of([:undocked(ann), :returned(back(30))])
  expect timeline.trips() == [Trip { start: ann, ending: :returned(back(30)) }]

  expect timeline.add(:undocked(bob))
  bobs_trip = Trip { start: bob, ending: :returned(back(30)) }
  expect timeline.trips() == [Trip { start: ann, ending: :taken_again(minute(20)) }, bobs_trip]

  expect timeline.add(:returned(back(10)))
  expect timeline.trips() == [Trip { start: ann, ending: :returned(back(10)) }, bobs_trip]
  expect not timeline.add(:returned(back(10)))
}

test "a return waits for its undock" {
  var timeline = timeline_of([:returned(back(10))])
  expect timeline.trips().is_empty()
  expect timeline.trip_from(undock("ann", 0)) is none
  expect timeline.add(:undocked(undock("ann", 0)))
  expect timeline.trip_from(undock("ann", 0))?.ending == :returned(back(10))
}

test "a bicycle can be taken at the instant that it's returned" {
  timeline =
    timeline_of([:undocked(undock("bob", 10)), :returned(back(10)), :undocked(undock("ann", 0))])

  expect timeline.trips().map(trip => trip.ending) == [:returned(back(10)), :still_out]
}

test "the order of arrival and repeats make no difference" (samples: List<Sample>, seed: u8) {
  reports = samples.map(sample => sample.report())
  var shuffled = reports + reports, rng = random.new(seed)
  rng.shuffle(edit shuffled)
  expect timeline_of(shuffled).trips() == timeline_of(reports).trips()
}

test "a report changes no trip but the one before it" (samples: List<Sample>, late: Sample) {
  var timeline = timeline_of(samples.map(sample => sample.report()))
  trips = timeline.trips()
  before = timeline.trip_before(late.report())
  _ = timeline.add(late.report())
  for trip in trips {
    if trip != before { expect timeline.trip_from(trip.start) == trip }
  }
}
