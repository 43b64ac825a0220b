// Pairs one bicycle's reports into trips. Trips aren't stored. Each is read off an undock and the
// report that follows it, so a late report rebuilds the trips around it just by taking its place.
import ./history { History, is_in_order }
import ./reports { Report, Return, Undock }

pub type Ending =
  | returned(Return)
  | taken_again(Moment)  // The return is missing, but it came no later than this next undock.
  | still_out

pub data Trip { start: Undock, ending: Ending }

pub fn Trip.is_returned(self) -> Bool { @ending is :returned(_) }

// A trip that a late report showed to be paired with another trip's return.
pub data Rebuild { late_report: Report, wrong_return: Return, trip: Trip }

// Returns how a trip ends, given the report that follows its undock.
fn ending_by(take next: Report?) -> Ending {
  match take next {
    some(:returned(back)) => :returned(back)
    some(:undocked(undock)) => :taken_again(undock.at)
    none => :still_out
  }
}

// Returns the trip that starts with the report at this place, if that's an undock.
fn trip_at(reports: [Report], place: Int) -> Trip? {
  claim if is_in_order(reports) and result is some(trip) { is_paired_rightly(reports, trip) }

  :undocked(start) = try reports.get(place) else return none
  Trip { start, ending: ending_by(reports.get(place + 1)) }
}

pub spec fn is_over_by(trip: Trip, time: Moment) -> Bool {
  match trip.ending {
    :returned(back) => trip.start.at < back.at <= time
    :taken_again(at) => trip.start.at <= at <= time
    :still_out => false
  }
}

// Says that the return is the first thing known to have happened to the bicycle after the undock.
pub spec fn comes_next(reports: [Report], start: Undock, back: Return) -> Bool {
  reports.has(:returned(back)) and start.at < back.at and every other in reports {
    not (Report.undocked(start).is_before(other) and other.is_before(:returned(back)))
  }
}

// Says that nothing is known to have happened to the bicycle between the undock and the report.
pub spec fn is_just_before(reports: [Report], start: Undock, report: Report) -> Bool {
  reports.has(:undocked(start))
    and Report.undocked(start).is_before(report)
    and every other in reports {
      not (Report.undocked(start).is_before(other) and other.is_before(report))
    }
}

pub spec fn is_paired_rightly(reports: [Report], trip: Trip) -> Bool {
  every back: Return {
    (trip.ending == :returned(back)) == comes_next(reports, trip.start, back)
  }
}

pub fn trips_in(reports: [Report]) -> List<Trip> {
  proved require is_in_order(reports)

  // The trips never overlap: each is over by the time that any later one starts.
  claim every i in 0..result.size {
    every j in i + 1..result.size { is_over_by(result[i], result[j].start.at) }
  }

  // Every known undock starts a trip, and nothing else does.
  claim every start: Undock {
    reports.has(:undocked(start)) == result.any(trip => trip.start == start)
  }

  claim every trip in result { is_paired_rightly(reports, trip) }

  var trips = List<Trip>()
  for place in 0..reports.size {
    invariant every i in 0..trips.size {
      every j in i + 1..trips.size { is_over_by(trips[i], trips[j].start.at) }
    }

    invariant every trip in trips {
      every later in place..reports.size {
        if reports[later] is :undocked(start) { is_over_by(trip, start.at) }
      }
    }

    if trip_at(reports, place) is some(trip) { trips.push(trip) }
  }

  trips
}

pub fn trip_from(history: History, start: Undock) -> Trip? {
  claim (result is not none) == history.reports().has(:undocked(start))
  claim if result is some(trip) {
    trip.start == start and is_paired_rightly(history.reports(), trip)
  }

  if not history.has(:undocked(start)) { return none }
  Trip { start, ending: ending_by(history.first_after(:undocked(start))) }
}

// Returns the trip that starts just before this report, which is the only one that adding it
// changes.
pub fn trip_before(history: History, report: Report) -> Trip? {
  claim every start: Undock {
    is_just_before(history.reports(), start, report)
      == (result is some(trip) and trip.start == start)
  }

  claim if result is some(trip) { is_paired_rightly(history.reports(), trip) }

  :undocked(start) = try history.last_before(report) else return none
  Trip { start, ending: ending_by(history.first_after(:undocked(start))) }
}

pub proof fn only_the_trip_before_changes(
  was: [Report],
  now: [Report],
  added: Report,
  start: Undock,
) {
  require every other: Report { now.has(other) == (other == added or was.has(other)) }
  require was.has(:undocked(start)), not is_just_before(was, start, added)

  claim every back: Return { comes_next(now, start, back) == comes_next(was, start, back) }
}
