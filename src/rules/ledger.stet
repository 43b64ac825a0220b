// All that one reconciler knows. It's a set of facts that only grows, and the trips and balances
// depend on nothing but that set. So reconcilers agree just by telling each other their facts.
import ./accounts { Accounts, Entry, Fee, same_entries_owe_the_same }
import ./history { History }
import ./paged_list { PagedList }
import ./pairing {
  Trip, comes_next, is_just_before, is_over_by, is_paired_rightly, only_the_trip_before_changes,
  trips_in,
}
import ./reports { Report, Return, Undock }

pub type Fact = report(Report) | entry(Entry) | waiver(Undock)

// Returns the report that learning this fact also teaches, as `implies` says.
pub fn Fact.carried_report(self) -> Report? {
  match self {
    :report(report) => report
    :entry(:charge(trip) | :reversal(trip)) => :undocked(trip)
    :waiver(_) => none
  }
}

// A charge carries its trip's undock, and a reversal shows that there was a charge. A waiver only
// names its trip. If it carried the undock, it could bring on a fee, for its rider or the one
// before.
pub spec fn implies(fact: Fact, other: Fact) -> Bool {
  other == fact or match fact {
    :report(_) | :waiver(_) => false
    :entry(:charge(trip)) => other == :report(:undocked(trip))
    :entry(:reversal(trip)) => other == :report(:undocked(trip)) or other == :entry(:charge(trip))
  }
}

spec fn has_cause(log: [Fact], fact: Fact) -> Bool {
  match fact {
    :report(_) | :waiver(_) => true
    :entry(:charge(trip)) => log.has(:report(:undocked(trip)))
    :entry(:reversal(trip)) => log.has(:report(:undocked(trip))) and log.has(:entry(:charge(trip)))
  }
}

pub spec fn can_follow(log: [Fact], fact: Fact) -> Bool {
  not log.has(fact) and has_cause(log, fact)
}

// Says that no fact is repeated, and that each comes after those that it implies. So learning such
// a log again, or any first part of it, puts each fact back in the same place.
pub spec fn is_replayable(log: [Fact]) -> Bool {
  every at in 0..log.size { can_follow(log[..at], log[at]) }
}

pub type Ledger {
  pub readonly log: PagedList<Fact>,  // In the order that they were learned.
  pub readonly accounts: Accounts,
  histories: Map<Text, History>,  // By bicycle.
}
  claim is_replayable(@log.items())
  claim every fact in @log.items() { has_cause(@log.items(), fact) }

  // The log never has a second charge or a second reversal for a trip.
  claim every entry: Entry {
    @log.items().count_of(:entry(entry)) == Int(@accounts.has(entry))
  }
  claim every trip: Undock { @log.has(:waiver(trip)) == @accounts.has_waiver(trip) }
  claim every bike: Text {
    every report: Report {
      reports_in(@histories, bike).has(report)
        == (report.bike() == bike and @log.has(:report(report)))
    }
  }

  claim every _, history in @histories { not history.reports().is_empty() }

spec fn reports_in(histories: Map<Text, History>, bike: Text) -> [Report] {
  if histories.get(bike) is some(found) { found.reports() } else { [] }
}

// The log's reports about one bicycle, in order of time.
pub spec fn Ledger.reports_of(self, bike: Text) -> [Report] { reports_in(@histories, bike) }

pub spec fn Ledger.has_undock(self, start: Undock) -> Bool { @log.has(:report(:undocked(start))) }

pub spec fn Ledger.has_return_for(self, start: Undock) -> Bool {
  is_returned(@reports_of(start.bike), start)
}

spec fn is_returned(reports: [Report], start: Undock) -> Bool {
  opaque
  any back: Return { comes_next(reports, start, back) }
}

// Says that this trip is the last thing that's known of its bicycle before the report.
pub spec fn Ledger.leads_to(self, start: Undock, report: Report) -> Bool {
  is_just_before(@reports_of(report.bike()), start, report)
}

pub fn Ledger.new(fee: Fee) -> Ledger {
  claim result.log.items().is_empty() and result.accounts.fee == fee

  Ledger { log: PagedList.new(), accounts: Accounts.new(fee), histories: Map() }
}

pub fn Ledger.has(self, fact: Fact) -> Bool {
  claim result == @log.has(fact)

  match fact {
    :report(report) => @histories.get(report.bike()) is some(history) and history.has(report)
    :entry(entry) => @accounts.has(entry)
    :waiver(trip) => @accounts.has_waiver(trip)
  }
}

// Adds the fact to the log, unless it's there already. Any facts that it implies go in first.
pub fn Ledger.learn(edit self, fact: Fact) {
  claim (old @log).items().is_prefix_of(@log.items())
  claim if (old @log).has(fact) { @log.items() == (old @log).items() }
  claim if can_follow((old @log).items(), fact) { @log.items() == (old @log).items() + [fact] }
  claim @accounts.fee == old @accounts.fee

  // Nothing is made up.
  claim every other: Fact {
    @log.has(other) == ((old @log).has(other) or implies(fact, other))
  }

  // Only a new report can give a trip a return or take one away, and only for the trip before it.
  claim every start: Undock {
    if (old self).has_undock(start) and @has_return_for(start) != (old self).has_return_for(start) {
      fact.carried_report() is some(report)
        and not (old @log).has(:report(report))
        and (old self).leads_to(start, report)
    }
  }

  match fact {
    :report(report) => @add_report(report)
    :entry(entry) => {
      :charge(trip) | :reversal(trip) = entry
      @add_report(:undocked(trip))
      if entry is :reversal(_) { @add_entry(:charge(trip)) }
      @add_entry(entry)
    }
    :waiver(trip) => @add_waiver(trip)
  }
}

fn Ledger.add_report(edit self, report: Report) {
  claim @log.items()
    == if (old @log).has(:report(report)) {
      (old @log).items()
    } else {
      (old @log).items() + [:report(report)]
    }

  claim @accounts.fee == old @accounts.fee

  claim every start: Undock {
    if (old self).has_undock(start) and @has_return_for(start) != (old self).has_return_for(start) {
      not (old @log).has(:report(report)) and (old self).leads_to(start, report)
    }
  }

  spec was = self
  edit history = @histories.get_or_insert(report.bike(), History.new())
  if history.add(report) { @log.push(:report(report)) }
  prove every bike: Text {
    if bike != report.bike() or was.log.has(:report(report)) {
      @reports_of(bike) == was.reports_of(bike)
    }
  }

  prove every start: Undock {
    if was.has_undock(start) and start.bike == report.bike() and not was.leads_to(start, report) {
      @has_return_for(start) == was.has_return_for(start)
    }
  } by {
    only_the_trip_before_changes(was.reports_of(start.bike), @reports_of(start.bike), report, start)
  }
}

// Adds an entry that implies nothing new. Any other goes through `learn`.
pub fn Ledger.add_entry(edit self, entry: Entry) {
  proved require has_cause(@log.items(), :entry(entry))

  claim @log.items()
    == if (old @log).has(:entry(entry)) {
      (old @log).items()
    } else {
      (old @log).items() + [:entry(entry)]
    }

  claim @accounts.fee == old @accounts.fee
  claim identical(@histories, old @histories)

  if @accounts.post(entry) { @log.push(:entry(entry)) }
}

fn Ledger.add_waiver(edit self, trip: Undock) {
  claim @log.items()
    == if (old @log).has(:waiver(trip)) {
      (old @log).items()
    } else {
      (old @log).items() + [:waiver(trip)]
    }

  claim @accounts.fee == old @accounts.fee
  claim identical(@histories, old @histories)

  // It changes no trip, and nobody else's balance.
  claim @trips() == (old self).trips()
  claim every rider: Text {
    if rider != trip.rider { @accounts.balance(rider) == (old @accounts).balance(rider) }
  }

  // The rider gets one fee back, unless they weren't charged it, or have had it back already.
  claim (old @accounts).balance(trip.rider).units - @accounts.balance(trip.rider).units
    == if (old @log).has(:entry(:charge(trip)))
        and not (old @log).has(:entry(:reversal(trip)))
        and not (old @log).has(:waiver(trip)) {
          @accounts.fee.units
        } else {
          0
        }

  if @accounts.waive(trip) { @log.push(:waiver(trip)) }
}

// Says that each trip is over by the time that any later one on its bicycle starts.
spec fn never_overlap(trips: [Trip]) -> Bool {
  every i in 0..trips.size {
    every j in i + 1..trips.size {
      if trips[i].start.bike == trips[j].start.bike { is_over_by(trips[i], trips[j].start.at) }
    }
  }
}

pub fn Ledger.trips_of(self, bike: Text) -> List<Trip> {
  claim result == trips_in(@reports_of(bike))
  claim never_overlap(result)
  claim every start: Undock {
    (start.bike == bike and @has_undock(start)) == result.any(trip => trip.start == start)
  }

  claim every trip in result {
    trip.start.bike == bike and is_paired_rightly(@reports_of(bike), trip)
  }

  if @histories.get(bike) is some(history) { trips_in(history.list()) } else { [] }
}

// Returns every trip, by bicycle and then by time.
pub fn Ledger.trips(self) -> List<Trip> {
  claim result == @histories.keys().sorted().flat_map(bike => trips_in(@reports_of(bike)))
  claim never_overlap(result)

  // Every undock in the log starts a trip, and nothing else does.
  claim every start: Undock {
    @has_undock(start) == result.any(trip => trip.start == start)
  }

  claim every trip in result { is_paired_rightly(@reports_of(trip.start.bike), trip) }

  bikes = @histories.keys().sorted()
  prove every i in 0..bikes.size { not bikes[..i].has(bikes[i]) }
  prove every start: Undock {
    if @has_undock(start) { bikes.has(start.bike) }
  } by {
    prove @reports_of(start.bike).has(:undocked(start))
  }

  var trips = List<Trip>()
  for at, bike in bikes {
    // Each bicycle comes up once, so the new trips share no bicycle with these.
    invariant never_overlap(trips)
    invariant every trip in trips {
      bikes[..at].has(trip.start.bike)
        and @has_undock(trip.start)
        and is_paired_rightly(@reports_of(trip.start.bike), trip)
    }

    invariant every start: Undock {
      if @has_undock(start) and bikes[..at].has(start.bike) {
        trips.any(trip => trip.start == start)
      }
    }

    trips.append(@trips_of(bike))
  }

  trips
}

pub fn Ledger.trip_from(self, start: Undock) -> Trip? {
  claim (result is not none) == @has_undock(start)
  claim if result is some(trip) {
    trip.start == start and is_paired_rightly(@reports_of(start.bike), trip)
  }

  claim if result is some(trip) { trip.is_returned() == @has_return_for(start) }

  pairing.trip_from(try @histories.get(start.bike), start)
}

// Returns the one trip that learning this report could change.
pub fn Ledger.trip_before(self, report: Report) -> Trip? {
  claim every start: Undock {
    @leads_to(start, report) == (result is some(trip) and trip.start == start)
  }

  claim if result is some(trip) {
    @has_undock(trip.start) and trip.is_returned() == @has_return_for(trip.start)
  }

  pairing.trip_before(try @histories.get(report.bike()), report)
}

// A rider gets their own return once it's known, if nothing else was done with the bicycle during
// the ride. It may have come back as the ride began, and been taken again as the ride ended.
pub proof fn a_ride_gets_its_own_return(books: Ledger, start: Undock, back: Return) {
  require books.has_undock(start), books.log.has(:report(:returned(back)))
  require start.bike == back.bike, start.at < back.at
  require every fact in books.log.items() {
    match fact {
      :report(:undocked(other)) if other.bike == start.bike and start.at <= other.at < back.at =>
        other == start
      :report(:returned(other)) if other.bike == start.bike and start.at < other.at <= back.at =>
        other == back
      else => true
    }
  }

  claim books.trip_from(start) == Trip { start, ending: :returned(back) }
  claim books.trips().has(Trip { start, ending: :returned(back) })
}

// Ledgers with the same facts agree, in whatever order they learned them.
pub proof fn same_facts_give_same_trips(a: Ledger, b: Ledger) {
  require every fact: Fact { a.log.has(fact) == b.log.has(fact) }

  claim a.trips() == b.trips()

  prove every bike: Text { a.histories.has(bike) == b.histories.has(bike) } by {
    same_facts_give_same_reports(a, b, bike)
  }

  prove every bike: Text {
    a.histories.keys().sorted().has(bike) == a.histories.has(bike)
      and b.histories.keys().sorted().has(bike) == b.histories.has(bike)
  }

  same_members_sorted(a.histories.keys().sorted(), b.histories.keys().sorted(), (x, y) => x < y)
  prove every bike: Text { a.reports_of(bike) == b.reports_of(bike) } by {
    same_facts_give_same_reports(a, b, bike)
  }

  bikes = a.histories.keys().sorted()
  flat_map_same(
    bikes,
    bike => trips_in(a.reports_of(bike)),
    bikes,
    bike => trips_in(b.reports_of(bike)),
  )
}

proof fn same_facts_give_same_reports(a: Ledger, b: Ledger, bike: Text) {
  require every fact: Fact { a.log.has(fact) == b.log.has(fact) }

  claim a.reports_of(bike) == b.reports_of(bike)

  same_members_sorted(
    reports_in(a.histories, bike),
    reports_in(b.histories, bike),
    (x, y) => x.is_before(y),
  )
}

pub proof fn same_facts_give_same_balances(a: Ledger, b: Ledger) {
  require every fact: Fact { a.log.has(fact) == b.log.has(fact) }
  require a.accounts.fee == b.accounts.fee

  claim every rider: Text { a.accounts.balance(rider) == b.accounts.balance(rider) } by {
    same_entries_owe_the_same(a.accounts, b.accounts, rider)
  }
}
