// All that one reconciler knows. It's a set of facts that only grows, and the trips and balances
// depend on nothing but that set. So reconcilers agree just by telling each other their facts.
import ./accounts { Accounts, Entry, Fee, same_entries_owe_the_same }
import ./reports { Report, Undock }
import ./timeline { Timeline, Trip }

pub type Fact = report(Report) | entry(Entry)

pub type Ledger {
  pub readonly log: List<Fact>,  // In the order that they were learned.
  pub readonly accounts: Accounts,
  timelines: Map<Text, Timeline>,  // By bicycle.
}
  // The log never has a second charge or a second reversal for a trip.
  claim every entry: Entry { @log.count_of(:entry(entry)) == Int(@accounts.has(entry)) }
  claim every bike: Text {
    every report: Report {
      reports_of(@timelines, bike).has(report)
        == (report.bike() == bike and @log.has(:report(report)))
    }
  }

spec fn reports_of(timelines: Map<Text, Timeline>, bike: Text) -> [Report] {
  if timelines.get(bike) is some(found) { found.reports } else { [] }
}

pub fn Ledger.new(fee: Fee) -> Ledger {
  claim result.log.is_empty()

  Ledger { log: [], accounts: Accounts.new(fee), timelines: Map() }
}

// Adds the fact to the log, unless it's there already.
pub fn Ledger.learn(edit self, fact: Fact) {
  claim @log.has(fact)
  claim (old @log).is_prefix_of(@log)
  claim if (old @log).has(fact) { @log == old @log }

  // Nothing is made up, but a reversal shows that there was a charge.
  claim every other in @log {
    other == fact
      or (old @log).has(other)
      or (fact is :entry(:reversal(trip)) and other == :entry(:charge(trip)))
  }

  match fact {
    :report(report) => {
      edit history = @timelines.get_or_insert(report.bike(), Timeline.new())
      if history.add(report) { @log.push(fact) }
    }
    :entry(entry) => {
      if entry is :reversal(trip) and @accounts.post(:charge(trip)) {
        @log.push(:entry(:charge(trip)))
      }

      if @accounts.post(entry) { @log.push(fact) }
    }
  }
}

pub fn Ledger.trips_of(self, bike: Text) -> List<Trip> {
  if @timelines.get(bike) is some(history) { history.trips() } else { Timeline.new().trips() }
}

// Returns every trip, by bicycle and then by time.
pub fn Ledger.trips(self) -> List<Trip> {
  @timelines.keys().sorted().flat_map(bike => @trips_of(bike))
}

pub fn Ledger.trip_from(self, start: Undock) -> Trip? {
  (try @timelines.get(start.bike)).trip_from(start)
}

// Returns the one trip that learning this report could change.
pub fn Ledger.trip_before(self, report: Report) -> Trip? {
  (try @timelines.get(report.bike())).trip_before(report)
}

// Ledgers with the same facts agree, in whatever order they learned them.
pub proof fn same_facts_give_same_trips(a: Ledger, b: Ledger, bike: Text) {
  require every fact: Fact { a.log.has(fact) == b.log.has(fact) }

  claim a.trips_of(bike) == b.trips_of(bike)

  same_members_sorted(
    reports_of(a.timelines, bike),
    reports_of(b.timelines, bike),
    (x, y) => x.is_before(y),
  )
}

pub proof fn same_facts_give_same_balances(a: Ledger, b: Ledger, rider: Text) {
  require every fact: Fact { a.log.has(fact) == b.log.has(fact) }
  require a.accounts.fee == b.accounts.fee

  claim a.accounts.balance(rider) == b.accounts.balance(rider)

  same_entries_owe_the_same(a.accounts, b.accounts, rider)
}
