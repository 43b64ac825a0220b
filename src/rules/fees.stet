// When a missing-return fee is charged, and when it's reversed.
import ./accounts { Entry, Fee, FeeStatus }
import ./ledger { Ledger }
import ./pairing { Trip }
import ./reports { Undock }

// Every reconciler is given the same policy. The deadline counts from the undock, and any hold from
// the deadline.
pub data Policy { deadline: Duration, fee: Fee, hold: Duration? = none }

// The smallest step of the clock.
pub const tick = 1us

// No Moment comes before this one.
pub const earliest = Moment.epoch() - Duration.from_ms(Int.max_value())

// Returns the sooner of two times, where none stands for never.
pub fn sooner_of(a: Moment?, b: Moment?) -> Moment? {
  first = a else return b
  min(first, b else first)
}

pub type Decision = post(Entry) | look_again(Moment) | leave

pub fn decide(trip: Trip, status: FeeStatus, deadline: Duration, now: Moment) -> Decision {
  claim (result is :post(:charge(_)))
    == (status == :uncharged and trip.ending is not :returned(_) and now > trip.start.at + deadline)
  claim (result is :post(:reversal(_))) == (status == :charged and trip.ending is :returned(_))
  claim if result is :post(:charge(start) | :reversal(start)) { start == trip.start }

  // A trip that may yet be charged isn't forgotten, and is looked at as soon as it's overdue.
  claim (result is :look_again(_))
    == (status == :uncharged
      and trip.ending is not :returned(_)
      and now <= trip.start.at + deadline)
  claim if result is :look_again(at) {
    at == trip.start.at + deadline + tick and every later: Moment {
      if later > trip.start.at + deadline { later >= at }
    }
  }

  // Nobody pays for a bicycle that's known to be back, or whose undock is still in the future.
  claim if trip.ending is :returned(_) or (deadline >= 0s and now <= trip.start.at) {
    result is not :post(:charge(_))
  }

  due = trip.start.at + deadline
  match (status, trip.is_returned()) {
    (:uncharged, false) if now > due => :post(:charge(trip.start))
    (:uncharged, false) => :look_again(due + tick)  // A return at the deadline itself is in time.
    (:charged, true) => :post(:reversal(trip.start))
    (:uncharged, true) | (:charged, false) | (:reversed, _) => :leave
  }
}

// The rest is the same rule in terms of a whole ledger, for claims about reconcilers.

pub spec fn may_be_charged(books: Ledger, trip: Undock) -> Bool {
  books.has_undock(trip)
    and not books.log.has(:entry(:charge(trip)))
    and not books.has_return_for(trip)
}

pub spec fn may_be_reversed(books: Ledger, trip: Undock) -> Bool {
  books.log.has(:entry(:charge(trip)))
    and not books.log.has(:entry(:reversal(trip)))
    and books.has_return_for(trip)
}

// Says that each trip with no return is charged, and each charged trip with one is reversed.
pub spec fn are_fees_settled(books: Ledger) -> Bool {
  every trip: Undock {
    not may_be_charged(books, trip) and not may_be_reversed(books, trip)
  }
}

// Says that the spec calls for this entry, and that it hasn't been made.
pub spec fn is_owed(entry: Entry, books: Ledger, deadline: Duration, now: Moment) -> Bool {
  match entry {
    :charge(trip) => may_be_charged(books, trip) and now > trip.at + deadline
    :reversal(trip) => may_be_reversed(books, trip)
  }
}

// Says that the trip's reports and the time are as this entry needs them to be.
pub spec fn is_called_for(entry: Entry, books: Ledger, deadline: Duration, now: Moment) -> Bool {
  match entry {
    :charge(trip) =>
      books.has_undock(trip) and not books.has_return_for(trip) and now > trip.at + deadline
    :reversal(trip) => books.has_return_for(trip)
  }
}
