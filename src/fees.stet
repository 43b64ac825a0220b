// When a missing-return fee is charged, and when it's reversed.
import ./accounts { Entry, Fee, FeeStatus }
import ./timeline { Trip }

// Every reconciler is given the same policy. The deadline counts from the undock.
pub data Policy { deadline: Duration, fee: Fee }

// The smallest step of the clock.
pub const tick = 1us

pub type Decision = post(Entry) | look_again(Moment) | leave

pub fn decide(trip: Trip, status: FeeStatus, deadline: Duration, now: Moment) -> Decision {
  claim (result is :post(:charge(_)))
    == (status == :uncharged and trip.ending is not :returned(_) and now > trip.start.at + deadline)
  claim (result is :post(:reversal(_))) == (status == :charged and trip.ending is :returned(_))
  claim if result is :post(:charge(start) | :reversal(start)) { start == trip.start }

  // A trip that may yet be charged isn't forgotten, and is looked at as soon as it's overdue.
  claim (result is :look_again(_))
    == (status == :uncharged
      and trip.ending is not :returned(_)
      and now <= trip.start.at + deadline)
  claim if result is :look_again(at) {
    at == trip.start.at + deadline + tick and every later: Moment {
      if later > trip.start.at + deadline { later >= at }
    }
  }

  // Nobody pays for a bicycle that's known to be back, or whose undock is still in the future.
  claim if trip.ending is :returned(_) or (deadline >= 0s and now <= trip.start.at) {
    result is not :post(:charge(_))
  }

  due = trip.start.at + deadline
  match (status, trip.is_returned()) {
    (:uncharged, false) if now > due => :post(:charge(trip.start))
    (:uncharged, false) => :look_again(due + tick)  // A return at the deadline itself is in time.
    (:charged, true) => :post(:reversal(trip.start))
    (:uncharged, true) | (:charged, false) | (:reversed, _) => :leave
  }
}
