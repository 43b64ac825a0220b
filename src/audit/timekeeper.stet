// The part of the audit that notices what a reconciler should have saved, and hasn't. It works from
// the real rides and each reconciler's saves, and has to stay apart from the nodes' own rules.
import sorted { SortedSet }
import ../rules/ledger { Fact }
import ../rules/protocol { NodeId }
import ../rules/reports { Report }
import ../scenario { Scenario }
import ../simulation { Happening, Setup }
import ./hold_timer { HoldTimer, Wait }

pub type Lapse = fee | held_fee | reversal

// Rides are numbered by bicycle and then by time. Ride n has the events 2n, which is its undock,
// and 2n + 1, which is its return.
type RideTiming { bike: Int, due: Moment, is_in_time: Bool }

// How soon a fee has to be charged. A hold promises nothing if there's any random trouble.
type Promise = at_once | soon_after_ground(hold: Duration, HoldTimer) | nothing

// What one reconciler has saved.
type Knowledge {
  events: List<SortedSet<Int>>,  // For each bicycle.
  is_up: Bool = true,
  charged: Set<Int> = Set(),
  reversed: Set<Int> = Set(),
  to_check: List<Int> = [],  // The rides for which something has changed since the last check.
}

pub type Timekeeper {
  rides: List<RideTiming>,
  events: Map<Report, Int>,
  not_yet_due: List<Int>,  // The next ride to fall due is the last.
  reconcilers: List<Knowledge>,
  promise: Promise,
}

pub fn Timekeeper.new(scenario: Scenario, setup: Setup) -> Timekeeper {
  var events = Map<Report, Int>(), bikes = Map<Text, Int>(), rides = List<RideTiming>()
  for number, ride in scenario.rides {
    bike = bikes.get_or_insert(ride.start.bike, bikes.size)
    due = ride.start.at + setup.policy.deadline
    rides.push(RideTiming { bike, due, is_in_time: ride.back is some(back) and back.at <= due })
    events[:undocked(ride.start)] = 2 * number
    if ride.back is some(back) { events[:returned(back)] = 2 * number + 1 }
  }

  var not_yet_due = List.filled_by(rides.size, number => number)
  not_yet_due.sort_by_int(number => -rides[number].due.micros())
  reconcilers = List.filled(scenario.reconcilers, Knowledge {
    events: List.filled(bikes.size, SortedSet.new()),
  })

  Timekeeper { rides, events, not_yet_due, reconcilers, promise: promise_for(scenario, setup) }
}

fn promise_for(scenario: Scenario, setup: Setup) -> Promise {
  hold = setup.policy.hold else return :at_once
  if setup.conditions.loss > 0 or setup.conditions.max_delay > 0s or setup.random_crashes > 0 {
    return :nothing
  }

  :soon_after_ground(hold, HoldTimer.new(scenario))
}

pub fn Timekeeper.watch(edit self, now: Moment, happening: Happening) {
  if edit @promise is :soon_after_ground(_, timer) { timer.watch(now, happening) }
  match happening {
    :crashed(node) if node < @reconcilers.size => @reconcilers[node].is_up = false
    :restarted(node) if node < @reconcilers.size => @reconcilers[node].is_up = true
    :saved(node, :fact(fact)) => @note_save(node, fact)
    else => {}
  }
}

pub fn Timekeeper.has_saved(self, node: NodeId, report: Report) -> Bool {
  event = @events.get(report) else return false
  @reconcilers[node].events[@rides[event / 2].bike].has(event)
}

// A fact about a ride that never happened is left to the rest of the audit.
fn Timekeeper.note_save(edit self, node: NodeId, fact: Fact) {
  edit known = @reconcilers[node]
  match fact {
    :report(report) => {
      event = @events.get(report) else return
      edit saved = known.events[@rides[event / 2].bike]
      if not saved.add(event) { return }
      if event % 2 == 0 { known.to_check.push(event / 2) }
      if saved.iter().less_than(event).descending().get(0) is some(previous) {
        known.to_check.push(previous / 2)
      }
    }
    :entry(entry) => {
      :charge(start) | :reversal(start) = entry
      number = (@events.get(:undocked(start)) else return) / 2
      if entry is :charge(_) { known.charged.add(number) } else { known.reversed.add(number) }
      known.to_check.push(number)
    }
    :waiver(_) => {}  // Fees and reversals are due just as they are without one.
  }
}

// Call this when the instant `ended` is over, and nothing has happened since the instant `began`. A
// reconciler that's up has to have saved by then all that it owes. One that's down is judged when
// it's back.
pub fn Timekeeper.lapses(edit self, began: Moment, ended: Moment) -> List<(NodeId, Lapse)> {
  while @not_yet_due.last() is some(number) and @rides[number].due < ended {
    for edit known in @reconcilers { known.to_check.push(number) }
    _ = @not_yet_due.pop()
  }

  var found = List<(NodeId, Lapse)>()
  for node, edit known in @reconcilers {
    if not known.is_up { continue }
    for number in known.to_check {
      ride = @rides[number]
      lapse = known.lapse(number, ride, ended)
      if lapse == :reversal { found.push((node, :reversal)) }
      match edit @promise {
        :at_once => if lapse == :fee { found.push((node, :fee)) }
        :soon_after_ground(hold, timer) => if lapse == :fee {
          timer.start(node, number, ride.wait(hold, began))
        } else {
          timer.stop(node, number)
        }
        :nothing => {}
      }
    }

    known.to_check.clear()
  }

  if edit @promise is :soon_after_ground(_, timer) {
    for node in timer.overdue(ended) { found.push((node, :held_fee)) }
  }

  found
}

// `known_at` is when the reconciler came to know of the ride with no return.
fn RideTiming.wait(self, hold: Duration, known_at: Moment) -> Wait {
  Wait {
    on_stations: if @is_in_time { none } else { max(@due + 1us, known_at) },
    on_reconcilers: max(@due + hold + 1us, known_at),
  }
}

fn Knowledge.lapse(self, number: Int, ride: RideTiming, now: Moment) -> Lapse? {
  saved = @events[ride.bike]
  if not saved.has(2 * number) { return none }

  // It can't tell a later ride's return from this ride's own, until it has that ride's undock.
  seems_back = saved.iter().greater_than(2 * number).get(0) is some(next) and next % 2 == 1
  if @charged.has(number) {
    if seems_back and not @reversed.has(number) { :reversal } else { none }
  } else {
    if not seems_back and now > ride.due { :fee } else { none }
  }
}
