// Judges a run by what really happened, which no node knows. It's written from the spec, and has to
// stay apart from the nodes' own rules, or one slip would change both.
import ../rules/accounts { Entry }
import ../rules/fees { Policy }
import ../rules/ledger { Ledger }
import ../rules/pairing { Trip }
import ../rules/protocol { NodeId }
import ../rules/reports { Return, Undock }
import ../scenario { Scenario }
import ../simulation { Happening, Setup }
import ./timekeeper { Timekeeper }
import ./witness { Witness }

pub table Problem        | message: Str {
  unknown_trip           | "posted an entry for a ride that never happened"
  posted_twice           | "charged or reversed the same fee twice"
  charged_early          | "charged a fee before its deadline had passed"
  charged_despite_return | "charged a fee although it had the return"
  charged_without_ground | "charged a held fee on neither of the two grounds"
  charged_during_hold    | "charged for a ride that was in time, during its hold"
  charged_despite_most   | "charged for a ride that was in time, although most reconcilers had the return"
  fee_overdue            | "didn't charge a fee when its deadline passed with no return known"
  held_too_long          | "didn't charge a held fee within 30 minutes of when it could have had a ground"
  reversal_overdue       | "didn't reverse a fee when it had the return"
  reversed_uncharged     | "reversed a fee that it hadn't charged"
  reversed_while_out     | "reversed a fee while the bicycle was still out"
  waiver_not_entered     | "saved a waiver that staff hadn't entered"
  waived_twice           | "saved the same waiver twice"
  lost_waiver            | "ended without a waiver that staff had entered"
  wrong_trips            | "ended with trips that aren't the real rides"
  wrong_balance          | "ended with a wrong balance"
  missing_entry          | "ended without an entry that another reconciler has"
}

pub data Violation { reconciler: NodeId, problem: Problem }

pub type Audit {
  policy: Policy,
  rides: Map<Undock, Return?>,
  waived_at: Map<Undock, Moment>,  // When staff first enter a waiver for the trip.
  timekeeper: Timekeeper,
  witness: Witness,
  now: Moment = Moment.epoch(),
  saved_entries: Map<Entry, Set<NodeId>> = Map(),  // Which nodes have saved each.
  saved_waivers: Set<(NodeId, Undock)> = Set(),
  violations: List<Violation> = [],
}

pub fn Audit.new(scenario: Scenario, setup: Setup) -> Audit {
  rides = Map.of(scenario.rides, ride => (ride.start, ride.back))
  var waived_at = Map<Undock, Moment>()
  for waiver in scenario.waivers {
    waived_at[waiver.trip] = min(waived_at.get(waiver.trip) else waiver.at, waiver.at)
  }

  Audit {
    policy: setup.policy,
    rides,
    waived_at,
    timekeeper: Timekeeper.new(scenario, setup),
    witness: Witness.new(scenario),
  }
}

pub fn Audit.watch(edit self, now: Moment, happening: Happening) {
  // Nothing has happened since the last call, so that's how things stood until a moment ago.
  if now > @now { @report_lapses(now - 1us) }
  @now = now
  @timekeeper.watch(now, happening)
  if @policy.hold is not none { @witness.watch(now, happening) }
  if happening is :saved(saver, :fact(:waiver(trip))) { @check_waiver(trip, saver, now) }

  :saved(node, :fact(:entry(entry))) = happening else return
  if @problem_with(entry, node, now) is some(problem) { @report(node, problem) }
  @saved_entries.get_or_insert(entry, Set()).add(node)
}

fn Audit.check_waiver(edit self, trip: Undock, node: NodeId, now: Moment) {
  if not (@waived_at.get(trip) is some(at) and at <= now) { @report(node, :waiver_not_entered) }
  if not @saved_waivers.add((node, trip)) { @report(node, :waived_twice) }
}

fn Audit.report_lapses(edit self, ended: Moment) {
  for (node, lapse) in @timekeeper.lapses(@now, ended) {
    @report(node, match lapse {
      :fee => :fee_overdue
      :held_fee => :held_too_long
      :reversal => :reversal_overdue
    })
  }
}

fn Audit.problem_with(self, entry: Entry, node: NodeId, now: Moment) -> Problem? {
  :charge(trip) | :reversal(trip) = entry
  real_return = @rides.get(trip) else return :unknown_trip
  if is_saved_by(@saved_entries.get(entry), node) { return :posted_twice }

  match entry {
    :charge(_) => {
      if now - trip.at <= @policy.deadline { return :charged_early }

      if @harm_despite_hold(trip, real_return, now) is some(problem) { return problem }

      // Only the first node to save a charge is known to have decided on it. The rest may be
      // copying.
      if @saved_entries.has(entry) { return none }
      if real_return is some(back) and @timekeeper.has_saved(node, :returned(back)) {
        return :charged_despite_return
      }

      if @lacks_ground(node, trip, real_return, now) { return :charged_without_ground }
    }
    :reversal(_) => {
      if not is_saved_by(@saved_entries.get(:charge(trip)), node) { return :reversed_uncharged }
      if not (real_return is some(back) and back.at <= now) { return :reversed_while_out }
    }
  }

  none
}

// This is what a hold promises a rider, whatever word anyone has.
fn Audit.harm_despite_hold(self, trip: Undock, real_return: Return?, now: Moment) -> Problem? {
  due = trip.at + @policy.deadline
  hold_ends = due + try @policy.hold
  back = try real_return
  if back.at > due { return none }
  if now <= hold_ends { return :charged_during_hold }
  if @witness.was_saved_by_most(back, hold_ends) { :charged_despite_most } else { none }
}

fn Audit.lacks_ground(self, node: NodeId, trip: Undock, real_return: Return?, now: Moment) -> Bool {
  due = trip.at + @policy.deadline
  hold_ends = due + (@policy.hold else return false)
  was_out = real_return is not some(back) or back.at > due
  if was_out and @witness.has_word_from_every_station(node, due) { return false }
  now <= hold_ends or not @witness.has_word_from_most_reconcilers(node, trip, hold_ends)
}

fn is_saved_by(savers: read Set<NodeId>?, node: NodeId) -> Bool {
  savers is some(nodes) and nodes.has(node)
}

// Checks the ledgers of a network that has settled, and returns all that went wrong in the run.
pub fn Audit.finish(edit self, ledgers: [Ledger]) -> List<Violation> {
  // Nothing more will happen, so every deadline and hold passes with things as they are.
  @report_lapses(@now + @policy.deadline + (@policy.hold else 0s) + 1h)

  real_trips = @rides.map((start, back) => Trip {
    start,
    ending: if back is some(found) { :returned(found) } else { :still_out },
  })

  // In the end, a rider owes one fee for each bicycle that they never brought back, unless staff
  // waived it.
  var lost_bikes = Map<Text, Int>()
  for start, back in @rides {
    lost_bikes.get_or_insert(start.rider, 0) += Int(back is none and not @waived_at.has(start))
  }

  for node, books in ledgers {
    if books.trips() != real_trips { @report(node, :wrong_trips) }
    if lost_bikes.any((rider, count) => books.accounts.balance(rider) != @policy.fee * count) {
      @report(node, :wrong_balance)
    }

    if @saved_entries.any((_, savers) => not savers.has(node)) { @report(node, :missing_entry) }
    if @waived_at.any((trip, _) => not books.has(:waiver(trip))) { @report(node, :lost_waiver) }
  }

  @violations
}

fn Audit.report(edit self, reconciler: NodeId, problem: Problem) {
  @violations.push_unique(Violation { reconciler, problem })
}
