// Judges a run by what really happened, which no node knows. It's written from the spec, and has to
// stay apart from the nodes' own rules, or one slip would change both.
import ./accounts { Entry }
import ./fees { Policy }
import ./ledger { Ledger }
import ./protocol { NodeId }
import ./reports { Return, Undock }
import ./scenario { Scenario }
import ./simulation { Happening }
import ./timekeeper { Timekeeper }
import ./timeline { Trip }

pub table Problem        | message: Str {
  unknown_trip           | "posted an entry for a ride that never happened"
  posted_twice           | "charged or reversed the same fee twice"
  charged_early          | "charged a fee before its deadline had passed"
  charged_despite_return | "charged a fee although it had the return"
  fee_overdue            | "didn't charge a fee when its deadline passed with no return known"
  reversal_overdue       | "didn't reverse a fee when it had the return"
  reversed_uncharged     | "reversed a fee that it hadn't charged"
  reversed_while_out     | "reversed a fee while the bicycle was still out"
  wrong_trips            | "ended with trips that aren't the real rides"
  wrong_balance          | "ended with a wrong balance"
  missing_entry          | "ended without an entry that another reconciler has"
}

pub data Violation { reconciler: NodeId, problem: Problem }

pub type Audit {
  policy: Policy,
  rides: Map<Undock, Return?>,
  timekeeper: Timekeeper,
  now: Moment = Moment.epoch(),
  saved_entries: Map<Entry, Set<NodeId>> = Map(),  // Which nodes have saved each.
  violations: List<Violation> = [],
}

pub fn Audit.new(scenario: Scenario, policy: Policy) -> Audit {
  rides = Map.of(scenario.rides, ride => (ride.start, ride.back))
  Audit { policy, rides, timekeeper: Timekeeper.new(scenario, policy.deadline) }
}

pub fn Audit.watch(edit self, now: Moment, happening: Happening) {
  // Nothing has happened since the last call, so that's how things stood until a moment ago.
  if now > @now { @report_lapses(now - 1us) }
  @now = now
  @timekeeper.watch(happening)

  :saved(node, :fact(:entry(entry))) = happening else return
  if @problem_with(entry, node, now) is some(problem) { @report(node, problem) }
  @saved_entries.get_or_insert(entry, Set()).add(node)
}

fn Audit.report_lapses(edit self, ended: Moment) {
  for (node, lapse) in @timekeeper.lapses(ended) {
    @report(node, match lapse {
      :fee => :fee_overdue
      :reversal => :reversal_overdue
    })
  }
}

fn Audit.problem_with(self, entry: Entry, node: NodeId, now: Moment) -> Problem? {
  :charge(trip) | :reversal(trip) = entry
  real_return = @rides.get(trip) else return :unknown_trip
  if is_saved_by(@saved_entries.get(entry), node) { return :posted_twice }

  match entry {
    :charge(_) => {
      if now - trip.at <= @policy.deadline { return :charged_early }

      // Only the first node to save a charge is known to have decided on it. The rest may be
      // copying.
      back = try real_return
      is_first = not @saved_entries.has(entry)
      if is_first and @timekeeper.has_saved(node, :returned(back)) {
        return :charged_despite_return
      }
    }
    :reversal(_) => {
      if not is_saved_by(@saved_entries.get(:charge(trip)), node) { return :reversed_uncharged }
      if not (real_return is some(back) and back.at <= now) { return :reversed_while_out }
    }
  }

  none
}

fn is_saved_by(savers: read Set<NodeId>?, node: NodeId) -> Bool {
  savers is some(nodes) and nodes.has(node)
}

// Checks the ledgers of a network that has settled, and returns all that went wrong in the run.
pub fn Audit.finish(edit self, ledgers: [Ledger]) -> List<Violation> {
  // Nothing more will happen, so every deadline passes with things as they are.
  @report_lapses(@now + @policy.deadline + 1us)

  real_trips = @rides.map((start, back) => Trip {
    start,
    ending: if back is some(found) { :returned(found) } else { :still_out },
  })

  // In the end, a rider owes one fee for each bicycle that they never brought back.
  var lost_bikes = Map<Text, Int>()
  for start, back in @rides {
    lost_bikes.get_or_insert(start.rider, 0) += Int(back is none)
  }

  for node, books in ledgers {
    if books.trips() != real_trips { @report(node, :wrong_trips) }
    if lost_bikes.any((rider, count) => books.accounts.balance(rider) != @policy.fee * count) {
      @report(node, :wrong_balance)
    }

    if @saved_entries.any((_, savers) => not savers.has(node)) { @report(node, :missing_entry) }
  }

  @violations
}

fn Audit.report(edit self, reconciler: NodeId, problem: Problem) {
  @violations.push_unique(Violation { reconciler, problem })
}
