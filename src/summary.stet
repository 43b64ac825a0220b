// Writes up how a run ended.
import unicode
import ./audit/audit { Violation }
import ./rules/accounts { Accounts, FeeStatus, Money }
import ./rules/fees { Policy }
import ./rules/pairing { Trip }
import ./rules/reports { Undock }
import ./run_time
import ./scenario { reconciler_name }
import ./trial { Counts, Outcome }

// Shows the first reconciler's ledger. The audit has checked the others against the same rides.
pub fn of_run(outcome: Outcome) -> Text {
  books = outcome.ledgers[0]
  trips = books.trips()
  sections = [
    trip_table(trips, books.accounts),
    balance_table(trips, books.accounts),
    counts_line(outcome.counts) + verdict(outcome.violations),
  ]

  sections.join("\n")
}

// Lists each trip that was ever charged, even if its fee was reversed or waived.
pub fn of_fees(outcome: Outcome, policy: Policy, has_waivers: Bool) -> Text {
  books = outcome.ledgers[0]
  charged = books.trips().filter(trip => outcome.charged_at.has(trip.start))
  var rows: List<List<Text>> = [["bike", "rider", "undocked", "returned", "ride", "hold"]]
  for trip in charged {
    start = trip.start
    rows.push([
      start.bike,
      start.rider,
      run_time.format(start.at),
      if trip.ending is :returned(back) { run_time.format(back.at) } else { "-" },
      ride_kind(trip, policy.deadline).cell,
      hold_cell(start, outcome.charged_at[start], policy),
    ])
  }

  counts = RideKind.all.map(kind => {
    "{charged.count(trip => ride_kind(trip, policy.deadline) == kind)} {kind.label}"
  })

  fee_table = unicode.format_table(rows, [:left, :left, :right, :right])
  waived = if has_waivers { waived_line(charged, books.accounts) } else { "" }
  "{fee_table}\nFees: {charged.size} ({counts.join(", ")}).\n{waived}{verdict(outcome.violations)}"
}

fn waived_line(trips: [Trip], books: Accounts) -> Text {
  count = trips.count(trip => books.is_waived(trip.start))
  total: Money = books.fee * count
  "Waived: {count} ({total}).\n"
}

table RideKind | cell: Str | label: Str {
  lost         | "lost"    | "lost"
  late         | "late"    | "late"
  in_time      | "in-time" | "in time"
}

fn ride_kind(trip: Trip, deadline: Duration) -> RideKind {
  :returned(back) = trip.ending else return :lost
  if back.at > trip.start.at + deadline { :late } else { :in_time }
}

fn hold_cell(trip: Undock, charged_at: Moment, policy: Policy) -> Text {
  hold = policy.hold else return "-"
  if charged_at <= trip.at + policy.deadline + hold { "during" } else { "after" }
}

pub fn of_clean_sweep(runs: Int, totals: Counts) -> Text {
  "Runs: {runs}. {counts_line(totals)}{verdict([])}"
}

pub fn of_broken_sweep(seed: Int, violations: [Violation]) -> Text {
  "{verdict(violations)}\nTo replay it, use run with the same options and --seed {seed}."
}

table fee_cell(status: FeeStatus, is_waived: Bool) -> Str {
  _          | true  => "waived"
  :uncharged | false => "-"
  :charged   | false => "charged"
  :reversed  | false => "reversed"
}

fn trip_table(trips: [Trip], books: Accounts) -> Text {
  var rows: List<List<Text>> = [["bike", "rider", "from", "undocked", "to", "returned", "fee"]]
  for trip in trips {
    start = trip.start
    (to, returned): (Text, Text) = match trip.ending {
      :returned(back) => (back.station, run_time.format(back.at))
      :taken_again(_) | :still_out => ("-", "-")
    }

    rows.push([
      start.bike,
      start.rider,
      start.station,
      run_time.format(start.at),
      to,
      returned,
      fee_cell(books.status(start), books.is_waived(start)),
    ])
  }

  unicode.format_table(rows, [:left, :left, :left, :right, :left, :right])
}

fn balance_table(trips: [Trip], books: Accounts) -> Text {
  var rows: List<List<Text>> = [["rider", "owes"]]
  for rider in Set.of(trips.map(trip => trip.start.rider)).keys().sorted() {
    rows.push([rider, "{books.balance(rider)}"])
  }

  unicode.format_table(rows, [:left, :right])
}

fn counts_line(counts: Counts) -> Text {
  messages = "{counts.sent} sent, {counts.lost()} lost, {counts.repeated} repeated"
  "Messages: {messages}. Crashes: {counts.crashes}.\n"
}

fn verdict(violations: [Violation]) -> Text {
  if violations.is_empty() { return "Every reconciler agrees, and every rule held." }
  violations
    .map(broken => "BROKEN: {reconciler_name(broken.reconciler)} {broken.problem.message}.")
    .join("\n")
}

expect of_broken_sweep(7, [Violation { reconciler: 1, problem: :wrong_balance }])
  == "BROKEN: r2 ended with a wrong balance.\nTo replay it, use run with the same options and --seed 7."
