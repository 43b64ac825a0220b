import ./generator { City }
import ./helpers { calm, minute, policy, undock }
import ./network { Conditions, Percent }
import ./plans { FewNodes, PlannedFault, PlannedRide, PlannedWaiver, scenario_of }
import ./rules/fees { Policy }
import ./rules/protocol { ReconcilerCount }
import ./scenario

fn audited(plan: Scenario, setup: Setup) -> Outcome {
  run(plan, setup, (_, _) => {})
}

type HoldMinutes = Int where 0 <= it <= 300
type FewCrashes = Int where 0 <= it <= 30
type DelayMinutes = Int where 0 <= it <= 90

test "every rule holds, whatever the rides, the faults and the hold" (
  rides: List<PlannedRide>,
  faults: List<PlannedFault>,
  reconcilers: FewNodes,
  loss: Percent,
  repeat: Percent,
  delay: DelayMinutes,
  random_crashes: FewCrashes,
  seed: Int,
  hold: HoldMinutes,
) {
  set_time_limit(120s)
  planned = scenario_of(rides, faults, reconcilers)
  conditions = Conditions { loss, repeat, max_delay: delay * 1m }
  for rules in [policy, Policy { ..policy, hold: hold * 1m }] {
    expect audited(planned, Setup { policy: rules, conditions, random_crashes, seed }).violations
      == []
  }
}

// Random conditions are hardly ever perfect, and only then is a held fee timed.
test "a held fee is charged soon after its ground can be had, whatever the rides and the faults" (
  rides: List<PlannedRide>,
  faults: List<PlannedFault>,
  reconcilers: FewNodes,
  hold: HoldMinutes,
) {
  set_time_limit(120s)
  setup = Setup { ..calm, policy: Policy { ..policy, hold: hold * 1m } }
  expect audited(scenario_of(rides, faults, reconcilers), setup).violations == []
}

// The hold is also tried on a perfect network, where a waiver mustn't make a held fee late.
test "every rule holds, wherever and whenever staff enter waivers" (
  rides: List<PlannedRide>,
  faults: List<PlannedFault>,
  waivers: List<PlannedWaiver>,
  reconcilers: FewNodes,
  loss: Percent,
  repeat: Percent,
  delay: DelayMinutes,
  random_crashes: FewCrashes,
  seed: Int,
  hold: HoldMinutes?,
) {
  set_time_limit(120s)
  planned = scenario_of(rides, faults, reconcilers, waivers)
  rules = Policy { ..policy, hold: hold.map(minutes => minutes * 1m) }
  conditions = Conditions { loss, repeat, max_delay: delay * 1m }
  expect audited(planned, Setup { policy: rules, conditions, random_crashes, seed }).violations
    == []
  expect audited(planned, Setup { ..calm, policy: rules }).violations == []
}

fn audit_city(
  city: City,
  conditions: Conditions,
  random_crashes: Size,
  hold: Duration?,
) -> Outcome {
  plan = scenario.parse(generator.scenario_text(city), 3)
  rules = Policy { ..policy, hold }
  audited(plan, Setup { policy: rules, conditions, random_crashes, seed: city.seed })
}

// Small random scenarios seldom crash a reconciler just as it takes in a report that nobody else
// has. These do, so they fail if an ack can get out before its save.
test "every rule holds in a busy city whose nodes keep crashing" {
  set_time_limit(120s)
  conditions = Conditions { loss: 20, repeat: 20, max_delay: 1m }
  hold: Duration? = each(none, 20m)
  for seed in 0..100 {
    expect audit_city(City { rides: 60, bikes: 10, seed }, conditions, 30, hold).violations == []
  }
}

test "every rule holds after a long backlog" {
  set_time_limit(120s)
  city = City { rides: 600, bikes: 100, stations: 2, seed: each(0..3) }
  conditions = Conditions { loss: 100, repeat: 0, max_delay: 5m }
  expect audit_city(city, conditions, 10, each(none, 20m)).violations == []
}

const ann = undock("ann", 0)

// Returns when Ann was charged, on a perfect network with a deadline of an hour.
fn charged_at(lines: Str, reconcilers: ReconcilerCount, hold: Duration) -> Moment? {
  setup = Setup { ..calm, policy: Policy { ..policy, hold } }
  outcome = audited(scenario.parse(lines, reconcilers), setup)
  expect outcome.violations == []
  outcome.charged_at.get(ann)
}

// Leaves each reconciler in touch with just its neighbors, with harbor at one end of the line and
// market at the other.
fn cuts_for_a_line(reconcilers: Int) -> Text {
  var text = ""
  for a in 1..=reconcilers {
    for b in a + 2..=reconcilers { text.add("cut r{a} r{b} 0:05 4:00\n") }
    if a != 1 { text.add("cut r{a} harbor 0:05 4:00\n") }
    if a != reconcilers { text.add("cut r{a} market 0:05 4:00\n") }
  }

  text
}

test "word for either ground is passed on, down a long line of reconcilers" {
  set_time_limit(120s)
  lines = "ride ann b1 harbor 0:00\nride bob b2 market 9:00\n{cuts_for_a_line(20)}"
  expect charged_at(lines, 20, 1h) is some(at) and at <= minute(90)
  expect charged_at("{lines}offline market 0:05 4:00", 20, 1h) is some(later)
    and minute(120) < later <= minute(150)
}

test "a report that's only on a reconciler that's down doesn't hold a fee up, or let one through" {
  // Market's reports go to r2, which never passes them on.
  faults = "cut r1 r2 0:05 0:30\ncut r2 r3 0:05 0:30\ncrash r2 0:30 9:00"
  lost = "ride ann b1 harbor 0:00\nride bob b2 market 0:10 market 0:20\n{faults}"
  expect charged_at(lost, 3, 5h) is some(at) and at <= minute(90)
  expect charged_at("ride ann b1 harbor 0:00 market 0:20\n{faults}", 3, 1h) is none
}

test "a return that most reconcilers had when the hold ended is never charged for" {
  // r1 misses the return, and then can only reach one of the two that have it, if any.
  faults = "offline r1 0:05 3:00\ncrash r2 2:01 9:00\ncrash market 0:30 9:00"
  more = each("", "crash r3 2:01 2:50", "crash r3 2:01 9:00")
  expect charged_at("ride ann b1 harbor 0:00 market 0:20\n{faults}\n{more}", 3, 1h) is none
}

test "a hold that outlasts a restart still ends on time" {
  lines = "ride ann b1 harbor 0:00 market 0:20\noffline market 0:05 9:00\ncrash r1 1:30 1:50"
  expect charged_at(lines, 1, 1h) is some(at) and minute(120) < at <= minute(150)
}
