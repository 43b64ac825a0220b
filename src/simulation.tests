import ./helpers { back, calm, listed, minute, perfect, policy, undock }
import ./network { Percent }
import ./plans {
  Crowd, FewNodes, HalfHours, PlannedFault, PlannedRide, PlannedWaiver, crowded_scenario,
  scenario_of,
}
import ./rules/accounts { Entry }
import ./rules/pairing { Trip }
import ./rules/protocol { Word }
import ./rules/reports { Undock }
import ./scenario

const stormy = Conditions { loss: 50, repeat: 50, max_delay: 10m }

data Run { ledgers: List<Ledger>, story: List<(Moment, Happening)> }

fn run_text(text: Str, setup: Setup = calm) -> Run {
  var story = List<(Moment, Happening)>()
  ledgers = run(scenario.parse(text, 2), setup, (at, happening) => story.push((at, happening)))
  Run { ledgers, story }
}

fn Run.entries_saved_by(self, node: NodeId) -> List<(Moment, Entry)> {
  @story.filter_map(((at, happening)) => match happening {
    :saved(id, :fact(:entry(entry))) if id == node => (at, entry)
    else => none
  })
}

test "a return at the deadline itself costs nothing" {
  ran = run_text("ride ann b1 harbor 0:00 market 1:00")
  trip = Trip { start: undock("ann", 0), ending: :returned(back(60)) }
  expect ran.ledgers.map(books => books.trips()) == [[trip], [trip]]
  expect ran.entries_saved_by(each(0, 1)).is_empty()
}

test "a return that misses the deadline by less than a second is charged for and reversed" {
  setup = Setup { ..calm, policy: Policy { ..policy, deadline: 1h - each(500ms, 1us) } }
  entries = run_text("ride ann b1 harbor 0:00 market 1:00", setup).entries_saved_by(each(0, 1))
  expect entries.map(saved => saved.1) == [:charge(undock("ann", 0)), :reversal(undock("ann", 0))]
}

test "a bicycle that never comes back is charged for just after the deadline" {
  ran = run_text("ride ann b1 harbor 0:00")
  expect ran.entries_saved_by(each(0, 1)) == [(minute(60) + 1us, :charge(undock("ann", 0)))]
  expect ran.ledgers.map(books => books.accounts.balance("ann")) == [10, 10]
}

test "a return that's held up is charged for and reversed" {
  fault = each("offline market 0:05 2:00", "crash market 0:05 2:00")
  ran = run_text("ride ann b1 harbor 0:00 market 0:10\n{fault}")
  entries = ran.entries_saved_by(each(0, 1))
  expect entries.map(saved => saved.1) == [:charge(undock("ann", 0)), :reversal(undock("ann", 0))]
  expect entries[1].0 >= minute(120)
}

test "a reconciler that's cut off charges alone, and the fee is reversed when the cut heals" {
  ran = run_text("ride ann b1 harbor 0:00 market 0:10\ncut r1 r2 0:05 3:00")
  expect ran.entries_saved_by(0)[0].0 == minute(60) + 1us
  expect ran.entries_saved_by(1)[0].0 >= minute(180)
  expect ran.ledgers.map(books => books.accounts.status(undock("ann", 0))) == [:reversed, :reversed]
}

test "a node stays down until the last of its overlapping crashes ends" {
  ran = run_text("crash r1 0:10 0:30\ncrash r1 0:20 0:40")
  expect ran.story == [(minute(10), :crashed(0)), (minute(40), :restarted(0))]
}

test "no report slips out between one fault and the next" {
  first = "crash market 0:05 0:20"
  second = each("crash market 0:20 3:00", "offline market 0:20 0:21\ncrash market 0:21 3:00")
  faults = each("{first}\n{second}", "{second}\n{first}")
  slow = Setup { ..calm, conditions: Conditions { ..perfect, max_delay: 10m } }
  ran = run_text("ride ann b1 harbor 0:00 market 0:10\n{faults}", slow)
  expect ran.ledgers[0].accounts.status(undock("ann", 0)) == :reversed
}

fn is_under_way(faults: [Fault], trouble: Trouble, now: Moment) -> Bool {
  faults.any(fault => fault.trouble == trouble and fault.from <= now < fault.until)
}

fn keeps_apart(faults: [Fault], a: NodeId, b: NodeId, now: Moment) -> Bool {
  troubles: [Trouble; 4] = [:offline(a), :offline(b), :cut(a, b), :cut(b, a)]
  troubles.any(trouble => is_under_way(faults, trouble, now))
}

test "each fault is in force from its start until just before its end, whatever it meets" (
  rides: List<PlannedRide>,
  faults: List<PlannedFault>,
  reconcilers: FewNodes,
) {
  set_time_limit(120s)
  planned = scenario_of(rides, faults, reconcilers)
  _ = run(planned, calm, (now, happening) => {
    match happening {
      :saved(id, _) | :restarted(id) | :sent(id, _, _, _) | :delivered(_, id, _) =>
        expect not is_under_way(planned.faults, :crash(id), now)
      :crashed(id) => expect is_under_way(planned.faults, :crash(id), now)
      else => {}
    }

    // This network loses nothing by itself.
    match happening {
      :sent(from, to, _, copies) =>
        expect (copies == 0) == keeps_apart(planned.faults, from, to, now)
      :delivered(from, to, _) => expect not keeps_apart(planned.faults, from, to, now)
      else => {}
    }
  })
}

test "a seed repeats its run exactly, and another seed doesn't" (seed: u8) {
  text = "ride ann b1 harbor 0:00 market 0:10\nride bob b1 market 0:20"
  setup = Setup { policy, conditions: stormy, random_crashes: 5, seed }
  story = run_text(text, setup).story
  expect run_text(text, setup).story == story
  expect run_text(text, Setup { ..setup, seed: 256 }).story != story
}

// The next two show that the faults which other tests rely on really happen.
test "a message that's repeated is delivered twice" {
  setup = Setup { ..calm, conditions: Conditions { ..perfect, repeat: 100 } }
  story = run_text("ride ann b1 harbor 0:00 market 0:10", setup).story
  sent = story.count(((_, happening)) => happening is :sent(_, _, _, _))
  expect sent > 0
  expect story.count(((_, happening)) => happening is :delivered(_, _, _)) == 2 * sent
}

test "random crashes fall before a step's saves, and between its saves and its sends" {
  var text = ""
  for bike in 0..60 { text.add("ride ann b{bike} harbor 0:{bike.zero_pad(2)}\n") }

  var is_cut_before_saves = false, is_cut_before_sends = false
  for seed in 0..30 {
    story = run_text(text, Setup { ..calm, random_crashes: 5, seed }).story
    for at in 1..story.size {
      (earlier_time, earlier) = story[at - 1]
      (time, :crashed(id)) = story[at] else continue
      if time != earlier_time { continue }
      if earlier is :delivered(_, to, :batch(_)) and to == id { is_cut_before_saves = true }
      if earlier is :saved(by, :fact(:report(_))) and by == id { is_cut_before_sends = true }
    }
  }

  expect is_cut_before_saves and is_cut_before_sends
}

test "random crashes fall from the first undock to the last deadline, whatever else there is" (
  rides: List<PlannedRide>,
  faults: List<PlannedFault>,
  waivers: List<PlannedWaiver>,
  deadline: HalfHours,
  hold: HalfHours?,
  seed: Int,
) {
  set_time_limit(120s)

  // A crash line's crash would look like a random one.
  planned = scenario_of(rides, faults.filter(fault => fault.kind != :crash), 3, waivers)
  rules = Policy { ..policy, deadline: deadline * 30m, hold: hold.map(count => count * 30m) }
  var crashes = List<Moment>(), restarts = List<Moment>()
  _ = run(planned, Setup { ..calm, policy: rules, random_crashes: 20, seed }, (now, seen) => {
    if seen is :crashed(_) { crashes.push(now) }
    if seen is :restarted(_) { restarts.push(now) }
  })

  undocks = planned.rides.map(ride => ride.start.at)
  expect crashes.is_empty() == undocks.is_empty()
  expect crashes.all(at => undocks.any(undocked => undocked <= at))
  expect crashes.all(at => undocks.any(undocked => at <= undocked + rules.deadline))
  expect restarts.all(at => undocks.any(undocked => at <= undocked + rules.deadline + 35m))
}

test "random crashes are spread evenly, up to the deadline of a trip that's long returned" {
  var per_day = [0; 5]
  for seed in 0..400 {
    rules = Policy { ..policy, deadline: 48h }
    setup = Setup { ..calm, policy: rules, random_crashes: 1, seed }
    story = run_text("ride ann b1 h 24:00\nride bob b2 h 72:00 h 72:10", setup).story
    [(from, _), (until, _)] = story.filter(((_, seen)) => seen is :crashed(_) | :restarted(_))
      else panic("there's one crash")
    expect 1s <= until - from <= 35m
    per_day[from.seconds() / 86_400] += 1
  }

  expect per_day[0] == 0 and per_day[1..].all(count => 70 < count < 130)
}

// Every message is repeated until the network settles. One takes up to an hour, so that a lost
// bicycle's fee is often still being passed on by then.
test "the network settles an hour after every line's time, every deadline and every hold" (
  rides: List<PlannedRide>,
  faults: List<PlannedFault>,
  waivers: List<PlannedWaiver>,
  deadline: HalfHours,
  hold: HalfHours?,
  seed: Int,
) {
  set_time_limit(120s)
  planned = scenario_of(rides, faults, 2, waivers)
  var times = planned.faults.map(fault => fault.until) + planned.waivers.map(waiver => waiver.at)
  for ride in planned.rides {
    times.push(ride.start.at + (deadline + (hold else 0)) * 30m)
    if ride.back is some(returned) { times.push(returned.at) }
  }

  rules = Policy { ..policy, deadline: deadline * 30m, hold: hold.map(count => count * 30m) }
  conditions = Conditions { loss: 0, repeat: 100, max_delay: 1h }
  _ = run(planned, Setup { policy: rules, conditions, random_crashes: 0, seed }, (now, seen) => {
    if seen is :sent(from, to, _, copies) and not keeps_apart(planned.faults, from, to, now) {
      expect copies == if times.any(time => now < time + 1h) { 2 } else { 1 }
    }
  })
}

fn facts_of(message: Message) -> List<Fact> {
  :batch(batch) | :word(Word { batch, .. }) = message else return []
  listed(batch.facts)
}

test "no reconciler decides to charge me if it heard of my undock from one that had my return" (
  crowds: [Crowd; 2],
  faults: [PlannedFault; 3],
  reconcilers: FewNodes,
  loss: Percent,
  hold: HalfHours?,
  seed: Int,
) {
  set_time_limit(120s)
  planned = crowded_scenario(crowds, faults, reconcilers)
  returns = Map.of(planned.rides, ride => (ride.start, ride.back))
  rules = Policy { ..policy, hold: hold.map(count => count * 30m) }
  conditions = Conditions { loss, repeat: 10, max_delay: 1s }

  // Only a random crash can come partway through saving, which is excused.
  setup = Setup { policy: rules, conditions, random_crashes: 0, seed }
  var known_at = Map<(NodeId, Report), Moment>(), spared = Set<(NodeId, Undock)>()
  _ = run(planned, setup, (now, seen) => match seen {
    :docked(:returned(docked)) => known_at[(planned.nodes[docked.station], :returned(docked))] = now
    :saved(id, :fact(:report(report))) => known_at[(id, report)] = now
    :saved(id, :fact(:entry(:charge(trip)))) => expect not spared.has((id, trip))
    :delivered(from, to, message) => for fact in facts_of(message) {
      if fact is :report(:undocked(trip))
          and not known_at.has((to, :undocked(trip)))
          and returns[trip] is some(returned)
          and known_at.get((from, :returned(returned))) is some(at)
          and at < now - conditions.max_delay {
        spared.add((to, trip))
      }

      // It may still copy a peer's fee.
      if fact is :entry(:charge(trip)) { spared.swap_remove((to, trip)) }
    }
    else => {}
  })
}

type DelaySeconds = Int where 0 <= it <= 600

test "with nothing lost or down, every reconciler has each report within ten times the delay" (
  crowds: [Crowd; 2],
  reconcilers: FewNodes,
  repeat: Percent,
  delay: DelaySeconds,
  hold: HalfHours?,
  seed: Int,
) {
  set_time_limit(120s)
  planned = crowded_scenario(crowds, [], reconcilers)
  rules = Policy { ..policy, hold: hold.map(count => count * 30m) }
  conditions = Conditions { loss: 0, repeat, max_delay: delay * 1s }
  var saves = 0
  _ = run(planned, Setup { policy: rules, conditions, random_crashes: 0, seed }, (now, seen) => {
    if seen is :saved(_, :fact(:report(report))) {
      expect now - report.at() <= 10 * conditions.max_delay
      saves += 1
    }
  })

  expect saves == reconcilers * planned.rides.sum(ride => 1 + Int(ride.back is not none))
}
