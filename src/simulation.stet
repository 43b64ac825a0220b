// Runs a scenario on simulated machines, one event at a time, until nothing is left to do. All
// chance comes from the seed, so a run can be repeated exactly.
import random
import ./cluster { Cluster }
import ./network { Conditions, Network }
import ./rules/fees { Policy, are_fees_settled }
import ./rules/hold { Notice }
import ./rules/ledger { Fact, Ledger, same_facts_give_same_balances, same_facts_give_same_trips }
import ./rules/pairing { Rebuild }
import ./rules/program { Input }
import ./rules/protocol { Message, NodeId, Record }
import ./rules/reports { Report }
import ./scenario { Fault, Ride, Scenario, Trouble, Waiver }

pub data Setup { policy: Policy, conditions: Conditions, random_crashes: Size, seed: Int }

// What someone who watches a run gets to see.
pub type Happening =
  | docked(Report)
  | waived(Waiver)
  | saved(NodeId, Record)
  | rebuilt(NodeId, Rebuild)
  | noticed(NodeId, Notice)
  | sent(from: NodeId, to: NodeId, Message, copies: Size)
  | delivered(from: NodeId, to: NodeId, Message)
  | crashed(NodeId)
  | restarted(NodeId)
  | began(Trouble)
  | ended(Trouble)

// The network settles this long after the scenario's last time, deadline or end of a hold.
const time_to_settle = 1h

// A random crash may come this much early, to catch its node in the middle of a step.
const crash_window = 5m
const longest_random_crash = 35m  // This includes the window.

type Event =
  | dock(station: NodeId, Report)
  | waive(Waiver)
  | deliver(from: NodeId, to: NodeId, Message)
  | wake(NodeId)
  | begin(Trouble)
  | end(Trouble)
  | doom(NodeId)

// At each instant, the faults are put in place before any node acts. Those that start go first, so
// that there's no gap between one fault and the next. A restart goes last, since it may send.
table phase(event: Event) -> Int {
  :begin(_)       => 0
  :end(:crash(_)) => 2
  :end(_)         => 1
  else            => 3
}

// `order` keeps the events of one phase in the order that they were scheduled.
type Scheduled { at: Moment, order: Int, event: Event }

fn is_sooner(a: Scheduled, b: Scheduled) -> Bool {
  if a.at != b.at { return a.at < b.at }
  (phase(a.event), a.order) < (phase(b.event), b.order)
}

type Simulation {
  network: Network,
  rng: random.Rng,
  cluster: Cluster,
  now: Moment = Moment.epoch(),
  queue: Heap<Scheduled> = Heap(),
  scheduled_count: Int = 0,
  wakes: Set<(NodeId, Moment)> = Set(),  // The wakes that are in the queue.
  troubles: Map<Trouble, Int> = Map(),   // How many faults of each kind are under way.
  doomed: Set<NodeId> = Set(),           // These nodes will crash partway through their next step.
  happenings: List<Happening> = [],      // What the current event has led to.
}
  // The network only carries what a machine has sent.
  claim every scheduled in @queue.items() { is_truthful(scheduled.event, @cluster) }
  claim every method {
    @cluster.reconcilers == old @cluster.reconcilers and every fact: Fact {
      if (old self).has_fact(fact) { @has_fact(fact) }
    }
  }

spec fn Event.writes(self, fact: Fact) -> Bool {
  match self {
    :dock(_, report) => fact == :report(report)
    :waive(waiver) => fact == :waiver(waiver.trip)
    else => false
  }
}

// Says that the fact is on a disk, or that a dock or staff have yet to write it.
spec fn Simulation.has_fact(self, fact: Fact) -> Bool {
  @cluster.has_on_disk(fact) or @queue.items().any(scheduled => scheduled.event.writes(fact))
}

spec fn Simulation.has_ride(self, ride: Ride) -> Bool {
  @has_fact(:report(:undocked(ride.start)))
    and (ride.back is not some(back) or @has_fact(:report(:returned(back))))
}

spec fn is_truthful(event: Event, nodes: Cluster) -> Bool {
  event is not :deliver(from, to, message) or nodes.is_truthful(from, to, message)
}

// Returns each reconciler's ledger once the network has settled.
pub fn run(scenario: Scenario, setup: Setup, watch: fn(Moment, Happening)) -> List<Ledger> {
  claim result.size == scenario.reconcilers

  // No report is lost.
  claim every books in result {
    every ride in scenario.rides {
      books.has_undock(ride.start)
        and (ride.back is not some(back) or books.log.has(:report(:returned(back))))
    }
  }

  // No waiver is lost.
  claim every books in result {
    every waiver in scenario.waivers { books.accounts.has_waiver(waiver.trip) }
  }

  // Nobody is left paying for a trip that has its return, and no trip without one goes uncharged.
  claim every books in result { are_fees_settled(books) }

  // The reconcilers agree.
  claim every books in result { books.trips() == result[0].trips() }
  claim every books in result {
    every rider: Text {
      books.accounts.balance(rider) == result[0].accounts.balance(rider)
    }
  }

  var world = Simulation.new(scenario, setup)
  while not world.queue.is_empty() {
    invariant every ride in scenario.rides { world.has_ride(ride) }
    invariant every waiver in scenario.waivers { world.has_fact(:waiver(waiver.trip)) }

    next = world.queue.pop(is_sooner) else panic("the queue isn't empty")
    world.now = next.at
    world.handle(take next.event)
    for happening in world.happenings { watch(world.now, happening) }
    world.happenings.clear()
  }

  ledgers = world.cluster.settled_ledgers()
  prove every books in ledgers { books.trips() == ledgers[0].trips() } by {
    same_facts_give_same_trips(books, ledgers[0])
  }

  prove every books in ledgers {
    every rider: Text {
      books.accounts.balance(rider) == ledgers[0].accounts.balance(rider)
    }
  } by {
    same_facts_give_same_balances(books, ledgers[0])
  }

  ledgers
}

fn Simulation.new(scenario: Scenario, setup: Setup) -> Simulation {
  claim result.cluster.reconcilers == scenario.reconcilers
  claim every ride in scenario.rides { result.has_ride(ride) }
  claim every waiver in scenario.waivers { result.has_fact(:waiver(waiver.trip)) }

  settles_at = settling_time(scenario, setup.policy)
  var world = Simulation {
    network: Network.new(setup.conditions, settles_at, random.stream(setup.seed, 0)),
    rng: random.stream(setup.seed, 1),
    cluster: Cluster.new(scenario.nodes.size, scenario.reconcilers, setup.policy),
  }

  for id in 0..scenario.nodes.size { world.give(id, :start) }
  for fault in scenario.faults { world.schedule_fault(fault) }
  if scenario.trip_span(setup.policy.deadline) is some((first_undock, last_deadline)) {
    for _ in 0..setup.random_crashes { world.schedule_random_crash(first_undock, last_deadline) }
  }

  for at, ride in scenario.rides {
    invariant every earlier in scenario.rides[..at] { world.has_ride(earlier) }

    world.schedule(ride.start.at, :dock(scenario.nodes[ride.start.station], :undocked(ride.start)))
    if ride.back is some(back) {
      world.schedule(back.at, :dock(scenario.nodes[back.station], :returned(back)))
    }
  }

  for at, waiver in scenario.waivers {
    invariant every earlier in scenario.waivers[..at] { world.has_fact(:waiver(earlier.trip)) }

    world.schedule(waiver.at, :waive(waiver))
  }

  world
}

fn settling_time(scenario: Scenario, policy: Policy) -> Moment {
  var latest = scenario.last_time()
  if scenario.trip_span(policy.deadline) is some((_, last_deadline)) {
    latest = max(latest, last_deadline + (policy.hold else 0s))
  }

  latest + time_to_settle
}

fn Simulation.schedule(edit self, at: Moment, take event: Event) {
  proved require is_truthful(event, @cluster)

  claim every fact: Fact {
    if event.writes(fact) { @has_fact(fact) }
  }

  @queue.push(Scheduled { at, order: @scheduled_count, event }, is_sooner)
  @scheduled_count += 1
}

fn Simulation.schedule_fault(edit self, fault: Fault) {
  @schedule(fault.from, :begin(fault.trouble))
  @schedule(fault.until, :end(fault.trouble))
}

// There are usually far more stations than reconcilers, so half of the crashes are kept for those.
fn Simulation.schedule_random_crash(edit self, earliest: Moment, latest: Moment) {
  id = @rng.below(if @rng.below(2) == 0 { @cluster.reconcilers } else { @cluster.machines.size })
  from = earliest + @rng.below((latest - earliest).seconds() + 1) * 1s
  doomed_at = max(from - crash_window, earliest)
  until = from + (1 + @rng.below((longest_random_crash - crash_window).seconds())) * 1s
  @schedule(doomed_at, :doom(id))
  @schedule_fault(Fault { trouble: :crash(id), from, until })
}

fn Simulation.handle(edit self, take event: Event) {
  proved require is_truthful(event, @cluster)

  claim every fact: Fact {
    if event.writes(fact) { @has_fact(fact) }
  }

  match take event {
    :dock(id, report) => {
      @happenings.push(:docked(report))
      @give(id, :docked(report))
    }
    :waive(waiver) => {
      @happenings.push(:waived(waiver))
      @give(waiver.reconciler, :waived(waiver.trip))
    }
    :deliver(from, to, message) => if @cluster.machines[to].is_up() and not @is_blocked(from, to) {
      @happenings.push(:delivered(from, to, message))
      @give(to, :message(from, message))
    }
    :wake(id) => {
      @wakes.swap_remove((id, @now))
      @give(id, :wake)
    }
    :begin(trouble) => @begin(trouble)
    :end(trouble) => @end(trouble)
    :doom(id) => @doomed.add(id)
  }
}

fn Simulation.begin(edit self, trouble: Trouble) {
  @troubles.increment(trouble)
  if @troubles[trouble] > 1 { return }
  if trouble is :crash(id) { @crash(id) } else { @happenings.push(:began(trouble)) }
}

fn Simulation.end(edit self, trouble: Trouble) {
  @troubles[trouble] -= 1
  if @troubles[trouble] > 0 { return }
  @troubles.swap_remove(trouble)
  if trouble is :crash(id) { @restart(id) } else { @happenings.push(:ended(trouble)) }
}

fn Simulation.crash(edit self, id: NodeId) {
  if not @cluster.machines[id].is_up() { return }
  @cluster.crash(id)
  @happenings.push(:crashed(id))
}

fn Simulation.restart(edit self, id: NodeId) {
  // A doom that was left over could stop the node with no restart to follow.
  @doomed.swap_remove(id)
  @happenings.push(:restarted(id))
  @give(id, :start)
}

fn Simulation.is_blocked(self, from: NodeId, to: NodeId) -> Bool {
  blockers: [Trouble; 4] = [:offline(from), :offline(to), :cut(from, to), :cut(to, from)]
  blockers.any(trouble => @troubles.has(trouble))
}

// Has a node take a step, and sends its messages. A doomed node only gets through some of the step.
fn Simulation.give(edit self, id: NodeId, input: Input) {
  proved require if input is :message(from, message) { @cluster.is_truthful(from, id, message) }

  claim if input is :docked(report) { @has_fact(:report(report)) }
  claim if input is :waived(trip) { @has_fact(:waiver(trip)) }

  was_up = @cluster.machines[id].is_up()
  crash_point: Size? = if @doomed.has(id) { @rng.below(1 << 32) } else { none }
  var step = @cluster.handle(id, input, @now, crash_point)
  for record in take step.saves { @happenings.push(:saved(id, record)) }
  for rebuild in take step.rebuilds { @happenings.push(:rebuilt(id, rebuild)) }
  for notice in take step.notices { @happenings.push(:noticed(id, notice)) }
  for envelope in step.sends { @send(id, envelope.to, envelope.message) }
  if was_up and not @cluster.machines[id].is_up() { @happenings.push(:crashed(id)) }
  if @cluster.machines[id].next_wake() is some(at) and @wakes.add((id, at)) {
    @schedule(at, :wake(id))
  }
}

fn Simulation.send(edit self, from: NodeId, to: NodeId, message: Message) {
  proved require @cluster.is_truthful(from, to, message)

  arrivals: List<Moment> = if @is_blocked(from, to) { [] } else { @network.arrivals(@now) }
  for at in arrivals { @schedule(at, :deliver(from, to, message)) }
  @happenings.push(:sent(from, to, message, arrivals.size))
}
