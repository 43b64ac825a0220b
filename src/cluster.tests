import ./helpers { Minute, Sample, listed, minute, policy, undock }
import ./rules/reports { Report }

// There are two reconcilers and two stations.
type Node = Int where 0 <= it <= 3
type ReconcilerId = Int where 0 <= it <= 1
type StationId = Int where 2 <= it <= 3
type CrashPoint = Int where 0 <= it <= 5
type ShortHoldMinutes = Int where 0 <= it <= 5

type Move =
  | dock(StationId, Sample)
  | waive(ReconcilerId, undocked: Minute)
  | deliver(message: u8)  // Any message that was ever sent, however often it has arrived before.
  | wake(Node)
  | restart(Node)

data Packet { from: NodeId, envelope: Envelope }
type Trial { cluster: Cluster, sent: List<Packet> = [], now: Moment = minute(0) }

fn Trial.give(edit self, id: NodeId, input: Input, crash_point: Size? = none) {
  step = @cluster.handle(id, input, @now, crash_point)
  for envelope in step.sends { @sent.push(Packet { from: id, envelope }) }
}

fn Trial.deliver(edit self, index: Int, crash_point: Size? = none) {
  packet = @sent[index]
  @give(packet.envelope.to, :message(packet.from, packet.envelope.message), crash_point)
}

// Restarts what's down, and then delivers each new message once.
fn Trial.settle(edit self) {
  var delivered = @sent.size
  for id in 0..4 {
    if not @cluster.machines[id].is_up() { @give(id, :start) }
  }

  for _ in 0..20 {
    @now += 5m
    for id in 0..4 { @give(id, :wake) }
    while delivered < @sent.size {
      @deliver(delivered)
      delivered += 1
    }
  }
}

// Unlike a scenario's, these reports needn't make sense as rides, and a message may be very stale.
test "the cluster settles with just the docked reports and the waivers, whatever came before" (
  moves: List<(Move, CrashPoint?)>,
  hold: ShortHoldMinutes?,
) {
  rules = Policy { ..policy, deadline: 3m, hold: hold.map(minutes => minutes * 1m) }
  var trial = Trial { cluster: Cluster.new(4, 2, rules) }, docked = Set<Report>()
  var waivers = Set<Fact>()
  for id in 0..4 { trial.give(id, :start) }
  for (move, crash_point) in moves {
    trial.now += 20s
    match move {
      :dock(id, sample) => {
        docked.add(sample.report())
        trial.give(id, :docked(sample.report()), crash_point)
      }
      :waive(id, undocked) => {
        waivers.add(:waiver(undock("ann", undocked)))
        trial.give(id, :waived(undock("ann", undocked)), crash_point)
      }
      :deliver(back) => if not trial.sent.is_empty() {
        trial.deliver(trial.sent.size - 1 - back % trial.sent.size, crash_point)
      }
      :wake(id) => trial.give(id, :wake, crash_point)
      :restart(id) => trial.give(id, :start, crash_point)
    }
  }

  trial.settle()
  expect trial.cluster.is_settled()
  ledgers = trial.cluster.settled_ledgers()
  expect Set.of(listed(ledgers[0].log)) == Set.of(listed(ledgers[1].log))
  expect Set.of(listed(ledgers[0].log).filter_map(fact => fact.carried_report())) == docked
  expect Set.of(listed(ledgers[0].log).filter(fact => fact is :waiver(_))) == waivers
}
