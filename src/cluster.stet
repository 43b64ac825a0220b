// All the machines of a run. The claims here are why no report is lost and the reconcilers agree,
// whenever machines crash, and however the network loses, delays and repeats their messages.
import ./machine { Machine }
import ./rules/fees { Policy, are_fees_settled }
import ./rules/ledger { Fact, Ledger }
import ./rules/node_settings { NodeSettings }
import ./rules/program { Input }
import ./rules/protocol { Batch, Envelope, Mark, Message, NodeId, ReconcilerCount, Step }
import ./rules/reports { Return, Undock }

pub type Cluster {
  pub readonly reconcilers: ReconcilerCount,
  policy: Policy,
  pub readonly machines: List<Machine>,  // By id, so the reconcilers come first.
}
  claim @reconcilers <= @machines.size
  claim every id, node in @machines {
    node.settings.id == id
      and node.settings.reconcilers == @reconcilers
      and node.settings.node_count() == @machines.size
      and node.settings.policy == @policy
  }

  // A saved ack is true, so a node only stops resending what has reached a reconciler's disk.
  claim every id, node in @machines {
    every record in node.disk {
      if record is :acked(by, upto) { has_reached(@machines, @reconcilers, id, by, upto) }
    }
  }

  // Word is true, even at second hand: its holder has saved all that its speaker had.
  claim every id, node in @machines {
    every mark in node.marks() { is_backed(@machines, mark, id, []) }
  }

  // A reconciler only skips those of a peer's facts that it has saved.
  claim every id, node in @machines {
    every peer in 0..@machines.size { has_start_of(@machines, peer, node.taken_from(peer), id, []) }
  }

// Says that the node's first `upto` facts are each on the holder's disk, or among these others.
spec fn has_start_of(
  machines: [Machine],
  node: Int,
  upto: Int,
  holder: Int,
  others: [Fact],
) -> Bool {
  0 <= node < machines.size
    and 0 <= holder < machines.size
    and upto <= machines[node].log().size
    and every at in 0..upto {
      machines[holder].log().has(machines[node].log()[at]) or others.has(machines[node].log()[at])
    }
}

spec fn is_backed(machines: [Machine], mark: Mark, holder: Int, others: [Fact]) -> Bool {
  has_start_of(machines, mark.node, mark.upto, holder, others)
    and machines[mark.node].stands_by(mark)
}

// Says that the sender's log, up to this place, is on the receiver's disk. If the sender is a
// station, any reconciler's disk will do for each report.
spec fn has_reached(
  machines: [Machine],
  reconcilers: Int,
  sender: Int,
  receiver: Int,
  upto: Int,
) -> Bool {
  0 <= sender < machines.size
    and 0 <= receiver < min(reconcilers, machines.size)
    and upto <= machines[sender].log().size
    and every at in 0..upto {
      is_kept(machines, reconcilers, sender, receiver, machines[sender].log()[at])
    }
}

spec fn is_kept(
  machines: [Machine],
  reconcilers: Int,
  sender: Int,
  receiver: Int,
  fact: Fact,
) -> Bool {
  any keeper in 0..min(reconcilers, machines.size) {
    (keeper == receiver or sender >= reconcilers) and machines[keeper].log().has(fact)
  }
}

// Says that the batch is part of the sender's log, and that all before it has got through.
spec fn Cluster.follows_on(self, from: NodeId, to: NodeId, batch: Batch) -> Bool {
  start = batch.start()
  (has_reached(@machines, @reconcilers, from, to, start)
      or has_start_of(@machines, from, start, to, []))
    and 0 <= start
    and batch.upto <= @machines[from].log().size
    and batch.facts.items() == @machines[from].log()[start..batch.upto]
}

// This holds of each message when it's sent, and for ever after. So it doesn't matter when or how
// often the network delivers it.
pub spec fn Cluster.is_truthful(self, from: NodeId, to: NodeId, message: Message) -> Bool {
  opaque

  match message {
    :ack(upto) => has_reached(@machines, @reconcilers, to, from, upto)
    :batch(batch) => to < @reconcilers and batch.facts.size > 0 and @follows_on(from, to, batch)
    :ask(known) => has_start_of(@machines, to, known, from, [])
    :word(word) => @follows_on(from, to, word.batch)
      and every mark in word.marks { is_backed(@machines, mark, to, word.batch.facts.items()) }
  }
}

// Says that any facts in the envelope run to the end of the sender's log, so that an undock never
// comes without a return that was saved after it. A peer is also left lacking nothing from before.
spec fn Cluster.keeps_nothing_back(self, from: NodeId, envelope: Envelope) -> Bool {
  batch = envelope.message.carried_batch() else return true
  batch.is_rest_of(@machines[from].log())
    and (from >= @reconcilers or has_start_of(@machines, from, batch.start(), envelope.to, []))
}

// Says that no disk has lost a fact, or moved one, and that no machine has gone back on its word.
spec fn has_grown(was: [Machine], now: [Machine]) -> Bool {
  was.size == now.size and every id in 0..was.size {
    was[id].log().is_prefix_of(now[id].log()) and every mark: Mark {
      if was[id].stands_by(mark) { now[id].stands_by(mark) }
    }
  }
}

pub spec fn Cluster.has_on_disk(self, fact: Fact) -> Bool {
  @machines.any(node => node.log().has(fact))
}

pub fn Cluster.new(size: Size, reconcilers: ReconcilerCount, policy: Policy) -> Cluster {
  require reconcilers <= size

  stations = size - reconcilers
  machines =
    List.filled_by(size, id => Machine.new(NodeSettings { id, reconcilers, stations, policy }))
  Cluster { reconcilers, policy, machines }
}

pub fn Cluster.crash(edit self, id: NodeId) {
  claim not @machines[id].is_up()
  claim @keeps_promises_of(old self)

  @machines[id].crash()
}

pub spec fn Cluster.keeps_promises_of(self, was: Cluster) -> Bool {
  (every fact: Fact {
    if was.has_on_disk(fact) { @has_on_disk(fact) }
  })
    and every from: NodeId {
      every to: NodeId {
        every message: Message {
          if was.is_truthful(from, to, message) { @is_truthful(from, to, message) }
        }
      }
    }
}

// Has one machine take a step, as `Machine.handle` does.
pub fn Cluster.handle(
  edit self,
  id: NodeId,
  input: Input,
  now: Moment,
  crash_point: Size?,
) -> Step {
  proved require if input is :message(from, message) { @is_truthful(from, id, message) }

  claim every envelope in result.sends { @is_truthful(id, envelope.to, envelope.message) }
  claim every envelope in result.sends { @keeps_nothing_back(id, envelope) }
  claim if input is :docked(report) { @has_on_disk(:report(report)) }
  claim if input is :waived(trip) { @has_on_disk(:waiver(trip)) }
  claim @keeps_promises_of(old self)

  spec was = self
  step = @machines[id].handle(input, now, crash_point)
  proof growth_keeps_promises(was.machines, @machines, @reconcilers)
  proof growth_keeps_word(was.machines, @machines)

  prove every mark: Mark {
    if @machines[id].came_by(mark, was.machines[id], input)
        and (@machines[id].is_up() or not step.sends.is_empty()) {
      is_backed(@machines, mark, id, [])
    }
  } by {
    new_word_is_backed(was, @machines, id, input, mark)
  }

  prove every peer in 0..@machines.size {
    has_start_of(@machines, peer, @machines[id].taken_from(peer), id, [])
  } by {
    a_batch_leaves_no_gap(was, @machines, id, input, peer)
  }

  proof growth_keeps_messages_true(was, self)
  prove every envelope in step.sends {
    @is_truthful(id, envelope.to, envelope.message) and @keeps_nothing_back(id, envelope)
  } by {
    sends_are_truthful(self, id, was.machines[id], input, envelope)
  }

  step
}

pub fn Cluster.is_settled(self) -> Bool {
  @machines.all(node => node.is_up() and node.next_wake() is none)
}

// Returns each reconciler's ledger, once every machine is up and has nothing to wake for.
pub fn Cluster.settled_ledgers(self) -> List<Ledger> {
  require @is_settled()

  claim result.size == @reconcilers

  // No report or waiver is lost.
  claim every fact: Fact {
    if @has_on_disk(fact) {
      every books in result { books.log.has(fact) }
    }
  }

  claim every books in result { are_fees_settled(books) }

  claim every a in result {
    every b in result {
      a.accounts.fee == b.accounts.fee and every fact: Fact { a.log.has(fact) == b.log.has(fact) }
    }
  }

  ledgers = @machines[..@reconcilers].map(node => node.ledger() else panic("every machine is up"))

  prove every id in 0..@reconcilers {
    every node in @machines {
      every fact in node.log() { @machines[id].log().has(fact) }
    }
  } by {
    all_facts_arrive(self, id)
  }

  ledgers
}

// What a hold does for a rider whose return was on a station's disk by the deadline. During the
// hold, no reconciler has a ground to charge without having that return. Nor does any afterwards,
// if more than half of them had the return when the hold ended.
pub proof fn a_hold_protects_a_rider_in_time(
  cluster: Cluster,
  id: NodeId,
  trip: Undock,
  back: Return,
  station: NodeId,
  hold: Duration,
  now: Moment,
) {
  spec due = trip.at + cluster.policy.deadline
  spec fact = Fact.report(:returned(back))
  spec reconcilers = cluster.machines[..cluster.reconcilers]

  require cluster.policy.hold == hold, id < cluster.reconcilers <= station < cluster.machines.size
  require cluster.machines[station].had_saved(fact, due)
  require now <= due + hold
    or 2 * reconcilers.count(node => node.had_saved(fact, due + hold)) > reconcilers.size

  claim if cluster.machines[id].has_ground(trip, now) { cluster.machines[id].log().has(fact) } by {
    spec marks = cluster.machines[id].marks()
    word_brings_what_was_saved(cluster, id, fact)
    prove if marks[station].at > due { cluster.machines[id].log().has(fact) }
    majorities_overlap(reconcilers, marks[..cluster.reconcilers], id, fact, due + hold)
  }
}

proof fn word_brings_what_was_saved(cluster: Cluster, id: NodeId, fact: Fact) {
  require id < cluster.machines.size

  claim every mark in cluster.machines[id].marks() {
    every time: Moment {
      if mark.at > time and cluster.machines[mark.node].had_saved(fact, time) {
        cluster.machines[id].log().has(fact)
      }
    }
  }
}

proof fn majorities_overlap(nodes: [Machine], marks: [Mark], id: NodeId, fact: Fact, time: Moment) {
  require nodes.size == marks.size

  claim if nodes.count(node => node.had_saved(fact, time))
        + marks.count(mark => mark.node == id or mark.at > time)
      > nodes.size {
    any at in 0..nodes.size {
      nodes[at].had_saved(fact, time) and (marks[at].node == id or marks[at].at > time)
    }
  }

  if nodes.size > 0 {
    majorities_overlap(nodes[..nodes.size - 1], marks[..marks.size - 1], id, fact, time)
  }
}

proof fn growth_keeps_promises(was: [Machine], now: [Machine], reconcilers: Int) {
  require has_grown(was, now)

  claim every sender: Int {
    every receiver: Int {
      every upto: Int {
        if has_reached(was, reconcilers, sender, receiver, upto) {
          has_reached(now, reconcilers, sender, receiver, upto)
        }
      }
    }
  }
}

proof fn growth_keeps_word(was: [Machine], now: [Machine]) {
  require has_grown(was, now)

  claim every from: NodeId {
    every to: NodeId {
      every known: Size {
        if has_start_of(was, to, known, from, []) { has_start_of(now, to, known, from, []) }
      }
    }
  }

  claim every holder: NodeId {
    every mark: Mark {
      every others: [Fact] {
        if is_backed(was, mark, holder, others) { is_backed(now, mark, holder, others) }
      }
    }
  }
}

proof fn growth_keeps_messages_true(was: Cluster, now: Cluster) {
  require has_grown(was.machines, now.machines), now.reconcilers == was.reconcilers

  claim now.keeps_promises_of(was)

  growth_keeps_promises(was.machines, now.machines, now.reconcilers)
  growth_keeps_word(was.machines, now.machines)
}

proof fn new_word_is_backed(was: Cluster, now: [Machine], id: NodeId, input: Input, mark: Mark) {
  require has_grown(was.machines, now), id < now.size
  require now[id].settings.id == id, now[id].settings.node_count() == now.size
  require now[id].came_by(mark, was.machines[id], input)
  require if input is :message(from, :word(word)) {
    was.is_truthful(from, id, :word(word))
      and every fact in word.batch.facts.items() { now[id].log().has(fact) }
  }

  claim is_backed(now, mark, id, [])

  growth_keeps_word(was.machines, now)
}

proof fn a_batch_leaves_no_gap(
  was: Cluster,
  now: [Machine],
  id: NodeId,
  input: Input,
  peer: NodeId,
) {
  require has_grown(was.machines, now), id < now.size
  require if input is :message(from, message) { was.is_truthful(from, id, message) }

  claim every upto: Int {
    if peer < was.reconcilers and input.is_taken_in(peer, upto, now[id].log()) {
      has_start_of(now, peer, upto, id, [])
    }
  }
}

proof fn sends_are_truthful(
  cluster: Cluster,
  id: NodeId,
  was: Machine,
  input: Input,
  envelope: Envelope,
) {
  require id < cluster.machines.size, cluster.machines[id].backs_up(envelope, was, input)
  require every mark: Mark {
    if cluster.machines[id].came_by(mark, was, input) { is_backed(cluster.machines, mark, id, []) }
  }

  require if input is :message(from, message) { cluster.is_truthful(from, id, message) }

  claim cluster.is_truthful(id, envelope.to, envelope.message)
  claim cluster.keeps_nothing_back(id, envelope)
}

proof fn all_facts_arrive(cluster: Cluster, id: NodeId) {
  require cluster.is_settled(), id < cluster.reconcilers

  claim every node in cluster.machines {
    every fact in node.log() { cluster.machines[id].log().has(fact) }
  }

  prove every sender in 0..cluster.machines.size {
    if sender != id {
      has_reached(
        cluster.machines,
        cluster.reconcilers,
        sender,
        id,
        cluster.machines[sender].log().size,
      )
    }
  }
}
