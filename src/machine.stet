// One simulated node: a disk that outlasts crashes, and a program that doesn't. A step's saves are
// made here, before its sends are given to anyone.
import ./fees { Policy, are_fees_settled }
import ./ledger { Fact, Ledger, is_replayable }
import ./program { Input, Program, has_ack, is_reply }
import ./protocol {
  Envelope, NodeId, ReconcilerCount, Record, Step, facts_in, facts_in_join, facts_in_prefix,
}

pub type Machine {
  pub readonly id: NodeId,
  pub readonly reconcilers: ReconcilerCount,
  pub readonly stations: Size,
  pub readonly policy: Policy,
  pub readonly disk: List<Record>,
  program: Program?,  // This is none while it's down.
}
  claim every method {
    @id == old @id
      and @reconcilers == old @reconcilers
      and @stations == old @stations
      and @policy == old @policy
  }
  claim if @id < @reconcilers { is_replayable(facts_in(@disk)) }

  // A program that's running knows just what's on its disk.
  claim if @program is some(running) {
    running.is_set_up_as(@id, @reconcilers, @stations, @policy)
      and running.log() == facts_in(@disk)
      and running.keeps_trying()
  }

  claim if @program is some(running) {
    every peer: NodeId {
      if running.acked_by(peer) is some(upto) { has_ack(@disk, @id >= @reconcilers, peer, upto) }
    }
  }

// The facts on its disk.
pub spec fn Machine.log(self) -> [Fact] { facts_in(@disk) }

// Says that it has saved an ack that spares it from sending this much of its log to the reconciler.
pub spec fn Machine.is_spared(self, to: NodeId, upto: Int) -> Bool {
  has_ack(@disk, @id >= @reconcilers, to, upto)
}

// Says that the disk backs the envelope up.
pub spec fn Machine.may_send(self, envelope: Envelope, input: Input) -> Bool {
  match envelope.message {
    :batch(batch) => envelope.to < @reconcilers
      and batch.is_part_of(@log(), batch.upto - batch.facts.size)
      and @is_spared(envelope.to, batch.upto - batch.facts.size)
    :ack(upto) => @id < @reconcilers and is_reply(envelope.to, upto, input, @log())
    :ask(_) | :word(_) => true
  }
}

pub fn Machine.new(
  id: NodeId,
  reconcilers: ReconcilerCount,
  stations: Size,
  policy: Policy,
) -> Machine {
  claim result.id == id and result.reconcilers == reconcilers and result.policy == policy
  claim result.stations == stations and result.disk.is_empty()

  Machine { id, reconcilers, stations, policy, disk: [], program: none }
}

pub fn Machine.is_up(self) -> Bool { @program is not none }

pub fn Machine.crash(edit self) { @program = none }

// Returns what it did. Given a `crash_point`, it crashes if it has anything to do, after that many
// of its saves and sends. A larger count wraps around, so any random number will do.
pub fn Machine.handle(edit self, input: Input, now: Moment, crash_point: Size? = none) -> Step {
  require input is not :docked(_) or @id >= @reconcilers

  claim @disk
    == old @disk
      + (if input is :docked(report) { [Record.fact(:report(report))] } else { [] })
      + result.saves
  claim (old self).log().is_prefix_of(@log())
  claim if input is :docked(report) { @log().has(:report(report)) }
  claim every envelope in result.sends { @may_send(envelope, input) }

  // After each step, a restart included, a reconciler that's still up owes no reversal, and no fee
  // unless that's waiting for a ground.
  claim if @program is some(:reconciler(running)) { running.is_up_to_date(now) }

  // Unless it's down or crashes, it acknowledges each batch.
  claim if input is :message(from, :batch(batch)) and (old self).is_up() and crash_point is none {
    result.sends.has(Envelope { to: from, message: :ack(batch.upto) })
  }

  // It only saves an ack that it was sent.
  claim every record in @disk {
    if record is :acked(by, upto) { (old @disk).has(record) or input == :message(by, :ack(upto)) }
  }

  if input is :docked(report) {
    proof facts_in_join(@disk, [:fact(:report(report))])
    @disk.push(:fact(:report(report)))
  }

  if input is :start {
    @program = Program.start(@id, @reconcilers, @stations, @policy, @disk)
  }

  edit running = @program else return Step {}
  var step = running.handle(input, now)
  spec after = running
  spec planned = step
  spec disk = @disk
  action_count = step.saves.size + step.sends.size
  if crash_point is some(point) and action_count > 0 {
    step.cut_short(point % (action_count + 1))
    @program = none
  }

  @disk.extend(step.saves)
  proof facts_in_prefix(planned.saves, step.saves.size)
  proof facts_in_join(disk, step.saves)
  prove facts_in(@disk).is_prefix_of(after.log())
  prove if step.saves == planned.saves {
    facts_in(@disk) == after.log() and every peer: NodeId {
      if after.acked_by(peer) is some(upto) { has_ack(@disk, @id >= @reconcilers, peer, upto) }
    }
  }

  step
}

pub fn Machine.next_wake(self) -> Moment? {
  // It only has nothing to wake for once its whole log has been acknowledged.
  claim if @is_up() and result is none {
    every peer in 0..@reconcilers { peer == @id or @is_spared(peer, @log().size) }
  }

  (try @program).next_wake()
}

// Returns none unless this is a reconciler that's up.
pub fn Machine.ledger(self) -> Ledger? {
  claim (result is not none) == (@is_up() and @id < @reconcilers)
  claim if result is some(books) { books.log == @log() and books.accounts.fee == @policy.fee }
  claim if result is some(books) and @next_wake() is none { are_fees_settled(books) }

  if @program is some(:reconciler(running)) { running.ledger } else { none }
}
