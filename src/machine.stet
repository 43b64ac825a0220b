// One simulated node: a disk that outlasts crashes, and a program that doesn't.
import ./fees { Policy }
import ./ledger { Ledger }
import ./protocol { Message, NodeId, ReconcilerCount, Record, Step }
import ./reconciler { Reconciler }
import ./reports { Report }
import ./station { Station }

type Program = down | station(Station) | reconciler(Reconciler)

pub type Machine { id: NodeId, disk: List<Record>, program: Program }

pub fn Machine.new(id: NodeId) -> Machine { Machine { id, disk: [], program: :down } }

pub fn Machine.is_up(self) -> Bool { @program is not :down }

pub fn Machine.crash(edit self) { @program = :down }

pub fn Machine.start(edit self, reconcilers: ReconcilerCount, policy: Policy) {
  @program = if @id < reconcilers {
    :reconciler(Reconciler.start(@id, reconcilers, policy, @disk))
  } else {
    :station(Station.start(@id, reconcilers, @disk))
  }
}

pub fn Machine.save(edit self, take record: Record) { @disk.push(record) }

// A dock writes straight to its station's disk, so people can ride while the program is down.
pub fn Machine.record_at_dock(edit self, report: Report) {
  record = Record.fact(:report(report))
  if edit @program is :station(running) { running.load(record) }
  @save(record)
}

pub fn Machine.receive(edit self, from: NodeId, message: Message, now: Moment) -> Step {
  match edit @program {
    :down => Step {}
    :station(running) => match message {
      :ack(upto) => running.receive_ack(from, upto, now)
      :batch(_) => panic("nobody sends facts to a station")
    }
    :reconciler(running) => match message {
      :ack(upto) => running.receive_ack(from, upto, now)
      :batch(batch) => running.receive_batch(from, batch, now)
    }
  }
}

pub fn Machine.wake(edit self, now: Moment) -> Step {
  match edit @program {
    :down => Step {}
    :station(running) => running.wake(now)
    :reconciler(running) => running.wake(now)
  }
}

pub fn Machine.next_wake(self) -> Moment? {
  match @program {
    :down => none
    :station(running) => running.next_wake()
    :reconciler(running) => running.next_wake()
  }
}

// Returns none unless this is a reconciler that's up.
pub fn Machine.ledger(self) -> Ledger? {
  if @program is :reconciler(running) { running.ledger } else { none }
}
