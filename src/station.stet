// A station's rules. It saves each report and resends it until some reconciler has acknowledged it.
import ./ledger { Fact }
import ./protocol { Envelope, Feed, NodeId, ReconcilerCount, Record, Step }

pub type Station {
  log: List<Fact>,
  feed: Feed,
  reconcilers: ReconcilerCount,
  target: NodeId,  // The reconciler that it's talking to.
}

// Starts a station from its disk, which is empty the first time. Call `wake` next.
pub fn Station.start(id: NodeId, reconcilers: ReconcilerCount, saved: [Record]) -> Station {
  var station = Station { log: [], feed: Feed.new(), reconcilers, target: id % reconcilers }
  for record in saved { station.load(record) }
  station
}

// Takes in a record from the disk. Docks write their reports there, even while the station's
// program is down, so this is also how it hears of a new one.
pub fn Station.load(edit self, record: Record) {
  match record {
    :fact(fact) => @log.push(fact)
    :acked(_, upto) => @feed.acknowledge(upto)
  }
}

pub fn Station.receive_ack(edit self, from: NodeId, upto: Size, now: Moment) -> Step {
  if not @feed.acknowledge(upto) { return Step {} }
  @target = from
  Step { ..@wake(now), saves: [:acked(from, upto)] }
}

// Sends what's due. A resend goes to the next reconciler, since the last one may be down.
pub fn Station.wake(edit self, now: Moment) -> Step {
  // A station never goes quiet while it has a report that isn't acknowledged.
  claim if @feed.acked < @log.size { @next_wake() is not none }

  is_resend = @feed.resend_at is not none
  batch = @feed.next_batch(@log, now) else return Step {}
  if is_resend { @target = (@target + 1) % @reconcilers }
  Step { sends: [Envelope { to: @target, message: :batch(batch) }] }
}

pub fn Station.next_wake(self) -> Moment? { @feed.resend_at }
