// What nodes say to each other, and what they save. Stations and reconcilers pass on what they know
// in the same way: each has a log, and resends the part that hasn't been acknowledged.
import ./hold { Notice }
import ./ledger { Fact, can_follow, is_replayable }
import ./node_settings { NodeSettings }
import ./paged_list { PagedList }
import ./pairing { Rebuild }

pub type NodeId = Size

// The reconcilers have the ids from 0 up to this count.
pub type ReconcilerCount = Int where 1 <= it <= 100, "has to be from 1 to 100"

// The rest of the sender's log, which had `upto` facts when this was sent.
pub data Batch { facts: PagedList<Fact>, upto: Size }

// Returns a batch of all of the log from this place on.
pub fn Batch.new(log: PagedList<Fact>, start: Size) -> Batch {
  claim result.start() == start and result.is_rest_of(log.items())

  Batch { facts: log.rest_from(start), upto: log.size }
}

// Returns the place of its first fact in the sender's log.
pub fn Batch.start(self) -> Int { @upto - @facts.size }

// Says that it has all of the log from its start on.
pub spec fn Batch.is_rest_of(self, log: [Fact]) -> Bool {
  0 <= @start() and @upto == log.size and @facts.items() == log[@start()..]
}

// Says that this log has each of the batch's facts that's before this place in its sender's.
pub spec fn Batch.is_known_upto(self, place: Int, log: [Fact]) -> Bool {
  every at in 0..@facts.size {
    if @start() + at < place { log.has(@facts.items()[at]) }
  }
}

// Says that all that the node knew at this time was in the first `upto` facts of its log.
pub data Mark { node: NodeId, at: Moment, upto: Size }

pub spec fn has_mark_upto(marks: [Mark], node: NodeId, upto: Size) -> Bool {
  any mark in marks { mark.node == node and mark.upto == upto }
}

// Whoever takes in this batch then has all that each mark speaks of, and so has word from its node.
// The batch may be empty, and isn't acknowledged.
pub data Word { batch: Batch, marks: List<Mark> }

// `ask` and `word` are only sent about fees that are held.
pub type Message =
  | batch(Batch)
  | ack(upto: Size)
  | ask(known: Size)  // Asks a station for word. The asker has this much of its log already.
  | word(Word)

// Returns the facts that it carries, with word or without.
pub spec fn Message.carried_batch(self) -> Batch? {
  :batch(batch) | :word(Word { batch, .. }) = self else return none
  batch
}

pub data Envelope { to: NodeId, message: Message }

// Says that a node with this log and these marks may send the envelope of its own accord, and not
// as a reply. `acked` is how much of the log it needn't send to that receiver, or none if it sends
// that node no facts.
pub spec fn may_send(
  sender: NodeSettings,
  envelope: Envelope,
  log: [Fact],
  acked: Size?,
  marks: [Mark],
) -> Bool {
  // Any facts are all of those that aren't acknowledged.
  (envelope.message.carried_batch() is not some(batch)
      or (batch.is_rest_of(log) and batch.start() == acked))
    and match envelope.message {
      :batch(sent) => sent.facts.size > 0
      :ack(_) => false
      :ask(known) => has_mark_upto(marks, envelope.to, known)
      :word(word) => sender.is_reconciler()
        and sender.policy.hold is not none
        and every mark in word.marks { marks.has(mark) }
    }
}

// A node's disk is a list of these. It has nothing else after a crash.
pub type Record = fact(Fact) | acked(by: NodeId, upto: Size)

pub spec fn facts_in(records: [Record]) -> [Fact] {
  last = records.last() else return []
  before = facts_in(records[..records.size - 1])
  if last is :fact(fact) { before + [fact] } else { before }
}

pub proof fn facts_in_join(a: [Record], b: [Record]) {
  claim facts_in(a + b) == facts_in(a) + facts_in(b)
}

pub proof fn facts_in_saves(facts: [Fact]) {
  claim facts_in(facts.map(fact => Record.fact(fact))) == facts
}

pub proof fn facts_in_prefix(records: [Record], size: Int) {
  require 0 <= size <= records.size

  claim facts_in(records[..size]).is_prefix_of(facts_in(records))
}

pub proof fn replays_in_order(records: [Record], at: Int) {
  require 0 <= at < records.size

  claim if is_replayable(facts_in(records)) and records[at] is :fact(fact) {
    can_follow(facts_in(records[..at]), fact)
  }
}

// What a node does about one event. The saves come first, so no message speaks of anything that a
// crash could take back. A crash may stop either list partway.
pub data Step {
  saves: List<Record> = [],
  sends: List<Envelope> = [],

  // These are only for showing what happened.
  rebuilds: List<Rebuild> = [],
  notices: List<Notice> = [],
}

// Keeps only this many of its saves and sends, as a crash would, and shows no rebuild or charge
// that it didn't save.
pub fn Step.cut_short(edit self, done: Size) {
  claim @saves.is_prefix_of(old @saves) and @sends.is_prefix_of(old @sends)
  claim @sends.is_empty() or @saves == old @saves
  claim @saves.size + @sends.size == min(done, old @saves.size + old @sends.size)

  @sends.truncate(max(done - @saves.size, 0))
  @saves.truncate(done)
  @rebuilds.retain(rebuild => @saves.has(:fact(:report(rebuild.late_report))))
  @notices.retain(
    notice => notice is not :charges(trip, _) or @saves.has(:fact(:entry(:charge(trip))))
  )
}

const first_wait = 30s
const longest_wait = 5m

// How far a log has got to its receiver. A message has all that isn't acknowledged, however much
// that is. With only a part, a reconciler could charge for a ride whose return is in the rest.
pub type Feed {
  pub readonly acked: Size = 0,
  pub readonly resend_at: Moment? = none,  // This is none unless a batch is waiting for its ack.
  wait: Duration = first_wait,
}
  claim @wait <= longest_wait

pub fn Feed.new() -> Feed {
  claim result.acked == 0

  Feed {}
}

// Returns the batch that should be sent now, if there is one.
pub fn Feed.next_batch(edit self, log: PagedList<Fact>, now: Moment) -> Batch? {
  // Whatever isn't acknowledged is sent now, or is due to be sent again.
  claim @acked == old @acked
  claim (result is not none) == (@acked < log.size and now >= (old @resend_at else now))
  claim if @acked < log.size { @resend_at is not none }

  // No fact is skipped or kept back.
  claim if result is some(batch) { batch.start() == @acked and batch.is_rest_of(log.items()) }

  // The wait for an ack is never longer than five minutes.
  claim if result is not none { @resend_at is some(due) and due <= now + 5m }

  if @acked >= log.size { return none }
  if @resend_at is some(due) {
    if now < due { return none }
    @wait = min(@wait * 2, longest_wait)
  }

  @resend_at = now + @wait
  Batch.new(log, @acked)
}

// Returns the marks with all of the log that the receiver may lack.
pub fn Feed.word(self, log: PagedList<Fact>, marks: [Mark]) -> Word {
  claim result.batch.start() == @acked and result.batch.is_rest_of(log.items())
  claim result.marks == marks

  Word { batch: Batch.new(log, @acked), marks }
}

// Returns false for an ack that's late or repeated.
pub fn Feed.acknowledge(edit self, upto: Size) -> ignorable Bool {
  claim result == (upto > old @acked)
  claim @acked == max(upto, old @acked)

  if upto <= @acked { return false }
  self = Feed { acked: upto }
  true
}
