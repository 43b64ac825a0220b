// A reconciler's rules. It learns facts from stations and peers, saves them with the fees and
// reversals that its bookkeeper posts, and passes its whole log on to every peer. There's no
// leader.
import ./accounts { Entry }
import ./bookkeeper { Bookkeeper }
import ./fees { earliest, is_owed, sooner_of }
import ./hold { Outreach }
import ./ledger { Fact, implies, is_replayable }
import ./node_settings { NodeSettings }
import ./peers { Peers }
import ./protocol {
  Batch, Envelope, NodeId, Record, Step, Word, facts_in, may_send, replays_in_order,
}
import ./reports { Undock }
import ./timeline { Rebuild }

pub type Reconciler { pub readonly bookkeeper: Bookkeeper, pub readonly peers: Peers }
  claim every method { @bookkeeper.settings == old @bookkeeper.settings }

pub spec fn Reconciler.log(self) -> [Fact] { @bookkeeper.ledger.log.items() }

// Says that it sends nothing but this reply, if any, and what it may send of its own accord.
spec fn Reconciler.sends_only(self, sends: [Envelope], reply: Envelope?) -> Bool {
  every envelope in sends {
    envelope == reply
      or may_send(
        @bookkeeper.settings,
        envelope,
        @log(),
        @peers.acked_by(envelope.to),
        @bookkeeper.marks(),
      )
  }
}

pub spec fn Reconciler.keeps_trying(self) -> Bool {
  @peers.keeps_trying(@bookkeeper.ledger.log.size)
}

pub spec fn Reconciler.saves_what_is_new(self, old_log: [Fact], saves: [Record]) -> Bool {
  old_log.is_prefix_of(@log()) and saves == @log()[old_log.size..].map(fact => Record.fact(fact))
}

// Starts a reconciler from its disk, which is empty the first time. Call `wake` next.
pub fn Reconciler.start(settings: NodeSettings, saved: [Record]) -> Reconciler {
  proved require settings.is_reconciler()

  claim result.bookkeeper.settings == settings
  claim every node: NodeId { result.peers.taken_from(node) == 0 }
  claim every mark in result.bookkeeper.marks() {
    mark.at == earliest and mark.upto == 0 and mark.node < settings.node_count()
  }

  // Each saved fact is back in its old place, so acks from before the crash mean what they did.
  claim if is_replayable(facts_in(saved)) { result.log() == facts_in(saved) }

  // Every other reconciler is a peer, and is only spared what it's known to have acknowledged.
  claim every peer: NodeId {
    (result.peers.acked_by(peer) is not none) == settings.sends_log_to(peer)
  }

  claim every peer: NodeId {
    if result.peers.acked_by(peer) is some(upto) { upto == 0 or saved.has(:acked(peer, upto)) }
  }

  var node = Reconciler { bookkeeper: Bookkeeper.new(settings), peers: Peers.new(settings) }
  for at, record in saved {
    invariant if is_replayable(facts_in(saved)) { node.log() == facts_in(saved[..at]) }
    invariant every peer: NodeId {
      if node.peers.acked_by(peer) is some(upto) { upto == 0 or saved.has(:acked(peer, upto)) }
    }

    proof replays_in_order(saved, at)
    match record {
      :fact(fact) => node.bookkeeper.learn(fact)
      :acked(peer, upto) => node.peers.acknowledge(peer, upto)
    }
  }

  node
}

pub fn Reconciler.receive_batch(edit self, from: NodeId, batch: Batch, now: Moment) -> Step {
  proved require batch.is_known_upto(@peers.taken_from(from), @log())

  claim @peers.has_only_taken(old @peers, from, batch)

  // Each fact that it acknowledges was in its log already, or is saved before the ack is sent.
  claim every fact in batch.facts.items() {
    (old self).log().has(fact) or result.saves.has(:fact(fact))
  }

  claim every fact in batch.facts.items() { @log().has(fact) }
  claim @saves_what_is_new((old self).log(), result.saves)

  // The sender gets an ack for just this batch, and nobody else gets one.
  claim result.sends.has(Envelope { to: from, message: :ack(batch.upto) })
  claim @sends_only(result.sends, reply: Envelope { to: from, message: :ack(batch.upto) })

  claim every peer: NodeId { @peers.acked_by(peer) == (old @peers).acked_by(peer) }
  claim @keeps_trying()
  claim @bookkeeper.is_up_to_date(now)
  claim @bookkeeper.has_no_word_but((old @bookkeeper).marks(), now)

  // Without a hold, a return that comes too late doesn't save its trip from the fee.
  claim every entry: Entry {
    if @bookkeeper.hold is none
        and is_owed(entry, old @bookkeeper.ledger, @bookkeeper.settings.policy.deadline, now) {
      @log().has(:entry(entry))
    }
  }

  // Whatever else it adds is an entry that the spec calls for.
  claim every fact in @log() {
    (old self).log().has(fact)
      or batch.facts.items().any(heard => implies(heard, fact))
      or match fact {
        :report(_) | :waiver(_) => false
        :entry(entry) => (@bookkeeper.hold is none
            and is_owed(entry, old @bookkeeper.ledger, @bookkeeper.settings.policy.deadline, now))
          or @bookkeeper.has_reason_for(entry, now)
      }
  }

  saved_size = @bookkeeper.ledger.log.size

  // Without a hold, a return that arrives after its deadline can't get in ahead of the fee, even if
  // the wake for that fee hasn't come yet.
  if @bookkeeper.hold is none { _ = @bookkeeper.review_fees(now) }

  rebuilds = @learn_all(from, batch)
  var step = Step { ..@finish_step(saved_size, now), rebuilds }
  step.sends.push(Envelope { to: from, message: :ack(batch.upto) })
  step
}

pub fn Reconciler.receive_word(edit self, from: NodeId, word: Word, now: Moment) -> Step {
  proved require word.batch.is_known_upto(@peers.taken_from(from), @log())

  claim @peers.has_only_taken(old @peers, from, word.batch)
  claim every fact in word.batch.facts.items() { @log().has(fact) }
  claim @saves_what_is_new((old self).log(), result.saves)
  claim @sends_only(result.sends, reply: none)
  claim every peer: NodeId { @peers.acked_by(peer) == (old @peers).acked_by(peer) }
  claim @keeps_trying()
  claim @bookkeeper.is_up_to_date(now)
  claim @bookkeeper.has_no_word_but((old @bookkeeper).marks() + word.marks, now)

  // Whatever else it adds is an entry that the spec calls for.
  claim every fact in @log() {
    (old self).log().has(fact)
      or word.batch.facts.items().any(heard => implies(heard, fact))
      or (fact is :entry(entry) and @bookkeeper.has_reason_for(entry, now))
  }

  saved_size = @bookkeeper.ledger.log.size
  rebuilds = @learn_all(from, word.batch)
  @bookkeeper.hear(word.marks, now)
  Step { ..@finish_step(saved_size, now), rebuilds }
}

pub fn Reconciler.receive_ack(edit self, from: NodeId, upto: Size, now: Moment) -> Step {
  claim @bookkeeper.is_up_to_date(now)
  claim @bookkeeper.has_caught_up_from(old @bookkeeper.ledger, now)
  claim @bookkeeper.has_no_word_but((old @bookkeeper).marks(), now)

  claim @peers.has_counted_ack(old @peers, from, upto)
  claim (old self).log().is_prefix_of(@log())
  claim result.saves
    == @log()[(old self).log().size..].map(fact => Record.fact(fact))
      + if @peers.acked_by(from) != (old @peers).acked_by(from) {
        [Record.acked(from, upto)]
      } else {
        []
      }

  claim @sends_only(result.sends, reply: none)
  claim @keeps_trying()

  is_new = @peers.acknowledge(from, upto)
  var step = @wake(now)
  if is_new { step.saves.push(:acked(from, upto)) }
  step
}

pub fn Reconciler.wake(edit self, now: Moment) -> Step {
  claim @bookkeeper.is_up_to_date(now)
  claim @bookkeeper.has_caught_up_from(old @bookkeeper.ledger, now)
  claim @bookkeeper.has_no_word_but((old @bookkeeper).marks(), now)
  claim @saves_what_is_new((old self).log(), result.saves)
  claim @sends_only(result.sends, reply: none)
  claim every peer: NodeId { @peers.acked_by(peer) == (old @peers).acked_by(peer) }
  claim @keeps_trying()

  @finish_step(@bookkeeper.ledger.log.size, now)
}

// Takes in a waiver that staff have written to its disk, and so doesn't save it again.
pub fn Reconciler.enter_waiver(edit self, trip: Undock, now: Moment) -> Step {
  spec was = (old self).log()
  spec known = if was.has(:waiver(trip)) { was } else { was + [:waiver(trip)] }
  claim @saves_what_is_new(known, result.saves)
  claim @bookkeeper.is_up_to_date(now)
  claim @bookkeeper.has_no_word_but((old @bookkeeper).marks(), now)
  claim @sends_only(result.sends, reply: none)
  claim every peer: NodeId { @peers.acked_by(peer) == (old @peers).acked_by(peer) }
  claim @keeps_trying()

  // Whatever else it adds is an entry that was owed without the waiver.
  claim every fact in @log() {
    known.has(fact)
      or (fact is :entry(entry) and @bookkeeper.must_post(entry, old @bookkeeper.ledger, now))
  }

  @bookkeeper.learn(:waiver(trip))
  @wake(now)
}

pub fn Reconciler.next_wake(self) -> Moment? {
  claim @bookkeeper.is_woken_in_time(result)

  // It also wakes for each resend.
  claim every _, feed in @peers.feeds {
    if feed.resend_at is some(due) { result is some(at) and at <= due }
  }

  sooner_of(@peers.next_resend(), @bookkeeper.next_wake())
}

fn Reconciler.learn_all(edit self, from: NodeId, batch: Batch) -> List<Rebuild> {
  proved require batch.is_known_upto(@peers.taken_from(from), @log())

  claim @peers.has_only_taken(old @peers, from, batch)
  claim (old self).log().is_prefix_of(@log())
  claim every fact in batch.facts.items() { @log().has(fact) }
  claim every known in @log() {
    (old self).log().has(known) or batch.facts.items().any(heard => implies(heard, known))
  }

  var rebuilds = List<Rebuild>()
  repeats = @peers.take_in(from, batch)
  for place in repeats..batch.facts.size {
    // The facts that were skipped are in the log already.
    invariant every earlier in 0..place { @log().has(batch.facts.items()[earlier]) }

    if @bookkeeper.learn(batch.facts.at(place)) is some(rebuild) { rebuilds.push(rebuild) }
  }

  rebuilds
}

// Does the reviews that are due, saves the log from `saved_size` on, and sends peers what's due.
fn Reconciler.finish_step(edit self, saved_size: Size, now: Moment) -> Step {
  require saved_size <= @bookkeeper.ledger.log.size

  claim (old self).log().is_prefix_of(@log())
  claim result.saves == @log()[saved_size..].map(fact => Record.fact(fact))
  claim @bookkeeper.is_up_to_date(now)
  claim @bookkeeper.has_caught_up_from(old @bookkeeper.ledger, now)
  claim @bookkeeper.has_no_word_but((old @bookkeeper).marks(), now)
  claim @sends_only(result.sends, reply: none)
  claim every peer: NodeId { @peers.acked_by(peer) == (old @peers).acked_by(peer) }
  claim @keeps_trying()

  claim (old @peers).are_sent_what_is_due(result.sends, @bookkeeper.ledger.log.size, now)

  notices = @bookkeeper.review_fees(now)
  Outreach { asks, marks } = take @bookkeeper.reach_out(now)
  var sends = asks
  if marks is some(told) { sends.append(@peers.words(@bookkeeper.ledger.log, told)) }
  sends.append(@peers.batches_due(@bookkeeper.ledger.log, now))
  saves = List.filled_by(
    @bookkeeper.ledger.log.size - saved_size,
    at => Record.fact(@bookkeeper.ledger.log.at(saved_size + at)),
  )
  Step { saves, sends, notices }
}
