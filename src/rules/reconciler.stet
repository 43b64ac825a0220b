// A reconciler's rules. It learns facts from stations and peers, saves them with the fees and
// reversals that its bookkeeper posts, and passes its whole log on to every peer. There's no
// leader.
import ./accounts { Entry }
import ./bookkeeper { Bookkeeper }
import ./fees { earliest, is_owed, sooner_of }
import ./ledger { Fact, implies, is_replayable }
import ./node_settings { NodeSettings }
import ./pairing { Rebuild }
import ./peers { Peers }
import ./protocol {
  Batch, Envelope, Mark, NodeId, Record, Step, Word, facts_in, may_send, replays_in_order,
}
import ./reports { Undock }

pub type Reconciler { pub readonly bookkeeper: Bookkeeper, pub readonly peers: Peers }
  claim every method { @bookkeeper.settings == old @bookkeeper.settings }
  claim every method except [receive_ack] {
    every peer: NodeId { @peers.acked_by(peer) == (old @peers).acked_by(peer) }
  }

pub spec fn Reconciler.log(self) -> [Fact] { @bookkeeper.ledger.log.items() }

pub spec fn Reconciler.keeps_trying(self) -> Bool {
  @peers.keeps_trying(@bookkeeper.ledger.log.size)
}

// How an event's step may differ from a plain wake's.
spec data Special {
  on_disk: [Fact]? = none,  // The facts that it needn't save, if those aren't just its old log.
  last_saves: [Record] = [],
  reply: Envelope? = none,
  brought_marks: [Mark] = [],
}

// What holds after every event. It owes no entry, and will resend whatever isn't acknowledged. It
// has saved just what's new, made up no word, and sent only what it may send of its own accord.
spec fn Reconciler.has_finished(
  self,
  was: Reconciler,
  step: Step,
  now: Moment,
  special: Special,
) -> Bool {
  on_disk = special.on_disk else was.log()
  @bookkeeper.is_up_to_date(now)
    and @keeps_trying()
    and on_disk.is_prefix_of(@log())
    and step.saves == @log()[on_disk.size..].map(fact => Record.fact(fact)) + special.last_saves
    and @bookkeeper.has_no_word_but(was.bookkeeper.marks() + special.brought_marks, now)
    and every envelope in step.sends {
      acked = @peers.acked_by(envelope.to)
      envelope == special.reply
        or may_send(@bookkeeper.settings, envelope, @log(), acked, @bookkeeper.marks())
    }
}

// Starts a reconciler from its disk, which is empty the first time. Call `wake` next.
pub fn Reconciler.start(settings: NodeSettings, saved: [Record]) -> Reconciler {
  proved require settings.is_reconciler()

  claim result.bookkeeper.settings == settings
  claim every node: NodeId { result.peers.taken_from(node) == 0 }
  claim every mark in result.bookkeeper.marks() {
    mark.at == earliest and mark.upto == 0 and mark.node < settings.node_count()
  }

  // Each saved fact is back in its old place, so acks from before the crash mean what they did.
  claim if is_replayable(facts_in(saved)) { result.log() == facts_in(saved) }

  // Every other reconciler is a peer, and is only spared what it's known to have acknowledged.
  claim every peer: NodeId {
    (result.peers.acked_by(peer) is not none) == settings.sends_log_to(peer)
  }

  claim every peer: NodeId {
    if result.peers.acked_by(peer) is some(upto) { upto == 0 or saved.has(:acked(peer, upto)) }
  }

  var node = Reconciler { bookkeeper: Bookkeeper.new(settings), peers: Peers.new(settings) }
  for at, record in saved {
    invariant if is_replayable(facts_in(saved)) { node.log() == facts_in(saved[..at]) }

    proof replays_in_order(saved, at)
    match record {
      :fact(fact) => node.bookkeeper.learn(fact)
      :acked(peer, upto) => node.peers.acknowledge(peer, upto)
    }
  }

  node
}

pub fn Reconciler.receive_batch(edit self, from: NodeId, batch: Batch, now: Moment) -> Step {
  proved require batch.is_known_upto(@peers.taken_from(from), @log())

  // The sender gets an ack for just this batch, and nobody else gets one.
  spec ack = Envelope { to: from, message: :ack(batch.upto) }
  claim @has_finished(old self, result, now, Special { reply: ack })
  claim result.sends.has(ack)

  // Each fact that it acknowledges is in its log, and so is saved before the ack is sent.
  claim every fact in batch.facts.items() { @log().has(fact) }
  claim @peers.has_only_taken(old @peers, from, batch)

  // Without a hold, a return that comes too late doesn't save its trip from the fee.
  spec deadline = (old @bookkeeper).settings.policy.deadline
  claim every entry: Entry {
    if @bookkeeper.hold is none and is_owed(entry, old @bookkeeper.ledger, deadline, now) {
      @log().has(:entry(entry))
    }
  }

  // Whatever else it adds is an entry that the spec calls for.
  claim every fact in @log() {
    (old self).log().has(fact)
      or batch.facts.items().any(heard => implies(heard, fact))
      or match fact {
        :report(_) | :waiver(_) => false
        :entry(entry) => (@bookkeeper.hold is none
            and is_owed(entry, old @bookkeeper.ledger, deadline, now))
          or @bookkeeper.has_reason_for(entry, now)
      }
  }

  saved_size = @bookkeeper.ledger.log.size

  // Without a hold, a return that arrives after its deadline can't get in ahead of the fee, even if
  // the wake for that fee hasn't come yet.
  if @bookkeeper.hold is none { _ = @bookkeeper.review_fees(now) }

  rebuilds = @learn_all(from, batch)
  var step = Step { ..@finish_step(saved_size, now), rebuilds }
  step.sends.push(Envelope { to: from, message: :ack(batch.upto) })
  step
}

pub fn Reconciler.receive_word(edit self, from: NodeId, word: Word, now: Moment) -> Step {
  proved require word.batch.is_known_upto(@peers.taken_from(from), @log())

  claim @has_finished(old self, result, now, Special { brought_marks: word.marks })
  claim every fact in word.batch.facts.items() { @log().has(fact) }
  claim @peers.has_only_taken(old @peers, from, word.batch)

  // Whatever else it adds is an entry that the spec calls for.
  claim every fact in @log() {
    (old self).log().has(fact)
      or word.batch.facts.items().any(heard => implies(heard, fact))
      or (fact is :entry(entry) and @bookkeeper.has_reason_for(entry, now))
  }

  saved_size = @bookkeeper.ledger.log.size
  rebuilds = @learn_all(from, word.batch)
  @bookkeeper.hear(word.marks, now)
  Step { ..@finish_step(saved_size, now), rebuilds }
}

pub fn Reconciler.receive_ack(edit self, from: NodeId, upto: Size, now: Moment) -> Step {
  // It saves the ack, unless that's late or repeated.
  spec is_news = (old @peers).acked_by(from) is some(acked) and upto > acked
  spec last_saves = if is_news { [Record.acked(from, upto)] } else { [] }
  claim @has_finished(old self, result, now, Special { last_saves })
  claim @peers.has_counted_ack(old @peers, from, upto)
  claim @bookkeeper.has_caught_up_from(old @bookkeeper.ledger, now)

  is_new = @peers.acknowledge(from, upto)
  var step = @wake(now)
  if is_new { step.saves.push(:acked(from, upto)) }
  step
}

pub fn Reconciler.wake(edit self, now: Moment) -> Step {
  claim @has_finished(old self, result, now, Special {})
  claim @bookkeeper.has_caught_up_from(old @bookkeeper.ledger, now)

  @finish_step(@bookkeeper.ledger.log.size, now)
}

// Takes in a waiver that staff have written to its disk, and so doesn't save it again.
pub fn Reconciler.enter_waiver(edit self, trip: Undock, now: Moment) -> Step {
  spec was = (old self).log()
  spec known = if was.has(:waiver(trip)) { was } else { was + [:waiver(trip)] }
  claim @has_finished(old self, result, now, Special { on_disk: known })

  // Whatever else it adds is an entry that was owed without the waiver.
  claim every fact in @log() {
    known.has(fact)
      or (fact is :entry(entry) and @bookkeeper.must_post(entry, old @bookkeeper.ledger, now))
  }

  @bookkeeper.learn(:waiver(trip))
  @wake(now)
}

pub fn Reconciler.next_wake(self) -> Moment? {
  claim @bookkeeper.is_woken_in_time(result)

  // It also wakes for each resend.
  claim every _, feed in @peers.feeds {
    if feed.resend_at is some(due) { result is some(at) and at <= due }
  }

  sooner_of(@peers.next_resend(), @bookkeeper.next_wake())
}

fn Reconciler.learn_all(edit self, from: NodeId, batch: Batch) -> List<Rebuild> {
  proved require batch.is_known_upto(@peers.taken_from(from), @log())

  claim @peers.has_only_taken(old @peers, from, batch)
  claim (old self).log().is_prefix_of(@log())
  claim every fact in batch.facts.items() { @log().has(fact) }
  claim every known in @log() {
    (old self).log().has(known) or batch.facts.items().any(heard => implies(heard, known))
  }

  var rebuilds = List<Rebuild>()
  repeats = @peers.take_in(from, batch)
  for place in repeats..batch.facts.size {
    // The facts that were skipped are in the log already.
    invariant every earlier in 0..place { @log().has(batch.facts.items()[earlier]) }

    if @bookkeeper.learn(batch.facts.at(place)) is some(rebuild) { rebuilds.push(rebuild) }
  }

  rebuilds
}

// Does the reviews that are due, saves the log from `saved_size` on, and sends peers what's due.
fn Reconciler.finish_step(edit self, saved_size: Size, now: Moment) -> Step {
  require saved_size <= @bookkeeper.ledger.log.size

  claim @has_finished(old self, result, now, Special { on_disk: (old self).log()[..saved_size] })
  claim (old self).log().is_prefix_of(@log())
  claim @bookkeeper.has_caught_up_from(old @bookkeeper.ledger, now)
  claim (old @peers).are_sent_what_is_due(result.sends, @bookkeeper.ledger.log.size, now)

  notices = @bookkeeper.review_fees(now)
  outreach = @bookkeeper.reach_out(now)
  log = @bookkeeper.ledger.log
  var sends = take outreach.asks
  if outreach.marks is some(marks) { sends.append(@peers.words(log, marks)) }
  @peers.send_batches(log, now, edit sends)
  saves = List.filled_by(log.size - saved_size, at => Record.fact(log.at(saved_size + at)))
  Step { saves, sends, notices }
}
