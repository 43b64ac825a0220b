// A reconciler's rules. It learns facts from stations and peers, posts the fees and reversals that
// they call for, and passes its whole log on to every peer. There's no leader. Without a hold
// it waits for nobody, and with one it only waits to charge a fee.
import ./accounts { Entry }
import ./fees {
  decide, earliest, is_called_for, is_owed, may_be_charged, may_be_reversed, sooner_of, tick,
}
import ./grounds { Heard }
import ./hold { Hold, Notice }
import ./ledger { Fact, Ledger, can_follow, implies, is_replayable }
import ./node_settings { NodeSettings }
import ./peers { Peers }
import ./protocol {
  Batch, Envelope, Mark, NodeId, Record, Step, Word, facts_in, may_send, replays_in_order,
}
import ./reports { Undock }
import ./timeline { Rebuild }

pub type Reconciler {
  pub readonly settings: NodeSettings,
  pub readonly ledger: Ledger,
  pub readonly peers: Peers,
  pub readonly hold: Hold?,
  reviews: Heap<Review>,  // These aren't saved, since loading the facts schedules them again.
}
  claim is_heap(@reviews.items(), is_sooner)
  claim every review in @reviews.items() { @ledger.has_undock(review.trip) }
  claim every trip: Undock {
    is_watched(trip, @ledger, @reviews.items(), holds(@hold, trip), @settings.policy.deadline)
  }
  claim @settings.is_reconciler() and @ledger.accounts.fee == @settings.policy.fee
  claim (@hold is none) == (@settings.policy.hold is none)
  claim if @hold is some(hold) {
    hold.heard.marks.size == @settings.node_count()
      and every trip in hold.trips { @ledger.has_undock(trip) }
  }

  claim every method { @settings == old @settings }

fn holds(hold: Hold?, trip: Undock) -> Bool { hold is some(held) and held.trips.has(trip) }

// Says that this is a charge, under a hold, for which there's no ground yet.
spec fn must_wait(entry: Entry, hold: Hold?, settings: NodeSettings, now: Moment) -> Bool {
  entry is :charge(trip) and hold is some(held) and not held.has_ground(settings, trip, now)
}

// A time to look at a trip's fee. One that turns out not to be needed does no harm.
type Review { at: Moment, trip: Undock }

fn is_sooner(a: Review, b: Review) -> Bool { a.at < b.at }

// A review at this time is done in the very next step.
const at_once = earliest

// Says that the newer ledger differs only by the entries that the older one owed, apart from any
// that have to wait.
pub spec fn Reconciler.has_caught_up_from(self, was: Ledger, now: Moment) -> Bool {
  (every fact: Fact {
    @ledger.log.has(fact)
      == (was.log.has(fact)
        or (fact is :entry(entry)
          and is_owed(entry, was, @settings.policy.deadline, now)
          and not must_wait(entry, @hold, @settings, now)))
  })
    and every trip: Undock {
      if was.has_undock(trip) { @ledger.has_return_for(trip) == was.has_return_for(trip) }
    }
}

// No overdue trip is left uncharged unless it has to wait for a ground, and no charged trip with a
// return is left unreversed.
pub spec fn Reconciler.is_up_to_date(self, now: Moment) -> Bool {
  every entry: Entry {
    not is_owed(entry, @ledger, @settings.policy.deadline, now)
      or must_wait(entry, @hold, @settings, now)
  }
}

// Says that the spec calls for the entry, going by the ledger and the word that it has now.
spec fn Reconciler.has_reason_for(self, entry: Entry, now: Moment) -> Bool {
  is_called_for(entry, @ledger, @settings.policy.deadline, now)
    and not must_wait(entry, @hold, @settings, now)
}

// Says that a review is scheduled in time for any entry that the trip needs, or that its fee is
// held.
spec fn is_watched(
  trip: Undock,
  books: Ledger,
  reviews: [Review],
  is_held: Bool,
  deadline: Duration,
) -> Bool {
  reviews.has(Review { at: at_once, trip })
    or (not may_be_reversed(books, trip)
      and (not may_be_charged(books, trip)
        or is_held
        or reviews.has(Review { at: trip.at + deadline + tick, trip })))
}

// Says that it sends nothing but this reply, if any, and what it may send of its own accord.
spec fn Reconciler.sends_only(self, sends: [Envelope], reply: Envelope?) -> Bool {
  every envelope in sends {
    envelope == reply
      or may_send(@settings, envelope, @ledger.log.items(), @peers.acked_by(envelope.to), @marks())
  }
}

// The word that it has.
pub spec fn Reconciler.marks(self) -> [Mark] {
  if @hold is some(hold) { hold.heard.marks } else { [] }
}

// Says that its marks are among these, apart from one for all that it knows itself right now.
pub spec fn Reconciler.has_no_word_but(self, marks: [Mark], now: Moment) -> Bool {
  every mark in @marks() {
    marks.has(mark)
      or (mark.node == @settings.id and mark.at == now and mark.upto == @ledger.log.size)
  }
}

pub spec fn Reconciler.keeps_trying(self) -> Bool { @peers.keeps_trying(@ledger.log.size) }

pub spec fn Reconciler.saves_what_is_new(self, old_log: [Fact], saves: [Record]) -> Bool {
  old_log.is_prefix_of(@ledger.log.items())
    and saves == @ledger.log.items()[old_log.size..].map(fact => Record.fact(fact))
}

// Starts a reconciler from its disk, which is empty the first time. Call `wake` next.
pub fn Reconciler.start(settings: NodeSettings, saved: [Record]) -> Reconciler {
  proved require settings.is_reconciler()

  claim result.settings == settings
  claim every node: NodeId { result.peers.taken_from(node) == 0 }
  claim every mark in result.marks() {
    mark.at == earliest and mark.upto == 0 and mark.node < settings.node_count()
  }

  // Each saved fact is back in its old place, so acks from before the crash mean what they did.
  claim if is_replayable(facts_in(saved)) { result.ledger.log.items() == facts_in(saved) }

  // Every other reconciler is a peer, and is only spared what it's known to have acknowledged.
  claim every peer: NodeId {
    (result.peers.acked_by(peer) is not none) == settings.sends_log_to(peer)
  }

  claim every peer: NodeId {
    if result.peers.acked_by(peer) is some(upto) { upto == 0 or saved.has(:acked(peer, upto)) }
  }

  var node = Reconciler {
    settings,
    ledger: Ledger.new(settings.policy.fee),
    peers: Peers.new(settings),
    hold: settings.policy.hold.map(_ => Hold.new(Heard.new(settings.node_count()))),
    reviews: Heap(),
  }

  for at, record in saved {
    invariant if is_replayable(facts_in(saved)) { node.ledger.log.items() == facts_in(saved[..at]) }
    invariant every peer: NodeId {
      if node.peers.acked_by(peer) is some(upto) { upto == 0 or saved.has(:acked(peer, upto)) }
    }

    proof replays_in_order(saved, at)
    match record {
      :fact(fact) => node.learn(fact)
      :acked(peer, upto) => node.peers.acknowledge(peer, upto)
    }
  }

  node
}

pub fn Reconciler.receive_batch(edit self, from: NodeId, batch: Batch, now: Moment) -> Step {
  proved require batch.is_known_upto(@peers.taken_from(from), @ledger.log.items())

  claim @peers.has_only_taken(old @peers, from, batch)

  // Each fact that it acknowledges was in its log already, or is saved before the ack is sent.
  claim every fact in batch.facts.items() {
    (old @ledger.log).has(fact) or result.saves.has(:fact(fact))
  }

  claim every fact in batch.facts.items() { @ledger.log.has(fact) }
  claim @saves_what_is_new((old @ledger.log).items(), result.saves)

  // The sender gets an ack for just this batch, and nobody else gets one.
  claim result.sends.has(Envelope { to: from, message: :ack(batch.upto) })
  claim @sends_only(result.sends, reply: Envelope { to: from, message: :ack(batch.upto) })

  claim every peer: NodeId { @peers.acked_by(peer) == (old @peers).acked_by(peer) }
  claim @keeps_trying()
  claim @is_up_to_date(now)
  claim @has_no_word_but((old self).marks(), now)

  // Without a hold, a return that comes too late doesn't save its trip from the fee.
  claim every entry: Entry {
    if @hold is none and is_owed(entry, old @ledger, @settings.policy.deadline, now) {
      @ledger.log.has(:entry(entry))
    }
  }

  // Whatever else it adds is an entry that the spec calls for.
  claim every fact in @ledger.log.items() {
    (old @ledger.log).has(fact)
      or batch.facts.items().any(heard => implies(heard, fact))
      or match fact {
        :report(_) | :waiver(_) => false
        :entry(entry) => (@hold is none
            and is_owed(entry, old @ledger, @settings.policy.deadline, now))
          or @has_reason_for(entry, now)
      }
  }

  saved_size = @ledger.log.size

  // Without a hold, a return that arrives after its deadline can't get in ahead of the fee, even if
  // the wake for that fee hasn't come yet.
  if @hold is none { _ = @review_fees(now) }

  rebuilds = @learn_all(from, batch)
  var step = Step { ..@finish_step(saved_size, now), rebuilds }
  step.sends.push(Envelope { to: from, message: :ack(batch.upto) })
  step
}

pub fn Reconciler.receive_word(edit self, from: NodeId, word: Word, now: Moment) -> Step {
  proved require word.batch.is_known_upto(@peers.taken_from(from), @ledger.log.items())

  claim @peers.has_only_taken(old @peers, from, word.batch)
  claim every fact in word.batch.facts.items() { @ledger.log.has(fact) }
  claim @saves_what_is_new((old @ledger.log).items(), result.saves)
  claim @sends_only(result.sends, reply: none)
  claim every peer: NodeId { @peers.acked_by(peer) == (old @peers).acked_by(peer) }
  claim @keeps_trying()
  claim @is_up_to_date(now)
  claim @has_no_word_but((old self).marks() + word.marks, now)

  // Whatever else it adds is an entry that the spec calls for.
  claim every fact in @ledger.log.items() {
    (old @ledger.log).has(fact)
      or word.batch.facts.items().any(heard => implies(heard, fact))
      or (fact is :entry(entry) and @has_reason_for(entry, now))
  }

  saved_size = @ledger.log.size
  rebuilds = @learn_all(from, word.batch)
  edit hold = @hold else panic("word is only sent when there's a hold")
  hold.hear(word.marks, now)
  Step { ..@finish_step(saved_size, now), rebuilds }
}

pub fn Reconciler.receive_ack(edit self, from: NodeId, upto: Size, now: Moment) -> Step {
  claim @is_up_to_date(now)
  claim @has_caught_up_from(old @ledger, now)
  claim @has_no_word_but((old self).marks(), now)

  claim @peers.has_counted_ack(old @peers, from, upto)
  claim (old @ledger.log).items().is_prefix_of(@ledger.log.items())
  claim result.saves
    == @ledger.log.items()[(old @ledger.log).size..].map(fact => Record.fact(fact))
      + if @peers.acked_by(from) != (old @peers).acked_by(from) {
        [Record.acked(from, upto)]
      } else {
        []
      }

  claim @sends_only(result.sends, reply: none)
  claim @keeps_trying()

  is_new = @peers.acknowledge(from, upto)
  var step = @wake(now)
  if is_new { step.saves.push(:acked(from, upto)) }
  step
}

pub fn Reconciler.wake(edit self, now: Moment) -> Step {
  claim @is_up_to_date(now)
  claim @has_caught_up_from(old @ledger, now)
  claim @has_no_word_but((old self).marks(), now)
  claim @saves_what_is_new((old @ledger.log).items(), result.saves)
  claim @sends_only(result.sends, reply: none)
  claim every peer: NodeId { @peers.acked_by(peer) == (old @peers).acked_by(peer) }
  claim @keeps_trying()

  @finish_step(@ledger.log.size, now)
}

// Takes in a waiver that staff have written to its disk, and so doesn't save it again.
pub fn Reconciler.enter_waiver(edit self, trip: Undock, now: Moment) -> Step {
  spec was = (old @ledger.log).items()
  spec known = if was.has(:waiver(trip)) { was } else { was + [:waiver(trip)] }
  claim @saves_what_is_new(known, result.saves)
  claim @is_up_to_date(now)
  claim @has_no_word_but((old self).marks(), now)
  claim @sends_only(result.sends, reply: none)
  claim every peer: NodeId { @peers.acked_by(peer) == (old @peers).acked_by(peer) }
  claim @keeps_trying()

  // Whatever else it adds is an entry that was owed without the waiver.
  claim every fact in @ledger.log.items() {
    known.has(fact)
      or (fact is :entry(entry)
        and is_owed(entry, old @ledger, @settings.policy.deadline, now)
        and not must_wait(entry, @hold, @settings, now))
  }

  @ledger.add_waiver(trip)
  @wake(now)
}

pub fn Reconciler.next_wake(self) -> Moment? {
  // It wakes for each fee as soon as that falls due, and keeps waking while it's held.
  claim every trip: Undock {
    if may_be_charged(@ledger, trip) or may_be_reversed(@ledger, trip) {
      result is some(at)
        and (at <= trip.at + @settings.policy.deadline + tick
          or (holds(@hold, trip) and may_be_charged(@ledger, trip)))
    }
  }

  // It also wakes for each resend.
  claim every _, feed in @peers.feeds {
    if feed.resend_at is some(due) { result is some(at) and at <= due }
  }

  sooner_of(@peers.next_resend(), sooner_of(@reviews.peek()?.at, @hold?.next_wake()))
}

fn Reconciler.learn_all(edit self, from: NodeId, batch: Batch) -> List<Rebuild> {
  proved require batch.is_known_upto(@peers.taken_from(from), @ledger.log.items())

  claim @peers.has_only_taken(old @peers, from, batch)
  claim (old @ledger.log).items().is_prefix_of(@ledger.log.items())
  claim every fact in batch.facts.items() { @ledger.log.has(fact) }
  claim every known in @ledger.log.items() {
    (old @ledger.log).has(known) or batch.facts.items().any(heard => implies(heard, known))
  }

  var rebuilds = List<Rebuild>()
  repeats = @peers.take_in(from, batch)
  for place in repeats..batch.facts.size {
    // The facts that were skipped are in the log already.
    invariant every earlier in 0..place { @ledger.log.has(batch.facts.items()[earlier]) }

    if @learn(batch.facts.at(place)) is some(rebuild) { rebuilds.push(rebuild) }
  }

  rebuilds
}

// Adds a fact, and schedules a review of each trip whose fee it could affect. Returns the pairing
// that it showed to be wrong, if any.
fn Reconciler.learn(edit self, fact: Fact) -> ignorable Rebuild? {
  claim every other: Fact {
    @ledger.log.has(other) == ((old @ledger.log).has(other) or implies(fact, other))
  }

  claim (old @ledger.log).items().is_prefix_of(@ledger.log.items())
  claim if can_follow((old @ledger.log).items(), fact) {
    @ledger.log.items() == (old @ledger.log).items() + [fact]
  }

  // Most facts are repeats, since each peer passes on all that it knows.
  if @ledger.has(fact) { return none }

  spec was = self
  report = fact.carried_report()
  preceding = if report is some(carried) { @ledger.trip_before(carried) } else { none }
  @ledger.learn(fact)
  if fact is :report(:undocked(trip)) | :entry(:charge(trip)) {
    @reviews.push(Review { at: at_once, trip }, is_sooner)
  }

  // The trip before may have lost its return, or gained one that reverses its fee or ends its hold.
  if preceding is some(before)
      and (before.is_returned()
        or @ledger.accounts.status(before.start) == :charged
        or holds(@hold, before.start)) {
    @reviews.push(Review { at: at_once, trip: before.start }, is_sooner)
  }

  prove every review in was.reviews.items() { @reviews.items().has(review) }
  prove every start: Undock {
    is_watched(start, @ledger, @reviews.items(), holds(@hold, start), @settings.policy.deadline)
  } by {
    prove is_watched(
      start,
      was.ledger,
      was.reviews.items(),
      holds(was.hold, start),
      @settings.policy.deadline,
    )
    prove if has_new_need(was.ledger, @ledger, start) {
      @reviews.items().has(Review { at: at_once, trip: start })
    } by {
      few_fees_are_affected(was.ledger, @ledger, fact, start)
    }
  }

  changed = try preceding
  :returned(wrong_return) = changed.ending else return none
  trip = @ledger.trip_from(changed.start) else panic("a trip is never forgotten")
  Rebuild { late_report: try report, wrong_return, trip }
}

spec fn has_new_need(was: Ledger, books: Ledger, trip: Undock) -> Bool {
  (may_be_charged(books, trip) and not may_be_charged(was, trip))
    or (may_be_reversed(books, trip) and not may_be_reversed(was, trip))
}

// A fact can only call for an entry for its own trip, or for the trip just before it.
proof fn few_fees_are_affected(was: Ledger, books: Ledger, fact: Fact, trip: Undock) {
  require every other: Fact {
    books.log.has(other) == (was.log.has(other) or implies(fact, other))
  }

  require if was.has_undock(trip) and books.has_return_for(trip) != was.has_return_for(trip) {
    fact.carried_report() is some(report) and was.leads_to(trip, report)
  }

  require has_new_need(was, books, trip)

  claim fact == :report(:undocked(trip))
    or fact == :entry(:charge(trip))
    or (fact.carried_report() is some(report)
      and was.leads_to(trip, report)
      and (was.has_return_for(trip) or books.accounts.status(trip) == :charged))

  prove books.accounts.has(:charge(trip)) == books.log.has(:entry(:charge(trip)))
  prove books.accounts.has(:reversal(trip)) == books.log.has(:entry(:reversal(trip)))
}

// Does the reviews that are due, saves the log from `saved_size` on, and sends peers what's due.
fn Reconciler.finish_step(edit self, saved_size: Size, now: Moment) -> Step {
  require saved_size <= @ledger.log.size

  claim (old @ledger.log).items().is_prefix_of(@ledger.log.items())
  claim result.saves == @ledger.log.items()[saved_size..].map(fact => Record.fact(fact))
  claim @is_up_to_date(now)
  claim @has_caught_up_from(old @ledger, now)
  claim @has_no_word_but((old self).marks(), now)
  claim @sends_only(result.sends, reply: none)
  claim every peer: NodeId { @peers.acked_by(peer) == (old @peers).acked_by(peer) }
  claim @keeps_trying()

  claim (old @peers).are_sent_what_is_due(result.sends, @ledger.log.size, now)

  notices = @review_fees(now)
  var sends = @seek_word(now)
  sends.append(@peers.batches_due(@ledger.log, now))
  saves = List.filled_by(
    @ledger.log.size - saved_size,
    at => Record.fact(@ledger.log.at(saved_size + at)),
  )
  Step { saves, sends, notices }
}

// Returns the messages that are due about held fees.
fn Reconciler.seek_word(edit self, now: Moment) -> List<Envelope> {
  claim @sends_only(result, reply: none)
  claim @has_no_word_but((old self).marks(), now)
  claim every entry: Entry {
    must_wait(entry, @hold, @settings, now) == must_wait(entry, old @hold, @settings, now)
  }

  edit hold = @hold else return []
  outreach = hold.reach_out(@settings, @ledger.log.size, now)
  marks = outreach.marks else return outreach.asks
  outreach.asks + @peers.words(@ledger.log, marks)
}

// Schedules a review of each held fee that it now has a ground for.
fn Reconciler.release_fees(edit self, now: Moment) {
  claim if @hold is some(hold) {
    every trip in hold.trips { not hold.has_ground(@settings, trip, now) }
  }

  claim @marks() == (old self).marks()
  claim never panics

  spec was = self
  edit hold = @hold else return
  released = hold.release(@settings, now)
  for at, trip in released {
    invariant every earlier in released[..at] {
      @reviews.items().has(Review { at: at_once, trip: earlier })
    }

    invariant every review in was.reviews.items() { @reviews.items().has(review) }
    invariant every review in @reviews.items() { @ledger.has_undock(review.trip) }

    @reviews.push(Review { at: at_once, trip }, is_sooner)
  }

  prove every start: Undock {
    is_watched(start, @ledger, @reviews.items(), holds(@hold, start), @settings.policy.deadline)
  } by {
    prove is_watched(
      start,
      @ledger,
      was.reviews.items(),
      holds(was.hold, start),
      @settings.policy.deadline,
    )
    prove if holds(was.hold, start) {
      holds(@hold, start) or @reviews.items().has(Review { at: at_once, trip: start })
    }
  }
}

fn Reconciler.review_fees(edit self, now: Moment) -> List<Notice> {
  claim (old @ledger.log).items().is_prefix_of(@ledger.log.items())
  claim @is_up_to_date(now)
  claim @has_caught_up_from(old @ledger, now)
  claim @marks() == (old self).marks()
  claim never panics

  @release_fees(now)

  spec was = @ledger
  var notices = List<Notice>()
  while @reviews.peek() is some(next) and next.at <= now {
    // A review is only dropped once its trip needs nothing, or has a later review.
    invariant every start: Undock {
      is_watched(start, @ledger, @reviews.items(), holds(@hold, start), @settings.policy.deadline)
    }

    invariant every pending in @reviews.items() { @ledger.has_undock(pending.trip) }
    invariant every start: Undock {
      if was.has_undock(start) { @ledger.has_return_for(start) == was.has_return_for(start) }
    }

    invariant every fact in @ledger.log.items() {
      was.log.has(fact)
        or (fact is :entry(entry)
          and is_owed(entry, was, @settings.policy.deadline, now)
          and not must_wait(entry, @hold, @settings, now))
    }

    invariant if @hold is some(hold) {
      every held in hold.trips {
        @ledger.has_undock(held) and not hold.has_ground(@settings, held, now)
      }
    }

    spec before = self
    review = @reviews.pop(is_sooner) else panic("there's a review that's due")
    trip = @ledger.trip_from(review.trip) else panic("only known trips are reviewed")
    var decision = decide(trip, @ledger.accounts.status(trip.start), @settings.policy.deadline, now)
    if edit @hold is some(hold) {
      decision = hold.vet(@settings, trip.start, decision, now, edit notices)
    }

    prove (@ledger.accounts.status(trip.start) != :uncharged)
      == @ledger.log.has(:entry(:charge(trip.start)))
    prove (@ledger.accounts.status(trip.start) == :reversed)
      == @ledger.log.has(:entry(:reversal(trip.start)))
    prove if decision is :post(entry) {
      is_owed(entry, @ledger, @settings.policy.deadline, now)
        and is_owed(entry, was, @settings.policy.deadline, now)
    }

    match decision {
      :post(entry) => @ledger.add_entry(entry)
      :look_again(at) => @reviews.push(Review { at, trip: trip.start }, is_sooner)
      :leave => {}
    }

    prove every fact: Fact {
      @ledger.log.has(fact)
        == (before.ledger.log.has(fact) or (fact is :entry(entry) and decision == :post(entry)))
    }

    prove every start: Undock {
      if before.ledger.has_undock(start) {
        @ledger.has_return_for(start) == before.ledger.has_return_for(start)
      }
    }

    prove every pending in before.reviews.items() {
      pending == review or @reviews.items().has(pending)
    }

    prove is_watched(
      review.trip,
      @ledger,
      @reviews.items(),
      holds(@hold, review.trip),
      @settings.policy.deadline,
    )
    prove every start: Undock {
      is_watched(start, @ledger, @reviews.items(), holds(@hold, start), @settings.policy.deadline)
    } by {
      prove is_watched(
        start,
        before.ledger,
        before.reviews.items(),
        holds(before.hold, start),
        @settings.policy.deadline,
      )
    }
  }

  notices
}
