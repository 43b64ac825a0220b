// A reconciler's rules. It learns facts from stations and peers, posts the fees and reversals that
// they call for, and passes its whole log on to every peer. There's no leader, and it waits for
// nobody.
import ./fees { Policy, decide }
import ./ledger { Fact, Ledger }
import ./protocol { Batch, Envelope, Feed, NodeId, ReconcilerCount, Record, Step }
import ./reports { Undock }
import ./timeline { Rebuild }

pub type Reconciler {
  pub readonly ledger: Ledger,
  deadline: Duration,
  feeds: Map<NodeId, Feed>,  // One for each peer.
  reviews: Heap<Review>,     // These aren't saved, since loading the facts schedules them again.
}

// A time to look at a trip's fee. One that turns out not to be needed does no harm.
type Review { at: Moment, trip: Undock }

fn is_sooner(a: Review, b: Review) -> Bool { a.at < b.at }

// Starts a reconciler from its disk, which is empty the first time. Call `wake` next.
pub fn Reconciler.start(
  id: NodeId,
  reconcilers: ReconcilerCount,
  policy: Policy,
  saved: [Record],
  now: Moment,
) -> Reconciler {
  var feeds = Map<NodeId, Feed>()
  for peer in 0..reconcilers {
    if peer != id { feeds[peer] = Feed.new() }
  }

  var node = Reconciler {
    ledger: Ledger.new(policy.fee),
    deadline: policy.deadline,
    feeds,
    reviews: Heap(),
  }

  for record in saved {
    match record {
      :fact(fact) => node.learn(fact, now)
      :acked(peer, upto) => node.feeds[peer].acknowledge(upto)
    }
  }

  node
}

pub fn Reconciler.receive_batch(edit self, from: NodeId, batch: Batch, now: Moment) -> Step {
  // Each fact that it acknowledges was in its log already, or is saved before the ack is sent.
  claim every fact in batch.facts { (old @ledger.log).has(fact) or result.saves.has(:fact(fact)) }

  saved_size = @ledger.log.size

  // A return that arrives after its deadline can't get in ahead of the fee, even if the wake for
  // that fee hasn't come yet.
  @review_fees(now)

  var rebuilds = List<Rebuild>()
  for at, fact in batch.facts {
    invariant every earlier in batch.facts[..at] { @ledger.log.has(earlier) }

    if @learn(fact, now) is some(rebuild) { rebuilds.push(rebuild) }
  }

  var step = Step { ..@finish_step(saved_size, now), rebuilds }
  step.sends.push(Envelope { to: from, message: :ack(batch.upto) })
  step
}

pub fn Reconciler.receive_ack(edit self, from: NodeId, upto: Size, now: Moment) -> Step {
  if not @feeds[from].acknowledge(upto) { return Step {} }
  var step = @wake(now)
  step.saves.push(:acked(from, upto))
  step
}

pub fn Reconciler.wake(edit self, now: Moment) -> Step { @finish_step(@ledger.log.size, now) }

pub fn Reconciler.next_wake(self) -> Moment? {
  var times = @feeds.filter_map((_, feed) => feed.resend_at)
  if @reviews.peek() is some(review) { times.push(review.at) }
  times.min()
}

// Adds a fact, and schedules a review of each trip whose fee it could affect. Returns the pairing
// that it showed to be wrong, if any.
fn Reconciler.learn(edit self, fact: Fact, now: Moment) -> ignorable Rebuild? {
  claim @ledger.log.has(fact)
  claim (old @ledger.log).is_prefix_of(@ledger.log)

  preceding = @ledger.trip_before(fact.subject())
  known_size = @ledger.log.size
  @ledger.learn(fact)
  if @ledger.log.size == known_size { return none }

  if fact is :report(:undocked(trip)) | :entry(:charge(trip)) {
    @reviews.push(Review { at: now, trip }, is_sooner)
  }

  changed = try preceding
  @reviews.push(Review { at: now, trip: changed.start }, is_sooner)
  :returned(wrong_return) = changed.ending else return none
  trip = @ledger.trip_from(changed.start) else panic("a trip is never forgotten")
  Rebuild { wrong_return, trip }
}

// Does the reviews that are due, saves the log from `saved_size` on, and sends peers what's due.
fn Reconciler.finish_step(edit self, saved_size: Size, now: Moment) -> Step {
  require saved_size <= @ledger.log.size

  claim (old @ledger.log).is_prefix_of(@ledger.log)
  claim result.saves == @ledger.log[saved_size..].map(fact => Record.fact(fact))

  @review_fees(now)
  var sends = List<Envelope>()
  for peer, edit feed in @feeds {
    if feed.next_batch(@ledger.log, now) is some(batch) {
      sends.push(Envelope { to: peer, message: :batch(batch) })
    }
  }

  Step { saves: @ledger.log[saved_size..].map(fact => Record.fact(fact)), sends }
}

fn Reconciler.review_fees(edit self, now: Moment) {
  claim (old @ledger.log).is_prefix_of(@ledger.log)

  while @reviews.peek() is some(next) and next.at <= now {
    review = @reviews.pop(is_sooner) else panic("there's a review that's due")
    trip = @ledger.trip_from(review.trip) else panic("only known trips are reviewed")
    match decide(trip, @ledger.accounts.status(trip.start), @deadline, now) {
      :post(entry) => @ledger.learn(:entry(entry))
      :look_again(at) => @reviews.push(Review { at, trip: trip.start }, is_sooner)
      :leave => {}
    }
  }
}
