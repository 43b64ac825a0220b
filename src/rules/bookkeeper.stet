// Keeps a reconciler's ledger, and posts the fees and reversals that it calls for. It only looks at
// the trips that may need one, by scheduling a review of each. Without a hold it waits for nobody,
// and with one it only waits to charge a fee.
import ./accounts { Entry }
import ./fees {
  decide, earliest, is_called_for, is_owed, may_be_charged, may_be_reversed, sooner_of, tick,
}
import ./grounds { Heard }
import ./hold { Hold, Notice, Outreach }
import ./ledger { Fact, Ledger, can_follow, implies }
import ./node_settings { NodeSettings }
import ./pairing { Rebuild }
import ./protocol { Mark, has_mark_upto }
import ./reports { Undock }

pub type Bookkeeper {
  pub readonly settings: NodeSettings,
  pub readonly ledger: Ledger,
  pub readonly hold: Hold?,
  reviews: Heap<Review>,  // These aren't saved, since loading the facts schedules them again.
}
  claim is_heap(@reviews.items(), is_sooner)
  claim every review in @reviews.items() { @ledger.has_undock(review.trip) }
  claim every trip: Undock {
    is_watched(trip, @ledger, @reviews.items(), holds(@hold, trip), @settings.policy.deadline)
  }
  claim @settings.is_reconciler() and @ledger.accounts.fee == @settings.policy.fee
  claim (@hold is none) == (@settings.policy.hold is none)
  claim if @hold is some(hold) {
    hold.heard.marks.size == @settings.node_count()
      and every trip in hold.trips { @ledger.has_undock(trip) }
  }

  claim every method { @settings == old @settings }

// A time to look at a trip's fee. One that turns out not to be needed does no harm.
type Review { at: Moment, trip: Undock }

fn is_sooner(a: Review, b: Review) -> Bool { a.at < b.at }

// A review at this time is done in the very next step.
const at_once = earliest

fn holds(hold: Hold?, trip: Undock) -> Bool { hold is some(held) and held.trips.has(trip) }

// Says that a review is scheduled in time for any entry that the trip needs, or that its fee is
// held.
spec fn is_watched(
  trip: Undock,
  books: Ledger,
  reviews: [Review],
  is_held: Bool,
  deadline: Duration,
) -> Bool {
  reviews.has(Review { at: at_once, trip })
    or (not may_be_reversed(books, trip)
      and (not may_be_charged(books, trip)
        or is_held
        or reviews.has(Review { at: trip.at + deadline + tick, trip })))
}

// Says that this is a charge, under a hold, for which there's no ground yet.
spec fn must_wait(entry: Entry, hold: Hold?, settings: NodeSettings, now: Moment) -> Bool {
  entry is :charge(trip) and hold is some(held) and not held.has_ground(settings, trip, now)
}

// Says that this ledger calls for the entry now, and that it needn't wait for a ground.
pub spec fn Bookkeeper.must_post(self, entry: Entry, books: Ledger, now: Moment) -> Bool {
  is_owed(entry, books, @settings.policy.deadline, now)
    and not must_wait(entry, @hold, @settings, now)
}

// Says that the newer ledger differs only by the entries that the older one owed, apart from any
// that have to wait.
pub spec fn Bookkeeper.has_caught_up_from(self, was: Ledger, now: Moment) -> Bool {
  (every fact: Fact {
    @ledger.log.has(fact)
      == (was.log.has(fact) or (fact is :entry(entry) and @must_post(entry, was, now)))
  })
    and every trip: Undock {
      if was.has_undock(trip) { @ledger.has_return_for(trip) == was.has_return_for(trip) }
    }
}

// No overdue trip is left uncharged unless it has to wait for a ground, and no charged trip with a
// return is left unreversed.
pub spec fn Bookkeeper.is_up_to_date(self, now: Moment) -> Bool {
  every entry: Entry { not @must_post(entry, @ledger, now) }
}

// Says that the spec calls for the entry, going by the ledger and the word that it has now.
pub spec fn Bookkeeper.has_reason_for(self, entry: Entry, now: Moment) -> Bool {
  is_called_for(entry, @ledger, @settings.policy.deadline, now)
    and not must_wait(entry, @hold, @settings, now)
}

// Says that it's woken for each fee as soon as that falls due, and is still woken while that's
// held.
pub spec fn Bookkeeper.is_woken_in_time(self, wake: Moment?) -> Bool {
  every trip: Undock {
    if may_be_charged(@ledger, trip) or may_be_reversed(@ledger, trip) {
      wake is some(at)
        and (at <= trip.at + @settings.policy.deadline + tick
          or (holds(@hold, trip) and may_be_charged(@ledger, trip)))
    }
  }
}

// The word that it has.
pub spec fn Bookkeeper.marks(self) -> [Mark] {
  if @hold is some(hold) { hold.heard.marks } else { [] }
}

// Says that its marks are among these, apart from one for all that it knows itself right now.
pub spec fn Bookkeeper.has_no_word_but(self, marks: [Mark], now: Moment) -> Bool {
  every mark in @marks() {
    marks.has(mark)
      or (mark.node == @settings.id and mark.at == now and mark.upto == @ledger.log.size)
  }
}

pub fn Bookkeeper.new(settings: NodeSettings) -> Bookkeeper {
  proved require settings.is_reconciler()

  claim result.settings == settings and result.ledger.log.items().is_empty()
  claim every mark in result.marks() {
    mark.at == earliest and mark.upto == 0 and mark.node < settings.node_count()
  }

  Bookkeeper {
    settings,
    ledger: Ledger.new(settings.policy.fee),
    hold: settings.policy.hold.map(_ => Hold.new(Heard.new(settings.node_count()))),
    reviews: Heap(),
  }
}

// Adds a fact, and schedules a review of each trip whose fee it could affect. Returns the pairing
// that it showed to be wrong, if any.
pub fn Bookkeeper.learn(edit self, fact: Fact) -> ignorable Rebuild? {
  claim every other: Fact {
    @ledger.log.has(other) == ((old @ledger.log).has(other) or implies(fact, other))
  }

  claim (old @ledger.log).items().is_prefix_of(@ledger.log.items())
  claim if can_follow((old @ledger.log).items(), fact) {
    @ledger.log.items() == (old @ledger.log).items() + [fact]
  }

  claim if (old @ledger.log).has(fact) { @ledger.log.items() == (old @ledger.log).items() }
  claim every trip: Undock {
    if (old @ledger).has_undock(trip) and fact.carried_report() is none {
      @ledger.has_return_for(trip) == (old @ledger).has_return_for(trip)
    }
  }

  // Most facts are repeats, since each peer passes on all that it knows.
  if @ledger.has(fact) { return none }

  spec was = self
  preceding = if fact.carried_report() is some(report) { @ledger.trip_before(report) } else { none }
  @ledger.learn(fact)
  if fact is :report(:undocked(trip)) | :entry(:charge(trip)) {
    @reviews.push(Review { at: at_once, trip }, is_sooner)
  }

  // The trip before may have lost its return, or gained one that reverses its fee or ends its hold.
  if preceding is some(before)
      and (before.is_returned()
        or @ledger.accounts.status(before.start) == :charged
        or holds(@hold, before.start)) {
    @reviews.push(Review { at: at_once, trip: before.start }, is_sooner)
  }

  prove every review in was.reviews.items() { @reviews.items().has(review) }
  prove every start: Undock {
    is_watched(start, @ledger, @reviews.items(), holds(@hold, start), @settings.policy.deadline)
  } by {
    prove is_watched(
      start,
      was.ledger,
      was.reviews.items(),
      holds(was.hold, start),
      @settings.policy.deadline,
    )
    prove if has_new_need(was.ledger, @ledger, start) {
      @reviews.items().has(Review { at: at_once, trip: start })
    } by {
      few_fees_are_affected(was.ledger, @ledger, fact, start)
    }
  }

  changed = try preceding
  :returned(wrong_return) = changed.ending else return none
  trip = @ledger.trip_from(changed.start) else panic("a trip is never forgotten")
  Rebuild { late_report: try fact.carried_report(), wrong_return, trip }
}

// Call this once it has learned the facts that came with the marks.
pub fn Bookkeeper.hear(edit self, marks: [Mark], now: Moment) {
  claim every mark in @marks() { (old self).marks().has(mark) or marks.has(mark) }

  edit hold = @hold else panic("word is only sent when there's a hold")
  hold.hear(marks, now)
}

// Returns what's due to be sent about held fees.
pub fn Bookkeeper.reach_out(edit self, now: Moment) -> Outreach {
  claim @has_no_word_but((old self).marks(), now)
  claim every entry: Entry {
    must_wait(entry, @hold, @settings, now) == must_wait(entry, old @hold, @settings, now)
  }

  claim every envelope in result.asks {
    envelope.message is :ask(known) and has_mark_upto(@marks(), envelope.to, known)
  }

  claim if result.marks is some(told) {
    @hold is not none and every mark in told { @marks().has(mark) }
  }

  edit hold = @hold else return Outreach {}
  hold.reach_out(@settings, @ledger.log.size, now)
}

pub fn Bookkeeper.next_wake(self) -> Moment? {
  claim @is_woken_in_time(result)

  sooner_of(@reviews.peek()?.at, @hold?.next_wake())
}

// Schedules a review of each held fee that it now has a ground for.
fn Bookkeeper.release_fees(edit self, now: Moment) {
  claim @holds_only_what_must_wait(now)
  claim @marks() == (old self).marks()
  claim never panics

  spec was = self
  edit hold = @hold else return
  released = hold.release(@settings, now)
  for at, trip in released {
    invariant every earlier in released[..at] {
      @reviews.items().has(Review { at: at_once, trip: earlier })
    }

    invariant every review in was.reviews.items() { @reviews.items().has(review) }
    invariant every review in @reviews.items() { @ledger.has_undock(review.trip) }

    @reviews.push(Review { at: at_once, trip }, is_sooner)
  }

  prove every start: Undock {
    is_watched(start, @ledger, @reviews.items(), holds(@hold, start), @settings.policy.deadline)
  } by {
    prove is_watched(
      start,
      @ledger,
      was.reviews.items(),
      holds(was.hold, start),
      @settings.policy.deadline,
    )
    prove if holds(was.hold, start) {
      holds(@hold, start) or @reviews.items().has(Review { at: at_once, trip: start })
    }
  }
}

// Does the reviews that are due.
pub fn Bookkeeper.review_fees(edit self, now: Moment) -> List<Notice> {
  claim (old @ledger.log).items().is_prefix_of(@ledger.log.items())
  claim @is_up_to_date(now)
  claim @has_caught_up_from(old @ledger, now)
  claim @marks() == (old self).marks()
  claim never panics

  @release_fees(now)

  spec was = self
  var notices = List<Notice>()
  while @reviews.peek() is some(next) and next.at <= now {
    invariant @has_only_posted(was.ledger, now) and @holds_only_what_must_wait(now)
    invariant @marks() == was.marks()

    spec before = self
    @review_next(now, edit notices)
    proof posting_adds_up(was.ledger, before, self, now)
  }

  notices
}

// Says that the ledger has only gained entries that the older one owed, and that needn't wait.
spec fn Bookkeeper.has_only_posted(self, was: Ledger, now: Moment) -> Bool {
  was.log.items().is_prefix_of(@ledger.log.items())
    and (every fact in @ledger.log.items() {
      was.log.has(fact) or (fact is :entry(entry) and @must_post(entry, was, now))
    })
    and every trip: Undock {
      if was.has_undock(trip) { @ledger.has_return_for(trip) == was.has_return_for(trip) }
    }
}

spec fn Bookkeeper.holds_only_what_must_wait(self, now: Moment) -> Bool {
  @hold is not some(hold) or every trip in hold.trips { not hold.has_ground(@settings, trip, now) }
}

fn Bookkeeper.review_next(edit self, now: Moment, edit notices: List<Notice>) {
  proved require @reviews.peek() is not none and @holds_only_what_must_wait(now)

  claim @has_only_posted(old @ledger, now) and @holds_only_what_must_wait(now)
  claim @marks() == (old self).marks()
  claim never panics

  spec was = self
  deadline = @settings.policy.deadline
  review = @reviews.pop(is_sooner) else panic("there's a review that's due")
  trip = @ledger.trip_from(review.trip) else panic("only known trips are reviewed")
  var decision = decide(trip, @ledger.accounts.status(trip.start), deadline, now)
  if edit @hold is some(hold) {
    decision = hold.vet(@settings, trip.start, decision, now, edit notices)
  }

  prove (@ledger.accounts.status(trip.start) != :uncharged)
    == @ledger.log.has(:entry(:charge(trip.start)))
  prove (@ledger.accounts.status(trip.start) == :reversed)
    == @ledger.log.has(:entry(:reversal(trip.start)))
  prove if decision is :post(entry) { is_owed(entry, @ledger, deadline, now) }

  match decision {
    :post(entry) => @ledger.add_entry(entry)
    :look_again(at) => @reviews.push(Review { at, trip: trip.start }, is_sooner)
    :leave => {}
  }

  prove every fact: Fact {
    @ledger.log.has(fact)
      == (was.ledger.log.has(fact) or (fact is :entry(entry) and decision == :post(entry)))
  }

  prove every start: Undock {
    if was.ledger.has_undock(start) {
      @ledger.has_return_for(start) == was.ledger.has_return_for(start)
    }
  }

  prove every pending in was.reviews.items() { pending == review or @reviews.items().has(pending) }

  // A review is only dropped once its trip needs nothing, or has a later review.
  prove is_watched(review.trip, @ledger, @reviews.items(), holds(@hold, review.trip), deadline)
  prove every start: Undock {
    is_watched(start, @ledger, @reviews.items(), holds(@hold, start), deadline)
  } by {
    prove is_watched(start, was.ledger, was.reviews.items(), holds(was.hold, start), deadline)
  }
}

// Posting one entry never makes another fall due, so all that a run of reviews posts was owed at
// its start.
proof fn posting_adds_up(first: Ledger, before: Bookkeeper, after: Bookkeeper, now: Moment) {
  require before.has_only_posted(first, now), after.has_only_posted(before.ledger, now)
  require after.settings == before.settings, after.marks() == before.marks()

  claim after.has_only_posted(first, now)

  spec deadline = after.settings.policy.deadline
  prove every entry: Entry {
    must_wait(entry, after.hold, after.settings, now)
      == must_wait(entry, before.hold, before.settings, now)
  }

  prove every trip: Undock { before.ledger.has_undock(trip) == first.has_undock(trip) }
  prove every entry: Entry {
    if is_owed(entry, before.ledger, deadline, now) { is_owed(entry, first, deadline, now) }
  }
}

spec fn has_new_need(was: Ledger, books: Ledger, trip: Undock) -> Bool {
  (may_be_charged(books, trip) and not may_be_charged(was, trip))
    or (may_be_reversed(books, trip) and not may_be_reversed(was, trip))
}

// A fact can only call for an entry for its own trip, or for the trip just before it.
proof fn few_fees_are_affected(was: Ledger, books: Ledger, fact: Fact, trip: Undock) {
  require every other: Fact {
    books.log.has(other) == (was.log.has(other) or implies(fact, other))
  }

  require if was.has_undock(trip) and books.has_return_for(trip) != was.has_return_for(trip) {
    fact.carried_report() is some(report) and was.leads_to(trip, report)
  }

  require has_new_need(was, books, trip)

  claim fact == :report(:undocked(trip))
    or fact == :entry(:charge(trip))
    or (fact.carried_report() is some(report)
      and was.leads_to(trip, report)
      and (was.has_return_for(trip) or books.accounts.status(trip) == :charged))

  prove books.accounts.has(:charge(trip)) == books.log.has(:entry(:charge(trip)))
  prove books.accounts.has(:reversal(trip)) == books.log.has(:entry(:reversal(trip)))
}
