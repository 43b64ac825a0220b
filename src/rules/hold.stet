// The fees that a reconciler is holding, and how it gets word about them. While it holds any, it
// makes a round every few minutes: it asks the stations that it lacks word from, and tells its
// peers all the word that it has. It needn't ask a peer. One with the same facts holds the same
// fees, and makes its own rounds, and one with other facts sends them.
//
// None of this is saved. After a restart, the reconciler holds the same fees again and asks anew.
import ./fees { Decision, Policy, earliest }
import ./grounds { Ground, Heard }
import ./node_settings { NodeSettings }
import ./protocol { Envelope, Mark, has_mark_upto }
import ./reports { Undock }

// These two keep a fee within 30 minutes of its ground. Once faults end, peers have the same facts
// within 5 minutes, and each makes a round within 5 more. Word may then have to pass through 99.
const time_between_rounds = 5m
const time_to_gather_news = 10s  // This lets one message to a peer carry many stations' answers.

// It keeps none of its reconciler's settings, but is passed them where it needs them.
pub type Hold {
  pub readonly heard: Heard,
  pub readonly trips: Set<Undock> = Set(),
  oldest_first: Heap<Undock> = Heap(),  // This may also have trips that are no longer held.
  latest_due: Moment = earliest,        // The latest deadline of any trip that it has held.
  next_round: Moment = earliest,
  pass_on_at: Moment? = none,  // This is none unless it has news for its peers.
}
  claim is_heap(@oldest_first.items(), is_older)
  claim every trip in @trips { @oldest_first.items().has(trip) }
  claim every method { @heard.marks.size == (old @heard.marks).size }

fn is_older(a: Undock, b: Undock) -> Bool { a.at < b.at }

pub type Notice = holds(Undock) | charges(Undock, Ground)

// What's due to be sent. The marks are for every peer.
pub data Outreach { asks: List<Envelope> = [], marks: List<Mark>? = none }

pub fn Hold.new(take heard: Heard) -> Hold {
  claim result.heard == heard and result.trips.is_empty()

  Hold { heard }
}

fn end_of_hold(trip: Undock, policy: Policy) -> Moment {
  length = policy.hold else panic("a fee is only held if the policy has a hold")
  trip.at + policy.deadline + length
}

pub spec fn Hold.has_ground(self, settings: NodeSettings, trip: Undock, now: Moment) -> Bool {
  due = trip.at + settings.policy.deadline
  @heard.is_from_every_station(settings, due)
    or (settings.policy.hold is some(length)
      and @heard.is_from_most_reconcilers(settings, due + length, now))
}

fn Hold.ground(self, settings: NodeSettings, trip: Undock, now: Moment) -> Ground? {
  claim (result is not none) == @has_ground(settings, trip, now)

  policy = settings.policy
  @heard.ground(settings, trip.at + policy.deadline, end_of_hold(trip, policy), now)
}

// Takes what would be done about a trip if there were no hold, and returns what to do instead.
pub fn Hold.vet(
  edit self,
  settings: NodeSettings,
  trip: Undock,
  decision: Decision,
  now: Moment,
  edit notices: List<Notice>,
) -> Decision {
  spec is_held = decision is :post(:charge(_)) and not (old self).has_ground(settings, trip, now)
  claim result == if is_held { :leave } else { decision }
  claim every other: Undock {
    @trips.has(other) == if other == trip { is_held } else { (old @trips).has(other) }
  }

  claim identical(@heard, old @heard)

  if decision is :post(:charge(_)) {
    ground = @ground(settings, trip, now) else {
      if @begin(trip, settings.policy.deadline) { notices.push(:holds(trip)) }
      return :leave
    }

    notices.push(:charges(trip, ground))
  }

  @end(trip)
  decision
}

// Returns false if the trip's fee is held already.
fn Hold.begin(edit self, trip: Undock, deadline: Duration) -> Bool {
  if not @trips.add(trip) { return false }
  @oldest_first.push(trip, is_older)
  @latest_due = max(@latest_due, trip.at + deadline)
  true
}

fn Hold.end(edit self, trip: Undock) { @trips.swap_remove(trip) }

// Call this once the ledger has the facts that came with the marks.
pub fn Hold.hear(edit self, marks: [Mark], now: Moment) {
  claim identical(@trips, old @trips)
  claim every mark in @heard.marks { (old @heard.marks).has(mark) or marks.has(mark) }

  for mark in marks {
    if @heard.note(mark) and @pass_on_at is none { @pass_on_at = now + time_to_gather_news }
  }
}

// Stops holding the fees that it has a ground for, and returns their trips.
pub fn Hold.release(edit self, settings: NodeSettings, now: Moment) -> List<Undock> {
  claim every trip in @trips { not @has_ground(settings, trip, now) }
  claim every trip in old @trips { @trips.has(trip) or result.has(trip) }
  claim every trip in @trips { (old @trips).has(trip) }
  claim every trip in result { (old @trips).has(trip) }
  claim identical(@heard, old @heard)

  // A ground for a trip is a ground for any older one.
  var released = List<Undock>()
  while @oldest_first.peek() is some(oldest)
      and (not @trips.has(oldest) or @ground(settings, oldest, now) is not none) {
    trip = @oldest_first.pop(is_older) else panic("there's an oldest trip")
    if @trips.swap_remove(trip) { released.push(trip) }
  }

  released
}

// `log_size` is the size of the reconciler's own log, for when it gives its own word.
pub fn Hold.reach_out(edit self, settings: NodeSettings, log_size: Size, now: Moment) -> Outreach {
  proved require settings.is_reconciler()

  claim identical(@trips, old @trips)
  claim every trip: Undock {
    @has_ground(settings, trip, now) == (old self).has_ground(settings, trip, now)
  }

  claim every envelope in result.asks {
    envelope.message is :ask(known) and has_mark_upto(@heard.marks, envelope.to, known)
  }

  // It makes up no word but its own, which is of this moment.
  claim if result.marks is some(told) {
    every mark in told { @heard.marks.has(mark) }
  }

  claim every mark in @heard.marks {
    (old @heard.marks).has(mark) or mark == Mark { node: settings.id, at: now, upto: log_size }
  }

  has_news = @pass_on_at is some(due) and due <= now
  if has_news { @pass_on_at = none }
  if @trips.is_empty() { return Outreach {} }
  if now < @next_round {
    return Outreach { marks: if has_news { @heard.spoken() } else { none } }
  }

  @next_round = now + time_between_rounds

  // Its own word is of no use until a hold has ended. It's only renewed in a round, or peers would
  // never run out of news for each other.
  if @oldest_first.peek() is some(oldest) and now > end_of_hold(oldest, settings.policy) {
    @heard.note(Mark { node: settings.id, at: now, upto: log_size })
  }

  asks = @heard.silent_stations(settings, @latest_due)
    .map(station => Envelope { to: station, message: :ask(@heard.marks[station].upto) })

  marks = @heard.spoken()
  Outreach { asks, marks: if marks.is_empty() { none } else { marks } }
}

pub fn Hold.next_wake(self) -> Moment? {
  claim (result is none) == @trips.is_empty()

  if @trips.is_empty() { return none }
  min(@next_round, @pass_on_at else @next_round)
}
