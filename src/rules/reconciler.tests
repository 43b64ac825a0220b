import ../helpers {
  Disorder, back, batch_of, listed, long_history, minute, paged, settings_of, undock,
}
import ./protocol { Mark }

const station = 2

// A message once held at most this many facts. That limit is gone, and a test below keeps it so.
const former_batch_limit = 256

fn started(id: NodeId, saved: [Record] = []) -> Reconciler {
  Reconciler.start(settings_of(id, reconcilers: 2), saved)
}

fn taken(rider: Str, at: Int) -> Fact { :report(:undocked(undock(rider, at))) }
fn returned(at: Int) -> Fact { :report(:returned(back(at))) }
fn charge(rider: Str, at: Int) -> Fact { :entry(:charge(undock(rider, at))) }
fn reversal(rider: Str, at: Int) -> Fact { :entry(:reversal(undock(rider, at))) }
fn waiver(rider: Str, at: Int) -> Fact { :waiver(undock(rider, at)) }
fn records(facts: [Fact]) -> List<Record> { facts.map(fact => Record.fact(fact)) }

// Delivers a batch, and returns what's saved.
fn Reconciler.hear(edit self, facts: [Fact], at: Int) -> List<Record> {
  @receive_batch(station, batch_of(facts), minute(at)).saves
}

test "a report is saved, passed on and acknowledged, and a repeat is only acknowledged" {
  var node = started(0)
  batch = batch_of([taken("ann", 0)])
  ack = Envelope { to: station, message: :ack(1) }
  expect node.receive_batch(station, batch, minute(0)) == Step {
    saves: records(listed(batch.facts)),
    sends: [Envelope { to: 1, message: :batch(batch) }, ack],
  }

  expect node.receive_batch(station, batch, minute(0)) == Step { sends: [ack] }
}

test "it wakes to charge the fee, and reverses it when the return arrives" {
  var node = started(0)
  _ = node.hear([taken("ann", 0)], 0)
  expect node.receive_ack(1, 1, minute(0)).saves == [:acked(1, 1)]
  expect node.next_wake() == minute(60) + 1us
  expect node.wake(minute(60) + 1us).saves == records([charge("ann", 0)])
  expect node.hear([returned(10)], 90) == records([returned(10), reversal("ann", 0)])
  expect node.hear([returned(10)], 91).is_empty()
}

test "a late return that arrives ahead of the wake doesn't skip the fee" {
  var node = started(0)
  _ = node.hear([taken("ann", 0)], 0)
  expect node.hear([returned(10)], 61)
    == records([charge("ann", 0), returned(10), reversal("ann", 0)])
}

test "two reconcilers that each charge and reverse a fee end with one of each" {
  story = [taken("ann", 0), charge("ann", 0), returned(10), reversal("ann", 0)]
  var nodes = [started(0), started(1)]
  for edit node in nodes {
    _ = node.hear([taken("ann", 0)], 70)
    _ = node.hear([returned(10)], 80)
    expect listed(node.bookkeeper.ledger.log) == story
  }

  expect nodes[0].hear(listed(nodes[1].bookkeeper.ledger.log), 90).is_empty()
  expect nodes[0].bookkeeper.ledger.accounts.balance("ann") == 0
}

test "a peer's fee is reversed if the return is already known here" {
  var node = started(0)
  _ = node.hear([taken("ann", 0), returned(10)], 10)
  expect node.hear([charge("ann", 0)], 70) == records([charge("ann", 0), reversal("ann", 0)])
}

test "a fee that arrives before its undock brings the undock with it" {
  var node = started(0)
  expect node.hear([charge("ann", 0)], 70) == records([taken("ann", 0), charge("ann", 0)])
  expect node.hear([taken("ann", 0)], 75).is_empty()
  expect node.hear([returned(10)], 80) == records([returned(10), reversal("ann", 0)])
}

test "the undock that a fee brings rebuilds the trip before it" {
  var node = started(0)
  _ = node.hear([taken("ann", 0), returned(30)], 30)
  saves = node.hear([charge("bob", 20)], 90)
  expect saves[..2] == records([taken("bob", 20), charge("bob", 20)])
  expect Set.of(saves[2..]) == Set.of(records([charge("ann", 0), reversal("bob", 20)]))
}

test "a rebuilt trip that has lost its return is charged, until its own arrives" {
  var node = started(0)
  _ = node.hear([taken("ann", 0), returned(30)], 30)
  expect node.wake(minute(90)).saves.is_empty()
  expect node.hear([taken("bob", 20)], 100) == records([taken("bob", 20), charge("ann", 0)])
  expect node.hear([returned(10)], 110) == records([returned(10), reversal("ann", 0)])
}

test "a fee that a wrong pairing reversed isn't charged or reversed again" {
  var node = started(0)
  _ = node.hear([taken("ann", 0)], 70)
  expect node.hear([returned(30)], 80) == records([returned(30), reversal("ann", 0)])
  expect node.hear([taken("bob", 20)], 90) == records([taken("bob", 20)])
  expect node.hear([returned(10)], 100) == records([returned(10)])
}

test "a restart finishes what a crash cut short, and repeats nothing" {
  story = records([taken("ann", 0), charge("ann", 0), returned(10), reversal("ann", 0)])
  for (saved, finished) in [(1, 2), (2, 2), (3, 4), (4, 4)] {
    var node = started(0, story[..saved])
    expect node.wake(minute(90)).saves == story[saved..finished]
  }
}

test "a fee with a waiver is charged and reversed as usual, and is never owed" {
  var node = started(0)
  expect node.hear([taken("ann", 0), waiver("ann", 0)], 5)
    == records([taken("ann", 0), waiver("ann", 0)])
  expect node.wake(minute(60) + 1us).saves == records([charge("ann", 0)])
  expect node.bookkeeper.ledger.accounts.balance("ann") == 0
  expect node.hear([waiver("ann", 0), returned(10)], 90)
    == records([returned(10), reversal("ann", 0)])
  expect node.bookkeeper.ledger.accounts.balance("ann") == 0
}

test "a waiver that arrives before its undock brings on no fee and rebuilds no trip" {
  var node = started(0)
  _ = node.hear([taken("ann", 0), returned(30)], 30)
  trips = node.bookkeeper.ledger.trips()
  step = node.receive_batch(1, batch_of([waiver("bob", 20)]), minute(90))
  expect step.saves == records([waiver("bob", 20)]) and step.rebuilds.is_empty()
  expect node.bookkeeper.ledger.trips() == trips
}

// This runs out of time if a report costs more the more that come after it.
test "a long history is taken in quickly, in any order" {
  var node = Reconciler.start(settings_of(0, reconcilers: 1), [])
  for reports in long_history(60_000, each(Disorder.all)).chunks(former_batch_limit) {
    _ = node.hear(reports.map(report => Fact.report(report)), 0)
  }

  expect node.bookkeeper.ledger.trips().count(trip => trip.is_returned()) == 60_000
}

// This runs out of time if each fact is looked up again whenever it's resent.
test "a peer's backlog is taken in quickly, however often it's resent as it grows" {
  var node = started(0), log = paged(List<Fact>())
  for report in long_history(30_000, :backwards) {
    log.push(:report(report))
    _ = node.receive_batch(1, Batch { facts: log, upto: log.size }, minute(0))
  }

  expect listed(node.bookkeeper.ledger.log) == listed(log)
}

test "a station's earlier report is still saved after its later one" {
  var node = started(0)
  _ = node.receive_batch(station, batch_of([returned(10)], start: 1), minute(10))
  expect node.hear([taken("ann", 0)], 11) == records([taken("ann", 0)])
}

const ann = undock("ann", 0)

// Returns r1 just after it has begun to hold Ann's fee, for an hour. Its peer has her undock.
fn holding() -> Reconciler {
  saved = [Record.fact(taken("ann", 0)), :acked(1, 1)]
  var node = Reconciler.start(settings_of(0, reconcilers: 2, hold: 1h), saved)
  expect node.wake(minute(60) + 1us)
    == Step { sends: [Envelope { to: station, message: :ask(0) }], notices: [:holds(ann)] }
  node
}

fn Reconciler.hear_word(edit self, from: NodeId, facts: [Fact], at: Int) -> Step {
  marks = [Mark { node: from, at: minute(at), upto: facts.size }]
  @receive_word(from, Word { batch: batch_of(facts), marks }, minute(at))
}

test "a held fee is charged on word from every station" {
  var node = holding()
  step = node.hear_word(station, [taken("ann", 0)], 61)
  expect step.saves == records([charge("ann", 0)])
  expect step.notices == [:charges(ann, :every_station)]
}

test "a held fee is charged on a peer's word, but only once the hold has ended" {
  var node = holding()
  expect node.hear_word(1, [], 120).saves.is_empty()
  expect node.wake(minute(500)).saves.is_empty()
  expect node.hear_word(1, [], 501).notices == [:charges(ann, :most_reconcilers([station]))]
}

test "a return that comes with the word ends the hold with no fee, even if it was late" {
  var node = holding()
  back_at = each(10, 90)
  expect node.hear_word(each(1, station), [returned(back_at)], 130).saves
    == records([returned(back_at)])
  _ = node.receive_ack(1, 2, minute(130))
  expect node.next_wake() is none
}

test "with a hold, a return that arrives ahead of the wake does skip the fee" {
  var node = Reconciler.start(settings_of(0, reconcilers: 1, hold: 0s), [])
  _ = node.hear([taken("ann", 0)], 0)
  expect node.hear([returned(10)], 61) == records([returned(10)])
}

test "a peer's fee is copied during the hold, and ends it" {
  var node = holding()
  expect node.hear([charge("ann", 0)], 61) == records([charge("ann", 0)])
  _ = node.receive_ack(1, 2, minute(61))
  expect node.next_wake() is none
}

test "a waiver doesn't end a hold" {
  var node = holding()
  expect node.hear([waiver("ann", 0)], 61) == records([waiver("ann", 0)])
  expect node.hear_word(station, [], 62).saves == records([charge("ann", 0)])
}

test "a trip that a wrong pairing let off is held again when it's rebuilt" {
  var node = holding()
  _ = node.hear([returned(30)], 70)
  step = node.receive_batch(station, batch_of([taken("bob", 20)]), minute(80))
  expect step.notices == [:holds(ann)] and step.saves == records([taken("bob", 20)])
}

test "its word to a peer has all that the peer hasn't acknowledged, however much that is" {
  var node = holding()
  count = each(former_batch_limit, former_batch_limit + 1)
  facts = List.filled_by(count, at => Fact.report(:returned(back(at, "b2"))))
  _ = node.hear(facts, 61)
  words = node.wake(minute(121)).sends.filter(envelope => envelope.message is :word(_))
  expect words is [Envelope { to: 1, message: :word(word) }]
    and listed(word.batch.facts) == facts
    and word.marks == [Mark { node: 0, at: minute(121), upto: count + 1 }]
}
