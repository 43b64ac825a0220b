import ./helpers { Sample, back, batch_of, listed, minute, policy, settings_of, undock }
import ./rules/pairing { Trip }
import ./rules/reports { Report, Return }

test "a crash loses what wasn't saved, and only that" {
  var machine = Machine.new(settings_of(0, reconcilers: 1))
  _ = machine.handle(:start, minute(0))

  // The step is two saves and then an ack.
  done = each(0..=3)
  facts: List<Fact> = [:report(:returned(back(1))), :report(:returned(back(2)))]
  batch = batch_of(facts)
  step = machine.handle(:message(1, :batch(batch)), minute(2), crash_point: done)
  expect step.sends == if done == 3 { [Envelope { to: 1, message: :ack(2) }] } else { [] }
  expect machine.handle(:message(1, :batch(batch)), minute(3)) == Step {}

  _ = machine.handle(:start, minute(4))
  expect machine.ledger() is some(books) and listed(books.log) == facts[..min(done, 2)]
}

fn from_station(reports: [Report]) -> Input {
  :message(1, :batch(batch_of(reports.map(report => Fact.report(report)))))
}

test "a trip that's rebuilt just before a crash is still shown" {
  var machine = Machine.new(settings_of(0, reconcilers: 1))
  _ = machine.handle(:start, minute(0))
  _ = machine.handle(from_station([:undocked(undock("ann", 0)), :returned(back(30))]), minute(30))

  // It saves Ann's own return, and crashes before the ack.
  step = machine.handle(from_station([:returned(back(10))]), minute(40), crash_point: 1)
  expect step.rebuilds.map(rebuild => rebuild.wrong_return) == [back(30)]
}

// Learns the saves one at a time, and returns each trip that lost a return, with that return.
fn wrong_pairings(edit books: Ledger, saves: [Record]) -> List<(Trip, Return)> {
  var found = List<(Trip, Return)>()
  for record in saves {
    :fact(fact) = record else continue
    earlier = books.trips()
    books.learn(fact)
    for was in earlier {
      trip = books.trip_from(was.start) else panic("a trip is never forgotten")
      if was.ending is :returned(lost) and trip != was { found.push((trip, lost)) }
    }
  }

  found
}

test "a step shows just the rebuilds that its saves made, wherever it crashes" (
  steps: List<(List<Sample>, u8?)>,
) {
  var machine = Machine.new(settings_of(0, reconcilers: 1)), books = Ledger.new(policy.fee)
  for (samples, crash_point) in steps {
    _ = machine.handle(:start, minute(8))
    input = from_station(samples.map(sample => sample.report()))
    step = machine.handle(input, minute(8), crash_point.map(point => Size(point)))
    expect step.rebuilds.map(rebuild => (rebuild.trip, rebuild.wrong_return))
      == wrong_pairings(edit books, step.saves)
  }
}

test "a crash waits for a step that does something" {
  var machine = Machine.new(settings_of(0, reconcilers: 1))
  _ = machine.handle(:start, minute(0), crash_point: 0)
  expect machine.is_up()
}

test "a report from while the station was down is sent when it restarts" {
  var machine = Machine.new(settings_of(1, reconcilers: 1))
  expect machine.handle(:docked(:returned(back(1))), minute(1)) == Step {}
  expect machine.handle(:wake, minute(1)) == Step {}

  expect machine.handle(:start, minute(2)).sends.map(envelope => envelope.message)
    == [:batch(batch_of([:report(:returned(back(1)))]))]
}

test "a step only shows a charge that it saved" {
  var machine = Machine.new(settings_of(0, reconcilers: 1, hold: 0s))
  _ = machine.handle(:start, minute(0))

  // It saves the undock and then the fee.
  done = each(1, 2)
  step = machine.handle(from_station([:undocked(undock("ann", 0))]), minute(70), crash_point: done)
  expect step.notices.size == done - 1
}

const ann = undock("ann", 0)

test "a waiver is kept and passed on, even if the reconciler is down or crashes as it's entered" {
  var machine = Machine.new(settings_of(0, reconcilers: 2))
  is_up = each(false, true)
  if is_up { _ = machine.handle(:start, minute(0)) }
  expect machine.handle(:waived(ann), minute(1), crash_point: 0).saves == [:fact(:waiver(ann))]
  expect not machine.is_up()

  expect machine.handle(:start, minute(2)).sends
    == [Envelope { to: 1, message: :batch(batch_of([:waiver(ann)])) }]
}

test "a waiver that's on the disk isn't written again, however it got there" {
  var machine = Machine.new(settings_of(0, reconcilers: 2))
  from_peer = Input.message(1, :batch(batch_of([:waiver(ann)])))
  _ = machine.handle(:start, minute(0))
  _ = machine.handle(each(Input.waived(ann), from_peer), minute(1))
  if each(false, true) { machine.crash() }
  expect machine.handle(each(Input.waived(ann), from_peer), minute(2)).saves.is_empty()
  expect machine.disk == [:fact(:waiver(ann))]
}
