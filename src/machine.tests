import ./helpers { back, minute }
import ./protocol { Batch }

const policy = Policy { deadline: 1h, fee: 10 }

test "a crash loses what wasn't saved, and only that" {
  var machine = Machine.new(0)
  machine.start(1, policy)
  batch = Batch { facts: [:report(:returned(back(1))), :report(:returned(back(2)))], upto: 2 }
  step = machine.receive(1, :batch(batch), minute(2))
  machine.save(step.saves[0])
  machine.crash()
  expect machine.receive(1, :batch(batch), minute(3)) == Step {}

  machine.start(1, policy)
  expect machine.ledger()?.log == copy batch.facts[..1]
}

test "a report from while the station was down is sent when it restarts" {
  var machine = Machine.new(1)
  machine.record_at_dock(:returned(back(1)))
  expect machine.wake(minute(1)) == Step {}

  machine.start(1, policy)
  expect machine.wake(minute(2)).sends.map(envelope => envelope.message)
    == [:batch(Batch { facts: [:report(:returned(back(1)))], upto: 1 })]
}
