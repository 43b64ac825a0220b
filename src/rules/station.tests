import ../helpers { back, batch_of, minute, settings_of }

fn report(at: Int) -> Fact { :report(:returned(back(at))) }

fn sending(to: NodeId, facts: [Fact], start: Size = 0) -> List<Envelope> {
  [Envelope { to, message: :batch(batch_of(facts, start)) }]
}

test "a report is resent to each reconciler in turn until one acknowledges it" {
  var station = Station.start(settings_of(3, reconcilers: 2, stations: 2), [:fact(report(0))])
  expect station.wake(minute(0)).sends == sending(1, [report(0)])
  expect station.wake(minute(0)) == Step {}
  expect station.wake(minute(1)).sends == sending(0, [report(0)])
  expect station.wake(minute(2)).sends == sending(1, [report(0)])

  expect station.receive_ack(0, 1, minute(3)) == Step { saves: [:acked(0, 1)] }
  expect station.next_wake() is none
}

test "a repeated ack doesn't cover a newer report" {
  var station = Station.start(settings_of(1, reconcilers: 1), [
    :fact(report(0)),
    :acked(0, 1),
    :fact(report(5)),
  ])
  expect station.wake(minute(5)).sends == sending(0, [report(5)], start: 1)
  expect station.receive_ack(0, 1, minute(5)) == Step {}
  expect station.wake(minute(6)).sends == sending(0, [report(5)], start: 1)
}

test "its word has every report that the asker lacks, even one that another has acknowledged" {
  station = Station.start(settings_of(3, reconcilers: 2, stations: 2), [
    :fact(report(0)),
    :fact(report(5)),
    :acked(0, 2),
  ])
  (known, facts): (Size, List<Fact>) = each((0, [report(0), report(5)]), (1, [report(5)]), (2, []))
  word = Word {
    batch: batch_of(facts, start: known),
    marks: [Mark { node: 3, at: minute(9), upto: 2 }],
  }

  expect station.answer(1, known, minute(9))
    == Step { sends: [Envelope { to: 1, message: :word(word) }] }
}
