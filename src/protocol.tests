import ./helpers { back, minute }

fn log_of(size: Int) -> List<Fact> { List.filled_by(size, at => Fact.report(:returned(back(at)))) }

test "a long log goes in batches, each after the ack for the last" {
  log = log_of(300)
  var feed = Feed.new()
  expect feed.next_batch(log, minute(0))?.upto == 256
  expect feed.next_batch(log, minute(0)) is none

  expect feed.acknowledge(256)
  expect feed.next_batch(log, minute(0)) == Batch { facts: copy log[256..], upto: 300 }
  expect not feed.acknowledge(256)
  expect feed.acknowledge(300)
  expect feed.next_batch(log, minute(60)) is none
  expect feed.resend_at is none
}

test "the wait for an ack doubles up to five minutes" {
  var feed = Feed.new(), now = minute(0), waits = List<Duration>()
  for _ in 0..6 {
    expect feed.next_batch(log_of(1), now) is not none
    due = feed.resend_at else panic("a batch is waiting")
    waits.push(due - now)
    now = due
  }

  expect waits == [30s, 1m, 2m, 4m, 5m, 5m]
}
