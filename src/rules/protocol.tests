import ../helpers { back, listed, minute, paged }

fn log_of(size: Int) -> PagedList<Fact> {
  paged(List.filled_by(size, at => Fact.report(:returned(back(at)))))
}

test "a batch has all that isn't acknowledged, and the next waits for its ack" {
  log = log_of(1000)
  var feed = Feed.new()
  expect feed.next_batch(log_of(300), minute(0))?.upto == 300
  expect feed.next_batch(log, minute(0)) is none

  expect feed.acknowledge(300)
  expect feed.next_batch(log, minute(0)) is some(batch)
    and listed(batch.facts) == listed(log)[300..]
    and batch.upto == 1000
  expect not feed.acknowledge(300)
  expect feed.acknowledge(1000)
  expect feed.next_batch(log, minute(60)) is none
  expect feed.resend_at is none
}

test "the wait for an ack doubles up to five minutes" {
  var feed = Feed.new(), now = minute(0), waits = List<Duration>()
  for _ in 0..6 {
    expect feed.next_batch(log_of(1), now) is not none
    due = feed.resend_at else panic("a batch is waiting")
    waits.push(due - now)
    now = due
  }

  expect waits == [30s, 1m, 2m, 4m, 5m, 5m]
}
