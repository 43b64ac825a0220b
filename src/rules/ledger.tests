import random
import ../helpers { Sample, back, listed, undock }

fn ledger_of(facts: [Fact]) -> Ledger {
  var ledger = Ledger.new(10)
  for fact in facts { ledger.learn(fact) }
  ledger
}

test "a return only ends a trip on its own bicycle" {
  ledger = ledger_of([
    :report(:undocked(undock("bob", 1, "b2"))),
    :report(:undocked(undock("ann", 0, "b1"))),
    :report(:returned(back(5, "b2"))),
  ])

  expect ledger.trips().map(trip => trip.ending) == [:still_out, :returned(back(5, "b2"))]
}

test "a reversal that overtakes its charge and its undock leaves one of each" {
  trip = undock("ann", 0)
  taken = Fact.report(:undocked(trip))
  ledger =
    ledger_of([:entry(:reversal(trip)), :entry(:charge(trip)), :entry(:reversal(trip)), taken])
  expect listed(ledger.log) == [taken, :entry(:charge(trip)), :entry(:reversal(trip))]
  expect ledger.accounts.balance("ann") == 0
}

type Kind = report | charge | reversal | waiver

fn fact_of(sample: Sample, kind: Kind) -> Fact {
  match (sample.report(), kind) {
    (:undocked(trip), :charge) => :entry(:charge(trip))
    (:undocked(trip), :reversal) => :entry(:reversal(trip))
    (:undocked(trip), :waiver) => :waiver(trip)
    (report, _) => :report(report)
  }
}

test "ledgers with the same facts agree" (samples: List<(Sample, Kind)>, seed: u8) {
  facts = samples.map(((sample, kind)) => fact_of(sample, kind))
  var shuffled = facts + facts, rng = random.new(seed)
  rng.shuffle(edit shuffled)
  a = ledger_of(facts)
  b = ledger_of(shuffled)
  expect a.trips() == b.trips()
  expect a.log.size == b.log.size
  for rider in ["ann", "bob"] {
    expect a.accounts.balance(rider) == b.accounts.balance(rider)
  }
}
