import ../helpers { undock }

test "a fee is charged once and reversed once" {
  var accounts = Accounts.new(25.50)
  trip = undock("ann", 0)
  expect not accounts.post(:reversal(trip))
  expect accounts.post(:charge(trip))
  expect not accounts.post(:charge(trip))
  expect accounts.balance("ann") == 25.50

  expect accounts.post(:reversal(trip))
  expect not accounts.post(:reversal(trip))
  expect not accounts.post(:charge(trip))
  expect accounts.balance("ann") == 0
}

test "each trip has its own fee, and each rider their own account" {
  var accounts = Accounts.new(10)
  for trip in [undock("ann", 0), undock("ann", 0, "b2"), undock("ann", 5), undock("bob", 9)] {
    expect accounts.post(:charge(trip))
  }

  expect accounts.post(:reversal(undock("ann", 5)))
  expect ["ann", "bob", "cy"].map(rider => accounts.balance(rider)) == [20, 10, 0]
}

test "a waiver gives its own trip's fee back, once" {
  var accounts = Accounts.new(10)
  for trip in [undock("ann", 0), undock("ann", 5), undock("bob", 9)] {
    expect accounts.post(:charge(trip))
  }

  expect accounts.waive(undock("ann", 5))
  expect not accounts.waive(undock("ann", 5))
  expect ["ann", "bob"].map(rider => accounts.balance(rider)) == [10, 10]
  expect accounts.is_waived(undock("ann", 5)) and not accounts.is_waived(undock("ann", 0))
}

test "a waiver never gives back a fee that wasn't charged or is reversed, whenever it comes" {
  trip = undock("ann", 0)
  story: List<Entry> = [:charge(trip), :reversal(trip)]
  posted = each(0..=2)
  waived_after = each(0..=posted)

  // Ann owes another fee, which a second refund would eat into.
  var accounts = Accounts.new(10)
  expect accounts.post(:charge(undock("ann", 0, "b2")))
  for entry in story[..waived_after] { expect accounts.post(entry) }
  expect accounts.waive(trip)
  for entry in story[waived_after..posted] { expect accounts.post(entry) }

  expect accounts.balance("ann") == 10
  expect accounts.is_waived(trip) == (posted == 1)
}
