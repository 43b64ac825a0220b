import ./helpers { undock }

test "a fee is charged once and reversed once" {
  var accounts = Accounts.new(25.50)
  trip = undock("ann", 0)
  expect not accounts.post(:reversal(trip))
  expect accounts.post(:charge(trip))
  expect not accounts.post(:charge(trip))
  expect accounts.balance("ann") == 25.50

  expect accounts.post(:reversal(trip))
  expect not accounts.post(:reversal(trip))
  expect not accounts.post(:charge(trip))
  expect accounts.balance("ann") == 0
}

test "each trip has its own fee, and each rider their own account" {
  var accounts = Accounts.new(10)
  for trip in [undock("ann", 0), undock("ann", 0, "b2"), undock("ann", 5), undock("bob", 9)] {
    expect accounts.post(:charge(trip))
  }

  expect accounts.post(:reversal(undock("ann", 5)))
  expect ["ann", "bob", "cy"].map(rider => accounts.balance(rider)) == [20, 10, 0]
}
