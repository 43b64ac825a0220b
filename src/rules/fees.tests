import ../helpers { back, minute, undock }

test "a fee falls due only after the deadline" {
  trip = Trip { start: undock("ann", 10), ending: each(:still_out, :taken_again(minute(20))) }
  expect decide(trip, :uncharged, 1h, minute(70)) == :look_again(minute(70) + 1us)
  expect decide(trip, :uncharged, 1h, minute(70) + 1us) == :post(:charge(trip.start))
  expect decide(trip, each(:charged, :reversed), 1h, minute(500)) == :leave
}

test "a return reverses the fee, even if the ride really ran late" {
  trip = Trip { start: undock("ann", 10), ending: :returned(back(each(15, 400))) }
  expect decide(trip, :charged, 1h, minute(500)) == :post(:reversal(trip.start))
  expect decide(trip, each(:uncharged, :reversed), 1h, minute(500)) == :leave
}
