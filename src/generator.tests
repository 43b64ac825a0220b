import ./scenario

type Few = Int where 1 <= it <= 6

test "a generated scenario is valid, and has what was asked for" (
  rides: u8,
  bikes: Few,
  stations: Few,
  outages: u8,
  seed: Int,
) {
  city = City { rides, bikes, stations, outages, seed }
  parsed = scenario.parse(scenario_text(city), 1)
  expect parsed.rides.size == rides
  expect parsed.faults.size == if rides == 0 { 0 } else { outages }
}
