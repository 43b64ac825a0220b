import ./fees { Policy }
import ./generator { City }
import ./network { Conditions }
import ./scenario

fn audit_city(
  city: City,
  conditions: Conditions,
  random_crashes: Size,
  hold: Duration?,
) -> Outcome {
  plan = scenario.parse(generator.scenario_text(city), 3)
  policy = Policy { deadline: 1h, fee: 10, hold }
  run(plan, Setup { policy, conditions, random_crashes, seed: city.seed }, (_, _) => {})
}

// Small random scenarios seldom crash a reconciler just as it takes in a report that nobody else
// has. These do, so they fail if an ack can get out before its save.
test "every rule holds in a busy city whose nodes keep crashing" {
  set_time_limit(120s)
  conditions = Conditions { loss: 20, repeat: 20, max_delay: 1m }
  hold: Duration? = each(none, 20m)
  for seed in 0..100 {
    expect audit_city(City { rides: 60, bikes: 10, seed }, conditions, 30, hold).violations == []
  }
}

test "every rule holds when a backlog takes several batches" {
  set_time_limit(120s)
  city = City { rides: 600, bikes: 100, stations: 2, seed: each(0..3) }
  conditions = Conditions { loss: 100, repeat: 0, max_delay: 5m }
  expect audit_city(city, conditions, 10, each(none, 20m)).violations == []
}
