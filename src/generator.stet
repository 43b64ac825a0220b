// Makes up a scenario that's hard on the reconcilers.
import cli
import random
import ./run_time

// A million rides of the longest kind, all on one bicycle, still end within a scenario's hours.
type Count = Int where 0 <= it <= 1_000_000, "has to be from 0 to 1000000"
type PositiveCount = Int where 1 <= it <= 1_000_000, "has to be from 1 to 1000000"

pub data City {
  rides: Count = 30,
  bikes: PositiveCount = 5,
  riders: PositiveCount = 10,
  stations: PositiveCount = 4,
  outages: Count = 4,  // how many times a station goes offline or crashes
  seed: Int = 1,       // the same seed makes the same scenario
}

pub City is cli.Cli

type Bike { station: Int, free_at: Moment }

pub fn scenario_text(city: City) -> Text {
  var rng = random.new(city.seed), text = ""
  var bikes = List.filled_by(city.bikes, _ => Bike {
    station: rng.below(city.stations),
    free_at: Moment.epoch(),
  })

  var used_stations = Set<Int>()
  for index in 0..city.rides {
    number = index % city.bikes
    edit bike = bikes[number]
    if rng.below(10) == 0 { bike.station = rng.below(city.stations) }  // A van has moved it.
    start = bike.free_at + up_to(30m, edit rng)
    rider = rng.below(city.riders)
    text.add("ride rider{rider + 1} b{number + 1} s{bike.station + 1} {run_time.format(start)}")
    used_stations.add(bike.station)

    // Only a bicycle's last ride can go unreturned.
    is_last = index + city.bikes >= city.rides
    if not (is_last and rng.below(5) == 0) {
      longest = if rng.below(20) == 0 { 4h } else { 40m }
      bike = Bike {
        station: rng.below(city.stations),
        free_at: start + 1s + up_to(longest, edit rng),
      }

      text.add(" s{bike.station + 1} {run_time.format(bike.free_at)}")
      used_stations.add(bike.station)
    }

    text.add("\n")
  }

  last_return = bikes.map(bike => bike.free_at).max() else panic("there's a bicycle")
  text + outage_lines(city.outages, used_stations.keys(), last_return, edit rng)
}

// A scenario only knows the stations that its rides name, so with no rides there are no outages.
fn outage_lines(count: Count, stations: [Int], latest: Moment, edit rng: random.Rng) -> Text {
  var text = ""
  for _ in 0..count {
    station = rng.choice(stations) else break
    kind = if rng.below(2) == 0 { "offline" } else { "crash" }
    from = Moment.epoch() + up_to(latest - Moment.epoch(), edit rng)
    until = from + 1s + up_to(4h, edit rng)
    text.add("{kind} s{station + 1} {run_time.format(from)} {run_time.format(until)}\n")
  }

  text
}

fn up_to(longest: Duration, edit rng: random.Rng) -> Duration {
  rng.below(longest.seconds() + 1) * 1s
}
