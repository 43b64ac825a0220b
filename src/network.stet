// The simulated network, which decides what becomes of each message.
import random

pub type Percent = Int where 0 <= it <= 100, "has to be from 0 to 100"
pub type Delay = Duration where 0s <= it <= 24h, "has to be from 0s to 24h"

pub data Conditions { loss: Percent, repeat: Percent, max_delay: Delay }

pub type Network {
  conditions: Conditions,
  settles_at: Moment,  // From then on, messages are still delayed, but not lost or repeated.
  rng: random.Rng,
}

pub fn Network.new(conditions: Conditions, settles_at: Moment, take rng: random.Rng) -> Network {
  Network { conditions, settles_at, rng }
}

// Returns when each copy of a message arrives. Each has its own delay, so messages overtake others.
pub fn Network.arrivals(edit self, now: Moment) -> List<Moment> {
  copies = if now >= @settles_at {
    1
  } else if @rng.below(100) < @conditions.loss {
    0
  } else if @rng.below(100) < @conditions.repeat {
    2
  } else {
    1
  }

  List.filled_by(copies, _ => now + @rng.below(@conditions.max_delay.ms() + 1) * 1ms)
}

test "messages are lost and repeated at about the given rates, until the network settles" {
  start = Moment.epoch()
  conditions = Conditions { loss: 30, repeat: 50, max_delay: 1m }
  var network = Network.new(conditions, start + 1h, random.new(1))
  fates = List.filled_by(1000, _ => network.arrivals(start))
  expect 250 < fates.count(times => times.is_empty()) < 350
  expect 300 < fates.count(times => times.size == 2) < 400
  expect fates.all(times => times.all(time => start <= time <= start + 1m))
  expect fates.any(times => times.size == 2 and times[1] < times[0])
  for _ in 0..100 { expect network.arrivals(start + 1h).size == 1 }
}
