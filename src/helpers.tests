// What many tests share: the usual setup, and short ways to write reports and batches. Times are in
// minutes from the start.
import random
import ./network { Conditions }
import ./rules/fees { Policy }
import ./rules/ledger { Fact }
import ./rules/node_settings { NodeSettings }
import ./rules/paged_list { PagedList }
import ./rules/protocol { Batch, NodeId, ReconcilerCount }
import ./rules/reports { Report, Return, Undock }
import ./simulation { Setup }

pub const policy = Policy { deadline: 1h, fee: 10 }
pub const perfect = Conditions { loss: 0, repeat: 0, max_delay: 0s }
pub const calm = Setup { policy, conditions: perfect, random_crashes: 0, seed: 1 }

pub fn settings_of(
  id: NodeId,
  reconcilers: ReconcilerCount,
  stations: Size = 1,
  hold: Duration? = none,
) -> NodeSettings {
  NodeSettings { id, reconcilers, stations, policy: Policy { ..policy, hold } }
}

pub fn minute(count: Int) -> Moment { Moment.epoch() + count * 1m }

pub fn undock(rider: Str, at: Int, bike: Str = "b1") -> Undock {
  Undock { bike, at: minute(at), station: "harbor", rider }
}

pub fn back(at: Int, bike: Str = "b1") -> Return {
  Return { bike, at: minute(at), station: "market" }
}

// There are few values, so that generated reports often tie or repeat.
pub type Minute = Int where 0 <= it <= 7
pub type Rider = ann | bob
pub type Bike = b1 | b2
pub data Sample { at: Minute, rider: Rider?, bike: Bike }

pub fn Sample.report(self) -> Report {
  rider = @rider else return :returned(back(@at, @bike.name))
  :undocked(undock(rider.name, @at, @bike.name))
}

pub type Disorder = backwards | shuffled | every_other_one_late

// Returns the reports of many one-minute rides on one bicycle, which Ann takes at each even minute.
pub fn long_history(rides: Size, disorder: Disorder) -> List<Report> {
  var minutes = List.filled_by(2 * rides, at => at), rng = random.new(1)
  match disorder {
    :backwards => minutes.reverse()
    :shuffled => rng.shuffle(edit minutes)
    :every_other_one_late => minutes.sort_by_int(at => at % 2)
  }

  minutes.map(at => if at % 2 == 0 {
    Report.undocked(undock("ann", at))
  } else {
    :returned(back(at))
  })
}

pub fn paged<T: Copy + Owned + Equal>(items: [T]) -> PagedList<T> {
  var list = PagedList<T>.new()
  for item in items { list.push(item) }
  list
}

pub fn listed<T: Copy + Owned + Equal>(items: PagedList<T>) -> List<T> {
  List.filled_by(items.size, place => items.at(place))
}

// Returns a batch of these facts, which come after `start` others in their sender's log.
pub fn batch_of(facts: [Fact], start: Size = 0) -> Batch {
  Batch { facts: paged(facts), upto: start + facts.size }
}
