// Short ways to write reports in tests. Times are in minutes from the start.
import ./reports { Report, Return, Undock }

pub fn minute(count: Int) -> Moment { Moment.epoch() + count * 1m }

pub fn undock(rider: Str, at: Int, bike: Str = "b1") -> Undock {
  Undock { bike, at: minute(at), station: "harbor", rider }
}

pub fn back(at: Int, bike: Str = "b1") -> Return {
  Return { bike, at: minute(at), station: "market" }
}

// There are few values, so that generated reports often tie or repeat.
pub type Minute = Int where 0 <= it <= 7
pub type Rider = ann | bob
pub type Bike = b1 | b2
pub data Sample { at: Minute, rider: Rider?, bike: Bike }

pub fn Sample.report(self) -> Report {
  rider = @rider else return :returned(back(@at, @bike.name))
  :undocked(undock(rider.name, @at, @bike.name))
}
