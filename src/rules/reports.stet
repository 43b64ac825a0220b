// What stations report. A report has no id: two with the same contents are the same event.

pub data Undock { bike: Text, at: Moment, station: Text, rider: Text }

// A dock doesn't know who brought the bicycle, so a return has to be paired by its time.
pub data Return { bike: Text, at: Moment, station: Text }

pub type Report = undocked(Undock) | returned(Return)

pub fn Report.bike(self) -> Str {
  match self {
    :undocked(undock) => undock.bike
    :returned(back) => back.bike
  }
}

pub fn Report.at(self) -> Moment {
  match self {
    :undocked(undock) => undock.at
    :returned(back) => back.at
  }
}

// Orders reports by time. At one instant returns come first, since a bicycle can be taken the
// moment that it's back. Names settle any other tie, so that every node arrives at the same order.
pub data Rank { at: Moment, is_undock: Bool, station: Text, rider: Text, bike: Text }

pub Rank is Ordered

pub fn Report.rank(self) -> Rank {
  match self {
    :undocked(Undock { bike, at, station, rider }) => Rank {
      at,
      is_undock: true,
      station,
      rider,
      bike,
    }
    :returned(Return { bike, at, station }) => Rank {
      at,
      is_undock: false,
      station,
      rider: "",
      bike,
    }
  }
}

pub fn Rank.report(self) -> Report {
  if @is_undock {
    return :undocked(Undock { bike: @bike, at: @at, station: @station, rider: @rider })
  }

  :returned(Return { bike: @bike, at: @at, station: @station })
}

pub spec fn Report.is_before(self, other: Report) -> Bool {
  claim if @at() != other.at() { result == (@at() < other.at()) }
  claim if self is :returned(_) and other is :undocked(_) { result == (@at() <= other.at()) }
  claim if self is :undocked(_) and other is :returned(_) { result == (@at() < other.at()) }

  @rank() < other.rank()
}
