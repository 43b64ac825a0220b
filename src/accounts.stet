// Riders' accounts. An entry is named by its trip, and not by the node that made it or when. So if
// several reconcilers charge or reverse the same fee, they've all made the same entry.
import ./reports { Undock }

pub type Money = Decimal(2)
pub type Fee = Money where 0 <= it <= 1_000_000, "has to be from 0 to 1000000"

pub type Entry = charge(Undock) | reversal(Undock)

// A trip's fee only moves from left to right.
pub type FeeStatus = uncharged | charged | reversed

pub type Accounts {
  pub readonly fee: Fee,
  statuses: Map<Undock, FeeStatus>,
  unreversed: Map<Text, Int>,  // How many fees each rider owes.
}
  claim every _, status in @statuses { status != :uncharged }
  claim every rider: Text {
    (@unreversed.get(rider) else 0)
      == @statuses.count((trip, status) => trip.rider == rider and status == :charged)
  }

pub fn Accounts.new(fee: Fee) -> Accounts {
  claim result.fee == fee
  claim every trip: Undock { result.status(trip) == :uncharged }

  Accounts { fee, statuses: Map(), unreversed: Map() }
}

pub fn Accounts.status(self, trip: Undock) -> FeeStatus { @statuses.get(trip) else :uncharged }

pub fn Accounts.has(self, entry: Entry) -> Bool {
  match entry {
    :charge(trip) => @status(trip) != :uncharged
    :reversal(trip) => @status(trip) == :reversed
  }
}

pub spec fn Accounts.fees_owed(self, rider: Text) -> Int { @unreversed.get(rider) else 0 }

// Returns what the rider owes.
pub fn Accounts.balance(self, rider: Text) -> Money {
  claim result.units == @fee.units * @fees_owed(rider)

  // Reversals never add up to more than was charged.
  claim result >= 0

  @fee * (@unreversed.get(rider) else 0)
}

// Returns false, and changes nothing, for a repeat, or for a reversal of what wasn't charged.
pub fn Accounts.post(edit self, entry: Entry) -> Bool {
  claim result == match entry {
    :charge(trip) => (old self).status(trip) == :uncharged
    :reversal(trip) => (old self).status(trip) == :charged
  }

  claim every other: Entry {
    @has(other) == ((old self).has(other) or (result and other == entry))
  }

  claim @fee == old @fee

  // It moves one fee, on the account of the rider who took the bicycle.
  claim every rider: Text {
    @fees_owed(rider) - (old self).fees_owed(rider) == match entry {
      :charge(trip) if result and trip.rider == rider => 1
      :reversal(trip) if result and trip.rider == rider => -1
      else => 0
    }
  }

  match entry {
    :charge(trip) if @status(trip) == :uncharged => {
      @statuses[trip] = :charged
      @unreversed.get_or_insert(trip.rider, 0) += 1
    }
    :reversal(trip) if @status(trip) == :charged => {
      @statuses[trip] = :reversed
      @unreversed.get_or_insert(trip.rider, 0) -= 1
    }
    else => return false
  }

  true
}

pub proof fn same_entries_owe_the_same(a: Accounts, b: Accounts, rider: Text) {
  require every entry: Entry { a.has(entry) == b.has(entry) }

  claim a.fees_owed(rider) == b.fees_owed(rider)

  prove every trip: Undock { a.statuses.get(trip) == b.statuses.get(trip) } by {
    prove a.has(:charge(trip)) == b.has(:charge(trip))
    prove a.has(:reversal(trip)) == b.has(:reversal(trip))
  }

  permutation_of_equal_maps(a.statuses, b.statuses)
}
