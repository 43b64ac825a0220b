// Riders' accounts. An entry is named by its trip, and not by the node that made it or when. So if
// several reconcilers charge or reverse the same fee, they've all made the same entry. A
// waiver is named by its trip too.
import ./reports { Undock }

pub type Money = Decimal(2)
pub type Fee = Money where 0 <= it <= 1_000_000, "has to be from 0 to 1000000"

pub type Entry = charge(Undock) | reversal(Undock)

// A trip's fee only moves from left to right.
pub type FeeStatus = uncharged | charged | reversed

// A waiver is kept beside the status, since it may come before the charge or after the reversal.
data Standing { status: FeeStatus = :uncharged, has_waiver: Bool = false }

pub type Accounts {
  pub readonly fee: Fee,
  standings: Map<Undock, Standing>,
  owed: Map<Text, Int>,  // How many fees each rider owes.
}
  claim every _, standing in @standings { standing != Standing {} }
  claim every rider: Text {
    (@owed.get(rider) else 0) == @standings.count((trip, standing) => {
      trip.rider == rider and standing.status == :charged and not standing.has_waiver
    })
  }

pub fn Accounts.new(fee: Fee) -> Accounts {
  claim result.fee == fee
  claim every trip: Undock {
    result.status(trip) == :uncharged and not result.has_waiver(trip)
  }

  Accounts { fee, standings: Map(), owed: Map() }
}

fn Accounts.standing(self, trip: Undock) -> Standing { @standings.get(trip) else Standing {} }

pub fn Accounts.status(self, trip: Undock) -> FeeStatus { @standing(trip).status }

pub fn Accounts.has_waiver(self, trip: Undock) -> Bool { @standing(trip).has_waiver }

// A waiver only gives back a fee that the rider would owe without it.
pub fn Accounts.is_waived(self, trip: Undock) -> Bool {
  @has_waiver(trip) and @status(trip) == :charged
}

pub fn Accounts.has(self, entry: Entry) -> Bool {
  match entry {
    :charge(trip) => @status(trip) != :uncharged
    :reversal(trip) => @status(trip) == :reversed
  }
}

pub spec fn Accounts.fees_owed(self, rider: Text) -> Int { @owed.get(rider) else 0 }

// Returns what the rider owes.
pub fn Accounts.balance(self, rider: Text) -> Money {
  claim result.units == @fee.units * @fees_owed(rider)

  // Reversals and waivers never add up to more than was charged.
  claim result >= 0

  @fee * (@owed.get(rider) else 0)
}

// Returns false, and changes nothing, for a repeat, or for a reversal of what wasn't charged.
pub fn Accounts.post(edit self, entry: Entry) -> Bool {
  claim result == match entry {
    :charge(trip) => (old self).status(trip) == :uncharged
    :reversal(trip) => (old self).status(trip) == :charged
  }

  claim every other: Entry {
    @has(other) == ((old self).has(other) or (result and other == entry))
  }

  claim @fee == old @fee
  claim every trip: Undock { @has_waiver(trip) == (old self).has_waiver(trip) }

  // It moves one fee, on the account of the rider who took the bicycle, unless there's a waiver.
  claim every rider: Text {
    @fees_owed(rider) - (old self).fees_owed(rider) == match entry {
      :charge(trip) if result and trip.rider == rider and not @has_waiver(trip) => 1
      :reversal(trip) if result and trip.rider == rider and not @has_waiver(trip) => -1
      else => 0
    }
  }

  :charge(trip) | :reversal(trip) = entry
  was = @standing(trip)
  (status, change): (FeeStatus, Int) = match (entry, was.status) {
    (:charge(_), :uncharged) => (:charged, 1)
    (:reversal(_), :charged) => (:reversed, -1)
    else => return false
  }

  @standings[trip] = Standing { ..was, status }
  if not was.has_waiver { @owed.get_or_insert(trip.rider, 0) += change }
  true
}

// Returns false, and changes nothing, for a repeat.
pub fn Accounts.waive(edit self, trip: Undock) -> Bool {
  claim result == not (old self).has_waiver(trip)
  claim every other: Undock {
    @has_waiver(other) == (other == trip or (old self).has_waiver(other))
      and @status(other) == (old self).status(other)
  }

  claim @fee == old @fee

  // It gives one fee back to the trip's rider, if that's charged and not reversed, and to no other.
  claim every rider: Text {
    (old self).fees_owed(rider) - @fees_owed(rider)
      == Int(result and trip.rider == rider and @status(trip) == :charged)
  }

  was = @standing(trip)
  if was.has_waiver { return false }
  @standings[trip] = Standing { ..was, has_waiver: true }
  if was.status == :charged { @owed.get_or_insert(trip.rider, 0) -= 1 }
  true
}

pub proof fn same_entries_owe_the_same(a: Accounts, b: Accounts, rider: Text) {
  require every entry: Entry { a.has(entry) == b.has(entry) }
  require every trip: Undock { a.has_waiver(trip) == b.has_waiver(trip) }

  claim a.fees_owed(rider) == b.fees_owed(rider)

  prove every trip: Undock { a.standings.get(trip) == b.standings.get(trip) } by {
    prove a.has(:charge(trip)) == b.has(:charge(trip))
    prove a.has(:reversal(trip)) == b.has(:reversal(trip))
  }

  permutation_of_equal_maps(a.standings, b.standings)
}
