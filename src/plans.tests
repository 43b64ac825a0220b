// Small scenarios for tests to draw at random.
import ./helpers { Bike, Rider, minute }
import ./run_time
import ./scenario { Scenario, reconciler_name }

// Times go in steps of half an hour, so that they often tie with a deadline and with each other.
pub type HalfHours = Int where 0 <= it <= 4
pub type FewNodes = Int where 1 <= it <= 4
pub type Place = harbor | market | pier

pub data PlannedRide {
  rider: Rider,
  bike: Bike,
  rest: HalfHours,
  length: HalfHours,
  from: Place,
  to: Place,
}

pub data PlannedFault { kind: FaultKind, node: u8, other: u8, from: HalfHours, length: HalfHours }
pub type FaultKind = crash | offline | cut

pub data PlannedWaiver { ride: u8, reconciler: u8, wait: WaitingHalfHours }
pub type WaitingHalfHours = Int where 0 <= it <= 10

fn clock(half_hours: Int) -> Text { run_time.format(minute(30 * half_hours)) }

// A ride of no length stands for one that's never returned.
fn ride_lines(rides: [PlannedRide]) -> Text {
  var text = "", free_at = Map<Bike, Int>(), lost = Set<Bike>()
  for ride in rides {
    if lost.has(ride.bike) { continue }
    start = (free_at.get(ride.bike) else 0) + ride.rest
    free_at[ride.bike] = start + ride.length
    text.add("\nride {ride.rider.name} {ride.bike.name} {ride.from.name} {clock(start)}")
    if ride.length == 0 {
      lost.add(ride.bike)
      continue
    }

    text.add(" {ride.to.name} {clock(start + ride.length)}")
  }

  text
}

fn fault_line(fault: PlannedFault, nodes: [Text]) -> Text {
  node = nodes[fault.node % nodes.size]
  other = nodes[fault.other % nodes.size]
  times = "{clock(2 * fault.from)} {clock(2 * fault.from + fault.length + 1)}"
  match fault.kind {
    :crash | :offline => "\n{fault.kind.name} {node} {times}"
    :cut => if node == other { "" } else { "\ncut {node} {other} {times}" }
  }
}

fn waiver_line(waiver: PlannedWaiver, plan: Scenario) -> Text {
  if plan.rides.is_empty() { return "" }
  trip = plan.rides[waiver.ride % plan.rides.size].start
  reconciler = reconciler_name(waiver.reconciler % plan.reconcilers)
  entered = run_time.format(trip.at + waiver.wait * 30m)
  "\nwaive {trip.bike} {run_time.format(trip.at)} {reconciler} {entered}"
}

pub fn scenario_of(
  rides: [PlannedRide],
  faults: [PlannedFault],
  reconcilers: FewNodes,
  waivers: [PlannedWaiver] = [],
) -> Scenario {
  scenario.parse(text_of(rides, faults, reconcilers, waivers), reconcilers)
}

pub fn text_of(
  rides: [PlannedRide],
  faults: [PlannedFault],
  reconcilers: FewNodes,
  waivers: [PlannedWaiver],
) -> Text {
  add_faults_and_waivers(ride_lines(rides), faults, reconcilers, waivers)
}

// Faults and waivers pick their nodes and trips from those that the text's rides name.
fn add_faults_and_waivers(
  take text: Text,
  faults: [PlannedFault],
  reconcilers: FewNodes,
  waivers: [PlannedWaiver] = [],
) -> Text {
  just_rides = scenario.parse(text, reconcilers)
  for fault in faults { text.add(fault_line(fault, just_rides.nodes.keys())) }
  for waiver in waivers { text.add(waiver_line(waiver, just_rides)) }
  text
}

// Many riders who make the same ride at once, each on a bicycle of their own.
pub data Crowd { size: CrowdSize, start: HalfHours, length: HalfHours, from: Place, to: Place }
pub type CrowdSize = Int where 1 <= it <= 1500

pub fn crowded_scenario(
  crowds: [Crowd],
  faults: [PlannedFault],
  reconcilers: FewNodes,
) -> Scenario {
  var text = ""
  for number, crowd in crowds {
    for member in 0..crowd.size {
      text.add("\nride p{member} b{number}-{member} {crowd.from.name} {clock(crowd.start)}")
      if crowd.length > 0 {
        text.add(" {crowd.to.name} {clock(crowd.start + crowd.length)}")
      }
    }
  }

  scenario.parse(add_faults_and_waivers(text, faults, reconcilers), reconcilers)
}
