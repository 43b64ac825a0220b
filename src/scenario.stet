// Reads a scenario, which says what really happens: the rides, and any faults and waivers at set
// times.
import ./rules/protocol { NodeId, ReconcilerCount }
import ./rules/reports { Return, Undock }
import ./run_time

pub data Ride { start: Undock, back: Return? }

pub type Trouble =
  | crash(NodeId)        // The node stops, and restarts from its disk.
  | offline(NodeId)      // The node keeps running, but none of its messages get in or out.
  | cut(NodeId, NodeId)  // No message gets between these two.

pub data Fault { trouble: Trouble, from: Moment, until: Moment }

// Staff enter it at this reconciler, at this time.
pub data Waiver { trip: Undock, reconciler: NodeId, at: Moment }

// Nothing here depends on the order of the lines, so nothing in a run does.
pub data Scenario {
  reconcilers: ReconcilerCount,
  nodes: Map<Text, NodeId>,  // In the order of their ids: reconcilers, and then stations by name.
  rides: List<Ride>,         // By bicycle and then by time.
  faults: List<Fault>,
  waivers: List<Waiver>,
}

// Returns the time of the first undock and the last trip's deadline, or none if there are no rides.
pub fn Scenario.trip_span(self, deadline: Duration) -> (Moment, Moment)? {
  undocks = @rides.map(ride => ride.start.at)
  (try undocks.min(), (try undocks.max()) + deadline)
}

pub fn Scenario.last_time(self) -> Moment {
  ride_ends = @rides.map(ride => ride.back?.at else ride.start.at)
  times = ride_ends + @faults.map(fault => fault.until) + @waivers.map(waiver => waiver.at)
  times.max() else Moment.epoch()
}

pub data Mistake { line_number: Int, message: Text }

type Line { number: Int, words: List<Str> }

pub fn reconciler_name(id: NodeId) -> Text { "r{id + 1}" }

pub fn parse(bytes: [u8], reconcilers: ReconcilerCount) -> Scenario {
  // Faults and waivers are read last, since they may name what a later line's ride brings in.
  var rides = List<(Ride, Int)>(), fault_lines = List<Line>(), waiver_lines = List<Line>()
  for index, line_bytes in (bytes.strip_prefix("\u{feff}") else bytes).split('\n').list() {
    number = index + 1
    text = line_bytes.utf8() else fail Mistake { line_number: number, message: "this isn't UTF-8" }
    if text.trim().char_list().any(is_line_break) {
      fail Mistake { line_number: number, message: "a line has to end with LF or CR LF" }
    }

    line = Line { number, words: text.cut('#').0.words().list() }
    match line.words {
      [] => {}
      ["ride", ..] => rides.push((line.ride(), line.number))
      ["waive", ..] => waiver_lines.push(line)
      else => fault_lines.push(line)
    }
  }

  nodes = number_nodes(rides, reconcilers)
  var faults = fault_lines.map(line => line.fault(nodes))
  faults.sort_by(fault => (fault.from, fault.until, fault.trouble.rank()))
  sorted_rides = sort_and_check(rides)
  var waivers = waiver_lines.map(line => line.waiver(sorted_rides, nodes, reconcilers))
  waivers.sort_by(waiver => (waiver.trip.bike[..], waiver.trip.at, waiver.at, waiver.reconciler))
  Scenario { reconcilers, nodes, rides: sorted_rides, faults, waivers }
}

// A station's id decides which reconciler it tries first.
fn number_nodes(rides: [(Ride, Int)], reconcilers: ReconcilerCount) -> Map<Text, NodeId> {
  var stations = Set<Text>()
  for (ride, _) in rides {
    stations.add(ride.start.station)
    if ride.back is some(back) { stations.add(back.station) }
  }

  var nodes = Map<Text, NodeId>()
  for id in 0..reconcilers { nodes[reconciler_name(id)] = id }
  for place, name in stations.keys().sorted() { nodes[name] = reconcilers + place }
  nodes
}

fn Trouble.rank(self) -> (Int, NodeId, NodeId) {
  match self {
    :crash(id) => (0, id, id)
    :offline(id) => (1, id, id)
    :cut(a, b) => (2, a, b)
  }
}

// An editor may start a new line at one of these, but a comment would run on past it.
fn is_line_break(char: Char) -> Bool {
  char is '\r' | '\u{b}' | '\u{c}' | '\u{85}' | '\u{2028}' | '\u{2029}'
}

// Rides that couldn't have happened are refused, since there would be no right trips for them.
fn sort_and_check(take rides: List<(Ride, Int)>) -> List<Ride> {
  rides.sort_by(((ride, _)) => (ride.start.bike[..], ride.start.at))
  for index in 1..rides.size {
    (earlier, earlier_line) = rides[index - 1]
    (later, line_number) = rides[index]
    if later.start.bike != earlier.start.bike { continue }
    if earlier.back is some(back) and back.at <= later.start.at { continue }
    message = "{later.start.bike} is still out on the ride at line {earlier_line}"
    fail Mistake { line_number, message }
  }

  rides.map(((ride, _)) => ride)
}

fn Line.mistake(self, message: Str) -> Mistake { Mistake { line_number: @number, message } }

fn Line.ride(self) -> Ride {
  if @words.size is not 5 | 7 {
    fail @mistake("expected ride RIDER BIKE STATION TIME, and STATION TIME if it's returned")
  }

  if @words.any(word => word.char_list().any(char => char.is_unsafe_to_print())) {
    fail @mistake("a name can't have a control character in it")
  }

  bike = @words[2]
  start = Undock { rider: @words[1], bike, station: @station(3), at: @time(4) }
  if @words.size == 5 { return Ride { start, back: none } }

  back = Return { bike, station: @station(5), at: @time(6) }
  if back.at <= start.at { fail @mistake("a return has to come after its undock") }
  Ride { start, back }
}

fn Line.fault(self, nodes: Map<Text, NodeId>) -> Fault {
  trouble: Trouble = match @words {
    ["crash", _, _, _] => :crash(@node(1, nodes))
    ["offline", _, _, _] => :offline(@node(1, nodes))
    ["cut", a, b, _, _] if a != b => :cut(@node(1, nodes), @node(2, nodes))
    ["crash" | "offline", ..] => fail @mistake("expected {@words[0]} NODE FROM UNTIL")
    ["cut", ..] => fail @mistake("expected cut NODE OTHER-NODE FROM UNTIL")
    else => fail @mistake("expected a line that starts with ride, waive, crash, offline or cut")
  }

  fault = Fault { trouble, from: @time(@words.size - 2), until: @time(@words.size - 1) }
  if fault.until <= fault.from { fail @mistake("a fault has to end after it starts") }
  fault
}

// The rides are by bicycle and then by time.
fn Line.waiver(
  self,
  rides: [Ride],
  nodes: Map<Text, NodeId>,
  reconcilers: ReconcilerCount,
) -> Waiver {
  [_, bike, _, name, _] = @words else fail @mistake("expected waive BIKE UNDOCKED RECONCILER TIME")
  undocked = @time(2)
  at = @time(4)
  trip =
    find_trip(rides, bike, undocked) else fail @mistake("no ride on {bike} begins at {@words[2]}")
  reconciler = match nodes.get(name) {
    some(id) if id < reconcilers => id
    else => fail @mistake("no reconciler is named {name}")
  }

  if at < undocked {
    fail @mistake("a waiver can't be entered before its trip begins")
  }

  Waiver { trip, reconciler, at }
}

fn find_trip(rides: [Ride], bike: Str, at: Moment) -> Undock? {
  place = rides.partition_point(ride => (ride.start.bike[..], ride.start.at) < (bike, at))
  start = (try rides.get(place)).start
  if start.bike == bike and start.at == at { start } else { none }
}

fn Line.station(self, place: Int) -> Text {
  name = @words[place]
  if name.strip_prefix("r") is some(number)
      and not number.is_empty()
      and number.bytes.all(byte => byte.is_digit()) {
    fail @mistake("{name} is a reconciler's name, so a station can't have it")
  }

  name
}

fn Line.node(self, place: Int, nodes: Map<Text, NodeId>) -> NodeId {
  nodes.get(@words[place]) else fail @mistake("no station or reconciler is named {@words[place]}")
}

fn Line.time(self, place: Int) -> Moment {
  run_time.parse(@words[place]) else fail @mistake(
    "{@words[place]} isn't a time: write H:MM or H:MM:SS, with at most {run_time.max_hours} hours"
  )
}
