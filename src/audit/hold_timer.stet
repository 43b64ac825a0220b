// The part of the audit that notices a fee that's held for too long. It works out from the faults
// when a ground can be had, so it's only for runs with no random loss, delay or crashes. It has to
// stay apart from the nodes' own rules.
import ../rules/protocol { NodeId }
import ../scenario { Scenario, Trouble }
import ../simulation { Happening }

const time_allowed = 30m

// For one reconciler and ride, the first instants at which each ground could serve. The first has
// none if the bicycle was back in time.
pub data Wait { on_stations: Moment?, on_reconcilers: Moment }

// A time at which a ground may have come within reach: of one ride's fee, or of any if it's none.
type Check { from: Moment, node: NodeId, ride: Int? }

fn is_sooner(a: Check, b: Check) -> Bool { a.from < b.from }

pub type HoldTimer {
  nodes: Size,
  waits: List<Map<Int, Wait>>,              // By reconciler, and then by the ride's number.
  ended_at: Map<Trouble, Moment?> = Map(),  // This is none while the trouble lasts.
  checks: Heap<Check> = Heap(),
}

pub fn HoldTimer.new(scenario: Scenario) -> HoldTimer {
  HoldTimer { nodes: scenario.nodes.size, waits: List.filled(scenario.reconcilers, Map()) }
}

pub fn HoldTimer.watch(edit self, now: Moment, happening: Happening) {
  match happening {
    :crashed(node) => @ended_at[:crash(node)] = none
    :began(trouble) => @ended_at[trouble] = none
    :restarted(node) => @note_end(:crash(node), now)
    :ended(trouble) => @note_end(trouble, now)
    else => {}
  }
}

fn HoldTimer.note_end(edit self, trouble: Trouble, now: Moment) {
  @ended_at[trouble] = now
  for node in 0..@waits.size {
    @checks.push(Check { from: now, node, ride: none }, is_sooner)
  }
}

// A wait that's under way keeps its own times.
pub fn HoldTimer.start(edit self, node: NodeId, ride: Int, wait: Wait) {
  if @waits[node].has(ride) { return }
  @waits[node][ride] = wait
  @checks.push(Check { from: wait.on_reconcilers, node, ride }, is_sooner)
  if wait.on_stations is some(from) { @checks.push(Check { from, node, ride }, is_sooner) }
}

pub fn HoldTimer.stop(edit self, node: NodeId, ride: Int) { @waits[node].swap_remove(ride) }

// Call this when the instant `ended` is over. Returns the reconcilers that are late with a fee.
pub fn HoldTimer.overdue(edit self, ended: Moment) -> List<NodeId> {
  var late = List<NodeId>()
  while @checks.peek() is some(next) and next.from + time_allowed <= ended {
    check = @checks.pop(is_sooner) else panic("there's a check that's due")
    if @is_late(check) { late.push(check.node) }
  }

  late
}

fn HoldTimer.is_late(self, check: Check) -> Bool {
  Check { from, node, ride } = check
  waits: List<Wait> = match ride {
    some(number) => [@waits[node].get(number) else return false]
    none => @waits[node].values()
  }

  if waits.is_empty() or not @is_absent_since(:crash(node), from) { return false }
  peers = @reconcilers_in_touch(node, from)
  if 2 * peers.size > @waits.size and waits.any(wait => wait.on_reconcilers <= from) { return true }
  if not waits.any(wait => wait.on_stations is some(at) and at <= from) { return false }
  for station in @waits.size..@nodes {
    if not peers.any(peer => @are_linked_since(peer, station, from)) { return false }
  }

  true
}

// Returns the node, and each reconciler that it has been able to reach all along, by way of others
// if need be.
fn HoldTimer.reconcilers_in_touch(self, node: NodeId, since: Moment) -> List<NodeId> {
  var found: List<NodeId> = [node]
  var at = 0
  while at < found.size {
    for peer in 0..@waits.size {
      if not found.has(peer) and @are_linked_since(found[at], peer, since) { found.push(peer) }
    }

    at += 1
  }

  found
}

fn HoldTimer.are_linked_since(self, a: NodeId, b: NodeId, since: Moment) -> Bool {
  troubles: [Trouble; 6] = [:crash(a), :crash(b), :offline(a), :offline(b), :cut(a, b), :cut(b, a)]
  troubles.all(trouble => @is_absent_since(trouble, since))
}

fn HoldTimer.is_absent_since(self, trouble: Trouble, since: Moment) -> Bool {
  ended = @ended_at.get(trouble) else return true
  ended is some(at) and at <= since
}
