// The part of the audit that judges a fee under a hold. It follows word as it travels, and notes
// when each reconciler saves each report. It has to stay apart from the nodes' own rules.
import ../rules/protocol { Mark, NodeId }
import ../rules/reports { Report, Return, Undock }
import ../scenario { Scenario }
import ../simulation { Happening }

pub type Witness {
  reconcilers: Size,
  heard: List<List<Moment?>>,  // For each reconciler, when each node gave the latest word it has.
  false_marks: Set<Mark> = Set(),  // Their senders didn't have the word that these claim.
  saved_at: Map<Report, List<Moment?>> = Map(),  // By reconciler.

  // For each reconciler and bicycle, the reports that only others have saved.
  lacking: Map<(NodeId, Text), Set<Report>> = Map(),
}

pub fn Witness.new(scenario: Scenario) -> Witness {
  silence: List<Moment?> = List.filled(scenario.nodes.size, none)
  Witness { reconcilers: scenario.reconcilers, heard: List.filled(scenario.reconcilers, silence) }
}

pub fn Witness.watch(edit self, now: Moment, happening: Happening) {
  match happening {
    :sent(from, _, :word(word), _) => for mark in word.marks {
      if not @can_vouch_for(from, mark, now) { @false_marks.add(mark) }
    }
    :delivered(_, to, :word(word)) => for mark in word.marks {
      edit latest = @heard[to][mark.node]
      if not @false_marks.has(mark) { latest = max(latest else mark.at, mark.at) }
    }
    :saved(node, :fact(:report(report))) => @note_save(node, report, now)
    else => {}
  }
}

fn Witness.can_vouch_for(self, sender: NodeId, mark: Mark, now: Moment) -> Bool {
  if mark.node == sender { return mark.at <= now }
  sender < @reconcilers and @heard[sender][mark.node] is some(at) and mark.at <= at
}

fn Witness.note_save(edit self, node: NodeId, report: Report, now: Moment) {
  if not @saved_at.has(report) {
    @saved_at[report] = List.filled(@reconcilers, none)
    for other in 0..@reconcilers {
      @lacking.get_or_insert((other, report.bike()), Set()).add(report)
    }
  }

  @saved_at[report][node] = now
  @lacking[(node, report.bike())].swap_remove(report)
}

pub fn Witness.has_word_from_every_station(self, node: NodeId, since: Moment) -> Bool {
  @heard[node][@reconcilers..].all(word => word is some(at) and at > since)
}

// Only counts the word of a peer if the node has saved each report of the bicycle that it had then.
pub fn Witness.has_word_from_most_reconcilers(
  self,
  node: NodeId,
  trip: Undock,
  since: Moment,
) -> Bool {
  var speakers = 1
  for peer in 0..@reconcilers {
    if peer != node
        and @heard[node][peer] is some(at)
        and at > since
        and not @lacks_what_was_known(node, trip.bike, peer, at) {
      speakers += 1
    }
  }

  2 * speakers > @reconcilers
}

fn Witness.lacks_what_was_known(
  self,
  node: NodeId,
  bike: Text,
  peer: NodeId,
  spoke: Moment,
) -> Bool {
  reports = @lacking.get((node, bike)) else return false
  reports.any(report => @saved_at[report][peer] is some(at) and at < spoke)
}

pub fn Witness.was_saved_by_most(self, back: Return, time: Moment) -> Bool {
  times = @saved_at.get(:returned(back)) else return false
  2 * times.count(saved => saved is some(at) and at <= time) > @reconcilers
}
