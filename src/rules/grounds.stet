// Whose word a reconciler has, and whether that's a ground to charge a fee under a hold. Word comes
// with all that its speaker knew, about every bicycle. So only each node's latest word matters, and
// it serves for every trip.
import ./fees { earliest }
import ./node_settings { NodeSettings }
import ./protocol { Mark, NodeId }

pub type Ground = every_station | most_reconcilers(silent_stations: List<NodeId>)

pub type Heard {
  pub readonly marks: List<Mark>,  // By node, so the reconcilers come first.
}
  claim every node, mark in @marks { mark.node == node }
  claim every method { @marks.size == (old @marks).size }

pub fn Heard.new(nodes: Size) -> Heard {
  claim result.marks.size == nodes
  claim every mark in result.marks { mark.at == earliest and mark.upto == 0 }

  Heard { marks: List.filled_by(nodes, node => Mark { node, at: earliest, upto: 0 }) }
}

// Returns false if it has the node's word from this time or later already.
pub fn Heard.note(edit self, mark: Mark) -> ignorable Bool {
  claim result == (mark.at > (old @marks)[mark.node].at)
  claim every node, kept in @marks {
    kept == if result and node == mark.node { mark } else { (old @marks)[node] }
  }

  if mark.at <= @marks[mark.node].at { return false }
  @marks[mark.node] = mark
  true
}

// Returns the marks of the nodes that it has any word from.
pub fn Heard.spoken(self) -> List<Mark> {
  claim every mark in result { @marks.has(mark) }

  @marks.filter(mark => mark.at > earliest)
}

// Returns the stations that it has no word from that was given after this time.
pub fn Heard.silent_stations(self, settings: NodeSettings, since: Moment) -> List<NodeId> {
  claim every node: NodeId {
    result.has(node) == (settings.reconcilers <= node < @marks.size and @marks[node].at <= since)
  }

  @marks[settings.reconcilers..].filter(mark => mark.at <= since).map(mark => mark.node)
}

pub spec fn Heard.is_from_every_station(self, settings: NodeSettings, since: Moment) -> Bool {
  every node in settings.reconcilers..@marks.size { @marks[node].at > since }
}

// A reconciler always has its own word.
pub spec fn Heard.is_from_most_reconcilers(
  self,
  settings: NodeSettings,
  since: Moment,
  now: Moment,
) -> Bool {
  NodeSettings { id, reconcilers, .. } = settings
  now > since
    and reconcilers <= @marks.size
    and 2 * @marks[..reconcilers].count(mark => mark.node == id or mark.at > since) > reconcilers
}

// This is for a trip with no known return. A station's word brings any return that it has, so word
// from them all shows that the bicycle wasn't back.
pub fn Heard.ground(
  self,
  settings: NodeSettings,
  due: Moment,
  hold_ends: Moment,
  now: Moment,
) -> Ground? {
  claim (result is some(:every_station)) == @is_from_every_station(settings, due)
  claim (result is not none)
    == (@is_from_every_station(settings, due)
      or @is_from_most_reconcilers(settings, hold_ends, now))

  NodeSettings { id, reconcilers, .. } = settings
  if @marks[reconcilers..].all(mark => mark.at > due) { return :every_station }
  if now <= hold_ends { return none }
  speakers = @marks[..reconcilers].count(mark => mark.node == id or mark.at > hold_ends)
  if 2 * speakers <= reconcilers { return none }
  :most_reconcilers(@silent_stations(settings, due))
}
