// A reconciler's dealings with the other reconcilers: how much of its log each has acknowledged,
// and how much of each one's log it has taken in.
import ./fees { sooner_of }
import ./ledger { Fact }
import ./node_settings { NodeSettings }
import ./paged_list { PagedList }
import ./protocol { Batch, Envelope, Feed, Mark, NodeId }

pub type Peers {
  pub readonly feeds: Map<NodeId, Feed>,  // One for each peer.
  taken: Map<NodeId, Size> = Map(),       // This isn't saved, so a restart skips nothing at first.
}
  claim every method except [acknowledge] {
    every node: NodeId { @acked_by(node) == (old self).acked_by(node) }
  }

// Returns how much of the log this node has acknowledged, or none if it isn't a peer.
pub spec fn Peers.acked_by(self, node: NodeId) -> Size? { @feeds.get(node)?.acked }

// Returns how much of this node's log, from its very start, has been taken in.
pub fn Peers.taken_from(self, node: NodeId) -> Size { @taken.get(node) else 0 }

// A reconciler never goes quiet while a peer hasn't acknowledged all of its log.
pub spec fn Peers.keeps_trying(self, log_size: Int) -> Bool {
  every _, feed in @feeds { feed.acked >= log_size or feed.resend_at is not none }
}

// Says that no more of any log has been taken in, unless that's a peer's, and by this batch.
pub spec fn Peers.has_only_taken(self, was: Peers, from: NodeId, batch: Batch) -> Bool {
  every node: NodeId {
    @taken_from(node) == was.taken_from(node)
      or (node == from and was.acked_by(from) is not none and @taken_from(node) == batch.upto)
  }
}

// Says that each peer that was behind is sent a batch, unless one is still waiting for its ack.
pub spec fn Peers.are_sent_what_is_due(
  self,
  sends: [Envelope],
  log_size: Int,
  now: Moment,
) -> Bool {
  every peer, feed in @feeds {
    if feed.acked < log_size and now >= (feed.resend_at else now) {
      sends.any(envelope => envelope.to == peer and envelope.message is :batch(_))
    }
  }
}

pub fn Peers.new(settings: NodeSettings) -> Peers {
  claim every node: NodeId {
    result.taken_from(node) == 0
      and result.acked_by(node) == if settings.sends_log_to(node) { 0 } else { none }
  }

  var feeds = Map<NodeId, Feed>()
  for peer in 0..settings.reconcilers {
    if peer != settings.id { feeds[peer] = Feed.new() }
  }

  Peers { feeds }
}

// Counts the batch as taken in, and returns how many of its first facts were already. The caller
// has to learn the rest. On a slow or lossy network most of a batch repeats the last one, and
// skipping that part spares it from looking all those facts up again.
//
// A peer's batch starts where this reconciler's own ack left off, so taking it in leaves no gap in
// that peer's log. A station's starts after whatever any reconciler has acknowledged, and a report
// from before that may still be on its way here. So none of a station's facts are skipped.
pub fn Peers.take_in(edit self, from: NodeId, batch: Batch) -> Size {
  claim @has_only_taken(old self, from, batch)
  claim result <= batch.facts.size
  claim result == 0 or batch.start() + result <= (old self).taken_from(from)

  repeats = (@taken_from(from) - batch.start()).clamp(0, batch.facts.size)
  if repeats < batch.facts.size and @feeds.has(from) { @taken[from] = batch.upto }
  repeats
}

// Returns false for an ack that's late or repeated.
pub fn Peers.acknowledge(edit self, from: NodeId, upto: Size) -> ignorable Bool {
  claim result == (@acked_by(from) != (old self).acked_by(from))
  claim @has_counted_ack(old self, from, upto)

  @feeds[from].acknowledge(upto)
}

// Says that the ack counts for the peer that sent it, and for no other.
pub spec fn Peers.has_counted_ack(self, was: Peers, from: NodeId, upto: Size) -> Bool {
  every peer: NodeId {
    @acked_by(peer)
      == if peer == from { max(upto, was.acked_by(peer) else 0) } else { was.acked_by(peer) }
  }
}

// Adds the batches that should be sent now.
pub fn Peers.send_batches(
  edit self,
  log: PagedList<Fact>,
  now: Moment,
  edit sends: List<Envelope>,
) {
  claim (old self).are_sent_what_is_due(sends, log.size, now) and @keeps_trying(log.size)
  claim every envelope in sends {
    (old sends).has(envelope)
      or (envelope.message is :batch(batch)
        and batch.facts.size > 0
        and batch.start() == @acked_by(envelope.to)
        and batch.is_rest_of(log.items()))
  }

  for peer, edit feed in @feeds {
    if feed.next_batch(log, now) is some(batch) {
      sends.push(Envelope { to: peer, message: :batch(batch) })
    }
  }
}

// Returns the marks for each peer, with all of the log that it may lack.
pub fn Peers.words(self, log: PagedList<Fact>, marks: [Mark]) -> List<Envelope> {
  @feeds.map((peer, feed) => Envelope { to: peer, message: :word(feed.word(log, marks)) })
}

pub fn Peers.next_resend(self) -> Moment? {
  claim every _, feed in @feeds {
    if feed.resend_at is some(due) { result is some(at) and at <= due }
  }

  var next: Moment? = none
  for _, feed in @feeds { next = sooner_of(next, feed.resend_at) }
  next
}
