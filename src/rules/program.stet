// What a node runs, which is either a station's rules or a reconciler's.
import ./fees { are_fees_settled, earliest }
import ./ledger { Fact, is_replayable }
import ./node_settings { NodeSettings }
import ./protocol {
  Envelope, Mark, Message, NodeId, Record, Step, facts_in, facts_in_join, facts_in_saves, may_send,
}
import ./reconciler { Reconciler }
import ./reports { Report, Undock }
import ./station { Station }

pub type Input =
  | start  // It starts from its disk, which is empty the first time.
  | wake
  | message(from: NodeId, Message)
  // A dock writes straight to its station's disk, so people can ride while the program is down.
  | docked(Report)
  | waived(Undock)  // Staff write straight to a reconciler's disk in the same way.

// Returns what's written straight to a disk that has these facts. A repeated waiver isn't.
pub spec fn Input.written(self, log: [Fact]) -> [Fact] {
  match self {
    :docked(report) => [:report(report)]
    :waived(trip) if not log.has(:waiver(trip)) => [:waiver(trip)]
    else => []
  }
}

pub spec fn Input.brings(self, mark: Mark) -> Bool {
  self is :message(_, :word(word)) and word.marks.has(mark)
}

// Says that it's a message from this node with a batch that ends at `upto`, and that the log has
// all of that batch.
pub spec fn Input.is_taken_in(self, node: NodeId, upto: Int, log: [Fact]) -> Bool {
  self is :message(from, message)
    and from == node
    and message.carried_batch() is some(batch)
    and batch.upto == upto
    and every fact in batch.facts.items() { log.has(fact) }
}

// Says that the envelope is the reply that it calls for from a node with this log. That's a
// reconciler's ack for a batch that it has taken in, or word with all that the asker lacks.
pub spec fn Input.has_reply(self, sender: NodeSettings, envelope: Envelope, log: [Fact]) -> Bool {
  :message(from, message) = self else return false
  envelope.to == from and match (message, envelope.message) {
    (:batch(_), :ack(upto)) => sender.is_reconciler() and @is_taken_in(from, upto, log)
    (:ask(known), :word(word)) => word.batch.start() == known and word.batch.is_rest_of(log)
    else => false
  }
}

pub type Program = station(Station) | reconciler(Reconciler)

pub spec fn Program.log(self) -> [Fact] {
  match self {
    :station(running) => running.log.items()
    :reconciler(running) => running.log()
  }
}

// The word that it has.
pub spec fn Program.marks(self) -> [Mark] {
  if self is :reconciler(running) { running.bookkeeper.marks() } else { [] }
}

pub spec fn Program.settings(self) -> NodeSettings {
  match self {
    :station(running) => running.settings
    :reconciler(running) => running.bookkeeper.settings
  }
}

// Says that it had the mark before this step or was sent it, or else that it's for all that it
// knows itself right now.
spec fn Program.came_by(self, mark: Mark, was: Program, input: Input, now: Moment) -> Bool {
  was.marks().has(mark)
    or input.brings(mark)
    or (mark.node == @settings().id and mark.at == now and mark.upto == @log().size)
}

// Returns how much of its log it needn't send to this node, or none if it sends that node no facts.
pub spec fn Program.acked_by(self, node: NodeId) -> Size? {
  match self {
    :station(running) => running.acked_by(node)
    :reconciler(running) => running.peers.acked_by(node)
  }
}

pub spec fn Program.taken_from(self, node: NodeId) -> Int {
  if self is :reconciler(running) { running.peers.taken_from(node) } else { 0 }
}

pub spec fn Program.keeps_trying(self) -> Bool {
  match self {
    :station(running) => running.keeps_trying()
    :reconciler(running) => running.keeps_trying()
  }
}

pub spec fn Program.is_set_up_as(self, settings: NodeSettings) -> Bool {
  @settings() == settings
    and (self is :reconciler(_)) == settings.is_reconciler()
    and every peer: NodeId { (@acked_by(peer) is not none) == settings.sends_log_to(peer) }
}

// Says that a saved ack spares a node from sending this much of its log to the peer. A reconciler's
// log has to reach each peer, but a station's only has to reach one reconciler.
pub spec fn has_ack(disk: [Record], sender: NodeSettings, peer: NodeId, upto: Int) -> Bool {
  upto == 0 or any record in disk {
    record is :acked(by, end) and end >= upto and (by == peer or not sender.is_reconciler())
  }
}

pub fn Program.start(settings: NodeSettings, disk: [Record]) -> Program {
  claim result.is_set_up_as(settings)
  claim every node: NodeId { result.taken_from(node) == 0 }
  claim every mark in result.marks() {
    mark.at == earliest and mark.upto == 0 and mark.node < settings.node_count()
  }

  claim if not settings.is_reconciler() or is_replayable(facts_in(disk)) {
    result.log() == facts_in(disk)
  }

  claim every peer: NodeId {
    if result.acked_by(peer) is some(upto) { has_ack(disk, settings, peer, upto) }
  }

  if settings.is_reconciler() {
    :reconciler(Reconciler.start(settings, disk))
  } else {
    :station(Station.start(settings, disk))
  }
}

pub fn Program.handle(edit self, input: Input, now: Moment) -> Step {
  proved require if input is :message(from, message) and message.carried_batch() is some(batch) {
    batch.is_known_upto(@taken_from(from), @log())
  }

  claim (self is :station(_)) == (old self is :station(_)) and @settings() == (old self).settings()
  claim if self is :reconciler(running) {
    running.bookkeeper.is_up_to_date(now) and is_replayable(@log())
  }

  claim if input is :start or (old self).keeps_trying() { @keeps_trying() }

  // It saves all that it has learned, apart from what a dock or staff saved for it.
  claim @log() == (old self).log() + input.written((old self).log()) + facts_in(result.saves)

  // It only counts an ack that it was sent, and saves that.
  claim every record in result.saves {
    if record is :acked(by, upto) { input == :message(by, :ack(upto)) }
  }

  claim every peer: NodeId {
    @acked_by(peer) == (old self).acked_by(peer)
      or ((old self).acked_by(peer) is not none
        and input is :message(from, :ack(upto))
        and (self is :station(_) or peer == from)
        and @acked_by(peer) == upto
        and result.saves.has(:acked(from, upto)))
  }

  claim every envelope in result.sends {
    may_send(@settings(), envelope, @log(), @acked_by(envelope.to), @marks())
      or input.has_reply(@settings(), envelope, @log())
  }

  // It makes up no word, and takes in the facts that come with any that it's sent.
  claim every mark in @marks() { @came_by(mark, old self, input, now) }
  claim every envelope in result.sends {
    if envelope.message is :word(word) {
      every mark in word.marks { @came_by(mark, old self, input, now) }
    }
  }

  claim if input is :message(_, :word(word)) {
    every fact in word.batch.facts.items() { @log().has(fact) }
  }

  claim if input is :message(from, :batch(batch)) {
    result.sends.has(Envelope { to: from, message: :ack(batch.upto) })
  }

  claim every node: NodeId {
    @taken_from(node) == (old self).taken_from(node)
      or ((old self).acked_by(node) is not none
        and input.is_taken_in(node, @taken_from(node), @log()))
  }

  match edit self {
    :station(running) => match input {
      :start | :wake => running.wake(now)
      :message(from, :ack(upto)) => running.receive_ack(from, upto, now)
      :message(from, :ask(known)) => running.answer(from, known, now)
      :message(_, :batch(_) | :word(_)) => panic("nobody sends facts to a station")
      :waived(_) => panic("waivers are only entered at reconcilers")
      :docked(report) => {
        running.load(:fact(:report(report)))
        running.wake(now)
      }
    }
    :reconciler(running) => {
      spec known_size = running.log().size + input.written(running.log()).size
      step = match input {
        :start | :wake => running.wake(now)
        :message(from, :ack(upto)) => running.receive_ack(from, upto, now)
        :message(from, :batch(batch)) => running.receive_batch(from, batch, now)
        :message(from, :word(word)) => running.receive_word(from, word, now)
        :waived(trip) => running.enter_waiver(trip, now)
        :message(_, :ask(_)) => panic("only stations are asked for word")
        :docked(_) => panic("a reconciler has no docks")
      }

      spec learned = running.log()[known_size..]
      proof facts_in_saves(learned)
      step
    }
  }
}

pub fn Program.next_wake(self) -> Moment? {
  claim if result is none and @keeps_trying() {
    every peer: NodeId {
      if @acked_by(peer) is some(upto) { upto >= @log().size }
    }
  }

  claim if result is none and self is :reconciler(running) {
    are_fees_settled(running.bookkeeper.ledger)
  }

  match self {
    :station(running) => running.next_wake()
    :reconciler(running) => running.next_wake()
  }
}
