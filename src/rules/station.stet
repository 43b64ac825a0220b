// A station's rules. It saves each report and resends it until some reconciler has acknowledged it.
// It also gives word to any reconciler that asks.
import ./ledger { Fact }
import ./node_settings { NodeSettings }
import ./paged_list { PagedList }
import ./protocol { Batch, Envelope, Feed, Mark, NodeId, Record, Step, Word, facts_in, may_send }

pub type Station {
  pub readonly settings: NodeSettings,
  pub readonly log: PagedList<Fact>,
  pub readonly feed: Feed,
  target: NodeId,  // The reconciler that it's talking to.
}
  claim not @settings.is_reconciler() and @target < @settings.reconcilers
  claim every method { @settings == old @settings }

// Returns how much of the log it needn't send to this node, or none if that isn't a reconciler. An
// ack from one reconciler counts for them all.
pub spec fn Station.acked_by(self, node: NodeId) -> Size? {
  if node < @settings.reconcilers { @feed.acked } else { none }
}

// A station never goes quiet while it has a report that isn't acknowledged.
pub spec fn Station.keeps_trying(self) -> Bool {
  @feed.acked >= @log.size or @next_wake() is not none
}

// Starts a station from its disk, which is empty the first time. Call `wake` next.
pub fn Station.start(settings: NodeSettings, saved: [Record]) -> Station {
  proved require not settings.is_reconciler()

  claim result.settings == settings and result.log.items() == facts_in(saved)

  // It only skips what it has saved an ack for.
  claim result.feed.acked == 0
    or saved.any(record => record is :acked(_, upto) and upto == result.feed.acked)

  var station = Station {
    settings,
    log: PagedList.new(),
    feed: Feed.new(),
    target: settings.id % settings.reconcilers,
  }

  for record in saved { station.load(record) }
  station
}

// Takes in a record from the disk. Docks write their reports there, even while the station's
// program is down, so this is also how it hears of a new one.
pub fn Station.load(edit self, record: Record) {
  match record {
    :fact(fact) => @log.push(fact)
    :acked(_, upto) => @feed.acknowledge(upto)
  }
}

pub fn Station.receive_ack(edit self, from: NodeId, upto: Size, now: Moment) -> Step {
  require from < @settings.reconcilers

  claim @log.items() == (old @log).items()
  claim @feed.acked == max(upto, old @feed.acked)
  claim result.saves == if upto > old @feed.acked { [Record.acked(from, upto)] } else { [] }
  claim every envelope in result.sends {
    may_send(@settings, envelope, @log.items(), @acked_by(envelope.to), [])
  }

  claim if (old self).keeps_trying() { @keeps_trying() }

  if not @feed.acknowledge(upto) { return Step {} }
  @target = from
  Step { ..@wake(now), saves: [:acked(from, upto)] }
}

// Sends what's due. A resend goes to the next reconciler, since the last one may be down.
pub fn Station.wake(edit self, now: Moment) -> Step {
  claim @log.items() == (old @log).items()
  claim @feed.acked == old @feed.acked and result.saves.is_empty()
  claim every envelope in result.sends {
    may_send(@settings, envelope, @log.items(), @acked_by(envelope.to), [])
  }

  claim @keeps_trying()

  // What's due goes to a reconciler, and a resend goes to the next one.
  claim if @feed.acked < @log.size and now >= (old @feed.resend_at else now) {
    result.sends.size == 1
      and result.sends[0].to
        == if old @feed.resend_at is none {
          old @target
        } else {
          (old @target + 1) % @settings.reconcilers
        }
  }

  is_resend = @feed.resend_at is not none
  batch = @feed.next_batch(@log, now) else return Step {}
  if is_resend { @target = (@target + 1) % @settings.reconcilers }
  Step { sends: [Envelope { to: @target, message: :batch(batch) }] }
}

// The word has even the reports that were acknowledged, since the reconciler that saved one may be
// down or cut off. It isn't resent: a reconciler asks for as long as it needs to.
pub fn Station.answer(self, asker: NodeId, known: Size, now: Moment) -> Step {
  claim result.saves.is_empty() and result.sends.size == 1 and result.sends[0].to == asker
  claim result.sends[0].message is :word(word)
    and word.batch.start() == known
    and word.batch.is_rest_of(@log.items())
    and word.marks == [Mark { node: @settings.id, at: now, upto: @log.size }]

  word = Word {
    batch: Batch.new(@log, known),
    marks: [Mark { node: @settings.id, at: now, upto: @log.size }],
  }

  Step { sends: [Envelope { to: asker, message: :word(word) }] }
}

pub fn Station.next_wake(self) -> Moment? { @feed.resend_at }
