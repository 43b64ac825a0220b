// One simulated node: a disk that outlasts crashes, and a program that doesn't. A step's saves are
// made here, before its sends are given to anyone.
import ./rules/fees { are_fees_settled, earliest }
import ./rules/ledger { Fact, Ledger, is_replayable }
import ./rules/node_settings { NodeSettings }
import ./rules/program { Input, Program, has_ack }
import ./rules/protocol {
  Envelope, Mark, NodeId, Record, Step, facts_in, facts_in_join, facts_in_prefix, may_send,
}
import ./rules/reports { Undock }

pub type Machine {
  pub readonly settings: NodeSettings,
  pub readonly disk: List<Record>,
  waivers: Set<Undock> = Set(),  // Those on the disk, to spare a search of it.
  program: Program?,             // This is none while it's down.
  last_step_at: Moment = earliest,
  snapshots: ProofOnly<List<Snapshot>> = proof_only([]),
}
  claim every snapshot in @snapshots { snapshot.size <= facts_in(@disk).size }
  claim every trip: Undock { @waivers.has(trip) == facts_in(@disk).has(:waiver(trip)) }
  claim every method { @settings == old @settings }
  claim if @settings.is_reconciler() { is_replayable(facts_in(@disk)) }

  // A program that's running knows just what's on its disk.
  claim if @program is some(running) {
    running.is_set_up_as(@settings) and running.log() == facts_in(@disk) and running.keeps_trying()
  }

  claim if @program is some(running) {
    every peer: NodeId {
      if running.acked_by(peer) is some(upto) { has_ack(@disk, @settings, peer, upto) }
    }
  }

// How many facts were on the disk at some time.
spec data Snapshot { at: Moment, size: Int }

// The facts on its disk.
pub spec fn Machine.log(self) -> [Fact] { facts_in(@disk) }

// Says that the fact was on its disk by this time.
pub spec fn Machine.had_saved(self, fact: Fact, time: Moment) -> Bool {
  any snapshot in @snapshots {
    snapshot.at <= time and any place in 0..snapshot.size { @log()[place] == fact }
  }
}

// Says that the mark covers all that it saved before the mark's time, which has come.
pub spec fn Machine.stands_by(self, mark: Mark) -> Bool {
  mark.at <= @last_step_at and mark.upto <= @log().size and every snapshot in @snapshots {
    if snapshot.at < mark.at { snapshot.size <= mark.upto }
  }
}

// The word that it has.
pub spec fn Machine.marks(self) -> [Mark] {
  if @program is some(running) { running.marks() } else { [] }
}

pub spec fn Machine.taken_from(self, node: NodeId) -> Int {
  if @program is some(running) { running.taken_from(node) } else { 0 }
}

pub spec fn Machine.has_ground(self, trip: Undock, now: Moment) -> Bool {
  spec id = @settings.id
  spec reconcilers = @settings.reconcilers
  spec due = trip.at + @settings.policy.deadline
  claim if result {
    @marks().size == @settings.node_count() and every node, mark in @marks() { mark.node == node }
  }

  claim if result and @settings.policy.hold is some(length) {
    (every node in reconcilers..@marks().size { @marks()[node].at > due })
      or (now > due + length
        and 2 * @marks()[..reconcilers].count(mark => mark.node == id or mark.at > due + length)
          > reconcilers)
  }

  @program is some(:reconciler(running))
    and running.bookkeeper.hold is some(hold)
    and hold.has_ground(@settings, trip, now)
}

// Says that it had the mark before this step, was sent it, or made it truthfully. A blank one,
// which it starts with, says nothing.
pub spec fn Machine.came_by(self, mark: Mark, was: Machine, input: Input) -> Bool {
  was.marks().has(mark)
    or input.brings(mark)
    or (mark.node == @settings.id and @stands_by(mark))
    or (mark.at == earliest and mark.upto == 0 and mark.node < @settings.node_count())
}

// Says that it has saved an ack that spares it from sending this much of its log to the reconciler.
pub spec fn Machine.is_spared(self, to: NodeId, upto: Int) -> Bool {
  has_ack(@disk, @settings, to, upto)
}

// Says that its disk, and the word that it came by, back the envelope up. Unlike `may_send`, this
// doesn't depend on the program, which may have crashed since.
pub spec fn Machine.backs_up(self, envelope: Envelope, was: Machine, input: Input) -> Bool {
  is_reply = input.has_reply(@settings, envelope, @log())
  has_backlog = envelope.message.carried_batch() is some(batch)
    and batch.is_rest_of(@log())
    and envelope.to < @settings.reconcilers
    and @is_spared(envelope.to, batch.start())

  match envelope.message {
    :batch(sent) => has_backlog and sent.facts.size > 0
    :ack(_) => is_reply
    :ask(known) => any mark: Mark {
      mark.node == envelope.to and mark.upto == known and @came_by(mark, was, input)
    }
    :word(word) => (is_reply or (has_backlog and @settings.is_reconciler()))
      and every mark in word.marks { @came_by(mark, was, input) }
  }
}

pub fn Machine.new(settings: NodeSettings) -> Machine {
  claim result.settings == settings and result.disk.is_empty() and not result.is_up()

  Machine { settings, disk: [], program: none }
}

pub fn Machine.is_up(self) -> Bool { @program is not none }

pub fn Machine.crash(edit self) { @program = none }

// Returns what it did. Given a `crash_point`, it crashes if it has anything to do, after that many
// of its saves and sends. A larger count wraps around, so any random number will do.
pub fn Machine.handle(edit self, input: Input, now: Moment, crash_point: Size? = none) -> Step {
  require input is not :docked(_) or not @settings.is_reconciler()
  require input is not :waived(_) or @settings.is_reconciler()
  require now >= @last_step_at
  proved require if input is :message(from, message) and message.carried_batch() is some(batch) {
    batch.is_known_upto(@taken_from(from), @log())
  }

  // A new waiver is the first of the step's saves. A dock's report isn't one of them.
  spec written = input.written((old self).log()).map(fact => Record.fact(fact))
  claim @disk == old @disk + (if input is :docked(_) { written } else { [] }) + result.saves
  claim if input is :waived(_) { written.is_prefix_of(result.saves) }

  claim (old self).log().is_prefix_of(@log())
  claim if input is :docked(report) { @log().has(:report(report)) }
  claim if input is :waived(trip) { @log().has(:waiver(trip)) }
  claim every envelope in result.sends { @backs_up(envelope, old self, input) }

  // It makes up no word, and only keeps or uses word once the facts that came with it are saved.
  claim every mark in @marks() { @came_by(mark, old self, input) }
  claim if input is :message(_, :word(word)) and (@is_up() or not result.sends.is_empty()) {
    every fact in word.batch.facts.items() { @log().has(fact) }
  }

  claim every fact in @log() { @had_saved(fact, now) }
  claim every mark: Mark {
    if (old self).stands_by(mark) { @stands_by(mark) }
  }

  // After each step, a restart included, a reconciler that's still up owes no reversal, and no fee
  // unless that's waiting for a ground.
  claim if @program is some(:reconciler(running)) { running.bookkeeper.is_up_to_date(now) }

  // Unless it's down or crashes, it acknowledges each batch.
  claim if input is :message(from, :batch(batch)) and (old self).is_up() and crash_point is none {
    result.sends.has(Envelope { to: from, message: :ack(batch.upto) })
  }

  // It only counts more of a peer's log as taken in once it has saved a batch that reaches so far.
  claim every node: NodeId {
    @taken_from(node) == 0
      or @taken_from(node) == (old self).taken_from(node)
      or (node < @settings.reconcilers and input.is_taken_in(node, @taken_from(node), @log()))
  }

  // It only saves an ack that it was sent.
  claim every record in @disk {
    if record is :acked(by, upto) { (old @disk).has(record) or input == :message(by, :ack(upto)) }
  }

  if input is :docked(report) {
    proof facts_in_join(@disk, [:fact(:report(report))])
    @disk.push(:fact(:report(report)))
  }

  // Staff write to the disk themselves, so this save is made even if the program is down or
  // crashes.
  first_save = @disk.size
  if input is :waived(trip) and @waivers.add(trip) {
    proof facts_in_join(@disk, [:fact(:waiver(trip))])
    @disk.push(:fact(:waiver(trip)))
  }

  @last_step_at = now
  @snapshots = proof_only(@snapshots + [Snapshot { at: now, size: facts_in(@disk).size }])
  if input is :start { @program = Program.start(@settings, @disk) }

  edit running = @program else return Step { saves: @disk[first_save..] }
  var step = running.handle(input, now)
  spec after = running
  spec planned = step
  spec disk = @disk
  action_count = step.saves.size + step.sends.size
  if crash_point is some(point) and action_count > 0 {
    step.cut_short(point % (action_count + 1))
    @program = none
  }

  @disk.extend(step.saves)
  add_waivers(edit @waivers, step.saves)
  @snapshots = proof_only(@snapshots + [Snapshot { at: now, size: facts_in(@disk).size }])
  proof facts_in_prefix(planned.saves, step.saves.size)
  proof facts_in_join(disk, step.saves)
  prove facts_in(@disk).is_prefix_of(after.log())
  prove if step.saves == planned.saves {
    facts_in(@disk) == after.log() and every peer: NodeId {
      if after.acked_by(peer) is some(upto) { has_ack(@disk, @settings, peer, upto) }
    }
  }

  // Nothing is sent unless every save was made, and then the disk has all that the program knew.
  prove if not step.sends.is_empty() {
    every mark in after.marks() { @came_by(mark, old self, input) }
  }

  prove every envelope in step.sends { @backs_up(envelope, old self, input) } by {
    the_disk_backs_up_the_program(self, old self, after, input, envelope)
  }

  if input is :waived(_) { step.saves = @disk[first_save..] }
  step
}

proof fn the_disk_backs_up_the_program(
  machine: Machine,
  was: Machine,
  running: Program,
  input: Input,
  envelope: Envelope,
) {
  spec acked = running.acked_by(envelope.to)

  require may_send(machine.settings, envelope, machine.log(), acked, running.marks())
    or input.has_reply(machine.settings, envelope, machine.log())
  require if acked is some(upto) {
    envelope.to < machine.settings.reconcilers and machine.is_spared(envelope.to, upto)
  }

  require every mark in running.marks() { machine.came_by(mark, was, input) }
  require if envelope.message is :word(word) {
    every mark in word.marks { machine.came_by(mark, was, input) }
  }

  claim machine.backs_up(envelope, was, input)
}

fn add_waivers(edit waivers: Set<Undock>, saves: [Record]) {
  claim every trip: Undock {
    waivers.has(trip) == ((old waivers).has(trip) or facts_in(saves).has(:waiver(trip)))
  }

  for record in saves {
    if record is :fact(:waiver(trip)) { waivers.add(trip) }
  }
}

pub fn Machine.next_wake(self) -> Moment? {
  // It only has nothing to wake for once its whole log has been acknowledged.
  claim if @is_up() and result is none {
    every peer in 0..@settings.reconcilers { peer == @settings.id or @is_spared(peer, @log().size) }
  }

  (try @program).next_wake()
}

// Returns none unless this is a reconciler that's up.
pub fn Machine.ledger(self) -> Ledger? {
  claim (result is not none) == (@is_up() and @settings.is_reconciler())
  claim if result is some(books) {
    books.log.items() == @log() and books.accounts.fee == @settings.policy.fee
  }

  claim if result is some(books) and @next_wake() is none { are_fees_settled(books) }

  if @program is some(:reconciler(running)) { running.bookkeeper.ledger } else { none }
}
