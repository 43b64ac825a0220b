// Tells what happens in a run, a line at a time.
import ./rules/grounds { Ground }
import ./rules/ledger { Fact }
import ./rules/pairing { Rebuild }
import ./rules/protocol { Message }
import ./rules/reports { Report, Undock }
import ./run_time
import ./scenario { Trouble }
import ./simulation { Happening }

// `story` has the rides, faults, rebuilds, holds, fees and waivers. `all` adds every message and
// save.
pub type Detail = story | all

// `names` has each node's name, by its id. Returns none for what this much detail leaves out.
pub fn line(now: Moment, happening: Happening, detail: Detail, names: [Text]) -> Text? {
  if detail == :story and not is_in_story(happening) { return none }
  "{run_time.format(now).pad_start(8)}  {describe(happening, names)}"
}

fn is_in_story(happening: Happening) -> Bool {
  match happening {
    :saved(_, record) => record is :fact(:entry(_) | :waiver(_))
    :sent(_, _, _, _) | :delivered(_, _, _) => false
    :docked(_)
      | :waived(_)
      | :rebuilt(_, _)
      | :noticed(_, _)
      | :crashed(_)
      | :restarted(_)
      | :began(_)
      | :ended(_) => true
  }
}

fn describe(happening: Happening, names: [Text]) -> Text {
  match happening {
    :docked(:undocked(undock)) => "{undock.rider} takes {undock.bike} from {undock.station}"
    :docked(:returned(back)) => "{back.bike} is returned to {back.station}"
    :waived(waiver) =>
      "staff enter a waiver at {names[waiver.reconciler]} for {trip_text(waiver.trip)}"
    :saved(id, :fact(fact)) => "{names[id]} saves {fact_text(fact)}"
    :saved(id, :acked(by, upto)) => "{names[id]} saves {names[by]}'s ack up to {upto}"
    :rebuilt(id, rebuild) => "{names[id]} rebuilds {rebuild_text(rebuild)}"
    :noticed(id, :holds(trip)) => "{names[id]} holds the fee for {trip_text(trip)}"
    :noticed(id, :charges(trip, ground)) =>
      "{names[id]} charges for {trip_text(trip)}: {ground_text(ground, names)}"
    :sent(from, to, message, copies) =>
      "{names[from]} sends {names[to]} {message_text(message)}{fate_text(copies)}"
    :delivered(from, to, message) => "{names[to]} gets {message_text(message)} from {names[from]}"
    :crashed(id) => "{names[id]} crashes"
    :restarted(id) => "{names[id]} restarts"
    :began(trouble) => "fault starts: {trouble_text(trouble, names)}"
    :ended(trouble) => "fault ends: {trouble_text(trouble, names)}"
  }
}

fn fact_text(fact: Fact) -> Text {
  match fact {
    :report(:undocked(trip)) => "the undock for {trip_text(trip)}"
    :report(:returned(back)) => "the return of {back.bike} at {run_time.format(back.at)}"
    :entry(:charge(trip)) => "the fee for {trip_text(trip)}"
    :entry(:reversal(trip)) => "the reversal of the fee for {trip_text(trip)}"
    :waiver(trip) => "the waiver for {trip_text(trip)}"
  }
}

fn trip_text(trip: Undock) -> Text {
  "{trip.rider}'s {run_time.format(trip.at)} trip on {trip.bike}"
}

fn rebuild_text(rebuild: Rebuild) -> Text {
  ending = match rebuild.trip.ending {
    :returned(back) => "it ended at {run_time.format(back.at)}"
    :taken_again(_) | :still_out => "its return is missing"
  }

  wrong_time = run_time.format(rebuild.wrong_return.at)
  "{trip_text(rebuild.trip.start)}: {ending}, and the return at {wrong_time} isn't its own"
}

fn ground_text(ground: Ground, names: [Text]) -> Text {
  match ground {
    :every_station => "word from every station shows that it wasn't back by the deadline"
    :most_reconcilers(silent) => "the hold has ended and most reconcilers know of no return, "
      + "with no word from {silent.map(station => names[station]).join(", ")}"
  }
}

fn message_text(message: Message) -> Text {
  match message {
    :batch(batch) => "{facts_text(batch.facts.size)} up to {batch.upto}"
    :ack(upto) => "an ack up to {upto}"
    :ask(known) => "a request for word, and any facts after {known}"
    :word(word) => "{facts_text(word.batch.facts.size)} with the word of {word.marks.size.with_noun("node", "nodes")}"
  }
}

fn facts_text(count: Size) -> Text { count.with_noun("fact", "facts") }

table fate_text(copies: Int) -> Str {
  0    => " (lost)"
  1    => ""
  else => " (repeated)"
}

fn trouble_text(trouble: Trouble, names: [Text]) -> Text {
  match trouble {
    :crash(id) => "crash {names[id]}"
    :offline(id) => "offline {names[id]}"
    :cut(a, b) => "cut {names[a]} {names[b]}"
  }
}
