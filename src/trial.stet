// One audited run of a scenario.
import ./audit/audit { Audit, Violation }
import ./rules/ledger { Ledger }
import ./rules/reports { Undock }
import ./scenario { Scenario }
import ./simulation { Happening, Setup }

pub data Counts { sent: Int = 0, repeated: Int = 0, delivered: Int = 0, crashes: Int = 0 }

pub data Outcome {
  ledgers: List<Ledger>,
  violations: List<Violation>,
  counts: Counts,
  charged_at: Map<Undock, Moment>,  // When each fee was first saved, by any reconciler.
}

pub fn run(scenario: Scenario, setup: Setup, watch: fn(Moment, Happening)) -> Outcome {
  var checker = Audit.new(scenario, setup), counts = Counts {}, charged_at = Map<Undock, Moment>()
  ledgers = simulation.run(scenario, setup, (now, happening) => {
    checker.watch(now, happening)
    counts.note(happening)
    if happening is :saved(_, :fact(:entry(:charge(trip)))) {
      _ = charged_at.get_or_insert(trip, now)
    }

    watch(now, happening)
  })

  Outcome { violations: checker.finish(ledgers), ledgers, counts, charged_at }
}

fn Counts.note(edit self, happening: Happening) {
  match happening {
    :sent(_, _, _, copies) => {
      @sent += 1
      @repeated += max(copies - 1, 0)
    }
    :delivered(_, _, _) => @delivered += 1
    :crashed(_) => @crashes += 1
    else => {}
  }
}

pub fn Counts.add(edit self, other: Counts) {
  @sent += other.sent
  @repeated += other.repeated
  @delivered += other.delivered
  @crashes += other.crashes
}

// This includes the messages that arrived while their receiver was down or cut off.
pub fn Counts.lost(self) -> Int { @sent + @repeated - @delivered }
