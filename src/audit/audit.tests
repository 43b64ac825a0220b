import ../helpers { Disorder, back, batch_of, calm, long_history, minute, perfect, policy, undock }
import ../network { Conditions }
import ../rules/ledger { Fact }
import ../rules/protocol { Mark, Word }
import ../scenario { Ride, Trouble }
import ../simulation { Setup }

const calm_with_hold = Setup { ..calm, policy: Policy { ..policy, hold: 1h } }

// Ann's ride is from minute 0 to 90. Bob takes another bicycle at minute 0, and keeps it.
fn new_audit() -> Audit {
  text = "ride ann b1 harbor 0:00 market 1:30\nride bob b2 harbor 0:00"
  Audit.new(scenario.parse(text, 2), calm)
}

fn problems_with_saves(saves: [(Int, Fact)]) -> List<Problem> {
  var audit = new_audit()
  for (at, fact) in saves { audit.watch(minute(at), :saved(0, :fact(fact))) }
  audit.violations.map(violation => violation.problem)
}

test "the audit notices each kind of wrong entry" {
  charge = Fact.entry(:charge(undock("ann", 0)))
  reversal = Fact.entry(:reversal(undock("ann", 0)))
  expect problems_with_saves([(61, charge), (90, reversal)]).is_empty()
  expect problems_with_saves([(60, charge)]) == [:charged_early]
  expect problems_with_saves([(61, charge), (62, charge)]) == [:posted_twice]
  expect problems_with_saves([(61, charge), (90, reversal), (91, reversal)]) == [:posted_twice]
  expect problems_with_saves([(90, reversal)]) == [:reversed_uncharged]
  expect problems_with_saves([(61, charge), (89, reversal)]) == [:reversed_while_out]
  expect problems_with_saves([(99, :entry(:charge(undock("cy", 0))))]) == [:unknown_trip]
  expect problems_with_saves([(90, :report(:returned(back(90)))), (91, charge)])
    == [:charged_despite_return]
}

type Story = List<(Moment, Happening)>

fn saving(fact: Fact) -> Happening { :saved(0, :fact(fact)) }

const ann_leaves = saving(:report(:undocked(undock("ann", 0))))
const ann_is_back = saving(:report(:returned(back(10))))
const ann_is_charged = saving(:entry(:charge(undock("ann", 0))))
const ann_is_refunded = saving(:entry(:reversal(undock("ann", 0))))
const bob_leaves = saving(:report(:undocked(undock("bob", 90))))
const bob_is_back = saving(:report(:returned(back(100))))
const just_overdue = minute(60) + 1us

// Judges what one reconciler does, and not the ledger that it ends with.
fn problems_with_story(story: Story) -> List<Problem> {
  text = """
    ride ann b1 harbor 0:00 market 0:10
    ride bob b1 harbor 1:30 market 1:40
    ride cy b2 harbor 0:00 market 0:20
    """

  var audit = Audit.new(scenario.parse(text, 1), calm)
  for (at, happening) in story { audit.watch(at, happening) }
  audit.finish([]).map(violation => violation.problem)
}

test "the audit notices a fee that's late, skipped or never charged" {
  left = (minute(0), ann_leaves)
  expect problems_with_story([left, (just_overdue, ann_is_charged)]) == []
  expect problems_with_story([left, (minute(60), ann_is_back)]) == []
  expect problems_with_story([left, (just_overdue + 1us, ann_is_charged)]) == [:fee_overdue]
  expect problems_with_story([left, (minute(60) + 500ms, ann_is_back)]) == [:fee_overdue]
  expect problems_with_story([left]) == [:fee_overdue]

  // An undock that's heard of after its deadline is charged for at once, unless its return is too.
  late = (minute(70), ann_leaves)
  expect problems_with_story([late, (minute(70), each(ann_is_charged, ann_is_back))]) == []
  expect problems_with_story([late, (minute(71), each(ann_is_charged, ann_is_back))])
    == [:fee_overdue]
}

test "the audit notices a reversal that's late or never made" {
  charged: Story = [(minute(0), ann_leaves), (just_overdue, ann_is_charged)]
  returned = charged + [(minute(110), each(ann_is_back, bob_is_back))]
  expect problems_with_story(returned + [(minute(110), ann_is_refunded)]) == []
  expect problems_with_story(returned + [(minute(110) + 1us, ann_is_refunded)])
    == [:reversal_overdue]
  expect problems_with_story(returned) == [:reversal_overdue]
}

test "the audit expects a fee for a trip whose return turns out to be another's" {
  paired: Story = [(minute(110), ann_leaves), (minute(110), bob_is_back)]
  rebuilt = paired + [(minute(120), bob_leaves)]
  expect problems_with_story(paired) == []
  expect problems_with_story(rebuilt) == [:fee_overdue]
  expect problems_with_story(rebuilt + [(minute(120), ann_is_charged)]) == []

  other_bike = saving(:report(:returned(back(20, "b2"))))
  expect problems_with_story([(minute(0), ann_leaves), (minute(20), other_bike)]) == [:fee_overdue]
}

test "the audit gives a reconciler that's down until it restarts" {
  down: Story = [(minute(0), ann_leaves), (minute(30), :crashed(0)), (minute(80), :restarted(0))]
  expect problems_with_story(down + [(minute(80), ann_is_charged)]) == []
  expect problems_with_story(down + [(minute(81), ann_is_charged)]) == [:fee_overdue]
}

test "the audit notices a reconciler that has fallen behind" {
  charge = Fact.entry(:charge(undock("bob", 0, "b2")))
  var ledgers = [Ledger.new(10), Ledger.new(10)]
  for edit books in ledgers {
    books.learn(:report(:undocked(undock("ann", 0))))
    books.learn(:report(:undocked(undock("bob", 0, "b2"))))
  }

  ledgers[0].learn(:report(:returned(back(90))))
  ledgers[0].learn(charge)
  var audit = new_audit()
  audit.watch(minute(61), :saved(0, :fact(charge)))
  expect audit.finish(ledgers).map(violation => (violation.reconciler, violation.problem))
    == [(1, :wrong_trips), (1, :wrong_balance), (1, :missing_entry)]
}

// Bob keeps his bicycle, and staff waive his fee at minute 120, and again later.
fn audit_with_waiver() -> Audit {
  text =
    "ride bob b1 harbor 0:00\nwaive b1 0:00 r2 3:00\nwaive b1 0:00 r1 2:00\nwaive b1 0:00 r1 4:00"
  Audit.new(scenario.parse(text, 2), calm)
}

const bobs_waiver = Fact.waiver(undock("bob", 0))

test "the audit notices a waiver that's made up, early or repeated" {
  (saves, expected): (List<(Int, Fact)>, List<Problem>) = each(
    ([(120, bobs_waiver)], []),
    ([(119, bobs_waiver)], [:waiver_not_entered]),
    ([(120, :waiver(undock("ann", 0)))], [:waiver_not_entered]),
    ([(120, bobs_waiver), (240, bobs_waiver)], [:waived_twice]),
  )

  var audit = audit_with_waiver()
  for (at, fact) in saves { audit.watch(minute(at), saving(fact)) }
  expect audit.violations.map(violation => violation.problem) == expected
}

test "the audit notices a reconciler that ends without a waiver" {
  var ledgers = [Ledger.new(10), Ledger.new(10)]
  for edit books in ledgers { books.learn(:entry(:charge(undock("bob", 0)))) }
  ledgers[0].learn(bobs_waiver)
  var audit = audit_with_waiver()
  expect audit.finish(ledgers).map(violation => (violation.reconciler, violation.problem))
    == [(1, :wrong_balance), (1, :lost_waiver)]
}

// This runs out of time if a report costs more the more that come after it.
test "a long history is audited quickly, in any order" {
  rides =
    List.filled_by(250_000, at => Ride { start: undock("ann", 2 * at), back: back(2 * at + 1) })
  var audit = Audit.new(Scenario { ..scenario.parse("", 1), rides }, calm)
  for report in long_history(rides.size, each(Disorder.all)) {
    audit.watch(minute(0), saving(:report(report)))
  }

  expect audit.finish([]) == []
}

// There are three reconcilers, and then harbor and market. Ann's hold is from minute 60 to 120.
fn problems_under_hold(ride: Str, story: Story) -> List<Problem> {
  text = "ride ann b1 harbor 0:00 {ride}\nride bob b1 market 9:00"
  var audit = Audit.new(scenario.parse(text, 3), calm_with_hold)
  for (at, happening) in story { audit.watch(at, happening) }
  audit.violations.map(violation => violation.problem)
}

const back_in_time = "market 0:10"
const back_late = "market 5:00"

// One node tells another, at this minute, of the word that the speaker gave at another.
fn passing(from: NodeId, to: NodeId, at: Int, speaker: NodeId, spoke: Int) -> Story {
  word = Word { batch: batch_of([]), marks: [Mark { node: speaker, at: minute(spoke), upto: 0 }] }

  [(minute(at), :sent(from, to, :word(word), 1)), (minute(at), :delivered(from, to, :word(word)))]
}

fn telling(from: NodeId, to: NodeId, at: Int) -> Story { passing(from, to, at, from, at) }
fn charging(at: Int) -> Story { [(minute(at), ann_is_charged)] }

test "the audit wants word from every station, given after the deadline" {
  harbor = telling(3, 0, 62)
  expect problems_under_hold(back_late, telling(4, 0, 61) + harbor + charging(62)) == []
  expect problems_under_hold(
    back_late,
    telling(4, 1, 61) + harbor + passing(1, 0, 62, 4, 61) + charging(62),
  ) == []

  market: Story = each(
    [],
    telling(4, 0, 60),
    telling(4, 1, 61),
    passing(4, 0, 60, 4, 61),  // It's dated ahead.
    passing(1, 0, 61, 4, 61),  // It's made up.
  )

  expect problems_under_hold(back_late, market + harbor + charging(62)) == [:charged_without_ground]
}

test "the audit wants word from most reconcilers, given after the hold, with all that they knew" {
  expect problems_under_hold(each(back_in_time, back_late), telling(1, 0, 121) + charging(121))
    == []
  expect problems_under_hold(
    back_late,
    each(telling(1, 0, 120), telling(1, 2, 121)) + charging(121),
  ) == [:charged_without_ground]

  peer_has_return: Story = [(minute(110), :saved(1, :fact(:report(:returned(back(10))))))]
  expect problems_under_hold(back_in_time, peer_has_return + telling(2, 0, 121) + charging(121))
    == []
  expect problems_under_hold(back_in_time, peer_has_return + telling(1, 0, 121) + charging(121))
    == [:charged_without_ground]
}

test "the audit notices a rider who was in time and whom the hold failed" {
  stations = telling(3, 0, 61) + telling(4, 0, 61)
  expect problems_under_hold(each(back_in_time, "market 1:00"), stations + charging(120))
    == [:charged_during_hold]
  expect problems_under_hold(back_in_time, stations + charging(121)) == [:charged_without_ground]

  saves: Story =
    [1, 2].map(node => (minute(120), Happening.saved(node, :fact(:report(:returned(back(10)))))))

  expect problems_under_hold(back_in_time, saves + charging(121)) == [:charged_despite_most]
}

// r1 has Ann's undock, and does nothing more. Returns whether it's late once this minute is over.
fn is_held_too_long(ride: Str, faults: Story, at: Int, setup: Setup = calm_with_hold) -> Bool {
  text = "ride ann b1 harbor 0:00 {ride}\nride bob b1 market 9:00"
  var audit = Audit.new(scenario.parse(text, 3), setup)
  audit.watch(minute(0), ann_leaves)
  for (time, happening) in faults { audit.watch(time, happening) }
  audit.report_lapses(minute(at) + 1us)
  audit.violations == [Violation { reconciler: 0, problem: :held_too_long }]
}

fn starting(troubles: [Trouble]) -> Story {
  troubles.map(
    trouble => (
      minute(1),
      if trouble is :crash(id) { Happening.crashed(id) } else { :began(trouble) },
    )
  )
}

test "the audit allows a held fee 30 minutes from when a ground can be had" {
  (ride, faults, limit): (Str, Story, Int) = each(
    (back_late, [], 90),
    (back_late, starting([:cut(0, 4), :cut(0, 2), :cut(4, 1)]), 90),  // Word can be passed on.
    (back_in_time, [], 150),
    (back_late, starting([:offline(4), :crash(1)]), 150),
    (back_late, starting([:offline(4)]) + [(minute(70), :ended(:offline(4)))], 100),
    (back_late, starting([:crash(0)]) + [(minute(200), :restarted(0))], 230),
    (back_late, [(minute(80), :crashed(3)), (minute(85), :restarted(3))], 115),
  )

  expect not is_held_too_long(ride, faults, limit - 1)
  expect is_held_too_long(ride, faults, limit)
}

test "the audit doesn't time a held fee while no ground can be had, or under random trouble" {
  expect not is_held_too_long(back_late, starting([:offline(4), :crash(1), :offline(2)]), 500)
  expect not is_held_too_long(
    back_late,
    [],
    500,
    each(
      Setup { ..calm_with_hold, random_crashes: 1 },
      Setup { ..calm_with_hold, conditions: Conditions { ..perfect, loss: 1 } },
      Setup { ..calm_with_hold, conditions: Conditions { ..perfect, max_delay: 1ms } },
    ),
  )
}

test "the audit expects a reversal as promptly with a hold as without" {
  left: Story = [(minute(0), ann_leaves)]
  returned = left + telling(1, 0, 121) + charging(121) + [(minute(130), ann_is_back)]
  expect problems_under_hold(back_in_time, returned + [(minute(130), ann_is_refunded)]) == []
  expect problems_under_hold(back_in_time, returned + [(minute(131), ann_is_refunded)])
    == [:reversal_overdue]
}
