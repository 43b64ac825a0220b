import ../helpers { minute, settings_of, undock }
import ./protocol { NodeId }

const ann = undock("ann", 0)
const bob = undock("bob", 30, "b2")

// This is r1 of two. The stations are the nodes 2 and 3, and the deadline and the hold are an hour.
const r1 = settings_of(0, reconcilers: 2, stations: 2, hold: 1h)

fn holding(trips: [Undock]) -> Hold {
  var hold = Hold.new(Heard.new(4))
  for trip in trips { expect hold.begin(trip, 1h) }
  hold
}

fn mark(node: NodeId, at: Int, upto: Size = 0) -> Mark { Mark { node, at: minute(at), upto } }
fn ask(to: NodeId, known: Size = 0) -> Envelope { Envelope { to, message: :ask(known) } }

test "it sends nothing, and never wakes, while it holds no fee" {
  var hold = holding([ann])
  hold.hear([mark(2, 61)], minute(61))
  hold.end(ann)
  expect hold.reach_out(r1, 0, minute(500)) == Outreach {}
  expect hold.next_wake() is none
}

test "each round asks just the stations whose word it lacks" {
  var hold = holding([ann])
  expect hold.reach_out(r1, 0, minute(61)) == Outreach { asks: [ask(2), ask(3)] }
  expect hold.reach_out(r1, 0, minute(62)) == Outreach {}
  expect hold.next_wake() == minute(66)

  hold.hear([mark(2, 63, 7)], minute(63))
  expect hold.reach_out(r1, 0, minute(66)) == Outreach { asks: [ask(3)], marks: [mark(2, 63, 7)] }

  // That word is too early for Bob's trip, but the reports that came with it needn't come again.
  expect hold.begin(bob, 1h) and not hold.begin(bob, 1h)
  expect hold.reach_out(r1, 0, minute(91)).asks == [ask(2, 7), ask(3)]
}

test "news is passed on once, without waiting for a round" {
  var hold = holding([ann])
  _ = hold.reach_out(r1, 0, minute(61))
  hold.hear([mark(2, 62)], minute(62))
  expect hold.next_wake() == minute(62) + 10s
  expect hold.reach_out(r1, 0, minute(62) + 10s) == Outreach { marks: [mark(2, 62)] }

  hold.hear([mark(2, 62)], minute(63))
  expect hold.next_wake() == minute(66)
}

test "it gives its own word once a hold has ended" {
  expect holding([bob, ann]).reach_out(r1, 5, minute(120)).marks is none
  expect holding([bob, ann]).reach_out(r1, 5, minute(121)).marks == [mark(0, 121, 5)]
}

test "it releases just the fees that it has a ground for" {
  var hold = holding([bob, ann])
  expect hold.release(r1, minute(121)) == []
  hold.hear([mark(1, 121)], minute(121))
  expect hold.release(r1, minute(121)) == [ann]
  expect hold.release(r1, minute(200)) == []
  hold.hear([mark(2, 200), mark(3, 200)], minute(200))
  expect hold.release(r1, minute(200)) == [bob]
}

test "a fee that's no longer held isn't released, and doesn't keep a later one back" {
  var hold = holding([ann, bob])
  hold.end(ann)
  hold.hear([mark(2, 91), mark(3, 91)], minute(91))
  expect hold.release(r1, minute(91)) == [bob]
}
