import ./helpers { back, minute, undock }

test "rides and faults are sorted, and faults name nodes by their ids" {
  text = """
    cut r2 market 0:05 1:00  # The station comes later.

    ride bob b1 harbor 0:10
    ride ann b1 harbor 0:00 market 0:10:00
    crash r1 0:00 0:01
    offline harbor 2:00 3:00
    """

  scenario = parse("\u{feff}" + text.replace("\n", "\r\n"), 2)
  expect scenario.nodes.keys() == ["r1", "r2", "harbor", "market"]
  expect scenario.rides == [
    Ride { start: undock("ann", 0), back: back(10) },
    Ride { start: undock("bob", 10), back: none },
  ]

  expect scenario.faults == [
    Fault { trouble: :crash(0), from: minute(0), until: minute(1) },
    Fault { trouble: :cut(1, 3), from: minute(5), until: minute(60) },
    Fault { trouble: :offline(2), from: minute(120), until: minute(180) },
  ]
}

test "a waiver names its trip by bicycle and time, and may come before the ride" {
  text = """
    waive b1 0:10:00 r2 6:00  # Stolen.
    ride cy b2 harbor 0:10
    ride bob b1 harbor 0:10
    ride ann b1 harbor 0:00 market 0:10
    waive b2 0:10 r1 0:10
    """

  scenario = parse(text, 2)
  expect scenario.waivers == [
    Waiver { trip: undock("bob", 10), reconciler: 1, at: minute(360) },
    Waiver { trip: undock("cy", 10, "b2"), reconciler: 0, at: minute(10) },
  ]

  expect scenario.last_time() == minute(360)
}

// Returns what's wrong with a line that follows one good ride.
fn mistake_in(line: Str) -> Text {
  _ = parse("ride ann b1 harbor 1:00 market 2:00\n{line}", 2) catch e {
    return "{e.line_number}: {e.message}"
  }

  "nothing"
}

test "rides that couldn't have happened are refused" {
  expect mistake_in("ride bob b1 pier 1:59") == "2: b1 is still out on the ride at line 1"
  expect mistake_in("ride bob b1 pier 1:00") == "2: b1 is still out on the ride at line 1"
  expect mistake_in("ride bob b1 pier 0:30") == "1: b1 is still out on the ride at line 2"
  expect mistake_in("ride bob b2 pier 1:00 pier 1:00") == "2: a return has to come after its undock"
  expect mistake_in("ride bob b2 pier 1:30") == "nothing"
}

test "a line that can't be read is refused" {
  expect mistake_in("ride bob b2 pier 1:00 pier").starts_with("2: expected ride RIDER BIKE")
  expect mistake_in("ride bob b2 pier noon").starts_with("2: noon isn't a time")
  expect mistake_in("ride bob b2 r7 1:00").starts_with("2: r7 is a reconciler's name")
  expect mistake_in("ride bob b2 r{"9".repeat(20)} 1:00").ends_with("so a station can't have it")
  expect mistake_in("ride bob b2 r 1:00 r2d2 2:00") == "nothing"
  expect mistake_in("ride \u{1b}c b2 pier 1:00").starts_with("2: a name can't have a control")
  expect mistake_in("crash r3 1:00 2:00") == "2: no station or reconciler is named r3"
  expect mistake_in("crash r1 2:00 2:00") == "2: a fault has to end after it starts"
  expect mistake_in("offline r1") == "2: expected offline NODE FROM UNTIL"
  expect mistake_in("cut r1 r1 1:00 2:00") == "2: expected cut NODE OTHER-NODE FROM UNTIL"
  expect mistake_in("walk").starts_with("2: expected a line that starts with ride")
}

test "a waiver that can't be entered is refused" {
  expect mistake_in(each("waive", "waive b1 1:00 r1", "waive b1 1:00 r1 3:00 4:00"))
    == "2: expected waive BIKE UNDOCKED RECONCILER TIME"
  expect mistake_in(each("waive b1 noon r1 3:00", "waive b1 1:00 r1 noon"))
    .starts_with("2: noon isn't a time")

  (bike, time) = each(("b0", "1:00"), ("b2", "1:00"), ("b1", "0:59:59"), ("b1", "2:00"))
  expect mistake_in("waive {bike} {time} r1 3:00") == "2: no ride on {bike} begins at {time}"
  for name in ["r0", "r3", "r01", "harbor"] {
    expect mistake_in("waive b1 1:00 {name} 3:00") == "2: no reconciler is named {name}"
  }

  expect mistake_in("waive b1 1:00 r2 0:59:59")
    == "2: a waiver can't be entered before its trip begins"
  expect mistake_in("waive b1 1:00 r2 1:00") == "nothing"
}

test "a comment doesn't swallow the lines after it, if they end with CR alone" {
  expect mistake_in("# Bob keeps b2.\rride bob b2 pier 1:00\r")
    == "2: a line has to end with LF or CR LF"
}

// All that Unicode counts as the end of a line.
const line_ends: List<Text> = [
  "\n",
  "\r\n",
  "\r",
  "\u{b}",
  "\u{c}",
  "\u{85}",
  "\u{2028}",
  "\u{2029}",
]

test "a scenario is read in full or refused, however its lines end" {
  lines = ["# Two rides.", "ride ann b1 a 0:00 # Lost.", "ride bob b2 a 0:00", "crash a 0:00 1:00"]
  ends = [each(line_ends), each(line_ends), each(line_ends), "\n"]
  var text = ""
  for at, line in lines { text.add(line + ends[at]) }

  scenario = parse(text, 1) catch _ {
    expect ends.any(end => not end.ends_with("\n"))
    return
  }

  expect scenario.rides.size == 2 and scenario.faults.size == 1
}

test "damaged text is read or refused, with no panic" (position: u16, new_char: Char?) {
  var chars = "ride ann b1 a 0:00 b 0:10:30\ncut r1 a 0:00 1:00\ncrash b 0:00 1:00".char_list()
  index = Int(position) % chars.size
  if new_char is some(char) { chars[index] = char } else { chars.truncate(index) }
  var text = ""
  for char in chars { text.push_char(char) }
  _ = parse(text, 1) catch e { expect 1 <= e.line_number <= 4 }
}
